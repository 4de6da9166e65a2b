#!/bin/sh
# Runs the built console, $PROGRAM, in an empty folder.
set -eu

expect_text() {
  grep -qF -- "$2" "$1" || { echo "expected '$2' in $1, but got: $(cat "$1")"; exit 1; }
}

# The example in README.md.
printf '%s\n' 150 10/70 232 21/35 '' '' '' 1 y log 'Twin 12' 21.1/35.3 | "$PROGRAM" > out
expect_text out 'The smallest bleed-down is 32.4 bar, from 150.0 to 117.6 bar.'
expect_text fills.csv ',Twin 12,232.0,150.0,10.0/70.0,32.4,'

# A long search: the highest pressure, a wide tolerance, and nothing that works.
printf '%s\n' 1000 100/0 1000 0/9 '' 15 '' '' | "$PROGRAM" > out
expect_text out "No plan: helium, oxygen and air can't make 0.0/9.0"

# The longest search with supplies: each falls just short, so every order is tried in full.
printf '%s\n' 999.9 100/0 1000 0/50 '' 100 '' '' \
  | "$PROGRAM" --helium 999.9 --oxygen 999.9 --bank 999.9 > out
expect_text out 'No other order has a plan.'

# The highest pressure and the highest skip figure, with both gases skipped.
printf '%s\n' 980 21/35 1000 21/35 '' 100 '' '' | "$PROGRAM" --skip 10 > out
expect_text out '1. Add air to 1000.0 bar (+20.0), giving 21.0/34.3'
expect_text out 'Skipped: 7.0 bar of helium.'

# A log that isn't a file.
printf '%s\n' 0 21/0 200 21/0 '' '' '' '' log A '' > answers
"$PROGRAM" --log /dev/null < answers > out
expect_text out 'The fill is logged.'
"$PROGRAM" --log /dev/stdout < answers | cat > out
expect_text out ',A,200.0,0.0,'
"$PROGRAM" --log /dev/stdout < answers > out
expect_text out ',A,200.0,0.0,'

# A log that can't be written.
code=0
printf '%s\n' 0 21/0 200 21/0 '' '' '' '' log A '' | "$PROGRAM" --log missing/log.csv > out 2> err \
  || code=$?
[ "$code" = 1 ] || { echo "expected exit code 1, but got $code"; exit 1; }
expect_text err "the fill wasn't logged"

# A plan that can't be written out, on a system that has a full disk to try.
if [ -c /dev/full ]; then
  code=0
  "$PROGRAM" --log unseen.csv < answers > /dev/full 2> err || code=$?
  [ ! -e unseen.csv ] || { echo "a plan that nobody saw was logged"; exit 1; }
  [ "$code" = 1 ] || { echo "expected exit code 1, but got $code"; exit 1; }
  expect_text err "standard output couldn't be written, so nothing more is planned or logged"
fi
