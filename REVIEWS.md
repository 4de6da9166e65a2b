# Reviews

## 2027-01-07, at a2e72c8
One bug, in the log. It loses nothing, and I found no wrong plan.

### What I tried
- About 23,000 random jobs through the built console, with supplies, nitrox, `skip` and all six
  orders, against a separate brute-force model. Every step, mix, warning, Skipped line, line of
  advice and logged amount matched. So did the given cases, with the two that were turned.
- Long searches at 1,000 bar (under 1 s), and odd numbers, options and cylinder names.
- Logs that were older, edited, cut short, joined together, in other encodings or reached through a
  link. A log of 500,000 rows (3 s), 40 consoles on one log, and the console piped into itself.
- A real terminal: typing in the menus, typing ahead, pasting, Esc, Ctrl-C, Ctrl-D and 30 columns.

### Bug: a log that has every column is refused, for lacking one that it has
**Input.** Log a fill, and then log another with the same command:

    printf '%s\n' 0 21/0 200 21/0 '' '' '' '' log A '' | tmp/main

Between the two, make either of these changes to `fills.csv`:
- Add a column by hand whose name has an inch mark: `sed -i '1s/$/,size 7"/' fills.csv`.
- End its lines with CR alone, as the "CSV (Macintosh)" format does:
  `tr '\n' '\r' < fills.csv > new.csv && mv new.csv fills.csv`.

**Right answer.** The second fill is logged. README.md lets you add columns "as long as its first
row keeps all of the console's own column names and it's saved with commas", and both files do. An
inch mark in any other row is accepted. Even if such a file were refused, the reason should be true.

**What it did.** It logs nothing, leaves the file alone, and exits with 1:

    trimix: the fill wasn't logged: the first row of fills.csv has no column called time
    Mend that row or move the file away, and then log the fill again.

`time` is the first word of that row, so the blender can't see what to mend, and every later fill is
refused too.

### For the owner to decide
These aren't counted as bugs. The first could hurt a diver.
1. **After a fill is logged, a replan still uses the mix from before the fill.** Enter README.md's
   first example, with its `y` and `log`. Type `target 18/45`, give the gauge's 232 when asked, and
   say yes. The plan is for 232 bar of 10/70 and promises 18.0/45.5, but the cylinder holds 21/35.5,
   so following it gives 25.2/23.1. This is README.md's first limit, yet here the console has been
   told that the fill is finished, and asks only for the pressure. With no bleed-down, it asks for
   nothing. Should a replan after `log` ask for both the pressure and the mix?
2. **A skip can put air into pure oxygen, and save no step.** With `--skip 3`, 199 bar of 100/0
   filled to 200 gets "Add air to 200.0 bar", giving 99.6/0.0, in place of 1 bar of oxygen. That's
   what the ticket says, but the air may not be fit for an oxygen cylinder. Should a step stay when
   the plan has no top-up gas?
3. **A small step that has to stay has no line to say why** (the open question in NOTES.md). With
   `--skip 10`, 190 bar of 32/0 filled to 230 still adds 5.6 bar of oxygen. Keeping it is the safe
   choice, but it looks as though `skip` was ignored.
4. **A hard link to the log stops getting fills, without a word.** After one fill, only the name
   that was given to `--log` has the new row. A symbolic link works.
5. **Some names aren't "written as typed".** `+A1`, `@bob` and `-` are logged as `'+A1`, `'@bob` and
   `'-`. That stops a spreadsheet from running them, but README.md doesn't mention it.
6. **`tmp/main | tee sheet` on a terminal staggers the lines,** each starting where the last ended,
   so that steps wrap at odd places. I saw it in 17 of 20 runs. No line was lost.

The limits that you've already settled are as README.md gives them: a bleed-down has no margin and
may put helium in nitrox, pure oxygen in the whip has no warning, and a fill can be logged twice.
