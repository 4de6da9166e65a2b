# Reviews

## 2027-01-07, at a2e72c8
One bug, in the log. It loses nothing, and I found no wrong plan.

### What I tried
- About 23,000 random jobs through the built console, with supplies, nitrox, `skip` and all six
  orders, against a separate brute-force model. Every step, mix, warning, Skipped line, line of
  advice and logged amount matched. So did the given cases, with the two that were turned.
- Long searches at 1,000 bar (under 1 s), and odd numbers, options and cylinder names.
- Logs that were older, edited, cut short, joined together, in other encodings or reached through a
  link. A log of 500,000 rows (3 s), 40 consoles on one log, and the console piped into itself.
- A real terminal: typing in the menus, typing ahead, pasting, Esc, Ctrl-C, Ctrl-D and 30 columns.

### Bug: a log that has every column is refused, for lacking one that it has
**Input.** Log a fill, and then log another with the same command:

    printf '%s\n' 0 21/0 200 21/0 '' '' '' '' log A '' | tmp/main

Between the two, make either of these changes to `fills.csv`:
- Add a column by hand whose name has an inch mark: `sed -i '1s/$/,size 7"/' fills.csv`.
- End its lines with CR alone, as the "CSV (Macintosh)" format does:
  `tr '\n' '\r' < fills.csv > new.csv && mv new.csv fills.csv`.

**Right answer.** The second fill is logged. README.md lets you add columns "as long as its first
row keeps all of the console's own column names and it's saved with commas", and both files do. An
inch mark in any other row is accepted. Even if such a file were refused, the reason should be true.

**What it did.** It logs nothing, leaves the file alone, and exits with 1:

    trimix: the fill wasn't logged: the first row of fills.csv has no column called time
    Mend that row or move the file away, and then log the fill again.

`time` is the first word of that row, so the blender can't see what to mend, and every later fill is
refused too.

### For the owner to decide
These aren't counted as bugs. The first could hurt a diver.
1. **After a fill is logged, a replan still uses the mix from before the fill.** Enter README.md's
   first example, with its `y` and `log`. Type `target 18/45`, give the gauge's 232 when asked, and
   say yes. The plan is for 232 bar of 10/70 and promises 18.0/45.5, but the cylinder holds 21/35.5,
   so following it gives 25.2/23.1. This is README.md's first limit, yet here the console has been
   told that the fill is finished, and asks only for the pressure. With no bleed-down, it asks for
   nothing. Should a replan after `log` ask for both the pressure and the mix?
2. **A skip can put air into pure oxygen, and save no step.** With `--skip 3`, 199 bar of 100/0
   filled to 200 gets "Add air to 200.0 bar", giving 99.6/0.0, in place of 1 bar of oxygen. That's
   what the ticket says, but the air may not be fit for an oxygen cylinder. Should a step stay when
   the plan has no top-up gas?
3. **A small step that has to stay has no line to say why** (the open question in NOTES.md). With
   `--skip 10`, 190 bar of 32/0 filled to 230 still adds 5.6 bar of oxygen. Keeping it is the safe
   choice, but it looks as though `skip` was ignored.
4. **A hard link to the log stops getting fills, without a word.** After one fill, only the name
   that was given to `--log` has the new row. A symbolic link works.
5. **Some names aren't "written as typed".** `+A1`, `@bob` and `-` are logged as `'+A1`, `'@bob` and
   `'-`. That stops a spreadsheet from running them, but README.md doesn't mention it.
6. **`tmp/main | tee sheet` on a terminal staggers the lines,** each starting where the last ended,
   so that steps wrap at odd places. I saw it in 17 of 20 runs. No line was lost.

The limits that you've already settled are as README.md gives them: a bleed-down has no margin and
may put helium in nitrox, pure oxygen in the whip has no warning, and a fill can be logged twice.

## 2027-01-07, at 765798a
No new bug. The code hasn't changed since the review above, and its bug is still there.

### What I tried
- 400 sittings of 60 random commands, driven through pipes a question at a time. Each of their
  17,731 plans and refusals matched a fresh console with the same figures. Following the lines in
  exact fractions met the tolerance, the supplies and the warnings, and all 1,283 rows matched.
- An I/O error, a full disk, a denial, a kill, an interrupt or a hang-up at each system call that
  saves the log, in 408 runs. No row was lost or torn, every fill that was said to be logged was
  there once, and the next fill always worked.
- A log or a folder that may not be written, another user's log, a dangling link, a named pipe, a
  device and a folder. Each fill was logged, or refused with a message.
- 6,000 damaged logs, read back by another CSV reader. All kept what they had. In two, that reader
  took the new row for part of the one before, after a lone CR and then an unclosed quote. I know
  of nothing that would write such a file, so I don't count it.
- Terminals from 0 by 0 to 1,000 by 1,000, seven settings of `TERM`, Ctrl-Z, resizing, closing the
  terminal at a question, the history, redirected output, and answers of 3 MB from a pipe.

### For the owner to decide
These aren't counted as bugs. The first three can waste helium, or put an unwanted gas in a cylinder.
1. **A tolerance of 0 can bleed off most of a cylinder that already holds the target.** 200 bar of
   18/45, for 232 bar of 18/45, gets "The smallest bleed-down is 126.0 bar". That's only so that
   whole tenths come out exact. Likewise 150 bar of 21/35, for 200 bar, bleeds 108.0 bar at 0 and
   nothing at 0.1. It follows the spec, but README.md recommends a tighter tolerance, and nothing
   gives the cause. Should the console say what a tolerance of 0.1 would save?
2. **Bleeding a little too far can leave no plan, and there's no warning beforehand.** With
   `--helium 0`, 200 bar of 18/45, for 232 bar of 21/35, gets "Bleed down to 183.0 bar?". At a
   reading of 175, no order has a plan, and the helium is gone. Should the question also give the
   lowest pressure that still works?
3. **A plan with no bleed-down and nothing skipped can also add a gas that the target doesn't
   have.** README.md names only those two as having no margin.
   - 160 bar of 35.5/0, for 200 bar of 32/0, gets 1.0 bar of helium, giving 32.5/0.5.
   - With `--oxygen 199`, 100 bar of 100/0, for 200 bar, ends with 1.0 bar of air, giving 99.6/0.0.
     With `--bank 0` too, and oxygen first, it ends with helium. No line says that the supply is why.
4. **A column that you add is filled in if it has one of the console's names.** A second `order`,
   for order numbers, gets "helium, oxygen, air", though NOTES.md says that an added column is left
   empty. That may be right for a copied column. Should a name that's there twice be refused?
5. **In an older log, a value that was typed after the last column becomes `nitrox_bar`.** A price
   of `45.00` at the end of a row, with no name above it, reads as 45 bar of nitrox once the next
   fill has added that column. It's what the ticket asked for, but you charge by that column.
6. **A warning can seem to contradict its step.** An empty cylinder filled to 232 bar of 40/0, with
   air first, shows "giving 40.0/0.0" and then that oxygen is above the 40.0% limit, which is logged
   too. The mix is really 40.001%. At 200 bar there's no warning.
7. **A script gets exit code 0 when its fill wasn't logged for want of a plan.** `log` says "There's
   no plan to log" on standard output, and the cylinder's name is then read as a command.
