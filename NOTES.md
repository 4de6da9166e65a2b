# Notes

## Open questions
None.

## Rules that must always hold
1. I'm never asked to add less than nothing, and every pressure is a whole tenth of a bar.
2. No step takes my cylinder above its working pressure.
3. If I follow the plan, I end at my fill pressure, with oxygen and helium both within the tolerance.
4. With my panel and order, I never bleed off more than I have to, and I'm only told that there's
   no plan if there's none.
5. I'm warned of every step in which the oxygen is above my equipment's limit, counting the top-up
   gas's real oxygen.
6. The log gets the plan that I was last shown, once, and I'm told if it couldn't be saved.
7. Once I've said yes to a bleed-down, I'm never shown another plan until I've given the pressure
   again, and that plan starts from the pressure that I gave.
8. I'm warned exactly when the cylinder is above its working pressure.
9. No step that adds a gas ends above that gas's supply.
10. With the same figures, a suggested order gives the plan or the saving that was promised.
11. Nitrox is never logged as air.
12. The mixes, the oxygen warnings and the log are those of the steps that I'm given.
13. A gas is only skipped if it's below my `skip` figure, and I'm told each time. The top-up gas and
    a bleed-down are never skipped.
14. With `skip` at 0, I get the plan that the search chose, unchanged.
15. Once a fill is finished, I'm shown no other plan until I've given both the pressure and the mix
    again, and that plan starts from them.
16. I'm warned of exactly those steps that add helium or nitrogen when the target has none.
17. A fill is only logged if its plan was written out.

## Other rules
- Of the plans that bleed the least, the closest in helium is chosen, then the closest in oxygen,
  then the one with the least helium, and then the one with the least top-up gas. Its small steps
  are skipped after that, so `skip` never changes the bleed-down or the advice.
- A small step stays if skipping it would break rule 3 or 9, with no line to say why. If both gases
  are small, both are skipped if they can be. If either can go but not both, the oxygen does, to
  keep the helium closest.
- A skipped gas becomes top-up gas even in a plan that had none, so that may not save a step.
- The top-up gas is "air" at 21%. Otherwise it's named as in "32.0% nitrox", in the menus and the
  log too.
- The `Supplies:` line is shown when any supply isn't `any`. That word can be typed in capitals.
- The savings come straight after the smallest bleed-down, before its oxygen warning: fuller
  supplies, another order, and then a tolerance of 0.1 in place of 0. One that saves nothing isn't
  shown. Of the orders that bleed the least, the first in the numbered list is named.
- The supplies are only blamed for no plan if there'd be one with every supply at `any`.
- A figure that's finer than a tenth is refused, not rounded. A mix needs both of its numbers.
- A fill pressure above the working pressure can be entered, but has no plan. A cylinder that's
  already above the fill pressure is bled down.
- A step that adds nothing isn't shown. Bleeding off a mix that's above the oxygen limit has a
  warning.
- The warning of a cylinder above its working pressure comes first after the job's figures, plan or
  no plan. At exactly the working pressure there's none.
- A warning doesn't stop a plan from being shown or logged. The log only notes those about oxygen
  and the analysis.
- A bleed-down needs a yes or a no. After a no, there's no plan to log.
- A bad answer is asked for again, even from a pipe. A bad value in a command changes nothing.
- `new` keeps the panel's five figures and nothing else, since the next cylinder's oxygen limit may
  be lower.
- A fill can be logged without an analysis. An analysis outside the tolerance has a warning, and is
  logged with it. The log's times are in UTC.
- A row of the log is one line, so a line break in a cylinder's name becomes a space.
- A log that lacks only `nitrox_bar` gets it at the end of its first row, and keeps every other byte.
  A file that lacks any other column is left alone, and the fill isn't logged. A column that the
  blender added is left empty. A header that's cut short is finished, and a row that is stays.
- A log is also left alone if its first row has a quote that's left open, has anything but a comma
  between the console's names, or is in UTF-16. The message says which.
- A new row ends in LF, or in CR if the log's first row ends in CR alone.
- The log is replaced whole, so its folder has to be writable. A failure just after that leaves the
  row in it, so the message says to look before logging the fill again.
- If a fill was saved but "The fill is logged." can't be written, standard error says that it is.
- Ctrl-C or the end of input leaves the console. Esc in either menu keeps the fill order as it was.
