# Notes

## Rules that must always hold
1. I'm never asked to add less than nothing, and every pressure is a whole tenth of a bar.
2. No step takes my cylinder above its working pressure, and none that adds a gas ends above that
   gas's supply.
3. If I follow the plan, I end at my fill pressure, with oxygen and helium both within the tolerance.
4. With my panel and order, I never bleed off more than I have to, and I'm only told that there's
   no plan if there's none.
5. With the same figures, a suggested order gives the plan or the saving that was promised.
6. I'm warned exactly when the cylinder is above its working pressure.
7. I'm warned of every step in which the oxygen is above my equipment's limit, counting the top-up
   gas's real oxygen, and of exactly those that add helium or nitrogen when the target has none.
8. Skipping only changes the plan that the search chose by leaving out helium or oxygen that's below
   my `skip` figure, and I'm told each time. The top-up gas and a bleed-down are never skipped.
9. The mixes, the oxygen warnings and the log are those of the steps that I'm given, so nitrox is
   never logged as air.
10. I'm shown no other plan until I've given the pressure again after a yes to a bleed-down, or both
    the pressure and the mix after a finished fill. That plan starts from what I gave.
11. The log gets the plan that I was last shown, once, and only if that plan was written out. I'm
    told if it couldn't be saved.

## Other rules
**Answers**
- A figure that's finer than a tenth is refused, not rounded. A mix needs both of its numbers, and
  `any` can be typed in capitals.
- A bad answer is asked for again, even from a pipe. A bad value in a command changes nothing.
- A bleed-down needs a yes or a no. After a no, there's no plan to log.
- `new` keeps nothing but the panel, since the next cylinder's oxygen limit may be lower.
- Ctrl-C or the end of input leaves the console. Esc in either menu keeps the fill order as it was.

**Plans**
- Of the plans that bleed the least, the closest in helium is chosen, then the closest in oxygen,
  then the one with the least helium, and then the one with the least top-up gas. Its small steps
  are skipped after that.
- A fill pressure above the working pressure can be entered, but has no plan. A cylinder that's
  already above the fill pressure is bled down.
- A skipped gas becomes top-up gas even in a plan that had none, so that may not save a step.
- A step that adds nothing isn't shown, and a small step that has to stay has no line to say why.
- The top-up gas is "air" at 21%. Otherwise it's named as in "32.0% nitrox", in the menus and the
  log too.
- The `Supplies:` line is shown when any supply isn't `any`.
- The savings come straight after the smallest bleed-down, before its oxygen warning: fuller
  supplies, another order, and then a tolerance of 0.1 in place of 0. One that saves nothing isn't
  shown.
- A warning doesn't stop a plan from being shown or logged.

**The log**
- Its times are in UTC. A row is one line, so a line break in a cylinder's name becomes a space.
- A new row ends in LF, or in CR if the first row ends in CR alone.
- A header that's cut short is finished, and a row that's cut short stays.
- A file is left alone, and the fill isn't logged, if its first row lacks any column but
  `nitrox_bar`, has a quote that's left open, has anything but a comma between the console's names,
  or is in UTF-16. The message says which.
- The log is replaced whole, so its folder has to be writable. A failure just after that leaves the
  row in it, so the message says to look before logging the fill again.
- If a fill was saved but "The fill is logged." can't be written, standard error says that it is.
