# Notes

## Open questions
SPEC.md is silent on these. Each says what the program does until the owner decides.

- **Should it correct for real gases and heat?** It doesn't. It adds partial pressures as for ideal
  gases at one temperature, counts 0 bar as empty, and takes air as 21% oxygen. At 200 bar and more,
  a real mix can differ from the plan by more than the tolerance, so every fill has to be analysed.
- **Should a bleed-down leave a margin?** It leaves none, since SPEC.md asks for the smallest. Just
  the atmosphere that a gauge doesn't show takes README.md's example to 35.6% helium, which is
  outside the tolerance. To bleed less it may also put helium in nitrox: 150 bar of 50/0 becomes
  32.5/0.5 for a target of 32/0. It could aim for the target itself, and bleed a little more.
- **Should a cylinder that's already above its working pressure have a warning?** It has none, and
  just gets a bleed-down.
- **Who states the tolerance?** The blender does. It's in percentage points, is the same for oxygen
  and helium, includes its ends, and is 0.5 unless changed.
- **What's too much oxygen for the equipment?** More than a limit that the blender states, 40%
  unless changed, in the cylinder's mix at any moment of a step. The pure oxygen that passes through
  the whip and the valve in an oxygen step isn't counted, or every such step would warn.
- **Is there a highest pressure?** The exact arithmetic needs one. It's 1,000 bar, about three times
  what any diving cylinder holds.
- **Should the same fill be refused a second row?** It isn't. `plan` and then `log` adds one, as for
  a second cylinder. So does a retry after a write that was reported as failed but had been saved.
- **Will the log be on a FAT or exFAT stick?** It's assumed not. Each fill replaces the file whole,
  and on those disks a power cut at that instant can lose all of it.
- **Should a serial number be marked as text?** It's written as typed, so a spreadsheet may show
  00123 as 123. Marking it would put a ' before it for every reader.

## Rules that must always hold
1. I'm never asked to add less than nothing, and every pressure is a whole tenth of a bar.
2. No step takes my cylinder above its working pressure.
3. If I follow the plan, I end at my fill pressure, with oxygen and helium both within the tolerance.
4. I never bleed off more than I have to, and I'm only told that a mix is out of reach if it is.
5. I'm warned of every step in which the oxygen is above my equipment's limit.
6. The log gets the plan that I was last shown, once, and I'm told if it couldn't be saved.
7. Once I've said yes to a bleed-down, I'm never shown another plan until I've given the pressure
   again, and that plan starts from the pressure that I gave.

## Other rules
- Of the plans that bleed the least, the closest in helium is chosen, and then the closest in oxygen.
- A figure that's finer than a tenth is refused, not rounded. A mix needs both of its numbers.
- A fill pressure above the working pressure can be entered, but has no plan. A cylinder that's
  already above the fill pressure is bled down.
- A step that adds nothing isn't shown. Bleeding off a mix that's above the oxygen limit has a
  warning.
- A warning doesn't stop a plan from being shown or logged. The log notes it.
- A bleed-down needs a yes or a no. After a no, there's no plan to log.
- A bad answer is asked for again, even from a pipe. A bad value in a command changes nothing.
- `new` carries nothing over, since the next cylinder's oxygen limit may be lower.
- A fill can be logged without an analysis. An analysis outside the tolerance has a warning, and is
  logged with it. The log's times are in UTC.
- A row of the log is one line, so a line break in a cylinder's name becomes a space.
- A file that lacks one of the log's columns is left alone, and the fill isn't logged. A column that
  the blender added is left empty. A header that's cut short is finished, and a row that is stays.
- The log is replaced whole, so its folder has to be writable. A failure just after that leaves the
  row in it, so the message says to look before logging the fill again.
- Ctrl-C or the end of input leaves the console. Esc in either menu keeps the fill order as it was.
