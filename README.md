# Trimix Top-Up Console

Plans the helium, oxygen and air that top up a partly full diving cylinder, and prints the pressure
to reach at each step. If the target can't be reached from what's in the cylinder, it offers the
smallest bleed-down that makes it reachable. It warns of each step in which the cylinder's mix has
too much oxygen for your equipment, and keeps a log of finished fills.

It treats the gases as ideal and at one temperature. **Analyse every fill before it's used.**

## Running it

    stet build -o tmp/trimix
    tmp/trimix

It asks for each figure in turn. Pressures are in bar, and a mix is oxygen/helium, such as `18/45`,
or `32/0` for nitrox. Enter by itself takes the value in brackets. A terminal gets line editing and
a menu for the fill order, and a pipe gives one answer on each line:

    printf '%s\n' 150 10/70 232 21/35 '' '' '' 1 y log 'Twin 12' 21.1/35.3 | tmp/trimix

That takes 150 bar of 10/70 to 232 bar of 21/35, and logs the fill. Its plan is:

    The target can't be reached from what's in the cylinder.
    The smallest bleed-down is 32.4 bar, from 150.0 to 117.6 bar.
    Bleed down to 117.6 bar? [y/n]
    1. Bleed down to 117.6 bar (-32.4)
    2. Add oxygen to 134.0 bar (+16.4), giving 21.0/61.4
    3. Add air to 232.0 bar (+98.0), giving 21.0/35.5
    Result: 232.0 bar of 21.0/35.5. Analyse it before use.

After a plan, it takes commands:

| Command | What it does |
|-|-|
| `pressure`, `mix`, `working`, `target`, `fill`, `tolerance`, `limit` | Changes that figure and replans, as in `fill 200`. With no value, it asks for one |
| `order` | Changes the fill order and replans |
| `plan` | Plans again with the same figures |
| `log` | Asks for the cylinder's name and the analysed mix, and adds a row to `fills.csv`, or to the file given by `--log FILE` |
| `new` | Starts on another cylinder |
| `help`, `quit` | Lists the commands with the current figures, or leaves |

It exits with 1 if it was stopped in the middle of a question or any write to the log failed, and
with 2 for a wrong option.

## What's proved
For ideal gases, and any figures that the console accepts:
- No addition is negative, and no step goes above the working pressure. Pressures are whole tenths
  of a bar by their type.
- The steps are in your order and end at your fill pressure, with oxygen and helium both within the
  tolerance.
- If any bleed-down and additions in tenths of a bar reach the target within the working pressure,
  there's a plan, and none of them bleeds less than it does. Planning never crashes.
- A step that adds gas is found to be too rich exactly when the cylinder's oxygen is above the limit
  at some tenth of a bar in it, including its start.
- `log` makes at most one write, of the plan for the current figures. Once that succeeds, the plan
  can't be logged again without replanning.

## What's only tested
Reading what you type, and printing the plan, its warnings and the mix after each step. Also the
oxygen warning for a bleed-down, the choice of the closest plan among those that bleed the least
(against a search of every plan, at small pressures), what a row of the log holds, a full disk, and
two consoles that share a log.
