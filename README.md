# Trimix Top-Up Console

This console is for a gas blender who is topping up a partly full diving cylinder. You tell it what
is in the cylinder and what you want, and it prints the pressure to reach with each of helium,
oxygen, and air or nitrox. If the target can't be reached from what's in the cylinder, it offers the
smallest bleed-down that makes it reachable. It also keeps a log of your finished fills.

It warns you of a cylinder that's above its working pressure, of each step in which the mix has too
much oxygen for your equipment, and of each step that adds helium or nitrogen when the target has
none.

It treats the gases as ideal and at one temperature. **Analyse every fill before it's used.**

## Running a fill
Build the console and start it:

    stet build -o tmp/trimix
    tmp/trimix

It asks for each figure in turn. Pressures are in bar, and a mix is oxygen/helium, such as `18/45`,
or `32/0` for nitrox. Enter by itself takes the value in brackets. These answers take 150 bar of
10/70 to 232 bar of 21/35, and then log the fill:

| It asks for | You type |
|-|-|
| The cylinder's pressure now | `150` |
| Its measured mix | `10/70` |
| Its working pressure | `232` |
| The target mix | `21/35` |
| The fill pressure | Enter, for the working pressure |
| The tolerance | Enter, for 0.5 percentage points |
| Your equipment's oxygen limit | Enter, for 40% |
| The fill order | Enter at both menus, for helium, oxygen, air |
| Whether to bleed down | `y` |
| A command, once you've made the fill | `log` |
| The cylinder's name | `Twin 12` |
| The analysed mix | `21.1/35.3`, or Enter if you have none |

You can also give the answers through a pipe, one on each line. There, the fill order is a number
from a list:

    printf '%s\n' 150 10/70 232 21/35 '' '' '' 1 y log 'Twin 12' 21.1/35.3 | tmp/trimix

That adds a row to `fills.csv`, and prints this plan among its questions:

    The target can't be reached from what's in the cylinder.
    The smallest bleed-down is 32.4 bar, from 150.0 to 117.6 bar.
    Bleed down to 117.6 bar? [y/n]
    1. Bleed down to 117.6 bar (-32.4)
    2. Add oxygen to 134.0 bar (+16.4), giving 21.0/61.4
    3. Add air to 232.0 bar (+98.0), giving 21.0/35.5
    Result: 232.0 bar of 21.0/35.5. Analyse it before use.

## Commands
After a plan, the console takes these commands:

| Command | What it does |
|-|-|
| `pressure`, `mix`, `working`, `target`, `fill`, `tolerance`, `limit` | Changes that figure and replans, as in `fill 200`. With no value, it asks for one |
| `topup`, `helium`, `oxygen`, `bank`, `skip` | Does the same for a figure of your panel |
| `order` | Changes the fill order and replans |
| `plan` | Plans again with the same figures |
| `log` | Asks for the cylinder's name and the analysed mix, and logs the fill |
| `new` | Starts on another cylinder, with the same panel |
| `help`, `quit` | Lists the commands with the current figures, or leaves |

## Replanning
Once gas may have left the cylinder or gone in, the next replan first asks you to read it again. It
offers no default, so enter what the gauge or the analyser shows.
- After a yes to a bleed-down, it asks for the pressure, since it can't know whether you've bled yet.
- Once you've answered `log`'s questions, the fill is finished, even if it couldn't be saved. It
  then asks for both the pressure and the mix.

A command such as `pressure 117.6` or `mix 18/45` gives that reading too. `new` forgets both the yes
and the fill.

## Your panel
`topup` is the oxygen in your top-up gas, from 21 to 40%. It starts at 21, which is air. `helium`,
`oxygen` and `bank` are the supplies of the three gases, from 0 to 1000 bar or `any`, and start at
`any`. A step may end at its gas's supply but not above it, so 0 means that you have none. Entering
a cylinder doesn't ask for these, and options set them at the start:

    tmp/trimix --helium 180 --oxygen 140

For 80 bar of 21/35 that's to become 232 bar of 18/45, with helium first, the console then says:

    The smallest bleed-down is 45.0 bar, from 80.0 to 35.0 bar.
    Fuller supplies would save 45.0 bar of that.
    The order oxygen, helium, air would save 45.0 bar of that.

To take that advice, answer no and type `order`. If your supplies can't make the fill in your order
at all, the console names the order that would bleed the least, or says that none has a plan.

`skip`, from 0 to 10 bar, spares you any smaller step of helium or oxygen, and adds that much more
top-up gas. It starts at 0, and `new` keeps it too. With `--topup 32 --skip 3`, an empty cylinder
becomes 232 bar of 21/35 like this:

    1. Add helium to 81.2 bar (+81.2), giving 0.0/100.0
    2. Add 32.0% nitrox to 232.0 bar (+150.8), giving 20.8/35.0
    Skipped: 0.7 bar of oxygen.
    Result: 232.0 bar of 20.8/35.0. Analyse it before use.

A small step stays if skipping it would take the mix outside the tolerance, or end a step above its
supply. The mixes, the warnings and the log are those of the steps that you're given.

## The log
Each fill is a row in `fills.csv`, or in the file that you give with `--log FILE`. The top-up gas
goes under `air_bar` or `nitrox_bar`. An older log that lacks only `nitrox_bar` gets it at the end of
its first row, and its other rows stay as they are.

You can add columns to the log or move them, as long as its first row keeps all of the console's own
column names and it's saved with commas. The console leaves your columns empty. A name may have a
quote in it, as in `size 7"`, and the lines may end in LF, CR LF or CR.

## When something fails
If a line can't be written to standard output, as on a full disk or a closed pipe, the console stops
there and says so on standard error. It logs nothing after that, so a plan that wasn't written out
is never logged.

It exits with 1 if its output couldn't be written, if it was stopped in the middle of a question, or
if any write to the log failed. It exits with 2 for a wrong option.

## Limits
**Planning**
- **Until you log a fill, the console doesn't know of gas that you've added.** To replan in the
  middle of one, analyse the cylinder and change both `pressure` and `mix`.
- **A supply falls as it's used, and the console doesn't lower the figure.** Enter what it can
  really deliver.
- **The gases are ideal,** and at one temperature. It counts 0 bar as empty, and takes air as 21%
  oxygen. At 200 bar and more, a real mix can differ from the plan by more than the tolerance.
- **The highest pressure is 1,000 bar.**
- **You state the tolerance.** It's in percentage points, is the same for oxygen and helium,
  includes its ends, and is 0.5 unless you change it.
- **A bleed-down is the smallest, with no margin.** So its plan can be at the very edge of the
  tolerance, as the example's 35.5% helium is, and the real mix can be outside it. A tighter
  tolerance brings the plan closer.
- **With a short supply, bleeding too far can leave no plan.** With `--helium 0`, 200 bar of 18/45
  becomes 232 bar of 21/35 if it's bled to 183 bar, but not if it's bled to 175.
- **A tolerance of 0 can bleed off far more,** just so that whole tenths come out exact. The console
  then says what 0.1 would save. Whole tenths alone can also leave no plan, as for 80 bar of 21/35
  that's to become 232 bar of 18/45.
- **Skipping has no margin either,** so it can take the plan to the very edge of the tolerance.
- **A plan may add a gas that the target doesn't have,** within the tolerance. 160 bar of 35.5/0
  gets helium on its way to 200 bar of 32/0, and a skip or a short supply can put air into pure
  oxygen. That step has a warning, which isn't logged.
- **The oxygen limit is on the cylinder's mix,** and is 40% unless you change it. Pure oxygen that
  passes through the whip and the valve isn't warned of.
- **The oxygen warning goes by the exact mix,** so a step that shows 40.0 can be above a limit of
  40.0.

**The log**
- **A fill can get a second row in the log,** from `plan` and then `log`, or from a retry after a
  write that was reported as failed but had been saved.
- **Serial numbers are written as typed,** so a spreadsheet may show 00123 as 123. But a name
  that starts with `+`, `-`, `@` or `=` is logged after an apostrophe, so that it isn't run as a
  formula.
- **A column that you add is filled in if it has one of the console's names.**
- **In an older log, a value that was typed after the last column comes under `nitrox_bar`.**
- **A hard link to the log stops getting fills,** since each fill replaces the file whole.
- **Don't keep the log on a FAT or exFAT stick.** On those disks, a power cut as the file is
  replaced can lose all of it.

**Pipes and scripts**
- **On a terminal, piping the output through `tee` can stagger the lines.**
- **`log` with no plan doesn't change the exit code.**
- **`--help > /dev/full` exits with 101,** and not with 1.

## What's proved
These hold for ideal gases, and any figures that the console accepts. They start from the figures as
the console holds them. A crash is ruled out while the steps are worked out, but not while the
console asks, advises, prints or logs.

**The plan**
- No addition is negative, and no step ends above the working pressure.
- No step that adds a gas ends above that gas's supply.
- The steps are in your order and end at your fill pressure, with oxygen and helium both within the
  tolerance.
- If any bleed-down and additions in tenths of a bar reach the target within the working pressure,
  with your panel and in your order, there's a plan. No other way of doing it bleeds less.

**Skipping**
- All of the above holds whatever is skipped.
- Only helium or oxygen that's below your `skip` figure is skipped, and top-up gas takes its place.
  No other amount changes, nor does the bleed-down. With `skip` at 0, nothing is skipped.
- A small step only stays if skipping it would miss the tolerance or end a step above its supply.
  Both gases are skipped if they can be, and otherwise the oxygen if it can be.
- Each skipped gas has a line with its amount, in your order, just before the plan's last line. No
  other gas has one.

**The advice**
- The supplies are the reason for no plan exactly when there'd be one with every supply at `any`.
- The saving from fuller supplies is just what the plan with every supply at `any` would save.
- At a tolerance of 0, the saving from 0.1 is just what the plan at 0.1 would save, with the same
  panel and order. At any other tolerance there's no such saving.
- An order is found whenever one would bleed less than yours, or has a plan where yours has none.
  It's the one that bleeds the least, and on a tie the first in the list.
- With the same figures, that order has a plan, which bleeds just what was promised.

**The lines that you follow**
- Planning starts with a warning, plan or no plan, exactly when the cylinder is above its working
  pressure.
- The bleed-down and every addition that isn't skipped each have a numbered line, with the pressure
  to reach. Following those lines in turn gives the planned fill.
- A step has an oxygen warning exactly when the cylinder's mix is above the limit at some tenth of a
  bar in it, including its start. For a bleed-down, that's the mix that's bled off.
- A step has a warning of helium or nitrogen exactly when it adds that gas and the target has none.
  It comes after any oxygen warning.
- You're asked about every bleed-down, with the pressure to bleed to, before any step is printed. A
  yes gets you the steps, and a no doesn't.

**A replan**
- After a yes to a bleed-down, no other plan is made until you've given the pressure again, and that
  question has no default.
- Once you've answered `log`'s questions, no other plan is made until you've given both the pressure
  and the mix again, and neither question has a default.
- Every plan starts from the last valid pressure and mix that you gave for the cylinder.

**The log**
- It only gets the plan that was last shown, and that plan is for the current figures.
- Every line of that plan had been written to standard output without an error.
- `log` writes to the file at most once, and only says that the fill is logged if that write
  succeeded. It then drops the plan.
- When you leave, the console knows whether any write failed.
- The helium, oxygen and top-up gas that are worked out for the row are the plan's. The top-up gas
  counts as air at 21%, and otherwise as nitrox.
- The warnings for the row name oxygen exactly when the bleed-down or a step is too rich, and the
  analysis exactly when that's outside the tolerance. You're warned of such an analysis before it's
  logged.

## What's checked as it runs
Pressures and percentages are whole tenths by their type. What you type is refused unless it's in
range, and unless a mix adds up to 100% or less.

## What's only tested
**What you type**
- The console reads your answers correctly, on a terminal and from a pipe, and that includes the fill
  order that you chose.
- A command or an option sets the figure that you meant, and `new` keeps your panel.
- You aren't asked for the pressure or the mix more often than you have to be, and the reminders
  have the right words and figures. This is tried on generated lists of commands.

**What's printed**
- Each gas has its right name. The job's figures, the size of each step and bleed-down, every mix,
  the result and the reasons for no plan are right. A model blender follows the printed lines a
  tenth of a bar at a time, for generated jobs and for edge cases in all six orders, and each line
  has to match what happened.
- The warning of a cylinder above its working pressure is only printed where planning starts.
- The right plan is chosen among those that bleed the least, and the advice is printed with the
  right order and amounts. Both are compared with a search of every plan at small pressures.
- `skip` doesn't change the advice.

**What ends up in the log**
- The fill's row is there, and each value is under the right column and agrees with the model
  blender.
- A fill can't be logged again until a plan has been shown again.
- A log that has been edited or cut short keeps what it had, and gets the fill as its next row. An
  older log gets `nitrox_bar`, and keeps every other byte.
- A log that's refused is given the true reason.
- After a full or failing disk, a kill or a power cut, or with two consoles, a fill that's said to
  be logged is there once. One that isn't may have left its whole row, but never a part.

**How it ends**
- The console stops with a message wherever its output is lost.
- It exits with the right code, such as 1 after a write to the log has failed.
