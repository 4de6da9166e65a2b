// These tests run the real main on a simulated machine.
import server/scenarios { run_command }
import ./blender { Cylinder, follow, from_tenths, order_name, overfill_warning }
import ./gas { Bar, Mix, SkipPressure, parse_mix }
import ./job { Job, Order }
import ./plan { Plan, make_plan }
import ./samples { Blend, edge_jobs, small_job, with_skip }
import ./scenes/answers { agreed_example, answers_for, log_as, needs_bleed, no_bleed, options_for }
import ./scenes/console { logged, output_for }
import ./scenes/replans { fill_is_finished }

pub fn with_tool(scene: fn()) { scenarios.run(main, autostart: false, scene) }

test "a whole session" with scenarios {
  expected = """
    Trimix top-up console. Enter by itself takes the value in [brackets].
    Cylinder pressure now (bar):
    Measured mix (oxygen/helium %):
    Working pressure (bar):
    Target mix (oxygen/helium %):
    Fill pressure (bar) [232.0]:
    Tolerance (percentage points) [0.5]:
    Equipment's oxygen limit (%) [40.0]:
      1) helium, oxygen, air
      2) oxygen, helium, air
      3) helium, air, oxygen
      4) oxygen, air, helium
      5) air, helium, oxygen
      6) air, oxygen, helium
    Fill order [1]:

    Cylinder: 80.0 bar of 21.0/35.0, working pressure 232.0 bar
    Target:   232.0 bar of 18.0/45.0, tolerance 0.5
    Order:    helium, oxygen, air, with an oxygen limit of 40.0%

    1. Add helium to 156.4 bar (+76.4), giving 10.7/66.8
    2. Add oxygen to 167.9 bar (+11.5), giving 16.9/62.2
    3. Add air to 232.0 bar (+64.1), giving 18.0/45.0
    Result: 232.0 bar of 18.0/45.0. Analyse it before use.

    Command (or help):

    """
  with_tool(() => { expect output_for("{no_bleed}") == expected })
}

test "input that ends at a question is a failure" with scenarios {
  input = each("", "80\n21/35\n", "{needs_bleed}", "{agreed_example}target\n18/45\n")
  with_tool(() => {
    finished = run_command("", input)
    expect finished.exit_code == 1
    expect finished.stderr == "trimix: stopped before the question was answered\n"
  })
}

// Enters the job, agrees to any bleed-down, follows the lines that are printed, and logs the fill.
fn fill_and_log(job: Job) {
  // If there's no question, the y is just an unknown command.
  output = output_for("{answers_for(job)}y\n{log_as("A")}", options_for(job))
  [_, figures, sheet, ..] = output.split_text("\n\n").list() else panic("no worksheet")
  expect figures.lines() == [
    "Cylinder: {job.pressure} bar of {job.mix}, working pressure {job.working_pressure} bar",
    "Target:   {job.fill_pressure} bar of {job.target}, tolerance {job.tolerance}",
    "Order:    {order_name(job)}, with an oxygen limit of {job.oxygen_limit}%",
  ]

  lines = sheet.lines().map(line => Text(line))
  first_step = if lines.find_where(line => line.ends_with("[y/n]")) is some(at) {
    at + 1
  } else {
    0
  }

  cylinder = follow(job, lines[first_step..])
  expect lines[..first_step] == overfill_warning(job) + offer_of_bleed(job, cylinder.bled)
  expect_logged(job, cylinder)
}

// Returns the lines that have to come before the steps, if they bleed off this many tenths.
fn offer_of_bleed(job: Job, bled: Int) -> List<Text> {
  if bled == 0 { return [] }

  kept = from_tenths(job.pressure.units - bled)
  var lines: List<Text> = [
    "The target can't be reached from what's in the cylinder.",
    "The smallest bleed-down is {from_tenths(bled)} bar, from {job.pressure} to {kept} bar.",
  ]

  if job.tolerance == 0 {
    saved = bled - make_plan(Job { ..job, tolerance: 0.1 }).bleed().units
    if saved > 0 {
      lines.push("A tolerance of 0.1 would save {from_tenths(saved)} bar of that.")
    }
  }

  if job.mix.oxygen > job.oxygen_limit {
    lines.push(
      "WARNING: oxygen is above the equipment's {job.oxygen_limit}% limit in the gas to be bled."
    )
  }

  lines.push("Bleed down to {kept} bar? [y/n]")
  lines
}

fn expect_logged(job: Job, cylinder: Cylinder) {
  var cells: List<(Text, Text)> = [
    ("working_bar", "{job.working_pressure}"),
    ("start_bar", "{job.pressure}"),
    ("start_mix", "{job.mix}"),
    ("bled_bar", from_tenths(cylinder.bled)),
    ("order", order_name(job)),
    ("fill_bar", from_tenths(cylinder.pressure)),
    ("target_mix", "{job.target}"),
    ("tolerance", "{job.tolerance}"),
    ("planned_mix", cylinder.mix()),
    ("oxygen_limit", "{job.oxygen_limit}"),
    ("warnings", if cylinder.was_too_rich { "oxygen above limit" } else { "" }),
  ]

  nitrox = "{job.panel.topup}% nitrox"
  for (column, gas) in [
    ("helium_bar", "helium"),
    ("oxygen_bar", "oxygen"),
    ("air_bar", "air"),
    ("nitrox_bar", nitrox[..]),
  ] {
    added = cylinder.added.sum(((name, tenths)) => if name == gas { tenths } else { 0 })
    cells.push((column, from_tenths(added)))
  }

  for (column, value) in cells {
    expect (column, logged("fills.csv", column)) == (column, [value])
  }
}

test "what's asked, printed and logged is the same fill, at the edges" with scenarios {
  job = Job { ..edge_jobs[each(0..edge_jobs.size)], order: each(Order.all) }
  with_tool(() => fill_and_log(job))
}

test "what's asked, printed and logged is the same fill, for any blend" (blend: Blend)
    with scenarios {
  with_tool(() => fill_and_log(blend.job()))
}

test "what's printed and logged is the same fill, for any blend with steps skipped" (
  blend: Blend,
  skip: SkipPressure,
) with scenarios {
  with_tool(() => fill_and_log(with_skip(blend.job(), skip)))
}

test "a wrong option is refused before any question" with scenarios {
  with_tool(() => {
    finished = run_command("--lgo shop.csv", "{no_bleed}")
    expect (finished.exit_code, finished.stdout) == (2, "")
  })
}

test "a bad value for the panel is refused by its option's name" with scenarios {
  (option, value) = each(
    ("--topup", "41"),
    ("--topup", "20.9"),
    ("--topup", "32.05"),
    ("--helium", "-1"),
    ("--oxygen", "1000.1"),
    ("--bank", "full"),
    ("--skip", "11"),
    ("--skip", "-0.1"),
    ("--skip", "0.25"),
    ("--skip", "any"),
  )
  with_tool(() => {
    finished = run_command("{option} {value}", "{no_bleed}")
    expect (finished.exit_code, finished.stdout) == (2, "")
    expect finished.stderr.contains(option)
  })
}

type Move =
  | pressure
  | ask_pressure
  | mix
  | ask_mix
  | working
  | target
  | fill
  | tolerance
  | limit
  | topup
  | helium
  | oxygen
  | bank
  | skip
  | order
  | new
  | plan
  | typo
  | log

// `gauge` and `analysed` are the blender's answers, if the turn asks for the pressure or the mix.
data Turn { move: Move, is_high: Bool, agrees: Bool, gauge: Gauge, analysed: Mix }
type Gauge = Bar where 0 <= it <= 30
type Turns = List<Turn> where it.size <= 16

// Makes the change in the model, and returns what the blender types for it. Each figure has two
// values, which between them give plans, bleed-downs and each refusal.
fn Turn.apply_to(self, edit job: Job) -> Text {
  match @move {
    :pressure => job.pressure = if @is_high { 20.1 } else { 8 }
    :mix => job.mix = parse_mix(if @is_high { "50/0" } else { "21/35" })
    :working => job.working_pressure = if @is_high { 23.2 } else { 20 }
    :target => job.target = parse_mix(if @is_high { "21/35" } else { "10/0" })
    :fill => job.fill_pressure = if @is_high { 23.2 } else { 20 }
    :tolerance => job.tolerance = if @is_high { 1 } else { 0.5 }
    :limit => job.oxygen_limit = if @is_high { 100 } else { 21 }
    :topup => job.panel.topup = if @is_high { 32 } else { 21 }
    :helium => job.panel.helium = if @is_high { :unlimited } else { :up_to(12) }
    :oxygen => job.panel.oxygen = if @is_high { :up_to(18) } else { :up_to(0) }
    :bank => job.panel.bank = if @is_high { :unlimited } else { :up_to(19) }
    :skip => job.panel.skip = if @is_high { 10 } else { 0 }
    :order => job.order = if @is_high { :topup_oxygen_helium } else { :oxygen_helium_topup }
    :new => job = Job { ..small_job, panel: job.panel }
    :ask_pressure | :ask_mix | :plan | :typo | :log => {}
  }

  match @move {
    :pressure => "pressure {job.pressure}\n"
    :ask_pressure => "pressure\n"
    :mix => "mix {job.mix}\n"
    :ask_mix => "mix\n"
    :working => "working {job.working_pressure}\n"
    :target => "target\n{job.target}\n"
    :fill => "fill\n{job.fill_pressure}\n"
    :tolerance => "tolerance {job.tolerance}\n"
    :limit => "limit {job.oxygen_limit}\n"
    :topup => "topup {job.panel.topup}\n"
    :helium => "helium {job.panel.helium}\n"
    :oxygen => "oxygen\n{job.panel.oxygen}\n"
    :bank => "bank {job.panel.bank}\n"
    :skip => "skip {job.panel.skip}\n"
    :order => "order\n{Int(job.order) + 1}\n"
    :new => "new\n{answers_for(job)}"
    :plan => "plan\n"
    :typo => if @is_high { "fill 20.05\n" } else { "help\n" }
    :log => "log\n"
  }
}

fn cylinder_lines_for(job: Job) -> List<Text> {
  line = "Cylinder: {job.pressure} bar of {job.mix}, working pressure {job.working_pressure} bar"
  [line] + overfill_warning(job)
}

fn is_about_cylinder(line: Str) -> Bool {
  line.starts_with("Cylinder: ")
    or line.starts_with("You agreed")
    or line == fill_is_finished
    or line.contains("its working pressure")
}

test "any sitting plans from the last readings, and logs each agreed plan once" (turns: Turns)
    with scenarios {
  var job = small_job, can_log = true, input = "{answers_for(small_job)}", fills = List<Job>()
  var reminder: Text? = none
  var cylinder_lines = cylinder_lines_for(job)
  last_turn = Turn { move: :log, is_high: true, agrees: true, gauge: 0, analysed: job.mix }
  for turn in turns + [last_turn] {
    input.add(turn.apply_to(edit job))
    if turn.move is :log {
      if can_log {
        input.add("A\n\n")
        fills.push(job)
        reminder = fill_is_finished
      }

      can_log = false
    } else if turn.move is not :typo {
      is_finished = reminder == fill_is_finished and turn.move is not :new
      if turn.move is :pressure | :new and not is_finished { reminder = none }
      if reminder is some(line) { cylinder_lines.push(line) }

      // Unless the fill is finished, `mix` asks its own question before a bleed-down's.
      gives_mix = turn.move is :ask_mix or (is_finished and turn.move is not :mix)
      if gives_mix { job.mix = turn.analysed }
      if gives_mix and not is_finished { input.add("{job.mix}\n") }
      if turn.move is :ask_pressure or (reminder is not none and turn.move is not :pressure) {
        job.pressure = turn.gauge
        input.add("{turn.gauge}\n")
      }

      if gives_mix and is_finished { input.add("{job.mix}\n") }

      reminder = none
      cylinder_lines.append(cylinder_lines_for(job))
      plan: Plan? = some(make_plan(job)) catch _ { none }
      is_asked = plan is some(found) and found.kept < job.pressure
      if is_asked {
        input.add(if turn.agrees { "y\n" } else { "n\n" })
      }

      if is_asked and turn.agrees and plan is some(found) {
        reminder = "You agreed to bleed down from {job.pressure} to {found.kept} bar, "
          + "so read the gauge again."
      }

      can_log = plan is not none and (turn.agrees or not is_asked)
    }
  }

  with_tool(() => {
    output = output_for(input)
    expect output.lines().filter(is_about_cylinder).map(line => Text(line)) == cylinder_lines
    expect not output.contains("That isn't a command.") and not output.contains("Enter y or n.")
    expect output.count("The fill is logged.") == fills.size
    expect logged("fills.csv", "start_bar") == fills.map(fill => "{fill.pressure}")
    expect logged("fills.csv", "start_mix") == fills.map(fill => "{fill.mix}")
    expect logged("fills.csv", "working_bar") == fills.map(fill => "{fill.working_pressure}")
    expect logged("fills.csv", "target_mix") == fills.map(fill => "{fill.target}")
    expect logged("fills.csv", "fill_bar") == fills.map(fill => "{fill.fill_pressure}")
    expect logged("fills.csv", "tolerance") == fills.map(fill => "{fill.tolerance}")
    expect logged("fills.csv", "oxygen_limit") == fills.map(fill => "{fill.oxygen_limit}")
    expect logged("fills.csv", "order") == fills.map(order_name)
  })
}
