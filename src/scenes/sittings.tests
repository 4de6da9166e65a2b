// Generated lists of commands, against a model of what the console asks for and logs.
import server/scenarios
import ../blender { order_name, overfill_warning }
import ../gas { Bar, Mix, parse_mix }
import ../job { Job }
import ../main { with_tool }
import ../plan { Plan, make_plan }
import ../samples { small_job }
import ./answers { answers_for }
import ./console { logged, output_for }
import ./replans { fill_is_finished }

type Move =
  | pressure
  | ask_pressure
  | mix
  | ask_mix
  | working
  | target
  | fill
  | tolerance
  | limit
  | topup
  | helium
  | oxygen
  | bank
  | skip
  | order
  | new
  | plan
  | typo
  | log

// `gauge` and `analysed` are the blender's answers, if the turn asks for the pressure or the mix.
data Turn { move: Move, is_high: Bool, agrees: Bool, gauge: Gauge, analysed: Mix }
type Gauge = Bar where 0 <= it <= 30
type Turns = List<Turn> where it.size <= 16

// Makes the change in the model, and returns what the blender types for it. Each figure has two
// values, which between them give plans, bleed-downs and each refusal.
fn Turn.apply_to(self, edit job: Job) -> Text {
  match @move {
    :pressure => job.pressure = if @is_high { 20.1 } else { 8 }
    :mix => job.mix = parse_mix(if @is_high { "50/0" } else { "21/35" })
    :working => job.working_pressure = if @is_high { 23.2 } else { 20 }
    :target => job.target = parse_mix(if @is_high { "21/35" } else { "10/0" })
    :fill => job.fill_pressure = if @is_high { 23.2 } else { 20 }
    :tolerance => job.tolerance = if @is_high { 1 } else { 0.5 }
    :limit => job.oxygen_limit = if @is_high { 100 } else { 21 }
    :topup => job.panel.topup = if @is_high { 32 } else { 21 }
    :helium => job.panel.helium = if @is_high { :unlimited } else { :up_to(12) }
    :oxygen => job.panel.oxygen = if @is_high { :up_to(18) } else { :up_to(0) }
    :bank => job.panel.bank = if @is_high { :unlimited } else { :up_to(19) }
    :skip => job.panel.skip = if @is_high { 10 } else { 0 }
    :order => job.order = if @is_high { :topup_oxygen_helium } else { :oxygen_helium_topup }
    :new => job = Job { ..small_job, panel: job.panel }
    :ask_pressure | :ask_mix | :plan | :typo | :log => {}
  }

  match @move {
    :pressure => "pressure {job.pressure}\n"
    :ask_pressure => "pressure\n"
    :mix => "mix {job.mix}\n"
    :ask_mix => "mix\n"
    :working => "working {job.working_pressure}\n"
    :target => "target\n{job.target}\n"
    :fill => "fill\n{job.fill_pressure}\n"
    :tolerance => "tolerance {job.tolerance}\n"
    :limit => "limit {job.oxygen_limit}\n"
    :topup => "topup {job.panel.topup}\n"
    :helium => "helium {job.panel.helium}\n"
    :oxygen => "oxygen\n{job.panel.oxygen}\n"
    :bank => "bank {job.panel.bank}\n"
    :skip => "skip {job.panel.skip}\n"
    :order => "order\n{Int(job.order) + 1}\n"
    :new => "new\n{answers_for(job)}"
    :plan => "plan\n"
    :typo => if @is_high { "fill 20.05\n" } else { "help\n" }
    :log => "log\n"
  }
}

fn cylinder_lines_for(job: Job) -> List<Text> {
  line = "Cylinder: {job.pressure} bar of {job.mix}, working pressure {job.working_pressure} bar"
  [line] + overfill_warning(job)
}

fn is_about_cylinder(line: Str) -> Bool {
  line.starts_with("Cylinder: ")
    or line.starts_with("You agreed")
    or line == fill_is_finished
    or line.contains("its working pressure")
}

test "any sitting plans from the last readings, and logs each agreed plan once" (turns: Turns)
    with scenarios {
  var job = small_job, can_log = true, input = "{answers_for(small_job)}", fills = List<Job>()
  var reminder: Text? = none
  var cylinder_lines = cylinder_lines_for(job)
  last_turn = Turn { move: :log, is_high: true, agrees: true, gauge: 0, analysed: job.mix }
  for turn in turns + [last_turn] {
    input.add(turn.apply_to(edit job))
    if turn.move is :log {
      if can_log {
        input.add("A\n\n")
        fills.push(job)
        reminder = fill_is_finished
      }

      can_log = false
    } else if turn.move is not :typo {
      is_finished = reminder == fill_is_finished and turn.move is not :new
      if turn.move is :pressure | :new and not is_finished { reminder = none }
      if reminder is some(line) { cylinder_lines.push(line) }

      // Unless the fill is finished, `mix` asks its own question before a bleed-down's.
      gives_mix = turn.move is :ask_mix or (is_finished and turn.move is not :mix)
      if gives_mix { job.mix = turn.analysed }
      if gives_mix and not is_finished { input.add("{job.mix}\n") }
      if turn.move is :ask_pressure or (reminder is not none and turn.move is not :pressure) {
        job.pressure = turn.gauge
        input.add("{turn.gauge}\n")
      }

      if gives_mix and is_finished { input.add("{job.mix}\n") }

      reminder = none
      cylinder_lines.append(cylinder_lines_for(job))
      plan: Plan? = some(make_plan(job)) catch _ { none }
      is_asked = plan is some(found) and found.kept < job.pressure
      if is_asked {
        input.add(if turn.agrees { "y\n" } else { "n\n" })
      }

      if is_asked and turn.agrees and plan is some(found) {
        reminder = "You agreed to bleed down from {job.pressure} to {found.kept} bar, "
          + "so read the gauge again."
      }

      can_log = plan is not none and (turn.agrees or not is_asked)
    }
  }

  with_tool(() => {
    output = output_for(input)
    expect output.lines().filter(is_about_cylinder).map(line => Text(line)) == cylinder_lines
    expect not output.contains("That isn't a command.") and not output.contains("Enter y or n.")
    expect output.count("The fill is logged.") == fills.size
    expect logged("fills.csv", "start_bar") == fills.map(fill => "{fill.pressure}")
    expect logged("fills.csv", "start_mix") == fills.map(fill => "{fill.mix}")
    expect logged("fills.csv", "working_bar") == fills.map(fill => "{fill.working_pressure}")
    expect logged("fills.csv", "target_mix") == fills.map(fill => "{fill.target}")
    expect logged("fills.csv", "fill_bar") == fills.map(fill => "{fill.fill_pressure}")
    expect logged("fills.csv", "tolerance") == fills.map(fill => "{fill.tolerance}")
    expect logged("fills.csv", "oxygen_limit") == fills.map(fill => "{fill.oxygen_limit}")
    expect logged("fills.csv", "order") == fills.map(order_name)
  })
}
