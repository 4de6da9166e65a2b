// Generated lists of commands, against a model of what the console asks for and logs.
import server/scenarios
import ../blender { order_name, overfill_warning }
import ../gas { Bar, Mix, Pressure, parse_mix }
import ../job { Job }
import ../main { with_tool }
import ../plan { make_plan }
import ../samples { small_job }
import ./answers { answers_for }
import ./console { logged, output_for }

type Move =
  | pressure
  | ask_pressure
  | mix
  | ask_mix
  | working
  | target
  | fill
  | tolerance
  | limit
  | topup
  | helium
  | oxygen
  | bank
  | skip
  | order
  | new
  | plan
  | typo
  | log

// `gauge` and `analysed` are the blender's answers, if the turn asks for the pressure or the mix.
data Turn { move: Move, is_high: Bool, agrees: Bool, gauge: Gauge, analysed: Mix }
type Gauge = Bar where 0 <= it <= 30
type Turns = List<Turn> where it.size <= 16

// Makes the change in the model, and returns what the blender types for it. Each figure has two
// values, which between them give plans, bleed-downs and each refusal.
fn Turn.apply_to(self, edit job: Job) -> Text {
  match @move {
    :pressure => job.pressure = if @is_high { 20.1 } else { 8 }
    :mix => job.mix = parse_mix(if @is_high { "50/0" } else { "21/35" })
    :working => job.working_pressure = if @is_high { 23.2 } else { 20 }
    :target => job.target = parse_mix(if @is_high { "21/35" } else { "10/0" })
    :fill => job.fill_pressure = if @is_high { 23.2 } else { 20 }
    :tolerance => job.tolerance = if @is_high { 1 } else { 0.5 }
    :limit => job.oxygen_limit = if @is_high { 100 } else { 21 }
    :topup => job.panel.topup = if @is_high { 32 } else { 21 }
    :helium => job.panel.helium = if @is_high { :unlimited } else { :up_to(12) }
    :oxygen => job.panel.oxygen = if @is_high { :up_to(18) } else { :up_to(0) }
    :bank => job.panel.bank = if @is_high { :unlimited } else { :up_to(19) }
    :skip => job.panel.skip = if @is_high { 10 } else { 0 }
    :order => job.order = if @is_high { :topup_oxygen_helium } else { :oxygen_helium_topup }
    :new => job = Job { ..small_job, panel: job.panel }
    :ask_pressure | :ask_mix | :plan | :typo | :log => {}
  }

  match @move {
    :pressure => "pressure {job.pressure}\n"
    :ask_pressure => "pressure\n"
    :mix => "mix {job.mix}\n"
    :ask_mix => "mix\n"
    :working => "working {job.working_pressure}\n"
    :target => "target\n{job.target}\n"
    :fill => "fill\n{job.fill_pressure}\n"
    :tolerance => "tolerance {job.tolerance}\n"
    :limit => "limit {job.oxygen_limit}\n"
    :topup => "topup {job.panel.topup}\n"
    :helium => "helium {job.panel.helium}\n"
    :oxygen => "oxygen\n{job.panel.oxygen}\n"
    :bank => "bank {job.panel.bank}\n"
    :skip => "skip {job.panel.skip}\n"
    :order => "order\n{Int(job.order) + 1}\n"
    :new => "new\n{answers_for(job)}"
    :plan => "plan\n"
    :typo => if @is_high { "fill 20.05\n" } else { "help\n" }
    :log => "log\n"
  }
}

type Stage = as_entered | agreed(from: Pressure, to: Pressure) | finished

// The model of a sitting. It gathers what the blender types, and what has to come of that.
type Sitting {
  job: Job,
  stage: Stage = :as_entered,
  can_log: Bool = true,
  input: Text,
  cylinder_lines: List<Text>,
  fills: List<Job> = [],
}

// The job has to have a plan with no bleed-down.
fn Sitting.new(job: Job) -> Sitting {
  Sitting { job, input: "{answers_for(job)}", cylinder_lines: cylinder_lines_for(job) }
}

fn Sitting.play(edit self, turn: Turn) {
  @input.add(turn.apply_to(edit @job))
  match turn.move {
    :typo => {}
    :log => if @can_log { @log_fill() }
    :new => @see_plan(turn)
    else => {
      @give_readings(turn)
      @see_plan(turn)
    }
  }
}

fn Sitting.log_fill(edit self) {
  @input.add("A\n\n")
  @fills.push(@job)
  @stage = :finished
  @can_log = false
}

// Answers the questions about the cylinder that come between a command and its plan.
fn Sitting.give_readings(edit self, turn: Turn) {
  match @stage {
    :as_entered => {
      if turn.move is :ask_pressure { @give_pressure(turn) }
      if turn.move is :ask_mix { @give_mix(turn) }
    }
    :agreed(from, to) => {
      if turn.move is :ask_mix { @give_mix(turn) }
      if turn.move is not :pressure {
        @cylinder_lines.push(
          "You agreed to bleed down from {from} to {to} bar, so read the gauge again."
        )
        @give_pressure(turn)
      }
    }
    :finished => {
      @cylinder_lines.push(
        "That fill is finished, so read the gauge and analyse the cylinder again."
      )
      if turn.move is not :pressure { @give_pressure(turn) }
      if turn.move is not :mix { @give_mix(turn) }
    }
  }
}

fn Sitting.give_pressure(edit self, turn: Turn) {
  @job.pressure = turn.gauge
  @input.add("{turn.gauge}\n")
}

fn Sitting.give_mix(edit self, turn: Turn) {
  @job.mix = turn.analysed
  @input.add("{turn.analysed}\n")
}

// Answers the question about a bleed-down, if the job's plan has one.
fn Sitting.see_plan(edit self, turn: Turn) {
  @cylinder_lines.append(cylinder_lines_for(@job))
  @stage = :as_entered
  @can_log = false
  plan = make_plan(@job) catch _ { return }
  if plan.kept < @job.pressure {
    @input.add(if turn.agrees { "y\n" } else { "n\n" })
    if not turn.agrees { return }
    @stage = :agreed(@job.pressure, plan.kept)
  }

  @can_log = true
}

fn cylinder_lines_for(job: Job) -> List<Text> {
  line = "Cylinder: {job.pressure} bar of {job.mix}, working pressure {job.working_pressure} bar"
  [line] + overfill_warning(job)
}

fn is_about_cylinder(line: Str) -> Bool {
  line.starts_with("Cylinder: ")
    or line.starts_with("You agreed")
    or line.starts_with("That fill is finished")
    or line.contains("its working pressure")
}

test "any sitting plans from the last readings, and logs each agreed plan once" (turns: Turns)
    with scenarios {
  last_turn = Turn { move: :log, is_high: true, agrees: true, gauge: 0, analysed: small_job.mix }
  var sitting = Sitting(small_job)
  for turn in turns + [last_turn] { sitting.play(turn) }
  Sitting { input, cylinder_lines, fills, .. } = sitting

  with_tool(() => {
    output = output_for(input)
    expect output.lines().filter(is_about_cylinder).map(line => Text(line)) == cylinder_lines
    expect not output.contains("That isn't a command.") and not output.contains("Enter y or n.")
    expect output.count("The fill is logged.") == fills.size
    expect logged("fills.csv", "start_bar") == fills.map(fill => "{fill.pressure}")
    expect logged("fills.csv", "start_mix") == fills.map(fill => "{fill.mix}")
    expect logged("fills.csv", "working_bar") == fills.map(fill => "{fill.working_pressure}")
    expect logged("fills.csv", "target_mix") == fills.map(fill => "{fill.target}")
    expect logged("fills.csv", "fill_bar") == fills.map(fill => "{fill.fill_pressure}")
    expect logged("fills.csv", "tolerance") == fills.map(fill => "{fill.tolerance}")
    expect logged("fills.csv", "oxygen_limit") == fills.map(fill => "{fill.oxygen_limit}")
    expect logged("fills.csv", "order") == fills.map(order_name)
  })
}
