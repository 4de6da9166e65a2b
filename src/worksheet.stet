// Puts a job and its plan into the lines that the blender reads.
import ./advice {
  best_order, better_order, least_tolerance, saving_from_supplies, saving_from_tolerance,
}
import ./charge { final_mix, mix_at }
import ./gas { Supply }
import ./instructions { Instruction, Warning, instructions_for }
import ./job { Job }
import ./oxygen { is_bleed_too_rich }
import ./panel { Panel }
import ./plan { NoPlan, Plan, Step }

pub fn describe_job(job: Job) -> List<Text> {
  var lines: List<Text> = [
    "Cylinder: {job.pressure} bar of {job.mix}, working pressure {job.working_pressure} bar",
    "Target:   {job.fill_pressure} bar of {job.target}, tolerance {job.tolerance}",
    "Order:    {job.order.name_on(job.panel)}, with an oxygen limit of {job.oxygen_limit}%",
  ]

  if not job.panel.has_full_supplies() {
    Panel { helium, oxygen, bank, .. } = job.panel
    lines.push("Supplies: helium {in_bar(helium)}, oxygen {in_bar(oxygen)}, bank {in_bar(bank)}")
  }

  lines
}

fn in_bar(supply: Supply) -> Text {
  if supply is :unlimited { "{supply}" } else { "{supply} bar" }
}

pub fn describe_no_plan(job: Job, reason: NoPlan) -> List<Text> {
  match reason {
    :above_working_pressure => [
      "No plan: {job.fill_pressure} bar is above the working pressure of {job.working_pressure} bar.",
    ]
    :out_of_reach => [
      "No plan: helium, oxygen and {job.panel.name_of(:topup)} can't make {job.target}, "
        + "however much is bled off.",
      "Change the target, or widen the tolerance.",
    ]
    :short_supplies => [
      "No plan: the supplies can't make this fill in this order.",
      if best_order(job) is some(best) {
        "The order {best.order.name_on(job.panel)} has a plan."
      } else {
        "No other order has a plan."
      },
    ]
  }
}

pub fn describe_bleed(plan: Plan) -> List<Text> {
  claim result.any(line => line.starts_with("WARNING: oxygen is above"))
    == (plan.kept < plan.job.pressure and plan.job.mix.oxygen > plan.job.oxygen_limit)

  var lines: List<Text> = [
    "The target can't be reached from what's in the cylinder.",
    "The smallest bleed-down is {plan.bleed()} bar, from {plan.job.pressure} to {plan.kept} bar.",
  ]

  lines.append(describe_savings(plan))
  if is_bleed_too_rich(plan) {
    lines.push(describe_warning(plan.job, :too_much_oxygen, "the gas to be bled"))
  }

  lines
}

fn describe_savings(plan: Plan) -> List<Text> {
  claim every line in result {
    line.starts_with("Fuller supplies")
      or line.starts_with("The order")
      or line.starts_with("A tolerance")
  }

  var lines = List<Text>()
  saving = saving_from_supplies(plan)
  if saving > 0 {
    lines.push("Fuller supplies would save {saving} bar of that.")
  }

  if better_order(plan) is some(better) {
    name = better.order.name_on(plan.job.panel)
    lines.push("The order {name} would save {plan.bleed() - better.bleed} bar of that.")
  }

  looser_saving = saving_from_tolerance(plan)
  if looser_saving > 0 {
    lines.push("A tolerance of {least_tolerance} would save {looser_saving} bar of that.")
  }

  lines
}

// The lines of the first `count` instructions, which are numbered from 1.
spec fn numbered(plan: Plan, instructions: [Instruction], count: Int) -> [Text] {
  if not (1 <= count <= instructions.size <= 4) { return [] }
  numbered(plan, instructions, count - 1) + describe_step(plan, count, instructions[count - 1])
}

// The line that a step has if it's skipped.
spec fn skipped_line(step: Step) -> [Text] {
  if step.skipped == 0 { return [] }
  match step.gas {
    :helium => ["Skipped: {step.skipped} bar of helium."]
    :oxygen => ["Skipped: {step.skipped} bar of oxygen."]
    :topup => []
  }
}

spec fn skipped_lines(plan: Plan) -> [Text] {
  [first, second, third] = plan.steps
  skipped_line(first) + skipped_line(second) + skipped_line(third)
}

pub fn describe_steps(plan: Plan) -> List<Text> {
  // Every instruction is there, in order, then every skipped gas, and then only one more line.
  spec wanted = instructions_for(plan)
  claim if wanted.is_empty() {
    skipped_lines(plan).is_empty()
  } else {
    result[..result.size - 1] == numbered(plan, wanted, wanted.size) + skipped_lines(plan)
  }

  instructions = instructions_for(plan)
  var lines = List<Text>()
  for index, instruction in instructions {
    invariant lines == numbered(plan, instructions, index)

    lines.append(describe_step(plan, index + 1, instruction))
  }

  if instructions.is_empty() { lines.push("There's nothing to add.") }
  lines.append(describe_skipped(plan))
  lines.push("Result: {plan.job.fill_pressure} bar of {final_mix(plan)}. Analyse it before use.")
  lines
}

fn describe_skipped(plan: Plan) -> List<Text> {
  claim result == skipped_lines(plan)

  plan.steps
    .filter(step => step.skipped > 0)
    .map(step => "Skipped: {step.skipped} bar of {plan.job.panel.name_of(step.gas)}.")
}

// Whether this is the line that a step should have for the warning.
spec fn is_line_for(warning: Warning, number: Int, line: Text) -> Bool {
  match warning {
    :too_much_oxygen => line.starts_with("   WARNING: oxygen is above")
    :unwanted_helium => line == "   WARNING: step {number} adds helium, and the target has none."
    :unwanted_nitrogen =>
      line == "   WARNING: step {number} adds nitrogen, and the target has none."
  }
}

fn describe_step(plan: Plan, number: Int, instruction: Instruction) -> List<Text> {
  // It gives the gas and the pressure to reach, and then a line for each warning.
  claim result.size == 1 + instruction.warnings.size
  claim result[0].starts_with(match instruction.work {
    :bleed => "{number}. Bleed down to {instruction.to} bar"
    :add(gas) => "{number}. Add {plan.job.panel.name_of(gas)} to {instruction.to} bar"
  })

  claim every index, warning in instruction.warnings {
    is_line_for(warning, number, result[index + 1])
  }

  Instruction { work, from, to, warnings } = instruction
  line = match work {
    :bleed => "{number}. Bleed down to {to} bar (-{from - to})"
    :add(gas) => {
      name = plan.job.panel.name_of(gas)
      "{number}. Add {name} to {to} bar (+{to - from}), giving {mix_at(plan, to)}"
    }
  }

  [line] + warnings.map(warning => "   {describe_warning(plan.job, warning, "step {number}")}")
}

// `place` is a step, or the gas to be bled.
fn describe_warning(job: Job, warning: Warning, place: Str) -> Text {
  match warning {
    :too_much_oxygen =>
      "WARNING: oxygen is above the equipment's {job.oxygen_limit}% limit in {place}."
    :unwanted_helium => "WARNING: {place} adds helium, and the target has none."
    :unwanted_nitrogen => "WARNING: {place} adds nitrogen, and the target has none."
  }
}
