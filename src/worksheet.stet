// Puts a job and its plan into the lines that the blender reads.
import ./advice {
  best_order, better_order, least_tolerance, saving_from_supplies, saving_from_tolerance,
}
import ./charge { final_mix, mix_at }
import ./gas { Mix, Supply }
import ./instructions { Instruction, Work, instructions_for }
import ./job { Job }
import ./oxygen { is_bleed_too_rich }
import ./panel { Panel }
import ./plan { NoPlan, Plan, Step }

pub fn describe_job(job: Job) -> List<Text> {
  var lines: List<Text> = [
    "Cylinder: {job.pressure} bar of {job.mix}, working pressure {job.working_pressure} bar",
    "Target:   {job.fill_pressure} bar of {job.target}, tolerance {job.tolerance}",
    "Order:    {job.order.name_on(job.panel)}, with an oxygen limit of {job.oxygen_limit}%",
  ]

  if job.panel.has_limits() {
    Panel { helium, oxygen, bank, .. } = job.panel
    lines.push("Supplies: helium {in_bar(helium)}, oxygen {in_bar(oxygen)}, bank {in_bar(bank)}")
  }

  lines
}

fn in_bar(supply: Supply) -> Text {
  if supply is :unlimited { "{supply}" } else { "{supply} bar" }
}

pub fn describe_no_plan(job: Job, reason: NoPlan) -> List<Text> {
  match reason {
    :above_working_pressure => [
      "No plan: {job.fill_pressure} bar is above the working pressure of {job.working_pressure} bar.",
    ]
    :out_of_reach => [
      "No plan: helium, oxygen and {job.panel.name_of(:topup)} can't make {job.target}, "
        + "however much is bled off.",
      "Change the target, or widen the tolerance.",
    ]
    :short_supplies => [
      "No plan: the supplies can't make this fill in this order.",
      if best_order(job) is some(best) {
        "The order {best.order.name_on(job.panel)} has a plan."
      } else {
        "No other order has a plan."
      },
    ]
  }
}

pub fn describe_bleed(plan: Plan) -> List<Text> {
  claim result.any(line => line.starts_with("WARNING: oxygen is above"))
    == (plan.kept < plan.job.pressure and plan.job.mix.oxygen > plan.job.oxygen_limit)

  var lines: List<Text> = [
    "The target can't be reached from what's in the cylinder.",
    "The smallest bleed-down is {plan.bleed()} bar, from {plan.job.pressure} to {plan.kept} bar.",
  ]

  lines.append(describe_savings(plan))
  if is_bleed_too_rich(plan) { lines.push(warning(plan, "the gas to be bled")) }
  lines
}

fn describe_savings(plan: Plan) -> List<Text> {
  claim every line in result {
    line.starts_with("Fuller supplies")
      or line.starts_with("The order")
      or line.starts_with("A tolerance")
  }

  var lines = List<Text>()
  saving = saving_from_supplies(plan)
  if saving > 0 {
    lines.push("Fuller supplies would save {saving} bar of that.")
  }

  if better_order(plan) is some(better) {
    name = better.order.name_on(plan.job.panel)
    lines.push("The order {name} would save {plan.bleed() - better.bleed} bar of that.")
  }

  looser_saving = saving_from_tolerance(plan)
  if looser_saving > 0 {
    lines.push("A tolerance of {least_tolerance} would save {looser_saving} bar of that.")
  }

  lines
}

// The lines of the first `count` instructions, which are numbered from 1.
spec fn numbered(plan: Plan, instructions: [Instruction], count: Int) -> [Text] {
  if not (1 <= count <= instructions.size <= 4) { return [] }
  numbered(plan, instructions, count - 1) + describe_step(plan, count, instructions[count - 1])
}

// The line that a step has if it's skipped.
spec fn skipped_line(step: Step) -> [Text] {
  if step.skipped == 0 { return [] }
  match step.gas {
    :helium => ["Skipped: {step.skipped} bar of helium."]
    :oxygen => ["Skipped: {step.skipped} bar of oxygen."]
    :topup => []
  }
}

spec fn skipped_lines(plan: Plan) -> [Text] {
  [first, second, third] = plan.steps
  skipped_line(first) + skipped_line(second) + skipped_line(third)
}

pub fn describe_steps(plan: Plan) -> List<Text> {
  // Every instruction is there, in order, then every skipped gas, and then only one more line.
  spec wanted = instructions_for(plan)
  claim if wanted.is_empty() {
    skipped_lines(plan).is_empty()
  } else {
    result[..result.size - 1] == numbered(plan, wanted, wanted.size) + skipped_lines(plan)
  }

  instructions = instructions_for(plan)
  var lines = List<Text>()
  for index, instruction in instructions {
    invariant lines == numbered(plan, instructions, index)

    lines.append(describe_step(plan, index + 1, instruction))
  }

  if instructions.is_empty() { lines.push("There's nothing to add.") }
  lines.append(describe_skipped(plan))
  lines.push("Result: {plan.job.fill_pressure} bar of {final_mix(plan)}. Analyse it before use.")
  lines
}

fn describe_skipped(plan: Plan) -> List<Text> {
  claim result == skipped_lines(plan)

  plan.steps
    .filter(step => step.skipped > 0)
    .map(step => "Skipped: {step.skipped} bar of {plan.job.panel.name_of(step.gas)}.")
}

spec fn nitrogen_in(mix: Mix) -> Int { 1000 - mix.oxygen.units - mix.helium.units }

// The lines that a step has for bringing in what the target lacks.
spec fn unwanted_lines(job: Job, number: Int, work: Work) -> [Text] {
  :add(gas) = work else return []
  added = job.panel.mix_of(gas)
  adds_helium = added.helium > 0 and job.target.helium == 0
  adds_nitrogen = nitrogen_in(added) > 0 and nitrogen_in(job.target) == 0
  helium = "   WARNING: step {number} adds helium, and the target has none."
  nitrogen = "   WARNING: step {number} adds nitrogen, and the target has none."
  (if adds_helium { [helium] } else { [] }) + (if adds_nitrogen { [nitrogen] } else { [] })
}

fn describe_step(plan: Plan, number: Int, instruction: Instruction) -> List<Text> {
  // It gives the gas and the pressure to reach, then any oxygen warning, and then any of a gas that
  // the target lacks.
  spec rest = if instruction.has_warning { 2 } else { 1 }
  claim result.size >= rest and result[rest..] == unwanted_lines(plan.job, number, instruction.work)
  claim result[0].starts_with(match instruction.work {
    :bleed => "{number}. Bleed down to {instruction.to} bar"
    :add(gas) => "{number}. Add {plan.job.panel.name_of(gas)} to {instruction.to} bar"
  })

  claim if instruction.has_warning { result[1].starts_with("   WARNING: oxygen is above") }

  Instruction { work, from, to, has_warning } = instruction
  line = match work {
    :bleed => "{number}. Bleed down to {to} bar (-{from - to})"
    :add(gas) => {
      name = plan.job.panel.name_of(gas)
      "{number}. Add {name} to {to} bar (+{to - from}), giving {mix_at(plan, to)}"
    }
  }

  var lines: List<Text> = [line]
  if has_warning { lines.push("   {warning(plan, "step {number}")}") }
  if unwanted_gas(work, plan.job.target) is some(name) {
    lines.push("   WARNING: step {number} adds {name}, and the target has none.")
  }

  lines
}

// Names the gas that the work brings in, if the target has none of it.
fn unwanted_gas(work: Work, target: Mix) -> Str? {
  match work {
    :add(:helium) if target.helium == 0 => "helium"
    :add(:topup) if target.oxygen + target.helium == 100 => "nitrogen"
    else => none
  }
}

fn warning(plan: Plan, place: Str) -> Text {
  "WARNING: oxygen is above the equipment's {plan.job.oxygen_limit}% limit in {place}."
}
