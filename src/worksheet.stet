// Puts a job and its plan into the lines that the blender reads.
import ./charge { Charge }
import ./gas { Mix }
import ./job { Job }
import ./oxygen { is_bleed_too_rich, is_step_too_rich }
import ./plan { NoPlan, Plan }

pub fn describe_job(job: Job) -> List<Text> {
  [
    "Cylinder: {job.pressure} bar of {job.mix}, working pressure {job.working_pressure} bar",
    "Target:   {job.fill_pressure} bar of {job.target}, tolerance {job.tolerance}",
    "Order:    {job.order}, with an oxygen limit of {job.oxygen_limit}%",
  ]
}

pub fn describe_no_plan(job: Job, reason: NoPlan) -> List<Text> {
  match reason {
    :above_working_pressure => [
      "No plan: {job.fill_pressure} bar is above the working pressure of {job.working_pressure} bar.",
    ]
    :out_of_reach => [
      "No plan: helium, oxygen and air can't make {job.target}, however much is bled off.",
      "Change the target, or widen the tolerance.",
    ]
  }
}

pub fn describe_bleed(plan: Plan) -> List<Text> {
  var lines: List<Text> = [
    "The target can't be reached from what's in the cylinder.",
    "The smallest bleed-down is {plan.bleed()} bar, from {plan.job.pressure} to {plan.kept} bar.",
  ]

  if is_bleed_too_rich(plan) { lines.push(warning(plan, "the gas to be bled")) }
  lines
}

// A step that adds nothing is left out.
pub fn describe_steps(plan: Plan) -> List<Text> {
  var lines = List<Text>(), number = 0
  if plan.bleed() > 0 {
    number += 1
    lines.push("{number}. Bleed down to {plan.kept} bar (-{plan.bleed()})")
    if is_bleed_too_rich(plan) { lines.push("   {warning(plan, "step {number}")}") }
  }

  for index, step in plan.steps {
    if step.added() == 0 { continue }
    number += 1
    mix = mix_after(plan, index + 1)
    lines.push("{number}. Add {step.gas} to {step.to} bar (+{step.added()}), giving {mix}")
    if is_step_too_rich(plan, index) { lines.push("   {warning(plan, "step {number}")}") }
  }

  if number == 0 { lines.push("There's nothing to add.") }
  lines.push("Result: {plan.job.fill_pressure} bar of {final_mix(plan)}. Analyse it before use.")
  lines
}

pub fn final_mix(plan: Plan) -> Mix { mix_after(plan, plan.steps.size) }

fn mix_after(plan: Plan, step_count: Int) -> Mix {
  var charge = Charge(plan.kept, plan.job.mix)
  for step in plan.steps[..step_count] { charge += Charge(step.added(), step.gas.mix) }
  charge.mix()
}

fn warning(plan: Plan, place: Str) -> Text {
  "WARNING: oxygen is above the equipment's {plan.job.oxygen_limit}% limit in {place}."
}
