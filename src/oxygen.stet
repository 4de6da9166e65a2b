// Finds the steps in which the cylinder's mix has more oxygen than the equipment may take.
//
// As in recipe.stet, an amount of oxygen is tenths of a bar times tenths of a percent.
import ./gas { Gas }
import ./plan { Plan, Step }

pub type StepIndex = Int where 0 <= it < 3

// The claims have their own figures, so that a slip in the panel's mixes can't change both sides.
spec fn oxygen_share(plan: Plan, gas: Gas) -> Int {
  match gas {
    :helium => 0
    :oxygen => 1000
    :topup => plan.job.panel.topup.units
  }
}

// How much of a step's gas has gone in when the gauge shows `gauge` tenths of a bar.
spec fn added_by(step: Step, gauge: Int) -> Int {
  min(max(gauge, step.from.units), step.to.units) - step.from.units
}

// The oxygen in the cylinder as the gauge passes `gauge` on the way up.
spec fn oxygen_at(plan: Plan, gauge: Int) -> Int {
  plan.kept.units * plan.job.mix.oxygen.units
    + plan.steps.sum(step => added_by(step, gauge) * oxygen_share(plan, step.gas))
}

spec fn is_too_rich_at(plan: Plan, gauge: Int) -> Bool {
  oxygen_at(plan, gauge) > gauge * plan.job.oxygen_limit.units
}

pub spec fn is_too_rich_between(plan: Plan, from: Int, to: Int) -> Bool {
  any gauge in from..=to { is_too_rich_at(plan, gauge) }
}

// Whether too rich a mix is bled off, or is in the cylinder at any point while gas goes in.
pub spec fn is_ever_too_rich(plan: Plan) -> Bool {
  job = plan.job
  (plan.kept < job.pressure and job.mix.oxygen > job.oxygen_limit)
    or (plan.kept < job.fill_pressure
      and is_too_rich_between(plan, plan.kept.units, job.fill_pressure.units))
}

pub fn is_step_too_rich(plan: Plan, index: StepIndex) -> Bool {
  // A step that adds gas is reported exactly when it's too rich at some reading of the gauge.
  spec from = plan.steps[index].from.units
  spec to = plan.steps[index].to.units
  claim result == (from < to and is_too_rich_between(plan, from, to))

  step = plan.steps[index]
  if step.added() == 0 { return false }

  limit = plan.job.oxygen_limit.units
  starts_too_rich = oxygen_after(plan, index) > step.from.units * limit
  ends_too_rich = oxygen_after(plan, index + 1) > step.to.units * limit

  // These two are the rule at the step's ends, and no reading between them is richer than both.
  prove starts_too_rich == is_too_rich_at(plan, from)
  prove ends_too_rich == is_too_rich_at(plan, to)
  prove every gauge in from..=to {
    if is_too_rich_at(plan, gauge) { is_too_rich_at(plan, from) or is_too_rich_at(plan, to) }
  } by {
    richest_at_an_end(plan, index, gauge)
  }

  starts_too_rich or ends_too_rich
}

// The mix moves steadily toward the gas that's being added, so only a step's ends need testing.
proof fn richest_at_an_end(plan: Plan, index: StepIndex, gauge: Int) {
  spec step = plan.steps[index]
  spec from = step.from.units
  spec to = step.to.units

  require from <= gauge <= to

  claim if is_too_rich_at(plan, gauge) { is_too_rich_at(plan, from) or is_too_rich_at(plan, to) }

  spec share = oxygen_share(plan, step.gas)
  prove oxygen_at(plan, gauge) == oxygen_at(plan, from) + (gauge - from) * share
  prove oxygen_at(plan, to) == oxygen_at(plan, from) + (to - from) * share
}

// Bleeding doesn't change the mix, but it does send the old gas through the equipment.
pub fn is_bleed_too_rich(plan: Plan) -> Bool {
  plan.bleed() > 0 and plan.job.mix.oxygen > plan.job.oxygen_limit
}

fn oxygen_after(plan: Plan, step_count: Int) -> Int {
  require 0 <= step_count <= 3
  claim result == oxygen_at(
    plan,
    if step_count == 0 { plan.kept.units } else { plan.steps[step_count - 1].to.units },
  )

  panel = plan.job.panel
  plan.kept.units * plan.job.mix.oxygen.units
    + plan.steps[..step_count].sum(step => step.added().units * panel.mix_of(step.gas).oxygen.units)
}
