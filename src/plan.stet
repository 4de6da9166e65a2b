// Lays a recipe out as steps, in the blender's order.
import ./gas { Bar, Gas, Pressure }
import ./job { Job }
import ./recipe { Recipe, can_blend, find_recipe, reaches }
import ./skip { skip_small_additions }

// A step that has nothing to add ends where it starts. So does one that was too small to bother
// with, and then `skipped` is what it would have added.
pub data Step { gas: Gas, from: Pressure, to: Pressure, skipped: Pressure = 0 }

// The cylinder is bled down to `kept`, if it holds more, and then the steps are made in turn.
pub type Plan { pub readonly job: Job, pub readonly kept: Pressure, pub readonly steps: [Step; 3] }
  // Each step starts where the one before it ended, and no addition is negative.
  claim @kept <= @job.pressure
  claim @kept == @steps[0].from
    and @steps[0].to == @steps[1].from
    and @steps[1].to == @steps[2].from
  claim every step in @steps { step.from <= step.to }

  // It bleeds no more than it has to.
  claim smallest_bleed(@job) == @job.pressure - @kept

  // The steps are in the chosen order, and end at the fill pressure.
  claim @steps[0].gas == @job.order.first
    and @steps[1].gas == @job.order.second
    and @steps[2].gas == @job.order.third
  claim @steps[2].to == @job.fill_pressure

  // No step goes above the working pressure.
  claim every step in @steps { step.to <= @job.working_pressure }

  // No step that adds a gas ends above that gas's supply.
  claim every step in @steps {
    if step.from < step.to { @job.panel.delivers(step.gas, step.to.units) }
  }

  // Following the steps gives the target, within the tolerance.
  claim reaches(
    @job,
    @kept.units,
    tenths_of(@steps, :helium),
    tenths_of(@steps, :oxygen),
    tenths_of(@steps, :topup),
  )

  // Only helium or oxygen that's below the `skip` figure is skipped, and then none of it is added.
  claim every step in @steps {
    if step.skipped > 0 {
      step.gas is not :topup and step.skipped < @job.panel.skip and step.from == step.to
    }
  }

  // The top-up gas takes its place.
  claim every step in @steps {
    if step.skipped > 0 { tenths_of(@steps, :topup) >= step.skipped.units }
  }

pub type NoPlan = above_working_pressure | out_of_reach | short_supplies

pub fn Step.added(self) -> Bar { @to - @from }

pub fn Plan.bleed(self) -> Pressure { @job.pressure - @kept }

// How much of a gas goes in, in tenths of a bar, for someone who follows the steps.
pub spec fn tenths_of(steps: [Step; 3], gas: Gas) -> Int {
  steps.sum(step => if step.gas == gas { step.to.units - step.from.units } else { 0 })
}

pub fn make_plan(job: Job) -> Plan {
  claim never panics
  claim if succeeds { result.job == job }

  // If there's any safe way to reach the target with these supplies and in this order, there's a
  // plan, and it bleeds no more.
  claim every kept: Int, helium: Int, oxygen: Int, topup: Int {
    if job.fill_pressure <= job.working_pressure and can_blend(job, kept, helium, oxygen, topup) {
      succeeds and kept <= result.kept.units
    }
  }

  // The supplies are blamed exactly when fuller ones would do.
  claim (fails NoPlan.short_supplies)
    == (fails and smallest_bleed(job.with_full_supplies()) is not none)
  claim smallest_bleed(job) == if succeeds { some(result.bleed()) } else { none }

  // All the helium and oxygen that the search chose is either added or marked as skipped.
  claim if succeeds {
    find_recipe(job) is some(found) and every step in result.steps {
      step.gas is :topup or step.added() + step.skipped == found.amount(step.gas)
    }
  }

  // The steps are what skipping leaves of that recipe, which is all of it if `skip` is 0.
  claim if succeeds {
    find_recipe(job) is some(found) and every step in result.steps {
      step.added() == skip_small_additions(job, found).amount(step.gas)
        and (job.panel.skip > 0 or step.added() == found.amount(step.gas))
    }
  }

  if job.fill_pressure > job.working_pressure { fail NoPlan.above_working_pressure }
  closest = find_recipe(job) else {
    is_short =
      not job.panel.has_full_supplies() and find_recipe(job.with_full_supplies()) is not none
    fail if is_short { NoPlan.short_supplies } else { NoPlan.out_of_reach }
  }

  recipe = skip_small_additions(job, closest)
  first = next_step(recipe, closest, job.order.first, recipe.kept)
  second = next_step(recipe, closest, job.order.second, first.to)
  third = next_step(recipe, closest, job.order.third, second.to)
  Plan { job, kept: recipe.kept, steps: [first, second, third] }
}

// Returns what the job's plan would bleed, or none if it has no plan.
pub fn smallest_bleed(job: Job) -> Pressure? {
  if job.fill_pressure > job.working_pressure { return none }
  job.pressure - (try find_recipe(job)).kept
}

fn next_step(recipe: Recipe, closest: Recipe, gas: Gas, from: Pressure) -> Step {
  added = recipe.amount(gas)
  Step { gas, from, to: from + added, skipped: if added == 0 { closest.amount(gas) } else { 0 } }
}
