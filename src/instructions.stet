// Lists what the blender has to do for a plan, and the warnings for each part of it.
import ./gas { Gas, Mix, Pressure }
import ./job { Job }
import ./oxygen { StepIndex, is_bleed_too_rich, is_step_too_rich, is_too_rich_between }
import ./plan { Plan, tenths_of }
import ./recipe { reaches }

pub type Work = bleed | add(Gas)

// The cylinder's oxygen is above the equipment's limit, or a gas goes in that the target lacks.
pub type Warning = too_much_oxygen | unwanted_helium | unwanted_nitrogen

// The gauge shows `from` before the work, and `to` after it.
pub data Instruction { work: Work, from: Pressure, to: Pressure, warnings: List<Warning> }

// How far the gauge rises during one kind of work, in tenths of a bar.
pub spec fn rise(instructions: [Instruction], work: Work) -> Int {
  instructions.sum(each => if each.work == work { each.to.units - each.from.units } else { 0 })
}

// What the gauge shows once the first `done` instructions have been followed.
spec fn gauge_after(plan: Plan, instructions: [Instruction], done: Int) -> Pressure {
  if 1 <= done <= instructions.size { instructions[done - 1].to } else { plan.job.pressure }
}

spec fn place_in_order(plan: Plan, work: Work) -> Int {
  order = plan.job.order
  :add(gas) = work else return 0
  if gas == order.first { 1 } else if gas == order.second { 2 } else { 3 }
}

spec fn nitrogen_in(mix: Mix) -> Int { 1000 - mix.oxygen.units - mix.helium.units }

// The warnings for bringing in what the target lacks.
spec fn unwanted_gases(job: Job, work: Work) -> [Warning] {
  :add(gas) = work else return []
  added = job.panel.mix_of(gas)
  only_if(added.helium > 0 and job.target.helium == 0, :unwanted_helium)
    + only_if(nitrogen_in(added) > 0 and nitrogen_in(job.target) == 0, :unwanted_nitrogen)
}

spec fn only_if(is_due: Bool, warning: Warning) -> [Warning] {
  if is_due { [warning] } else { [] }
}

pub fn instructions_for(plan: Plan) -> List<Instruction> {
  spec job = plan.job

  claim never panics
  claim result.size <= 4

  // They lead from the cylinder's pressure to the fill pressure, with no gap.
  claim every index, each in result { each.from == gauge_after(plan, result, index) }
  claim gauge_after(plan, result, result.size) == job.fill_pressure

  // A bleed-down comes first, and then the gases in the chosen order.
  claim every index in 1..result.size {
    place_in_order(plan, result[index - 1].work) < place_in_order(plan, result[index].work)
  }

  // Only a bleed-down lowers the pressure, and nothing ends above the working pressure.
  claim every each in result {
    (if each.work is :bleed { each.to < each.from } else { each.from < each.to })
      and each.to <= job.working_pressure
  }

  // No gas is added above its supply.
  claim every each in result {
    if each.work is :add(gas) { job.panel.delivers(gas, each.to.units) }
  }

  // Following them bleeds just what was planned, and gives the target within the tolerance.
  claim job.pressure.units + rise(result, :bleed) == plan.kept.units
  claim reaches(
    job,
    plan.kept.units,
    rise(result, :add(:helium)),
    rise(result, :add(:oxygen)),
    rise(result, :add(:topup)),
  )

  // One has an oxygen warning exactly when the cylinder's oxygen is above the limit at some point
  // in it.
  claim every each in result {
    each.warnings.has(:too_much_oxygen)
      == if each.work is :bleed {
        job.mix.oxygen > job.oxygen_limit
      } else {
        is_too_rich_between(plan, each.from.units, each.to.units)
      }
  }

  // After that, it's warned of exactly those gases that it adds and the target lacks.
  claim every each in result {
    each.warnings
      == only_if(each.warnings.has(:too_much_oxygen), :too_much_oxygen)
        + unwanted_gases(job, each.work)
  }

  candidates = [bleed_down(plan), addition(plan, 0), addition(plan, 1), addition(plan, 2)]
  instructions = candidates.filter(each => each.from != each.to)
  prove rise(instructions, :add(:helium)) == tenths_of(plan.steps, :helium)
  prove rise(instructions, :add(:oxygen)) == tenths_of(plan.steps, :oxygen)
  prove rise(instructions, :add(:topup)) == tenths_of(plan.steps, :topup)
  instructions
}

fn bleed_down(plan: Plan) -> Instruction {
  var warnings = List<Warning>()
  if is_bleed_too_rich(plan) { warnings.push(:too_much_oxygen) }
  Instruction { work: :bleed, from: plan.job.pressure, to: plan.kept, warnings }
}

fn addition(plan: Plan, index: StepIndex) -> Instruction {
  step = plan.steps[index]
  target = plan.job.target
  var warnings = List<Warning>()
  if is_step_too_rich(plan, index) { warnings.push(:too_much_oxygen) }
  if step.gas is :helium and target.helium == 0 { warnings.push(:unwanted_helium) }
  if step.gas is :topup and target.oxygen + target.helium == 100 {
    warnings.push(:unwanted_nitrogen)
  }

  Instruction { work: :add(step.gas), from: step.from, to: step.to, warnings }
}
