// Lists what the blender has to do for a plan, and which parts of it have an oxygen warning.
import ./gas { Gas, Pressure }
import ./oxygen { StepIndex, is_bleed_too_rich, is_step_too_rich, is_too_rich_between }
import ./plan { Plan, tenths_of }
import ./recipe { reaches }

pub type Work = bleed | add(Gas)

// The gauge shows `from` before the work, and `to` after it.
pub data Instruction { work: Work, from: Pressure, to: Pressure, has_warning: Bool }

// How far the gauge rises during one kind of work, in tenths of a bar.
pub spec fn rise(instructions: [Instruction], work: Work) -> Int {
  instructions.sum(each => if each.work == work { each.to.units - each.from.units } else { 0 })
}

// What the gauge shows once the first `done` instructions have been followed.
spec fn gauge_after(plan: Plan, instructions: [Instruction], done: Int) -> Pressure {
  if 1 <= done <= instructions.size { instructions[done - 1].to } else { plan.job.pressure }
}

spec fn place_in_order(plan: Plan, work: Work) -> Int {
  order = plan.job.order
  :add(gas) = work else return 0
  if gas == order.first { 1 } else if gas == order.second { 2 } else { 3 }
}

pub fn instructions_for(plan: Plan) -> List<Instruction> {
  spec job = plan.job

  claim never panics
  claim result.size <= 4

  // They lead from the cylinder's pressure to the fill pressure, with no gap.
  claim every index, each in result { each.from == gauge_after(plan, result, index) }
  claim gauge_after(plan, result, result.size) == job.fill_pressure

  // A bleed-down comes first, and then the gases in the chosen order.
  claim every index in 1..result.size {
    place_in_order(plan, result[index - 1].work) < place_in_order(plan, result[index].work)
  }

  // Only a bleed-down lowers the pressure, and nothing ends above the working pressure.
  claim every each in result {
    (if each.work is :bleed { each.to < each.from } else { each.from < each.to })
      and each.to <= job.working_pressure
  }

  // No gas is added above its supply.
  claim every each in result {
    if each.work is :add(gas) { job.panel.delivers(gas, each.to.units) }
  }

  // Following them bleeds just what was planned, and gives the target within the tolerance.
  claim job.pressure.units + rise(result, :bleed) == plan.kept.units
  claim reaches(
    job,
    plan.kept.units,
    rise(result, :add(:helium)),
    rise(result, :add(:oxygen)),
    rise(result, :add(:topup)),
  )

  // One has a warning exactly when the cylinder's oxygen is above the limit at some point in it.
  claim every each in result {
    each.has_warning
      == if each.work is :bleed {
        job.mix.oxygen > job.oxygen_limit
      } else {
        is_too_rich_between(plan, each.from.units, each.to.units)
      }
  }

  bleed = Instruction {
    work: :bleed,
    from: plan.job.pressure,
    to: plan.kept,
    has_warning: is_bleed_too_rich(plan),
  }

  candidates = [bleed, addition(plan, 0), addition(plan, 1), addition(plan, 2)]
  instructions = candidates.filter(each => each.from != each.to)
  prove rise(instructions, :add(:helium)) == tenths_of(plan.steps, :helium)
  prove rise(instructions, :add(:oxygen)) == tenths_of(plan.steps, :oxygen)
  prove rise(instructions, :add(:topup)) == tenths_of(plan.steps, :topup)
  instructions
}

fn addition(plan: Plan, index: StepIndex) -> Instruction {
  step = plan.steps[index]
  has_warning = is_step_too_rich(plan, index)
  Instruction { work: :add(step.gas), from: step.from, to: step.to, has_warning }
}
