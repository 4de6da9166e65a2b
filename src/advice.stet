// Finds what fuller supplies, another fill order or some tolerance would do for a job.
import ./gas { Bar, Pressure, Share }
import ./job { Job, Order }
import ./plan { Plan, smallest_bleed }
import ./recipe { can_blend, find_recipe }

pub const least_tolerance: Share = 0.1

pub data Suggestion { order: Order, bleed: Pressure }

// Returns the order that bleeds the least, or none if no order has a plan.
pub fn best_order(job: Job) -> Suggestion? {
  // With the same figures, that order has a plan, which bleeds just what was promised.
  claim if result is some(best) {
    smallest_bleed(Job { ..job, order: best.order }) == best.bleed
  }

  // No order bleeds less, and none that's listed before it bleeds as little.
  claim every order: Order {
    if smallest_bleed(Job { ..job, order }) is some(bleed) {
      result is some(best)
        and (best.bleed < bleed or (best.bleed == bleed and Int(best.order) <= Int(order)))
    }
  }

  var best: Suggestion? = none
  for order in Order.all {
    bleed = smallest_bleed(Job { ..job, order }) else continue
    if best is some(found) and found.bleed <= bleed { continue }
    best = Suggestion { order, bleed }
  }

  best
}

// Returns the best order, if it bleeds less than the plan does.
pub fn better_order(plan: Plan) -> Suggestion? {
  claim result
    == if best_order(plan.job) is some(best) and best.bleed < plan.bleed() {
      some(best)
    } else {
      none
    }

  proof full_supplies_bleed_least(plan.job, best_order(plan.job)?.order else plan.job.order)

  // The order only matters to a supply, so this saves six searches.
  if plan.job.panel.has_full_supplies() { return none }

  best = try best_order(plan.job)
  if best.bleed < plan.bleed() { best } else { none }
}

// Returns how much less would be bled with every supply at `any`.
pub fn saving_from_supplies(plan: Plan) -> Bar {
  claim never panics
  claim smallest_bleed(plan.job.with_full_supplies()) is some(bleed)
    and result == plan.bleed() - bleed

  if plan.job.panel.has_full_supplies() { return 0 }

  proof full_supplies_bleed_least(plan.job, plan.job.order)
  bleed =
    smallest_bleed(plan.job.with_full_supplies()) else panic("full supplies can follow any plan")
  plan.bleed() - bleed
}

// Returns how much less would be bled at the least tolerance, if the job allows none.
pub fn saving_from_tolerance(plan: Plan) -> Bar {
  claim never panics
  claim if plan.job.tolerance == 0 {
    smallest_bleed(Job { ..plan.job, tolerance: 0.1 }) is some(bleed)
      and result == plan.bleed() - bleed
  } else {
    result == 0
  }

  if plan.job.tolerance > 0 { return 0 }

  looser = Job { ..plan.job, tolerance: least_tolerance }
  prove if find_recipe(plan.job) is some(found) { found.is_right_for(looser) }
  bleed = smallest_bleed(looser) else panic("an exact plan is within any tolerance")
  plan.bleed() - bleed
}

// Full supplies can follow the recipe of any order, so they never bleed more than it does.
proof fn full_supplies_bleed_least(job: Job, order: Order) {
  spec full = job.with_full_supplies()

  claim if smallest_bleed(Job { ..job, order }) is some(bleed) {
    smallest_bleed(full) is some(least) and least <= bleed
  }

  if find_recipe(Job { ..job, order }) is some(found) {
    prove can_blend(
      full, found.kept.units, found.helium.units, found.oxygen.units, found.topup.units,
    )
  }
}
