// A model of the search that tries every recipe, so its pressures are a few bar.
import ./gas { Bar, Mix, Percent, Supply, TopupShare }
import ./job { Job, Order }
import ./panel { Panel }
import ./recipe { Recipe }

type Tenths = Int where 0 <= it <= 24
type Tolerance = Percent where 0 <= it <= 10

pub data SmallJob {
  pressure: Tenths,
  mix: Mix,
  target: Mix,
  fill: Tenths,
  tolerance: Tolerance,
  order: Order,
  topup: TopupShare,
  helium: Tenths?,
  oxygen: Tenths?,
  bank: Tenths?,
}

pub fn SmallJob.job(self) -> Job {
  fill_pressure = Bar.units(@fill + 1)
  Job {
    pressure: Bar.units(@pressure),
    mix: @mix,
    working_pressure: fill_pressure,
    target: @target,
    fill_pressure,
    tolerance: @tolerance,
    order: @order,
    panel: Panel {
      topup: @topup,
      helium: supply_of(@helium),
      oxygen: supply_of(@oxygen),
      bank: supply_of(@bank),
    },
  }
}

fn supply_of(highest: Tenths?) -> Supply {
  if highest is some(tenths) { :up_to(Bar.units(tenths)) } else { :unlimited }
}

// Returns how far the oxygen and the helium are from the target, times the pressure.
fn misses(job: Job, recipe: Recipe) -> (Int, Int) {
  parts = [
    (recipe.kept, job.mix),
    (recipe.helium, Mix { oxygen: 0, helium: 100 }),
    (recipe.oxygen, Mix { oxygen: 100, helium: 0 }),
    (recipe.topup, Mix { oxygen: job.panel.topup, helium: 0 }),
  ]

  (
    parts.sum(((bar, mix)) => bar.units * (mix.oxygen.units - job.target.oxygen.units)),
    parts.sum(((bar, mix)) => bar.units * (mix.helium.units - job.target.helium.units)),
  )
}

fn is_within_supplies(job: Job, recipe: Recipe) -> Bool {
  var gauge = recipe.kept.units
  for gas in job.order.name.split('_') {
    (added, supply) = match gas {
      "helium" => (recipe.helium, job.panel.helium)
      "oxygen" => (recipe.oxygen, job.panel.oxygen)
      else => (recipe.topup, job.panel.bank)
    }

    gauge += added.units
    if added > 0 and supply is :up_to(highest) and gauge > highest.units { return false }
  }

  true
}

// Of the recipes that work, the one with the lowest rank is the best.
fn rank(job: Job, recipe: Recipe) -> (Int, Int, Int, Int, Int)? {
  (oxygen_miss, helium_miss) = misses(job, recipe)
  allowed = job.tolerance.units * job.fill_pressure.units
  if oxygen_miss.abs() > allowed or helium_miss.abs() > allowed { return none }
  if not is_within_supplies(job, recipe) { return none }

  bled = job.pressure.units - recipe.kept.units
  (bled, helium_miss.abs(), oxygen_miss.abs(), recipe.helium.units, recipe.topup.units)
}

pub fn best_recipe(job: Job) -> Recipe? {
  var ranked = List<((Int, Int, Int, Int, Int), Recipe)>()
  fill = job.fill_pressure.units
  for kept in 0..=job.pressure.units {
    for helium in 0..=fill - kept {
      for oxygen in 0..=fill - kept - helium {
        recipe = Recipe {
          kept: Bar.units(kept),
          helium: Bar.units(helium),
          oxygen: Bar.units(oxygen),
          topup: Bar.units(fill - kept - helium - oxygen),
        }

        if rank(job, recipe) is some(found) { ranked.push((found, recipe)) }
      }
    }
  }

  ranked.min_by(((found, _)) => found)?.1
}

// Tries leaving out each set of gases. Of the recipes that still work, the best has the fewest
// steps of helium and oxygen, and then the least oxygen.
pub fn after_skipping(job: Job, planned: Recipe) -> Recipe {
  var recipes: List<Recipe> = [planned]
  if planned.helium < job.panel.skip {
    recipes.append(recipes.map(each => Recipe {
      ..each,
      helium: 0,
      topup: each.topup + each.helium,
    }))
  }

  if planned.oxygen < job.panel.skip {
    recipes.append(recipes.map(each => Recipe {
      ..each,
      oxygen: 0,
      topup: each.topup + each.oxygen,
    }))
  }

  working = recipes.filter(each => rank(job, each) is not none)
  working.min_by(each => ([each.helium, each.oxygen].count(bar => bar > 0), each.oxygen.units))
    else panic("the planned recipe works")
}
