import ./gas { Mix, Percent, TopupShare }
import ./panel { Panel }
import ./samples { top_up, with_nitrox }

test "an empty cylinder gets the textbook amounts" {
  expect find_recipe(top_up(0, "21/0", "21/35", 200))
    == Recipe { kept: 0, helium: 70, oxygen: 18.6, topup: 111.4 }
  expect find_recipe(top_up(0, "21/0", "32/0", 200))
    == Recipe { kept: 0, helium: 0, oxygen: 27.8, topup: 172.2 }
}

test "a top-up aims for the target, and not the edge of the tolerance" {
  expect find_recipe(top_up(80, "21/35", "18/45", 232))
    == Recipe { kept: 80, helium: 76.4, oxygen: 11.5, topup: 64.1 }
}

test "a cylinder that's already right needs nothing" {
  expect find_recipe(top_up(200, "18.5/44.5", "18/45", 200))
    == Recipe { kept: 200, helium: 0, oxygen: 0, topup: 0 }
}

test "no helium goes into nitrox that's within the tolerance without it" {
  expect find_recipe(top_up(100, "21.8/0", "21/0", 200))
    == Recipe { kept: 100, helium: 0, oxygen: 0, topup: 100 }
}

test "too much helium, oxygen, nitrogen or pressure is bled off" {
  // 101.4 bar at 70% is just under 35.5% of 200 bar.
  expect find_recipe(top_up(150, "10/70", "21/35", 200))?.kept == 101.4

  // This is 32.495/0.5. The helium that the tolerance allows thins the oxygen.
  expect find_recipe(top_up(150, "50/0", "32/0", 200))
    == Recipe { kept: 80, helium: 1, oxygen: 0, topup: 119 }

  // 53.1 bar at 79% is just under 21% of 200 bar.
  expect find_recipe(top_up(150, "21/0", "10/70", 200))?.kept == 53.1
  expect find_recipe(top_up(230, "21/35", "21/35", 200))?.kept == 200
}

test "a mix with more nitrogen than air can bring is out of reach, unless it's there already" {
  expect find_recipe(top_up(100, "21/0", "10/10", 200)) is none
  expect find_recipe(top_up(200, "10/10", "10/10", 200))?.kept == 200
}

test "with no tolerance, a pressure can work where the one below it doesn't" {
  job = Job { ..top_up(100, "21/35", "21/35", 100), tolerance: 0 }
  expect closest_recipe(job, 1000) is not none
  expect closest_recipe(job, 999) is none
}

test "nitrox takes the place of air, and of some of the oxygen" {
  expect find_recipe(with_nitrox(top_up(50, "21/35", "21/35", 232), 32))
    == Recipe { kept: 50, helium: 63.7, oxygen: 0.5, topup: 117.8 }
  expect find_recipe(with_nitrox(top_up(60, "21/0", "21/0", 232), 32)) is none
}

// The slow model tries every recipe, so its pressures are a few bar.
type Tenths = Int where 0 <= it <= 24
type Tolerance = Percent where 0 <= it <= 10

// Returns how far the oxygen and the helium are from the target, times the pressure.
fn misses(job: Job, kept: Int, helium: Int, oxygen: Int, topup: Int) -> (Int, Int) {
  parts = [
    (kept, job.mix),
    (helium, Mix { oxygen: 0, helium: 100 }),
    (oxygen, Mix { oxygen: 100, helium: 0 }),
    (topup, Mix { oxygen: job.panel.topup, helium: 0 }),
  ]

  (
    parts.sum(((tenths, mix)) => tenths * (mix.oxygen.units - job.target.oxygen.units)),
    parts.sum(((tenths, mix)) => tenths * (mix.helium.units - job.target.helium.units)),
  )
}

// Ranks a recipe by what it bleeds and then by how far it misses, if it's within the tolerance.
fn rank(job: Job, kept: Int, helium: Int, oxygen: Int, topup: Int) -> (Int, Int, Int)? {
  (oxygen_miss, helium_miss) = misses(job, kept, helium, oxygen, topup)
  allowed = job.tolerance.units * job.fill_pressure.units
  if oxygen_miss.abs() > allowed or helium_miss.abs() > allowed { return none }
  (job.pressure.units - kept, helium_miss.abs(), oxygen_miss.abs())
}

fn best_rank(job: Job) -> (Int, Int, Int)? {
  var ranks = List<(Int, Int, Int)>()
  fill = job.fill_pressure.units
  for kept in 0..=job.pressure.units {
    for helium in 0..=fill - kept {
      for oxygen in 0..=fill - kept - helium {
        topup = fill - kept - helium - oxygen
        if rank(job, kept, helium, oxygen, topup) is some(found) { ranks.push(found) }
      }
    }
  }

  ranks.min()
}

test "no recipe bleeds less, or bleeds the same and comes closer" (
  pressure: Tenths,
  mix: Mix,
  target: Mix,
  fill: Tenths,
  tolerance: Tolerance,
  topup: TopupShare,
) {
  fill_pressure = Bar.units(fill + 1)
  job = Job {
    pressure: Bar.units(pressure),
    mix,
    working_pressure: fill_pressure,
    target,
    fill_pressure,
    tolerance,
    panel: Panel { topup },
  }

  if find_recipe(job) is some(found) {
    expect found.kept + found.helium + found.oxygen + found.topup == fill_pressure
    expect rank(job, found.kept.units, found.helium.units, found.oxygen.units, found.topup.units)
      == (best_rank(job) else panic("the model found no recipe"))
  } else {
    expect best_rank(job) is none
  }
}
