// Finds how much of the old gas to keep, and how much of each gas to add.
//
// The search is exact, so that "within the tolerance" and "smallest" don't depend on rounding.
// Its pressures are in tenths of a bar, and an amount of one gas is such a pressure times that
// gas's share in tenths of a percent.
import ./gas { Bar, Gas, Pressure }
import ./job { Job }

const pure = 1000  // 100%, in tenths.

pub data Recipe { kept: Pressure, helium: Pressure, oxygen: Pressure, topup: Pressure }

pub fn Recipe.amount(self, gas: Gas) -> Pressure {
  match gas {
    :helium => @helium
    :oxygen => @oxygen
    :topup => @topup
  }
}

// The same fill with this much helium and oxygen, and the top-up gas making up the rest.
pub fn Recipe.topped_up_from(self, helium: Pressure, oxygen: Pressure) -> Recipe {
  Recipe { ..self, helium, oxygen, topup: @topup + (@helium - helium) + (@oxygen - oxygen) }
}

// Whether keeping and adding these pressures, in tenths of a bar, gives the fill that's wanted.
pub spec fn reaches(job: Job, kept: Int, helium: Int, oxygen: Int, topup: Int) -> Bool {
  total = kept + helium + oxygen + topup
  all_oxygen = kept * job.mix.oxygen.units + oxygen * 1000 + topup * job.panel.topup.units
  all_helium = kept * job.mix.helium.units + helium * 1000
  allowed = job.fill_pressure.units * job.tolerance.units

  0 <= kept <= job.pressure.units
    and helium >= 0
    and oxygen >= 0
    and topup >= 0
    and total == job.fill_pressure.units
    and -allowed <= all_oxygen - job.fill_pressure.units * job.target.oxygen.units <= allowed
    and -allowed <= all_helium - job.fill_pressure.units * job.target.helium.units <= allowed
}

spec fn amount_of(gas: Gas, helium: Int, oxygen: Int, topup: Int) -> Int {
  match gas {
    :helium => helium
    :oxygen => oxygen
    :topup => topup
  }
}

// Whether each gas that's added ends within its supply, when they go in in the job's order.
pub spec fn is_supplied(job: Job, kept: Int, helium: Int, oxygen: Int, topup: Int) -> Bool {
  first = amount_of(job.order.first, helium, oxygen, topup)
  second = amount_of(job.order.second, helium, oxygen, topup)
  third = amount_of(job.order.third, helium, oxygen, topup)

  (first == 0 or job.panel.delivers(job.order.first, kept + first))
    and (second == 0 or job.panel.delivers(job.order.second, kept + first + second))
    and (third == 0 or job.panel.delivers(job.order.third, kept + first + second + third))
}

pub spec fn can_blend(job: Job, kept: Int, helium: Int, oxygen: Int, topup: Int) -> Bool {
  reaches(job, kept, helium, oxygen, topup) and is_supplied(job, kept, helium, oxygen, topup)
}

pub spec fn Recipe.is_right_for(self, job: Job) -> Bool {
  can_blend(job, @kept.units, @helium.units, @oxygen.units, @topup.units)
}

// Whether a recipe that adds up to the fill pressure is within the tolerance and the supplies.
pub fn Recipe.works_for(self, job: Job) -> Bool {
  require @kept <= job.pressure, @kept + @helium + @oxygen + @topup == job.fill_pressure
  claim result == @is_right_for(job)

  fill = job.fill_pressure.units
  slack = fill * job.tolerance.units
  all_helium = @kept.units * job.mix.helium.units + @helium.units * pure
  all_oxygen =
    @kept.units * job.mix.oxygen.units + @oxygen.units * pure + @topup.units * job.panel.topup.units

  (all_helium - fill * job.target.helium.units).abs() <= slack
    and (all_oxygen - fill * job.target.oxygen.units).abs() <= slack
    and supplied_oxygen(job, @kept.units, @helium.units) is some((least, most))
    and least <= @oxygen.units <= most
}

// Returns the recipe that keeps the most of the old gas, or none if the job's supplies and order
// can't reach the target.
pub fn find_recipe(job: Job) -> Recipe? {
  claim if result is some(recipe) { recipe.is_right_for(job) }
  claim every kept: Int, helium: Int, oxygen: Int, topup: Int {
    if can_blend(job, kept, helium, oxygen, topup) {
      result is some(recipe) and kept <= recipe.kept.units
    }
  }

  // Bisection won't do. With a tight tolerance, a pressure can work where the one below it doesn't.
  most = min(job.pressure.units, job.fill_pressure.units)
  for kept in reverse 0..most + 1 {
    if closest_recipe(job, kept) is some(recipe) { return recipe }
  }

  none
}

// Of the recipes that keep `kept` and are within the tolerance, returns the closest in helium, and
// then in oxygen. Helium comes first so that none goes into nitrox just to trim the oxygen. A
// tie goes to the least helium, and then to the least top-up gas.
fn closest_recipe(job: Job, kept: Int) -> Recipe? {
  require 0 <= kept <= job.pressure.units, kept <= job.fill_pressure.units

  claim if result is some(recipe) { recipe.is_right_for(job) and recipe.kept.units == kept }
  claim every helium: Int, oxygen: Int, topup: Int {
    if can_blend(job, kept, helium, oxygen, topup) { result is not none }
  }

  fill = job.fill_pressure.units
  room = fill - kept
  topup_share = job.panel.topup.units
  slack = fill * job.tolerance.units
  helium_needed = fill * job.target.helium.units - kept * job.mix.helium.units
  oxygen_needed = fill * job.target.oxygen.units - kept * job.mix.oxygen.units

  // The helium has to leave enough room for the oxygen that's needed, but not so much that the
  // top-up gas alone would bring too much. Trying only those amounts keeps a long search quick.
  least_left = max((oxygen_needed - slack).ceil_div(pure), 0)
  most_left = min((oxygen_needed + slack).floor_div(topup_share), room)
  least_helium = max((helium_needed - slack).ceil_div(pure), room - most_left)
  most_helium = min((helium_needed + slack).floor_div(pure), room - least_left)

  prove every helium: Int, oxygen: Int, topup: Int {
    if reaches(job, kept, helium, oxygen, topup) { least_helium <= helium <= most_helium }
  }

  var best: Recipe? = none, best_miss = (0, 0)
  for helium in least_helium..most_helium + 1 {
    invariant every tried: Int, oxygen: Int, topup: Int {
      if tried < helium and can_blend(job, kept, tried, oxygen, topup) { best is not none }
    }

    (least, most) = supplied_oxygen(job, kept, helium) else continue
    oxygen = closest_oxygen(oxygen_needed, room - helium, topup_share, least, most)
    topup = room - helium - oxygen
    oxygen_miss = oxygen * pure + topup * topup_share - oxygen_needed
    if oxygen_miss.abs() > slack { continue }

    miss = ((helium * pure - helium_needed).abs(), oxygen_miss.abs())
    if best is none or miss < best_miss {
      best_miss = miss
      best = Recipe {
        kept: Bar.units(kept),
        helium: Bar.units(helium),
        oxygen: Bar.units(oxygen),
        topup: Bar.units(topup),
      }
    }
  }

  best
}

// Returns the least and the most oxygen that the supplies allow beside this much helium, when the
// top-up gas makes up the rest.
fn supplied_oxygen(job: Job, kept: Int, helium: Int) -> (Int, Int)? {
  require kept >= 0, helium >= 0, helium <= job.fill_pressure.units - kept

  claim every oxygen in 0..=job.fill_pressure.units - kept - helium {
    is_supplied(job, kept, helium, oxygen, job.fill_pressure.units - kept - helium - oxygen)
      == (result is some((least, most)) and least <= oxygen <= most)
  }

  // Oxygen and the top-up gas share the room. Whichever goes in later ends at the same pressure
  // however they share it, so each supply is a bound on the amount of the earlier one.
  order = job.order
  fill = job.fill_pressure.units
  room = fill - kept - helium
  (earlier, start) = if order.first is :helium {
    (order.second, kept + helium)
  } else {
    (order.first, kept)
  }

  (later, end) = if order.third is :helium {
    (order.second, fill - helium)
  } else {
    (order.third, fill)
  }

  least = if end <= highest_fill(job, later) { 0 } else { room }
  var most = (highest_fill(job, earlier) - start).clamp(0, room)
  if helium > 0 {
    below_helium = highest_fill(job, :helium) - kept - helium  // How much may go in before it.
    if below_helium < (if order.third is :helium { room } else { 0 }) { return none }
    if order.second is :helium { most = min(most, below_helium) }
  }

  if least > most { return none }
  if earlier is :oxygen { (least, most) } else { (room - most, room - least) }
}

// How high a step with this gas may take the gauge.
fn highest_fill(job: Job, gas: Gas) -> Int {
  match job.panel.supply_of(gas) {
    :unlimited => job.fill_pressure.units
    :up_to(pressure) => pressure.units
  }
}

// Returns how much of `room` to fill with oxygen, and not the top-up gas, to come closest to
// `needed`. It's from `least` to `most`.
fn closest_oxygen(needed: Int, room: Int, topup_share: Int, least: Int, most: Int) -> Int {
  require 0 <= least <= most <= room, 0 <= topup_share < pure

  claim least <= result <= most
  claim every other in least..=most {
    (result * pure + (room - result) * topup_share - needed).abs()
      <= (other * pure + (room - other) * topup_share - needed).abs()
  }

  gain = pure - topup_share
  (needed - room * topup_share + gain / 2).floor_div(gain).clamp(least, most)
}
