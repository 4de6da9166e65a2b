import ./gas { FillPressure }
import ./job { Job }
import ./plan { make_plan }

const air = Mix { oxygen: 21, helium: 0 }
const pure_helium = Mix { oxygen: 0, helium: 100 }
const pure_oxygen = Mix { oxygen: 100, helium: 0 }

test "charges add gas by gas" {
  charge = Charge(100, air) + Charge(100, pure_helium)
  expect charge.mix() == Mix { oxygen: 10.5, helium: 50 }
}

test "heliox that ties in both gases still adds up to 100%" {
  oxygen = Bar.units(each(0..=2000))
  mix = (Charge(oxygen, pure_oxygen) + Charge(200 - oxygen, pure_helium)).mix()
  expect mix.oxygen + mix.helium == 100
}

test "a blend is the exact average, to the nearest tenth" (
  a: FillPressure,
  a_mix: Mix,
  b: Pressure,
  b_mix: Mix,
) {
  mix = (Charge(a, a_mix) + Charge(b, b_mix)).mix()
  total = (a + b).units
  oxygen = a.units * a_mix.oxygen.units + b.units * b_mix.oxygen.units
  helium = a.units * a_mix.helium.units + b.units * b_mix.helium.units
  expect oxygen.mul_div(1, total, :half_even) == mix.oxygen.units
  expect helium.mul_div(1, total, :half_even) == mix.helium.units
}

test "the mix that's shown is within the tolerance" (drawn: Job, keeps_supplies: Bool) {
  job = if keeps_supplies { drawn } else { drawn.with_full_supplies() }
  plan = make_plan(Job { ..job, working_pressure: job.fill_pressure }) catch reason {
    expect reason is :out_of_reach or (keeps_supplies and reason is :short_supplies)
    return
  }

  mix = final_mix(plan)
  expect (mix.oxygen - job.target.oxygen).abs() <= job.tolerance
  expect (mix.helium - job.target.helium).abs() <= job.tolerance
}
