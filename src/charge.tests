import ./gas { FillPressure, Gas, Pressure }

test "charges add gas by gas" {
  charge = Charge(100, Gas.air.mix) + Charge(100, Gas.helium.mix)
  expect charge.mix() == Mix { oxygen: 10.5, helium: 50 }
}

test "heliox that ties in both gases still adds up to 100%" {
  oxygen = Bar.units(each(0..=2000))
  mix = (Charge(oxygen, Gas.oxygen.mix) + Charge(200 - oxygen, Gas.helium.mix)).mix()
  expect mix.oxygen + mix.helium == 100
}

test "a blend is the exact average, to the nearest tenth" (
  a: FillPressure,
  a_mix: Mix,
  b: Pressure,
  b_mix: Mix,
) {
  mix = (Charge(a, a_mix) + Charge(b, b_mix)).mix()
  total = (a + b).units
  oxygen = a.units * a_mix.oxygen.units + b.units * b_mix.oxygen.units
  helium = a.units * a_mix.helium.units + b.units * b_mix.helium.units
  expect oxygen.mul_div(1, total, :half_even) == mix.oxygen.units
  expect helium.mul_div(1, total, :half_even) == mix.helium.units
}
