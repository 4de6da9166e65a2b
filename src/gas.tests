test "a pressure is a whole number of tenths, and is never rounded" {
  expect parse_pressure(" 82.5 ") == 82.5
  expect parse_pressure("0") == 0
  expect parse_pressure("1000") == 1000
  expect parse_pressure(each("82.55", "-0.1", "1000.1", "82,5", "", "full")) fails :pressure
}

test "a fill pressure isn't zero" {
  expect parse_fill_pressure("0.1") == 0.1
  expect parse_fill_pressure(each("0", "3000")) fails :fill_pressure
}

test "a top-up gas has 21 to 40% oxygen" {
  expect parse_topup("21") == 21 and parse_topup(" 40.0 ") == 40
  expect parse_topup(each("20.9", "40.1", "32.05", "32/0", "air", "")) fails :topup
}

test "a supply is a pressure, or any" {
  expect parse_supply("0") == :up_to(0) and parse_supply(" 1000.0 ") == :up_to(1000)
  expect parse_supply(each("any", " Any ")) == :unlimited
  expect parse_supply(each("-0.1", "1000.1", "160.05", "full", "unlimited", "")) fails :supply
}

test "a mix gives oxygen and then helium" {
  expect parse_mix("18/45") == Mix { oxygen: 18, helium: 45 }
  expect parse_mix("20.5 / 79.5") == Mix { oxygen: 20.5, helium: 79.5 }
  expect parse_mix("32") fails :mix
  expect parse_mix(each("18/", "18/45/37", "-1/45", "101/0", "18.25/45")) fails :share
  expect parse_mix("50/50.1") fails :mix_total
}

test "what's printed reads back the same" (pressure: Pressure, mix: Mix, supply: Supply) {
  expect parse_pressure("{pressure}") == pressure
  expect parse_mix("{mix}") == mix
  expect parse_supply("{supply}") == supply
}
