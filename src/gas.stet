// Pressures, percentages and mixes, and how a blender types them.

// Both of these count in tenths, so a whole mix is 1,000 `units`.
pub type Bar = Decimal(1)
pub type Percent = Decimal(1)

pub type Pressure = Bar where 0 <= it <= 1000
pub type FillPressure = Bar where 0 < it <= 1000  // An empty cylinder has no mix to aim for.
pub type SkipPressure = Bar where 0 <= it <= 10
pub type Share = Percent where 0 <= it <= 100
pub type TopupShare = Percent where 21 <= it <= 40

// Whatever isn't oxygen or helium is nitrogen.
pub data Mix { oxygen: Share, helium: Share } where oxygen + helium <= 100

pub Mix is Shown {
  fn text(self) -> Text { "{@oxygen}/{@helium}" }
}

// The top-up gas is air or nitrox, as the panel says.
pub type Gas = helium | oxygen | topup

// The highest pressure that one gas can fill a cylinder to.
pub type Supply = unlimited | up_to(Pressure)

pub Supply is Shown {
  fn text(self) -> Text {
    if self is :up_to(pressure) { "{pressure}" } else { "any" }
  }
}

pub Supply is FromText {
  misfit = "must be a pressure from 0 to 1000 bar, in whole tenths, or any"

  fn read(text: Str) -> Supply? {
    if text.equals_no_case_ascii("any") { return :unlimited }
    :up_to(try Pressure.of(try Bar.read(text)))
  }
}

pub table BadEntry | message: Str {
  pressure         | "Enter a pressure from 0 to 1000 bar, in whole tenths, such as 82.5."
  fill_pressure    | "Enter a pressure from 0.1 to 1000 bar, in whole tenths, such as 232."
  share            | "Enter a percentage from 0 to 100, in whole tenths."
  topup            | "Enter a percentage from 21 to 40, in whole tenths."
  supply           | "Enter a pressure from 0 to 1000 bar, in whole tenths, or any."
  skip             | "Enter a pressure from 0 to 10 bar, in whole tenths."
  mix              | "Enter the oxygen and helium percentages, such as 18/45, or 32/0 for nitrox."
  mix_total        | "Oxygen and helium can't add up to more than 100%."
}

// Reads a whole number of tenths, which `in_range` has to accept.
fn parse_tenths<D: Decimal, T: Plain>(text: Str, problem: BadEntry, in_range: fn(D) -> T?) -> T {
  number = D.read(text.trim()) else fail problem
  in_range(number) else fail problem
}

pub fn parse_pressure(text: Str) -> Pressure {
  parse_tenths<Bar, Pressure>(text, :pressure, Pressure.of)
}

pub fn parse_fill_pressure(text: Str) -> FillPressure {
  parse_tenths<Bar, FillPressure>(text, :fill_pressure, FillPressure.of)
}

pub fn parse_skip(text: Str) -> SkipPressure {
  parse_tenths<Bar, SkipPressure>(text, :skip, SkipPressure.of)
}

pub fn parse_share(text: Str) -> Share { parse_tenths<Percent, Share>(text, :share, Share.of) }

pub fn parse_topup(text: Str) -> TopupShare {
  parse_tenths<Percent, TopupShare>(text, :topup, TopupShare.of)
}

pub fn parse_supply(text: Str) -> Supply { Supply.read(text.trim()) else fail BadEntry.supply }

// A lone number isn't taken as nitrox, since the blender may have meant to give the helium next.
pub fn parse_mix(text: Str) -> Mix {
  (oxygen_text, some(helium_text)) = text.cut('/') else fail BadEntry.mix
  oxygen = parse_share(oxygen_text)
  helium = parse_share(helium_text)
  if oxygen + helium > 100 { fail BadEntry.mix_total }
  Mix { oxygen, helium }
}
