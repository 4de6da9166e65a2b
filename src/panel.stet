// The figures that stay the same from one cylinder to the next: the blender's gases, their
// supplies, and the size of step that they'd rather skip.
import ./gas { Gas, Mix, SkipPressure, Supply, TopupShare }

pub const oxygen_in_air: TopupShare = 21

pub data Panel {
  topup: TopupShare = oxygen_in_air,  // The oxygen in the top-up gas.
  helium: Supply = :unlimited,
  oxygen: Supply = :unlimited,
  bank: Supply = :unlimited,
  skip: SkipPressure = 0,  // Less helium or oxygen than this isn't worth a step.
}

// Whether a step may add this gas until the gauge shows `gauge` tenths of a bar.
pub spec fn Panel.delivers(self, gas: Gas, gauge: Int) -> Bool {
  supply = match gas {
    :helium => @helium
    :oxygen => @oxygen
    :topup => @bank
  }

  if supply is :up_to(pressure) { gauge <= pressure.units } else { true }
}

pub fn Panel.supply_of(self, gas: Gas) -> Supply {
  match gas {
    :helium => @helium
    :oxygen => @oxygen
    :topup => @bank
  }
}

// The same panel, with every supply at `any`.
pub fn Panel.with_full_supplies(self) -> Panel { Panel { topup: @topup, skip: @skip } }

pub fn Panel.has_full_supplies(self) -> Bool { self == @with_full_supplies() }

pub fn Panel.has_nitrox(self) -> Bool { @topup != oxygen_in_air }

pub fn Panel.mix_of(self, gas: Gas) -> Mix {
  match gas {
    :helium => Mix { oxygen: 0, helium: 100 }
    :oxygen => Mix { oxygen: 100, helium: 0 }
    :topup => Mix { oxygen: @topup, helium: 0 }
  }
}

pub fn Panel.name_of(self, gas: Gas) -> Text {
  match gas {
    :helium => "helium"
    :oxygen => "oxygen"
    :topup => if @has_nitrox() { "{@topup}% nitrox" } else { "air" }
  }
}

expect Panel {}.name_of(:topup) == "air"
expect Panel { topup: 21.1 }.name_of(:topup) == "21.1% nitrox"
