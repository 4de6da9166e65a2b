// The figures that a blender enters for one fill.
import ./gas { FillPressure, Gas, Mix, Pressure, Share }

pub const usual_tolerance: Share = 0.5
pub const usual_oxygen_limit: Share = 40

// The most usual order comes first.
pub table Order     | first: Gas | second: Gas | third: Gas {
  helium_oxygen_air | :helium    | :oxygen     | :air
  oxygen_helium_air | :oxygen    | :helium     | :air
  helium_air_oxygen | :helium    | :air        | :oxygen
  oxygen_air_helium | :oxygen    | :air        | :helium
  air_helium_oxygen | :air       | :helium     | :oxygen
  air_oxygen_helium | :air       | :oxygen     | :helium
}

pub Order is Shown {
  fn text(self) -> Text { "{@first}, {@second}, {@third}" }
}

pub data Job {
  pressure: Pressure,  // What's in the cylinder now.
  mix: Mix,
  working_pressure: FillPressure,
  target: Mix,
  fill_pressure: FillPressure,
  tolerance: Share = usual_tolerance,  // In percentage points, either side of the target.
  oxygen_limit: Share = usual_oxygen_limit,
  order: Order = :helium_oxygen_air,
}
