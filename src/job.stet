// The figures that a blender enters for one fill.
import ./gas { FillPressure, Gas, Mix, Pressure, Share }
import ./panel { Panel }

pub const usual_tolerance: Share = 0.5
pub const usual_oxygen_limit: Share = 40

// The most usual order comes first.
pub table Order       | first: Gas | second: Gas | third: Gas {
  helium_oxygen_topup | :helium    | :oxygen     | :topup
  oxygen_helium_topup | :oxygen    | :helium     | :topup
  helium_topup_oxygen | :helium    | :topup      | :oxygen
  oxygen_topup_helium | :oxygen    | :topup      | :helium
  topup_helium_oxygen | :topup     | :helium     | :oxygen
  topup_oxygen_helium | :topup     | :oxygen     | :helium
}

pub fn Order.name_on(self, panel: Panel) -> Text {
  "{panel.name_of(@first)}, {panel.name_of(@second)}, {panel.name_of(@third)}"
}

pub data Job {
  pressure: Pressure,  // What's in the cylinder now.
  mix: Mix,
  working_pressure: FillPressure,
  target: Mix,
  fill_pressure: FillPressure,
  tolerance: Share = usual_tolerance,  // In percentage points, either side of the target.
  oxygen_limit: Share = usual_oxygen_limit,
  order: Order = :helium_oxygen_topup,
  panel: Panel = Panel {},
}

// The same job, with every supply at `any`.
pub fn Job.with_full_supplies(self) -> Job {
  claim every gas: Gas, gauge: Int { result.panel.delivers(gas, gauge) }
  claim result.panel.topup == @panel.topup and result.panel.skip == @panel.skip
  claim Job { ..result, panel: @panel } == self

  Job { ..self, panel: @panel.with_full_supplies() }
}
