// Jobs for the tests of several modules.
import ./gas { parse_mix, Pressure, FillPressure }
import ./job { Job }

// A cylinder that's filled to its working pressure.
pub fn top_up(pressure: Pressure, mix: Str, target: Str, fill_pressure: FillPressure) -> Job {
  Job {
    pressure,
    mix: parse_mix(mix),
    working_pressure: fill_pressure,
    target: parse_mix(target),
    fill_pressure,
  }
}
