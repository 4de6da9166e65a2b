// The figures that a blender enters for one fill.
import ./gas { FillPressure, Mix, Pressure, Share }

pub const usual_tolerance: Share = 0.5
pub const usual_oxygen_limit: Share = 40

pub data Job {
  pressure: Pressure,  // What's in the cylinder now.
  mix: Mix,
  working_pressure: FillPressure,
  target: Mix,
  fill_pressure: FillPressure,
  tolerance: Share = usual_tolerance,  // In percentage points, either side of the target.
  oxygen_limit: Share = usual_oxygen_limit,
}
