// The gas in a cylinder, and the mix that each step of a plan leaves.
import ./gas { Bar, Mix, Percent, Pressure, Share }
import ./plan { Plan }

// Partial pressures, in ten-thousandths of a bar. Those are whole numbers, so sums are exact.
pub data Charge { oxygen: F64, helium: F64, nitrogen: F64 }

pub Charge is vector

pub fn Charge.new(pressure: Bar, mix: Mix) -> Charge {
  shares = Charge {
    oxygen: F64(mix.oxygen.units),
    helium: F64(mix.helium.units),
    nitrogen: F64((100 - mix.oxygen - mix.helium).units),
  }

  shares * F64(pressure.units)
}

// The mix as an analyser would show it. The charge mustn't be empty.
pub fn Charge.mix(self) -> Mix { Mix { oxygen: @share(@oxygen), helium: @share(@helium) } }

// A tie goes to the even tenth, so that oxygen and helium can't round to more than 100% together.
fn Charge.share(self, part: F64) -> Share {
  total = @oxygen + @helium + @nitrogen
  Percent.from_float(part * 100 / total, :half_even) else panic("an empty charge has no mix")
}

// The mix once the steps that end at or below this reading have been made.
pub fn mix_at(plan: Plan, gauge: Pressure) -> Mix {
  var charge = Charge(plan.kept, plan.job.mix)
  for step in plan.steps {
    if step.to <= gauge {
      charge += Charge(step.added(), plan.job.panel.mix_of(step.gas))
    }
  }

  charge.mix()
}

pub fn final_mix(plan: Plan) -> Mix { mix_at(plan, plan.job.fill_pressure) }
