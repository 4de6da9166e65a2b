// Jobs and other samples for the tests of several modules.
import ./gas {
  Bar, FillPressure, Mix, Percent, Pressure, Share, SkipPressure, Supply, TopupShare, parse_mix,
}
import ./job { Job, Order }
import ./panel { Panel }

// A cylinder that's filled to its working pressure.
pub fn top_up(pressure: Pressure, mix: Str, target: Str, fill_pressure: FillPressure) -> Job {
  Job {
    pressure,
    mix: parse_mix(mix),
    working_pressure: fill_pressure,
    target: parse_mix(target),
    fill_pressure,
  }
}

pub fn with_nitrox(job: Job, topup: TopupShare) -> Job {
  Job { ..job, panel: Panel { ..job.panel, topup } }
}

pub fn with_skip(job: Job, skip: SkipPressure) -> Job {
  Job { ..job, panel: Panel { ..job.panel, skip } }
}

// A trimix top-up at low pressures, which are quick to search.
pub const small_job = Job {
  pressure: 8,
  mix: Mix { oxygen: 21, helium: 35 },
  working_pressure: 23.2,
  target: Mix { oxygen: 18, helium: 45 },
  fill_pressure: 20,
}

// Jobs that have a plan, and are at the edges of what's printed and logged.
pub const edge_jobs: List<Job> = [
  // There's nothing to do, or only 0.1 bar of one gas to add.
  top_up(200, "21/35", "21/35", 200),
  top_up(199.9, "21/0", "21/0", 200),
  top_up(199.9, "100/0", "100/0", 200),
  top_up(199.9, "0/100", "0/100", 200),

  // Each gas adds 0.1 bar.
  top_up(0, "21/0", "40.3/33.3", 0.3),

  // 0.1 bar is bled off, alone or before a fill, and then a few bar, and then everything.
  top_up(200.1, "21/35", "21/35", 200),
  top_up(200.1, "50/0", "50/0", 200),
  top_up(101.5, "10/70", "21/35", 200),
  top_up(105, "10/70", "21/35", 200),
  Job { ..top_up(150, "80/0", "21/0", 200), tolerance: 0 },

  // The mix is only too rich at the start, only at the end, or for some orders in between.
  top_up(20, "40.1/0", "21/35", 200),
  top_up(100, "21/20", "40.1/10", 200),
  top_up(0, "21/0", "21/35", 200),

  // The mix starts or ends exactly at the limit.
  top_up(200.1, "40/0", "40/0", 200),
  top_up(100, "25/0", "40/0", 125),
]

// A generated Job is seldom in reach, so this takes its target from gases that are really blended.
pub data Blend {
  kept: Tenths,
  bled: Tenths,
  helium: Tenths,
  oxygen: Tenths,
  topup: Tenths,
  headroom: Tenths,
  mix: Mix,
  tolerance: BlendTolerance,
  oxygen_limit: Share,
  order: Order,
  topup_share: TopupShare,
}

type Tenths = Int where 0 <= it <= 1000
type BlendTolerance = Percent where 0.1 <= it <= 2  // This covers the rounding of the target.

pub fn Blend.job(self) -> Job {
  topup = if @kept + @helium + @oxygen + @topup == 0 { 1 } else { @topup }
  fill = @kept + @helium + @oxygen + topup
  all_oxygen = @kept * @mix.oxygen.units + @oxygen * 1000 + topup * @topup_share.units
  Job {
    pressure: Bar.units(@kept + @bled),
    mix: @mix,
    working_pressure: Bar.units(fill + @headroom),
    target: Mix {
      oxygen: Percent.units(all_oxygen / fill),
      helium: Percent.units((@kept * @mix.helium.units + @helium * 1000) / fill),
    },
    fill_pressure: Bar.units(fill),
    tolerance: @tolerance,
    oxygen_limit: @oxygen_limit,
    order: @order,
    panel: Panel { topup: @topup_share },
  }
}

// Each supply only just delivers the gas that was blended, and a gas that wasn't has none.
pub fn Blend.job_with_least_supplies(self) -> Job {
  var job = @job(), gauge = @kept
  topup = job.fill_pressure.units - @kept - @helium - @oxygen
  for gas in [@order.first, @order.second, @order.third] {
    added = match gas {
      :helium => @helium
      :oxygen => @oxygen
      :topup => topup
    }

    gauge += added
    supply = Supply.up_to(Bar.units(if added > 0 { gauge } else { 0 }))
    match gas {
      :helium => job.panel.helium = supply
      :oxygen => job.panel.oxygen = supply
      :topup => job.panel.bank = supply
    }
  }

  job
}

// The log's first row, from before it had `nitrox_bar`.
pub const old_header =
  "time,cylinder,working_bar,start_bar,start_mix,bled_bar,helium_bar,oxygen_bar,air_bar,order,"
    + "fill_bar,target_mix,tolerance,planned_mix,analysed_mix,oxygen_limit,warnings"
