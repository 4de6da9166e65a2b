import ./blender { follow, from_tenths, gas_names }
import ./gas { Mix, Percent, SkipPressure }
import ./job { Order }
import ./panel { Panel }
import ./plan { make_plan }
import ./samples { Blend, edge_jobs, top_up, with_nitrox, with_skip }
import ./slow_search { SmallJob, best_recipe }

test "each step gives the pressure to reach, and the mix that it leaves" {
  expect describe_steps(make_plan(top_up(80, "21/35", "18/45", 232))) == [
    "1. Add helium to 156.4 bar (+76.4), giving 10.7/66.8",
    "2. Add oxygen to 167.9 bar (+11.5), giving 16.9/62.2",
    "3. Add air to 232.0 bar (+64.1), giving 18.0/45.0",
    "Result: 232.0 bar of 18.0/45.0. Analyse it before use.",
  ]
}

test "a bleed-down is the first step, and a warning follows its own step" {
  plan = make_plan(top_up(150, "50/0", "32/0", 200))
  expect describe_bleed(plan) == [
    "The target can't be reached from what's in the cylinder.",
    "The smallest bleed-down is 70.0 bar, from 150.0 to 80.0 bar.",
    "WARNING: oxygen is above the equipment's 40.0% limit in the gas to be bled.",
  ]
  expect describe_steps(plan) == [
    "1. Bleed down to 80.0 bar (-70.0)",
    "   WARNING: oxygen is above the equipment's 40.0% limit in step 1.",
    "2. Add helium to 81.0 bar (+1.0), giving 49.4/1.2",
    "   WARNING: oxygen is above the equipment's 40.0% limit in step 2.",
    "   WARNING: step 2 adds helium, and the target has none.",
    "3. Add air to 200.0 bar (+119.0), giving 32.5/0.5",
    "   WARNING: oxygen is above the equipment's 40.0% limit in step 3.",
    "Result: 200.0 bar of 32.5/0.5. Analyse it before use.",
  ]
}

test "an empty cylinder's first gas may be left out" {
  expect describe_steps(make_plan(top_up(0, "10/70", "21/0", 200))) == [
    "1. Add air to 200.0 bar (+200.0), giving 21.0/0.0",
    "Result: 200.0 bar of 21.0/0.0. Analyse it before use.",
  ]
}

test "a cylinder that's already right has no steps" {
  expect describe_steps(make_plan(top_up(200, "21/35", "21/35", 200)))
    == ["There's nothing to add.", "Result: 200.0 bar of 21.0/35.0. Analyse it before use."]
}

test "a tenth of a bar is a step like any other" {
  expect describe_steps(make_plan(top_up(0, "21/0", "40.3/33.3", 0.3)))[..2] == [
    "1. Add helium to 0.1 bar (+0.1), giving 0.0/100.0",
    "2. Add oxygen to 0.2 bar (+0.1), giving 50.0/50.0",
  ]
  expect describe_steps(make_plan(top_up(101.5, "10/70", "21/35", 200)))[0]
    == "1. Bleed down to 101.4 bar (-0.1)"
}

test "oxygen that goes in last has its warning" {
  job = Job { ..top_up(0, "21/0", "50/0", 200), order: :helium_topup_oxygen }
  expect describe_steps(make_plan(job)) == [
    "1. Add air to 126.6 bar (+126.6), giving 21.0/0.0",
    "2. Add oxygen to 200.0 bar (+73.4), giving 50.0/0.0",
    "   WARNING: oxygen is above the equipment's 40.0% limit in step 2.",
    "Result: 200.0 bar of 50.0/0.0. Analyse it before use.",
  ]
}

fn follow_worksheet(job: Job) {
  plan = make_plan(job)
  expect follow(job, describe_steps(plan)).bled == plan.bleed().units
}

test "a blender who follows the lines gets the fill, at the edges in every order" {
  follow_worksheet(Job { ..edge_jobs[each(0..edge_jobs.size)], order: each(Order.all) })
}

test "a blender who follows the lines gets the fill, for any blend" (blend: Blend) {
  follow_worksheet(blend.job())
}

test "a blender whose supplies are only just enough can follow the lines" (blend: Blend) {
  job = blend.job_with_least_supplies()
  follow_worksheet(job)
  expect make_plan(job).bleed().units <= blend.bled
}

test "a target that lacks helium or nitrogen has a warning for each step that adds it" (
  blend: Blend,
  skip: SkipPressure,
) {
  job = with_skip(blend.job_with_least_supplies(), skip)
  oxygen = job.target.oxygen
  for target in [
    Mix { oxygen, helium: 0 },
    Mix { oxygen, helium: 100 - oxygen },
    Mix { oxygen: 100, helium: 0 },
  ] {
    // Any mix is near enough, so the supplies decide which gases go in.
    follow_worksheet(Job { ..job, target, tolerance: 100 })
  }
}

test "each skipped gas has a line just before the result, in the chosen order" {
  job = with_skip(top_up(230, "21/35", "21/35", 232), 3)
  expect describe_steps(make_plan(job)) == [
    "1. Add air to 232.0 bar (+2.0), giving 21.0/34.7",
    "Skipped: 0.7 bar of helium.",
    "Skipped: 0.2 bar of oxygen.",
    "Result: 232.0 bar of 21.0/34.7. Analyse it before use.",
  ]
  expect describe_steps(make_plan(Job { ..job, order: :topup_oxygen_helium }))[1..3]
    == ["Skipped: 0.2 bar of oxygen.", "Skipped: 0.7 bar of helium."]
}

test "the top-up gas grows at its own place in the order" {
  job = with_skip(with_nitrox(top_up(0, "21/0", "21/35", 232), 32), 3)
  expect describe_steps(make_plan(Job { ..job, order: :topup_helium_oxygen })) == [
    "1. Add 32.0% nitrox to 150.8 bar (+150.8), giving 32.0/0.0",
    "2. Add helium to 232.0 bar (+81.2), giving 20.8/35.0",
    "Skipped: 0.7 bar of oxygen.",
    "Result: 232.0 bar of 20.8/35.0. Analyse it before use.",
  ]
}

test "skipping helium can bring an oxygen warning that the plan didn't have" {
  job = with_nitrox(top_up(0, "21/0", "39.8/0.5", 200), 40)
  limited = Job { ..job, oxygen_limit: 39.9 }
  expect not describe_steps(make_plan(limited)).any(line => line.contains("WARNING"))
  expect describe_steps(make_plan(with_skip(limited, 2))) == [
    "1. Add 40.0% nitrox to 200.0 bar (+200.0), giving 40.0/0.0",
    "   WARNING: oxygen is above the equipment's 39.9% limit in step 1.",
    "Skipped: 1.0 bar of helium.",
    "Result: 200.0 bar of 40.0/0.0. Analyse it before use.",
  ]
}

// Follows the job's lines with and without skipping. The bleed-down has to be the same, and each
// step of helium or oxygen has to be either made in full or said to be skipped.
fn follow_with_skip(job: Job, skip: SkipPressure) {
  before = follow(job, describe_steps(make_plan(job)))
  after = follow(with_skip(job, skip), describe_steps(make_plan(with_skip(job, skip))))
  expect after.bled == before.bled and before.skipped.is_empty()
  expect (after.added + after.skipped).filter(((gas, _)) => gas is "helium" | "oxygen").sorted()
    == before.added.filter(((gas, _)) => gas is "helium" | "oxygen").sorted()
}

test "a blender is told of every skipped gas and gets the fill, at the edges in every order" {
  job = Job { ..edge_jobs[each(0..edge_jobs.size)], order: each(Order.all) }
  follow_with_skip(job, each(0.1, 0.2, 10))
}

test "a blender is told of every skipped gas and gets the fill, for any blend" (
  blend: Blend,
  skip: SkipPressure,
) {
  follow_with_skip(blend.job(), skip)
  follow_with_skip(blend.job_with_least_supplies(), skip)
}

// Returns the tenths of a bar that the slow search would bleed.
fn model_bleed(job: Job) -> Int? { job.pressure.units - (try best_recipe(job)).kept.units }

// Returns the lines about fuller supplies, other orders and a tolerance of 0.1, by trying each.
fn model_advice(job: Job) -> List<Text> {
  full = model_bleed(Job { ..job, panel: Panel { topup: job.panel.topup } }) else return []
  others = Order.all.map(order => Job { ..job, order }).filter_map(other => {
    model_bleed(other).map(bleed => (bleed, Int(other.order), gas_names(other).join(", ")))
  })

  best = others.min()
  bleed = model_bleed(job) else return [
    "No plan: the supplies can't make this fill in this order.",
    if best is some((_, _, name)) {
      "The order {name} has a plan."
    } else {
      "No other order has a plan."
    },
  ]

  var lines = List<Text>()
  if full < bleed {
    lines.push("Fuller supplies would save {from_tenths(bleed - full)} bar of that.")
  }

  if best is some((least, _, name)) and least < bleed {
    lines.push("The order {name} would save {from_tenths(bleed - least)} bar of that.")
  }

  if job.tolerance == 0
      and model_bleed(Job { ..job, tolerance: 0.1 }) is some(less)
      and less < bleed {
    lines.push("A tolerance of 0.1 would save {from_tenths(bleed - less)} bar of that.")
  }

  lines
}

fn advice_for(job: Job) -> List<Text> {
  plan = make_plan(job) catch reason {
    return if reason is :short_supplies { describe_no_plan(job, reason) } else { [] }
  }

  describe_bleed(plan)[2..].filter(line => not line.starts_with("WARNING"))
}

test "the advice is what trying every order and fuller supplies would give" (small: SmallJob) {
  expect advice_for(small.job()) == model_advice(small.job())
}

test "what a tolerance would save comes after the other savings, and before the warning" {
  panel = Panel { topup: 40, oxygen: :up_to(140) }
  job = Job { ..top_up(150, "30/30", "50/25", 200), tolerance: 0, oxygen_limit: 25, panel }
  expect describe_bleed(make_plan(job))[1..] == [
    "The smallest bleed-down is 115.0 bar, from 150.0 to 35.0 bar.",
    "Fuller supplies would save 90.0 bar of that.",
    "The order oxygen, helium, 40.0% nitrox would save 39.0 bar of that.",
    "A tolerance of 0.1 would save 1.0 bar of that.",
    "WARNING: oxygen is above the equipment's 25.0% limit in the gas to be bled.",
  ]
}

// In tenths of a point.
type Drift = Int where 0 <= it <= 4

// Few targets can be made exactly, so this one is the top-up gas, half oxygen, or oxygen.
test "the advice at a tolerance of 0 is what trying 0.1 would give" (
  small: SmallJob,
  drift: Drift,
) {
  job = small.job()
  topup = job.panel.topup.units
  for oxygen in [topup, (topup + 1000) / 2, 1000] {
    near = Job {
      ..job,
      mix: Mix { oxygen: Percent.units(oxygen - drift), helium: 0 },
      target: Mix { oxygen: Percent.units(oxygen), helium: 0 },
      tolerance: 0,
    }

    expect advice_for(near) == model_advice(near)
  }
}

test "the skip figure changes neither the advice nor the job's figures" (
  small: SmallJob,
  skip: SkipPressure,
) {
  job = with_skip(small.job(), skip)
  expect advice_for(job) == advice_for(small.job())
  expect describe_job(job) == describe_job(small.job())
}

test "the advice is right for short, middling and full supplies, in every order" {
  job = Job { ..top_up(0.5, "30/20", "40/25", 0.8), tolerance: 12.5, order: each(Order.all) }
  supplies: List<Supply> = [:up_to(0), :up_to(0.3), :up_to(0.5), :up_to(0.7), :unlimited]
  for helium in supplies {
    for oxygen in supplies {
      for bank in supplies {
        supplied = Job { ..job, panel: Panel { topup: 32, helium, oxygen, bank } }
        expect advice_for(supplied) == model_advice(supplied)
      }
    }
  }
}
