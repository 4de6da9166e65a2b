import ./job { Job }
import ./plan { make_plan }
import ./samples { top_up, with_nitrox }

// Names what's too rich in the job's plan.
fn warnings(job: Job) -> Text {
  plan = make_plan(job)
  var names = List<Text>()
  if is_bleed_too_rich(plan) { names.push("bleed") }
  for index, step in plan.steps {
    if is_step_too_rich(plan, index) { names.push(job.panel.name_of(step.gas)) }
  }

  names.join(" ")
}

test "the fill order decides whether the mix gets too rich" {
  job = top_up(0, "21/0", "21/35", 200)
  expect warnings(job) == ""

  // The helium starts on top of pure oxygen, though it ends at 21%.
  expect warnings(Job { ..job, order: :oxygen_helium_topup }) == "oxygen helium"
}

test "a step that adds nothing has no warning" {
  expect warnings(top_up(100, "50/0", "50/0", 200)) == "oxygen air"
}

test "the limit itself is allowed, and the least bit more isn't" {
  // The oxygen step takes 100 bar of 25% to 125 bar of exactly 40%.
  job = top_up(100, "25/0", "30.5/0", 250)
  expect make_plan(job).steps[1].to == 125
  expect warnings(job) == ""
  expect warnings(Job { ..job, oxygen_limit: 39.9 }) == "oxygen air"

  // This one reaches 40.03% at 124.9 bar.
  expect warnings(top_up(100, "25.1/0", "30.5/0", 250)) == "oxygen air"
}

test "bleeding a rich mix has a warning, even if none of it is kept" {
  job = Job { ..top_up(150, "80/0", "21/0", 200), tolerance: 0 }
  expect make_plan(job).kept == 0
  expect warnings(job) == "bleed"
  expect warnings(Job { ..job, oxygen_limit: 80 }) == ""
}

test "equipment that's fit for pure oxygen never has a warning" {
  expect warnings(Job { ..top_up(50, "100/0", "100/0", 200), oxygen_limit: 100 }) == ""
}

test "a warning counts the oxygen in the nitrox" {
  job = Job { ..with_nitrox(top_up(0, "21/0", "32/0", 232), 32), oxygen_limit: 31.9 }
  expect warnings(job) == "32.0% nitrox"
  expect warnings(Job { ..job, oxygen_limit: 32 }) == ""
}
