import ./job { Order }
import ./panel { Panel }
import ./samples { top_up }

test "the steps give the pressures to reach, in the chosen order" {
  job = top_up(80, "21/35", "18/45", 232)
  expect make_plan(job).steps == [
    Step { gas: :helium, from: 80, to: 156.4 },
    Step { gas: :oxygen, from: 156.4, to: 167.9 },
    Step { gas: :topup, from: 167.9, to: 232 },
  ]
  expect make_plan(Job { ..job, order: :oxygen_topup_helium }).steps == [
    Step { gas: :oxygen, from: 80, to: 91.5 },
    Step { gas: :topup, from: 91.5, to: 155.6 },
    Step { gas: :helium, from: 155.6, to: 232 },
  ]
}

test "an order's name gives its gases" {
  order = each(Order.all)
  (panel, name) = each((Panel {}, "air"), (Panel { topup: 32 }, "32.0% nitrox"))
  expect order.name_on(panel) == order.name.replace("_", ", ").replace("topup", name)
}

test "the steps start from the bleed-down" {
  plan = make_plan(top_up(150, "10/70", "21/35", 200))
  expect plan.bleed() == 48.6
  expect plan.steps[0].from == 101.4
}

test "a fill above the working pressure is refused" {
  job = Job { ..top_up(80, "21/35", "18/45", 232.1), working_pressure: 232 }
  expect make_plan(job) fails :above_working_pressure
}

test "an overfilled cylinder is bled down" {
  expect make_plan(top_up(250, "21/35", "21/35", 232)).bleed() == 18
}

test "a mix that's out of reach has no plan" {
  expect make_plan(top_up(0, "21/0", "10/0", 200)) fails :out_of_reach
}

test "a step may end at its gas's supply, but not above it" {
  job = top_up(130, "21/35", "18/45", 232)
  expect make_plan(Job { ..job, panel: Panel { helium: :up_to(188.9) } }).steps[0].to == 188.9
  expect make_plan(Job { ..job, panel: Panel { helium: :up_to(188.8) } }).steps[0].to == 188.8

  plan = make_plan(Job { ..job, panel: Panel { helium: :up_to(160) } })
  expect plan.steps[0] == Step { gas: :helium, from: 87.3, to: 160 }
}

test "a gas that isn't added needs no supply" {
  panel = Panel { helium: :up_to(0), oxygen: :up_to(0), bank: :up_to(200) }
  job = Job { ..top_up(100, "21/0", "21/0", 200), order: each(Order.all), panel }
  expect make_plan(job).bleed() == 0
}

test "the supplies are only blamed if fuller ones would do" {
  job = Job { ..top_up(0, "21/0", "21/0", 200), panel: Panel { bank: :up_to(100) } }
  expect make_plan(job) fails :short_supplies
  expect make_plan(Job { ..job, working_pressure: 199 }) fails :above_working_pressure
  expect make_plan(Job { ..top_up(0, "21/0", "10/0", 200), panel: job.panel }) fails :out_of_reach
}
