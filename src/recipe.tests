import ./gas { Supply }
import ./job { Order }
import ./panel { Panel }
import ./samples { top_up, with_nitrox }
import ./slow_search { SmallJob, best_recipe }

test "an empty cylinder gets the textbook amounts" {
  expect find_recipe(top_up(0, "21/0", "21/35", 200))
    == Recipe { kept: 0, helium: 70, oxygen: 18.6, topup: 111.4 }
  expect find_recipe(top_up(0, "21/0", "32/0", 200))
    == Recipe { kept: 0, helium: 0, oxygen: 27.8, topup: 172.2 }
}

test "a top-up aims for the target, and not the edge of the tolerance" {
  expect find_recipe(top_up(80, "21/35", "18/45", 232))
    == Recipe { kept: 80, helium: 76.4, oxygen: 11.5, topup: 64.1 }
}

test "a cylinder that's already right needs nothing" {
  expect find_recipe(top_up(200, "18.5/44.5", "18/45", 200))
    == Recipe { kept: 200, helium: 0, oxygen: 0, topup: 0 }
}

test "no helium goes into nitrox that's within the tolerance without it" {
  expect find_recipe(top_up(100, "21.8/0", "21/0", 200))
    == Recipe { kept: 100, helium: 0, oxygen: 0, topup: 100 }
}

test "too much helium, oxygen, nitrogen or pressure is bled off" {
  // 101.4 bar at 70% is just under 35.5% of 200 bar.
  expect find_recipe(top_up(150, "10/70", "21/35", 200))?.kept == 101.4

  // This is 32.495/0.5. The helium that the tolerance allows thins the oxygen.
  expect find_recipe(top_up(150, "50/0", "32/0", 200))
    == Recipe { kept: 80, helium: 1, oxygen: 0, topup: 119 }

  // 53.1 bar at 79% is just under 21% of 200 bar.
  expect find_recipe(top_up(150, "21/0", "10/70", 200))?.kept == 53.1
  expect find_recipe(top_up(230, "21/35", "21/35", 200))?.kept == 200
}

test "a mix with more nitrogen than air can bring is out of reach, unless it's there already" {
  expect find_recipe(top_up(100, "21/0", "10/10", 200)) is none
  expect find_recipe(top_up(200, "10/10", "10/10", 200))?.kept == 200
}

test "with no tolerance, a pressure can work where the one below it doesn't" {
  job = Job { ..top_up(100, "21/35", "21/35", 100), tolerance: 0 }
  expect closest_recipe(job, 1000) is not none
  expect closest_recipe(job, 999) is none
}

test "nitrox takes the place of air, and of some of the oxygen" {
  expect find_recipe(with_nitrox(top_up(50, "21/35", "21/35", 232), 32))
    == Recipe { kept: 50, helium: 63.7, oxygen: 0.5, topup: 117.8 }
  expect find_recipe(with_nitrox(top_up(60, "21/0", "21/0", 232), 32)) is none
}

test "a tie goes to the least helium, and then to the least top-up gas" {
  // Each target is halfway between two recipes.
  expect find_recipe(Job { ..top_up(0, "21/0", "50/50", 0.1), tolerance: 50 })?.helium == 0
  expect find_recipe(Job { ..top_up(0, "21/0", "60.5/0", 0.1), tolerance: 50 })?.topup == 0
}

test "no recipe bleeds less, or bleeds the same and comes closer" (small: SmallJob) {
  job = small.job()
  expect find_recipe(job) == best_recipe(job)
}

test "each supply holds at every pressure, in every order" {
  job = Job { ..top_up(0.4, "30/20", "40/25", 0.8), tolerance: 12.5, order: each(Order.all) }
  supplies = List.filled_by(9, tenths => Supply.up_to(Bar.units(tenths)))
  for helium in supplies {
    for oxygen in supplies {
      for bank in supplies {
        supplied = Job { ..job, panel: Panel { topup: 32, helium, oxygen, bank } }
        expect find_recipe(supplied) == best_recipe(supplied)
      }
    }
  }
}
