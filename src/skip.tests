import ./gas { Bar, SkipPressure }
import ./job { Order }
import ./panel { Panel }
import ./recipe { find_recipe }
import ./samples { top_up, with_nitrox, with_skip }
import ./slow_search { SmallJob, after_skipping }

fn skipping(job: Job, skip: SkipPressure) -> Recipe {
  skip_small_additions(with_skip(job, skip), find_recipe(job) else panic("the job has a recipe"))
}

test "a gas below the figure becomes top-up gas, and one of exactly that size stays" {
  job = with_nitrox(top_up(0, "21/0", "21/35", 232), 32)
  expect skipping(job, each(0.8, 3, 10))
    == Recipe { kept: 0, helium: 81.2, oxygen: 0, topup: 150.8 }
  expect skipping(job, each(0, 0.7)) == Recipe { kept: 0, helium: 81.2, oxygen: 0.7, topup: 150.1 }
}

test "a small bleed-down and a little top-up gas both stay" {
  expect skipping(top_up(200.1, "21/35", "21/35", 200), 10).kept == 200
  expect skipping(top_up(199.9, "21/0", "21/0", 200), 10).topup == 0.1
}

test "a small step stays if the fill would miss the tolerance without it" {
  // Without its oxygen this would be 30.1/0.
  nitrox = top_up(190, "32/0", "32/0", 230)
  expect skipping(nitrox, 10) == Recipe { kept: 190, helium: 0, oxygen: 5.6, topup: 34.4 }

  // The bleed-down has used up the tolerance, and the helium is there to thin the oxygen.
  expect skipping(top_up(150, "50/0", "32/0", 200), 10).helium == 1
}

test "a skip may take the mix to the very edge of the tolerance" {
  job = top_up(0, "21/0", "20.9/0.5", 200)
  expect skipping(job, 2).helium == 0
  expect skipping(Job { ..job, tolerance: 0.4 }, 2).helium == 1
}

test "a small step stays if more top-up gas would end above the bank" {
  var job = Job {
    ..with_nitrox(top_up(60, "31.8/0", "32/0", 200), 32),
    order: :helium_topup_oxygen,
  }

  job.panel.bank = :up_to(199.9)
  expect skipping(job, 3).oxygen == 0.2
  job.panel.bank = :up_to(200)
  expect skipping(job, 3).oxygen == 0
}

test "a small step stays if more top-up gas would lift the helium above its supply" {
  var job = Job { ..with_nitrox(top_up(0, "21/0", "21/35", 232), 32), order: :topup_helium_oxygen }
  job.panel.helium = :up_to(231.9)
  expect skipping(job, 3).oxygen == 0.7
  job.panel.helium = :up_to(232)
  expect skipping(job, 3).oxygen == 0
}

test "one gas is skipped though the other has to stay" {
  expect skipping(top_up(225, "21/35", "21/35", 232), 3)
    == Recipe { kept: 225, helium: 2.5, oxygen: 0, topup: 4.5 }
  expect skipping(top_up(190, "32/0", "32/0.2", 230), 10)
    == Recipe { kept: 190, helium: 0, oxygen: 5.7, topup: 34.3 }
}

test "the oxygen can go with the helium, where it couldn't alone" {
  job = top_up(0, "21/0", "21.4/0.5", 200)
  expect skipping(job, 2) == Recipe { kept: 0, helium: 0, oxygen: 0, topup: 200 }
  expect not Recipe { kept: 0, helium: 1, oxygen: 0, topup: 199 }.works_for(job)
}

test "if the bank has room for either gas but not both, the oxygen is skipped" {
  var job = top_up(230, "21/35", "21/35", 232)
  job.order = each(Order.topup_helium_oxygen, Order.topup_oxygen_helium)
  job.panel.bank = :up_to(231.9)
  expect skipping(job, 3) == Recipe { kept: 230, helium: 0.7, oxygen: 0, topup: 1.3 }
}

test "skipping gives what trying every set of gases would" (small: SmallJob, skip: SmallSkip) {
  job = with_skip(small.job(), skip)
  recipe = find_recipe(job) else return
  expect skip_small_additions(job, recipe) == after_skipping(job, recipe)
}

type SmallSkip = Bar where 0 <= it <= 2.5

test "skipping is right for each figure, tolerance and supply, in every order" {
  var job = Job { ..top_up(0.8, "30/20", "35/20", 1.6), order: each(Order.all) }
  job.tolerance = each(5, 10, 15)
  for supply in 8..=16 {
    for panel in [
      Panel { helium: :up_to(Bar.units(supply)) },
      Panel { oxygen: :up_to(Bar.units(supply)) },
      Panel { bank: :up_to(Bar.units(supply)) },
    ] {
      for skip in 0..=4 {
        job.panel = Panel { ..panel, skip: Bar.units(skip) }
        recipe = find_recipe(job) else continue
        expect skip_small_additions(job, recipe) == after_skipping(job, recipe)
      }
    }
  }
}
