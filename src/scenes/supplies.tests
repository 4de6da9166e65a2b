// Plans and advice when a supply is short.
import server/scenarios
import ../main { with_tool }
import ./answers { Answers, log_as, no_bleed }
import ./console { expect_plans, last_worksheet, output_for }

test "the Supplies line follows the order whenever a supply isn't any" with scenarios {
  (options, commands, line) = each(
    ("--helium 160", "", "Supplies: helium 160.0 bar, oxygen any, bank any\n"),
    ("--oxygen 1000", "new\n{no_bleed}", "Supplies: helium any, oxygen 1000.0 bar, bank any\n"),
    ("--bank 232", "order\n2\n", "Supplies: helium any, oxygen any, bank 232.0 bar\n"),
    (
      "",
      "helium 200\noxygen\n210\nbank 240\nbank\n\n",
      "Supplies: helium 200.0 bar, oxygen 210.0 bar, bank 240.0 bar\n",
    ),
    ("--helium 160 --bank any", "helium any\n", ""),
  )

  with_tool(() => {
    sheet = last_worksheet(output_for("{no_bleed}{commands}", options))
    expect sheet.contains("with an oxygen limit of 40.0%\n{line}\n1. Add")
  })
}

test "a helium supply that's too low costs a bleed-down" with scenarios {
  job = Answers { pressure: "130", mix: "21/35", working: "232", target: "18/45", order: "1" }
  input = "{job}helium 188.9\nhelium 188.8\nhelium 160\ny\n{log_as("Twin 12")}"
  expected = """
    1. Add helium to 188.9 bar (+58.9), giving 14.5/55.3
    2. Add oxygen to 195.7 bar (+6.8), giving 17.4/53.3
    3. Add air to 232.0 bar (+36.3), giving 18.0/45.0
    Result: 232.0 bar of 18.0/45.0. Analyse it before use.
    1. Add helium to 188.9 bar (+58.9), giving 14.5/55.3
    2. Add oxygen to 195.7 bar (+6.8), giving 17.4/53.3
    3. Add air to 232.0 bar (+36.3), giving 18.0/45.0
    Result: 232.0 bar of 18.0/45.0. Analyse it before use.
    1. Add helium to 188.8 bar (+58.8), giving 14.5/55.2
    2. Add oxygen to 195.6 bar (+6.8), giving 17.4/53.3
    3. Add air to 232.0 bar (+36.4), giving 18.0/45.0
    Result: 232.0 bar of 18.0/45.0. Analyse it before use.
    The target can't be reached from what's in the cylinder.
    The smallest bleed-down is 42.7 bar, from 130.0 to 87.3 bar.
    Fuller supplies would save 42.7 bar of that.
    Bleed down to 87.3 bar? [y/n]
    1. Bleed down to 87.3 bar (-42.7)
    2. Add helium to 160.0 bar (+72.7), giving 11.5/64.5
    3. Add oxygen to 170.5 bar (+10.5), giving 16.9/60.6
    4. Add air to 232.0 bar (+61.5), giving 18.0/44.5
    Result: 232.0 bar of 18.0/44.5. Analyse it before use.
    """
  with_tool(() => expect_plans(input, expected))
}

test "a suggested order gives the saving that was promised" with scenarios {
  job = Answers { pressure: "80", mix: "21/35", working: "232", target: "18/45", order: "1" }
  input = "{job}n\norder\n2\n"
  expected = """
    The target can't be reached from what's in the cylinder.
    The smallest bleed-down is 45.0 bar, from 80.0 to 35.0 bar.
    Fuller supplies would save 45.0 bar of that.
    The order oxygen, helium, air would save 45.0 bar of that.
    Bleed down to 35.0 bar? [y/n]
    No plan: the bleed-down was declined.
    1. Add oxygen to 91.5 bar (+11.5), giving 30.9/30.6
    2. Add helium to 167.9 bar (+76.4), giving 16.9/62.2
    3. Add air to 232.0 bar (+64.1), giving 18.0/45.0
    Result: 232.0 bar of 18.0/45.0. Analyse it before use.
    """
  with_tool(() => expect_plans(input, expected, "--helium 180 --oxygen 140"))
}

test "with no helium none goes into nitrox, and the savings come before the warning"
    with scenarios {
  job = Answers { pressure: "150", mix: "50/0", working: "200", target: "32/0", order: "1" }
  input = "{job}y\nhelium 0\n150\ny\n"
  expected = """
    The target can't be reached from what's in the cylinder.
    The smallest bleed-down is 70.0 bar, from 150.0 to 80.0 bar.
    WARNING: oxygen is above the equipment's 40.0% limit in the gas to be bled.
    Bleed down to 80.0 bar? [y/n]
    1. Bleed down to 80.0 bar (-70.0)
       WARNING: oxygen is above the equipment's 40.0% limit in step 1.
    2. Add helium to 81.0 bar (+1.0), giving 49.4/1.2
       WARNING: oxygen is above the equipment's 40.0% limit in step 2.
       WARNING: step 2 adds helium, and the target has none.
    3. Add air to 200.0 bar (+119.0), giving 32.5/0.5
       WARNING: oxygen is above the equipment's 40.0% limit in step 3.
    Result: 200.0 bar of 32.5/0.5. Analyse it before use.
    The target can't be reached from what's in the cylinder.
    The smallest bleed-down is 70.7 bar, from 150.0 to 79.3 bar.
    Fuller supplies would save 0.7 bar of that.
    WARNING: oxygen is above the equipment's 40.0% limit in the gas to be bled.
    Bleed down to 79.3 bar? [y/n]
    1. Bleed down to 79.3 bar (-70.7)
       WARNING: oxygen is above the equipment's 40.0% limit in step 1.
    2. Add air to 200.0 bar (+120.7), giving 32.5/0.0
       WARNING: oxygen is above the equipment's 40.0% limit in step 2.
    Result: 200.0 bar of 32.5/0.0. Analyse it before use.
    """
  with_tool(() => expect_plans(input, expected))
}

test "supplies that can't make the fill name an order that can, if there is one" with scenarios {
  job = Answers { pressure: "40", mix: "21/35", working: "232", target: "21/35", order: "1" }
  input = "{job}helium 200\nbank 232\n"
  expected = """
    No plan: the supplies can't make this fill in this order.
    The order oxygen, 32.0% nitrox, helium has a plan.
    No plan: the supplies can't make this fill in this order.
    No other order has a plan.
    1. Add helium to 107.2 bar (+67.2), giving 7.8/75.7
    2. Add oxygen to 107.8 bar (+0.6), giving 8.3/75.3
    3. Add 32.0% nitrox to 232.0 bar (+124.2), giving 21.0/35.0
    Result: 232.0 bar of 21.0/35.0. Analyse it before use.
    """
  with_tool(() => expect_plans(input, expected, "--bank 200 --topup 32"))
}

test "fuller supplies may save all, some or none of a bleed-down" with scenarios {
  job = Answers { pressure: "150", mix: "50/0", working: "200", target: "80/0", order: "1" }
  input = "{job}oxygen 180\nn\noxygen 200\nn\n"
  expected = """
    No plan: the supplies can't make this fill in this order.
    No other order has a plan.
    The target can't be reached from what's in the cylinder.
    The smallest bleed-down is 99.6 bar, from 150.0 to 50.4 bar.
    Fuller supplies would save 31.6 bar of that.
    WARNING: oxygen is above the equipment's 40.0% limit in the gas to be bled.
    Bleed down to 50.4 bar? [y/n]
    No plan: the bleed-down was declined.
    The target can't be reached from what's in the cylinder.
    The smallest bleed-down is 68.0 bar, from 150.0 to 82.0 bar.
    WARNING: oxygen is above the equipment's 40.0% limit in the gas to be bled.
    Bleed down to 82.0 bar? [y/n]
    No plan: the bleed-down was declined.
    """
  with_tool(() => expect_plans(input, expected, "--oxygen 100"))
}

test "with a short supply, bleeding too far can leave no plan" with scenarios {
  job = Answers { pressure: "200", mix: "18/45", working: "232", target: "21/35", order: "1" }
  expected = """
    The target can't be reached from what's in the cylinder.
    The smallest bleed-down is 17.0 bar, from 200.0 to 183.0 bar.
    Bleed down to 183.0 bar? [y/n]
    1. Bleed down to 183.0 bar (-17.0)
    2. Add oxygen to 189.9 bar (+6.9), giving 21.0/43.4
    3. Add air to 232.0 bar (+42.1), giving 21.0/35.5
    Result: 232.0 bar of 21.0/35.5. Analyse it before use.
    No plan: the supplies can't make this fill in this order.
    No other order has a plan.
    1. Add oxygen to 189.9 bar (+6.9), giving 21.0/43.4
    2. Add air to 232.0 bar (+42.1), giving 21.0/35.5
    Result: 232.0 bar of 21.0/35.5. Analyse it before use.
    """
  with_tool(() => expect_plans("{job}y\nplan\n175\npressure 183\n", expected, "--helium 0"))
}
