// Plans that leave out small steps.
import server/scenarios
import ../main { with_tool }
import ./answers { Answers, log_as, no_bleed }
import ./console { expect_plans, logged_gases, output_for }

test "skip replans without the small step, and the log has the steps that were given"
    with scenarios {
  job = Answers { pressure: "0", mix: "21/0", working: "232", target: "21/35", order: "1" }
  expected = """

    Cylinder: 0.0 bar of 21.0/0.0, working pressure 232.0 bar
    Target:   232.0 bar of 21.0/35.0, tolerance 0.5
    Order:    helium, oxygen, 32.0% nitrox, with an oxygen limit of 40.0%

    1. Add helium to 81.2 bar (+81.2), giving 0.0/100.0
    2. Add 32.0% nitrox to 232.0 bar (+150.8), giving 20.8/35.0
    Skipped: 0.7 bar of oxygen.
    Result: 232.0 bar of 20.8/35.0. Analyse it before use.

    Command (or help):
    Cylinder's name or serial number:
    Analysed mix (oxygen/helium %) [none]:
    The fill is logged.

    Command (or help):

    """
  with_tool(() => {
    output = output_for("{job}skip 3\n{log_as("Twin 12", "20.9/35.1")}", "--topup 32")
    expect output.contains("2. Add oxygen to 81.9 bar (+0.7)") and output.ends_with(expected)
    expect logged_gases() == "0.0|81.2|0.0|0.0|150.8|20.8/35.0|"
  })
}

test "a step of exactly the skip figure stays, and a skipped step takes its warnings with it"
    with scenarios {
  job = Answers { pressure: "0", mix: "21/0", working: "232", target: "21/35", order: "2" }
  input = "{job}skip 0.8\n{log_as("Twin 12")}skip 0\n0\n21/0\n"
  whole = """
    1. Add oxygen to 0.7 bar (+0.7), giving 100.0/0.0
       WARNING: oxygen is above the equipment's 40.0% limit in step 1.
    2. Add helium to 81.9 bar (+81.2), giving 0.9/99.1
       WARNING: oxygen is above the equipment's 40.0% limit in step 2.
    3. Add 32.0% nitrox to 232.0 bar (+150.1), giving 21.0/35.0
    Result: 232.0 bar of 21.0/35.0. Analyse it before use.
    """
  shorter = """
    1. Add helium to 81.2 bar (+81.2), giving 0.0/100.0
    2. Add 32.0% nitrox to 232.0 bar (+150.8), giving 20.8/35.0
    Skipped: 0.7 bar of oxygen.
    Result: 232.0 bar of 20.8/35.0. Analyse it before use.
    """
  with_tool(() => {
    expect_plans(input, "{whole}\n{shorter}\n{whole}", "--topup 32 --skip 0.7")
    expect logged_gases() == "0.0|81.2|0.0|0.0|150.8|20.8/35.0|"
  })
}

test "new keeps the skip figure, and a gas that wasn't needed has no line" with scenarios {
  air = Answers { pressure: "100", mix: "20.9/0", working: "232", target: "21/0", order: "1" }
  trimix = Answers { pressure: "230", mix: "21/35", working: "232", target: "21/35", order: "6" }
  input = "{air}new\n{trimix}new\n{no_bleed}"
  expected = """
    1. Add air to 232.0 bar (+132.0), giving 21.0/0.0
    Skipped: 0.1 bar of oxygen.
    Result: 232.0 bar of 21.0/0.0. Analyse it before use.
    1. Add air to 232.0 bar (+2.0), giving 21.0/34.7
    Skipped: 0.2 bar of oxygen.
    Skipped: 0.7 bar of helium.
    Result: 232.0 bar of 21.0/34.7. Analyse it before use.
    1. Add helium to 156.4 bar (+76.4), giving 10.7/66.8
    2. Add oxygen to 167.9 bar (+11.5), giving 16.9/62.2
    3. Add air to 232.0 bar (+64.1), giving 18.0/45.0
    Result: 232.0 bar of 18.0/45.0. Analyse it before use.
    """
  with_tool(() => expect_plans(input, expected, "--skip 3"))
}

test "a small step stays until the tolerance allows for it, and new forgets the limit"
    with scenarios {
  nitrox = Answers {
    pressure: "190",
    mix: "32/0",
    working: "230",
    target: "32/0",
    tolerance: "1",
    limit: "100",
    order: "2",
  }

  trimix = Answers { pressure: "0", mix: "21/0", working: "1000", target: "50/20" }
  expected = """
    1. Add oxygen to 195.6 bar (+5.6), giving 33.9/0.0
    2. Add air to 230.0 bar (+34.4), giving 32.0/0.0
    Result: 230.0 bar of 32.0/0.0. Analyse it before use.
    1. Add air to 230.0 bar (+40.0), giving 30.1/0.0
    Skipped: 5.6 bar of oxygen.
    Result: 230.0 bar of 30.1/0.0. Analyse it before use.
    1. Add helium to 200.0 bar (+200.0), giving 0.0/100.0
    2. Add oxygen to 620.3 bar (+420.3), giving 67.8/32.2
       WARNING: oxygen is above the equipment's 40.0% limit in step 2.
    3. Add air to 1000.0 bar (+379.7), giving 50.0/20.0
       WARNING: oxygen is above the equipment's 40.0% limit in step 3.
    Result: 1000.0 bar of 50.0/20.0. Analyse it before use.
    """
  with_tool(() => expect_plans("{nitrox}tolerance 2\nnew\n{trimix}", expected, "--skip 10"))
}

test "a step is skipped after a bleed-down" with scenarios {
  job = Answers { pressure: "150", mix: "20.6/60", working: "232", target: "21/35", order: "1" }
  input = "{job}y\n{log_as("Twin 12")}"
  expected = """
    The target can't be reached from what's in the cylinder.
    The smallest bleed-down is 12.8 bar, from 150.0 to 137.2 bar.
    Bleed down to 137.2 bar? [y/n]
    1. Bleed down to 137.2 bar (-12.8)
    2. Add air to 232.0 bar (+94.8), giving 20.8/35.5
    Skipped: 0.7 bar of oxygen.
    Result: 232.0 bar of 20.8/35.5. Analyse it before use.
    """
  with_tool(() => {
    expect_plans(input, expected, "--skip 2")
    expect logged_gases() == "12.8|0.0|0.0|94.8|0.0|20.8/35.5|"
  })
}
