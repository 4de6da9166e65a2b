// What the console prints for a job: its bleed-down, its warnings, or why it has no plan.
import server/scenarios
import ../main { with_tool }
import ./answers { Answers, agreed_example, log_as, needs_bleed, no_bleed }
import ./console { expect_plans, logged_gases, output_for, reply_to, sheet_for }

test "the steps that follow a bleed-down are only shown once it's confirmed" with scenarios {
  with_tool(() => {
    accepted = output_for("{needs_bleed}\nY\n")
    expect accepted.contains(
      "The smallest bleed-down is 48.6 bar, from 150.0 to 101.4 bar.\n"
        + "Bleed down to 101.4 bar? [y/n]\nEnter y or n.\nBleed down to 101.4 bar? [y/n]\n"
        + "1. Bleed down to 101.4 bar (-48.6)\n"
    )

    declined = output_for("{needs_bleed}no\n")
    expect declined.contains("No plan: the bleed-down was declined.")
    expect not declined.contains("Add ")
  })
}

test "the least bleed-down can be declined" with scenarios {
  job = Answers { ..needs_bleed, pressure: "101.5" }
  with_tool(() => {
    output = output_for("{job}n\nlog\n")
    expect output.contains(
      "Bleed down to 101.4 bar? [y/n]\nNo plan: the bleed-down was declined.\n\nCommand"
    )
    expect output.contains("There's no plan to log.")
  })
}

test "a declined bleed-down is offered again by plan" with scenarios {
  with_tool(() => {
    expect output_for("{needs_bleed}n\nplan\ny\n").count("1. Bleed down to 101.4 bar") == 1
  })
}

test "a job that has no plan says why" with scenarios {
  too_full = Answers { ..no_bleed, fill: "240" }
  too_lean = Answers { ..no_bleed, target: "10/0" }
  with_tool(() => {
    expect output_for("{too_full}")
      .contains("No plan: 240.0 bar is above the working pressure of 232.0 bar.")
    expect output_for("{too_lean}")
      .contains("No plan: helium, oxygen and air can't make 10.0/0.0, however much is bled off.")
  })
}

test "a tolerance of 0 says what 0.1 would save, and no other tolerance does" with scenarios {
  job = Answers {
    pressure: "200",
    mix: "18/45",
    working: "232",
    target: "18/45",
    tolerance: "0",
    order: "1",
  }

  input = "{job}n\ntolerance 0.1\ntarget 21/35\nn\n"
  expected = """
    The target can't be reached from what's in the cylinder.
    The smallest bleed-down is 126.0 bar, from 200.0 to 74.0 bar.
    A tolerance of 0.1 would save 126.0 bar of that.
    Bleed down to 74.0 bar? [y/n]
    No plan: the bleed-down was declined.
    1. Add helium to 214.4 bar (+14.4), giving 16.8/48.7
    2. Add oxygen to 217.0 bar (+2.6), giving 17.8/48.1
    3. Add air to 232.0 bar (+15.0), giving 18.0/45.0
    Result: 232.0 bar of 18.0/45.0. Analyse it before use.
    The target can't be reached from what's in the cylinder.
    The smallest bleed-down is 19.1 bar, from 200.0 to 180.9 bar.
    Bleed down to 180.9 bar? [y/n]
    No plan: the bleed-down was declined.
    """
  with_tool(() => expect_plans(input, expected))
}

test "at a tolerance of 0, whole tenths alone can leave no plan" with scenarios {
  job = Answers { ..no_bleed, tolerance: "0", order: "1" }
  expected = """
    No plan: helium, oxygen and air can't make 18.0/45.0, however much is bled off.
    Change the target, or widen the tolerance.
    1. Add helium to 156.4 bar (+76.4), giving 10.7/66.8
    2. Add oxygen to 167.9 bar (+11.5), giving 16.9/62.2
    3. Add air to 232.0 bar (+64.1), giving 18.0/45.0
    Result: 232.0 bar of 18.0/45.0. Analyse it before use.
    """
  with_tool(() => expect_plans("{job}tolerance 0.1\n", expected))
}

test "a cylinder above its working pressure has a warning, plan or no plan" with scenarios {
  overfilled = Answers {
    pressure: "232.1",
    mix: "21/35",
    working: "232",
    target: "21/35",
    order: "1",
  }

  expected = """

    Cylinder: 232.1 bar of 21.0/35.0, working pressure 232.0 bar
    Target:   232.0 bar of 21.0/35.0, tolerance 0.5
    Order:    helium, oxygen, air, with an oxygen limit of 40.0%

    WARNING: the cylinder is above its working pressure of 232.0 bar.
    The target can't be reached from what's in the cylinder.
    The smallest bleed-down is 0.1 bar, from 232.1 to 232.0 bar.
    Bleed down to 232.0 bar? [y/n]
    No plan: the bleed-down was declined.

    Command (or help):

    Cylinder: 232.0 bar of 21.0/35.0, working pressure 232.0 bar
    Target:   232.0 bar of 21.0/35.0, tolerance 0.5
    Order:    helium, oxygen, air, with an oxygen limit of 40.0%

    There's nothing to add.
    Result: 232.0 bar of 21.0/35.0. Analyse it before use.

    Command (or help):

    Cylinder: 232.0 bar of 21.0/35.0, working pressure 200.0 bar
    Target:   232.0 bar of 21.0/35.0, tolerance 0.5
    Order:    helium, oxygen, air, with an oxygen limit of 40.0%

    WARNING: the cylinder is above its working pressure of 200.0 bar.
    No plan: 232.0 bar is above the working pressure of 200.0 bar.

    Command (or help):

    """
  with_tool(() => {
    expect sheet_for(overfilled, "n\npressure 232\nworking 200\n") == expected
  })
}

test "an overfilled reading has the warning, even if the target is out of reach" with scenarios {
  with_tool(() => {
    expect reply_to("target 10/0\n1000\n", agreed_example).contains(
      "%\n\nWARNING: the cylinder is above its working pressure of 232.0 bar.\nNo plan: helium"
    )
  })
}

test "the oxygen warning goes by the exact mix, and not the one that's shown" with scenarios {
  job = Answers { pressure: "0", mix: "21/0", working: "232", target: "40/0", order: "5" }
  expected = """
    1. Add air to 176.2 bar (+176.2), giving 21.0/0.0
    2. Add oxygen to 232.0 bar (+55.8), giving 40.0/0.0
       WARNING: oxygen is above the equipment's 40.0% limit in step 2.
    Result: 232.0 bar of 40.0/0.0. Analyse it before use.
    1. Add air to 151.9 bar (+151.9), giving 21.0/0.0
    2. Add oxygen to 200.0 bar (+48.1), giving 40.0/0.0
    Result: 200.0 bar of 40.0/0.0. Analyse it before use.
    """
  with_tool(() => expect_plans("{job}fill 200\n", expected))
}

test "air that goes into pure oxygen has a warning, whether a skip or a supply is why"
    with scenarios {
  job = Answers {
    pressure: "199",
    mix: "100/0",
    working: "200",
    target: "100/0",
    limit: "100",
    order: "1",
  }

  input = "{job}skip 0\npressure 100\noxygen 199\n{log_as("A")}"
  expected = """
    1. Add air to 200.0 bar (+1.0), giving 99.6/0.0
       WARNING: step 1 adds nitrogen, and the target has none.
    Skipped: 1.0 bar of oxygen.
    Result: 200.0 bar of 99.6/0.0. Analyse it before use.
    1. Add oxygen to 200.0 bar (+1.0), giving 100.0/0.0
    Result: 200.0 bar of 100.0/0.0. Analyse it before use.
    1. Add oxygen to 200.0 bar (+100.0), giving 100.0/0.0
    Result: 200.0 bar of 100.0/0.0. Analyse it before use.
    1. Add oxygen to 199.0 bar (+99.0), giving 100.0/0.0
    2. Add air to 200.0 bar (+1.0), giving 99.6/0.0
       WARNING: step 2 adds nitrogen, and the target has none.
    Result: 200.0 bar of 99.6/0.0. Analyse it before use.
    """
  with_tool(() => {
    expect_plans(input, expected, "--skip 3")
    expect logged_gases() == "0.0|0.0|99.0|1.0|0.0|99.6/0.0|"
  })
}

test "helium that goes into nitrox has a warning, after the one about oxygen" with scenarios {
  job = Answers {
    pressure: "160",
    mix: "35.5/0",
    working: "200",
    target: "32/0",
    limit: "35",
    order: "1",
  }

  input = "{job}target 32/0.5\n"
  expected = """
    1. Add helium to 161.0 bar (+1.0), giving 35.3/0.6
       WARNING: oxygen is above the equipment's 35.0% limit in step 1.
       WARNING: step 1 adds helium, and the target has none.
    2. Add air to 200.0 bar (+39.0), giving 32.5/0.5
       WARNING: oxygen is above the equipment's 35.0% limit in step 2.
    Result: 200.0 bar of 32.5/0.5. Analyse it before use.
    1. Add helium to 161.0 bar (+1.0), giving 35.3/0.6
       WARNING: oxygen is above the equipment's 35.0% limit in step 1.
    2. Add air to 200.0 bar (+39.0), giving 32.5/0.5
       WARNING: oxygen is above the equipment's 35.0% limit in step 2.
    Result: 200.0 bar of 32.5/0.5. Analyse it before use.
    """
  with_tool(() => expect_plans(input, expected))
}
