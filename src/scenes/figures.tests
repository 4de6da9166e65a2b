// Entering a job's figures, and changing them by a command.
import server/scenarios
import ../main { with_tool }
import ./answers { Answers, air_fill, example, no_bleed }
import ./console { last_worksheet, output_for, plans_in, reply_to }

test "each default can be overridden" with scenarios {
  job = Answers {
    pressure: "0",
    mix: "21/0",
    working: "232",
    target: "21/35",
    fill: "200",
    tolerance: "1",
    limit: "50",
    order: "2",
  }

  with_tool(() => {
    // The lines end in CR LF, and the last has no ending.
    output = output_for("{job}".lines().join("\r\n"))
    expect output.contains("Target:   200.0 bar of 21.0/35.0, tolerance 1.0\n")
    expect output.contains(
      "1. Add oxygen to 18.6 bar (+18.6), giving 100.0/0.0\n"
        + "   WARNING: oxygen is above the equipment's 50.0% limit in step 1.\n"
    )
  })
}

test "a bad answer is asked for again" with scenarios {
  retried = Answers { ..no_bleed, pressure: "\n80", mix: "21\n21/35", order: "0\n7\n1" }
  with_tool(() => {
    output = output_for(concat([[0xff], "\n{retried}"]))
    expect output.count("Enter a pressure from 0 to 1000 bar") == 2
    expect output.count("Enter the oxygen and helium percentages") == 1
    expect output.count("Enter a number from 1 to 6.") == 2
    expect output.contains("3. Add air to 232.0 bar (+64.1)")
  })
}

test "each bad answer is told what's wrong with it" with scenarios {
  retried = Answers {
    pressure: "150.25\n 150 ",
    mix: "10\n60/60\n10 / 70",
    working: "0\n232",
    target: "21/35",
    fill: "200",
    tolerance: "101\n",
    order: "7\n3",
  }

  expected = """
    Trimix top-up console. Enter by itself takes the value in [brackets].
    Cylinder pressure now (bar):
    Enter a pressure from 0 to 1000 bar, in whole tenths, such as 82.5.
    Cylinder pressure now (bar):
    Measured mix (oxygen/helium %):
    Enter the oxygen and helium percentages, such as 18/45, or 32/0 for nitrox.
    Measured mix (oxygen/helium %):
    Oxygen and helium can't add up to more than 100%.
    Measured mix (oxygen/helium %):
    Working pressure (bar):
    Enter a pressure from 0.1 to 1000 bar, in whole tenths, such as 232.
    Working pressure (bar):
    Target mix (oxygen/helium %):
    Fill pressure (bar) [232.0]:
    Tolerance (percentage points) [0.5]:
    Enter a percentage from 0 to 100, in whole tenths.
    Tolerance (percentage points) [0.5]:
    Equipment's oxygen limit (%) [40.0]:
      1) helium, oxygen, air
      2) oxygen, helium, air
      3) helium, air, oxygen
      4) oxygen, air, helium
      5) air, helium, oxygen
      6) air, oxygen, helium
    Fill order [1]:
    Enter a number from 1 to 6.
    Fill order [1]:
    """
  with_tool(() => {
    expect output_for("{retried}n\n").cut_text("\n\n").0 == expected
  })
}

test "changing a figure gives the same plan as entering it that way" with scenarios {
  nitrox = Answers { ..air_fill, target: "32/0" }
  (change, entered) = each(
    ("pressure 60.5\n", Answers { ..no_bleed, pressure: "60.5" }),
    ("mix 20 / 30\n", Answers { ..no_bleed, mix: "20/30" }),
    ("working 200\n", Answers { ..no_bleed, working: "200", fill: "232" }),
    ("TARGET 21/35\n", Answers { ..no_bleed, target: "21/35" }),
    ("fill\nlots\n200\n", Answers { ..no_bleed, fill: "200" }),
    ("fill 200\nfill\n\n", Answers { ..no_bleed, fill: "200" }),
    ("tolerance 1\n", Answers { ..no_bleed, tolerance: "1" }),
    ("limit 25\n", Answers { ..no_bleed, limit: "25" }),
    ("order\n4\norder\n\n", Answers { ..no_bleed, order: "4" }),
    ("limit 25\nnew\n{nitrox}", nitrox),
  )

  with_tool(() => {
    expect last_worksheet(reply_to(change)) == last_worksheet(output_for("{entered}"))
  })
}

test "Enter keeps the figure that's asked for again" with scenarios {
  figure = each("pressure", "mix", "working", "target", "fill", "tolerance", "limit", "order")
  entered = Answers { ..no_bleed, fill: "200", tolerance: "1", limit: "50", order: "2" }
  with_tool(() => {
    output = output_for("{entered}{figure}\n\n")
    expect output.count("Result: ") == 2
    expect last_worksheet(output) == last_worksheet(output_for("{entered}"))
  })
}

test "a bad change or an unknown command changes nothing" with scenarios {
  with_tool(() => {
    reply = reply_to("target 60/60\nfil 200\n\nplan\n")
    expect reply.starts_with(
      "Oxygen and helium can't add up to more than 100%. Nothing was changed."
    )
    expect reply.count("That isn't a command.") == 1
    expect last_worksheet(reply) == last_worksheet(output_for("{no_bleed}"))
  })
}

test "a yes, a no and a command can be in capitals, and anything else is refused" with scenarios {
  job = Answers { ..example, fill: "200", order: "3" }
  expected = """
    Bleed down to 101.4 bar? [y/n]
    Enter y or n.
    Bleed down to 101.4 bar? [y/n]
    Enter y or n.
    Bleed down to 101.4 bar? [y/n]
    No plan: the bleed-down was declined.

    Command (or help):
    There's no plan to log. Type plan to plan again, or new for another cylinder.

    Command (or help):
    That isn't a command. Type help for a list.

    Command (or help):
    That isn't a command. Type help for a list.

    Command (or help):

    Command (or help):

    Cylinder: 150.0 bar of 10.0/70.0, working pressure 232.0 bar
    Target:   200.0 bar of 21.0/35.0, tolerance 0.5
    Order:    helium, air, oxygen, with an oxygen limit of 40.0%

    The target can't be reached from what's in the cylinder.
    The smallest bleed-down is 48.6 bar, from 150.0 to 101.4 bar.
    Bleed down to 101.4 bar? [y/n]
    1. Bleed down to 101.4 bar (-48.6)
    2. Add air to 185.9 bar (+84.5), giving 15.0/38.2
    3. Add oxygen to 200.0 bar (+14.1), giving 21.0/35.5
    Result: 200.0 bar of 21.0/35.5. Analyse it before use.

    Command (or help):

    """
  with_tool(() => {
    expect output_for("{job}\nmaybe\nNo\nlog\nfil 200\nquit now\n\nPLAN\nYES\nquit\nhelp\n")
      .ends_with(expected)
  })
}

test "help shows the current figures, and quit reads no further" with scenarios {
  with_tool(() => {
    expect reply_to("help\n").contains("  target 18.0/45.0 ")
    expect reply_to("quit\nhelp\n") == ""
  })
}

test "the panel's figures are refused, asked for and listed like the others" with scenarios {
  nitrox = Answers {
    pressure: "0",
    mix: "21/0",
    working: "232",
    target: "32/0",
    limit: "23.5",
    order: "1",
  }

  bad_topup = "Enter a percentage from 21 to 40, in whole tenths."
  bad_supply = "Enter a pressure from 0 to 1000 bar, in whole tenths, or any."
  help = """
      limit 23.5       Equipment's oxygen limit (%)
      topup 32.0       Top-up gas (oxygen %)
      helium any       Helium supply (bar)
      oxygen 0.0       Oxygen supply (bar)
      bank any         Top-up supply (bar)
      skip 0.0         Skip additions below (bar)
      order            Choose the fill order

    """
  plan: List<Text> = [
    "1. Add 32.0% nitrox to 232.0 bar (+232.0), giving 32.0/0.0",
    "   WARNING: oxygen is above the equipment's 23.5% limit in step 1.",
    "Result: 232.0 bar of 32.0/0.0. Analyse it before use.",
  ]

  with_tool(() => {
    reply = reply_to(
      "topup 40.1\noxygen 1000.1\nbank full\ntopup\n20.9\n32\n"
        + "oxygen\n\noxygen 0\nhelp\noxygen any\n",
      "{nitrox}",
    )

    expect reply.starts_with(
      "{bad_topup} Nothing was changed.\n\nCommand (or help):\n"
        + "{bad_supply} Nothing was changed.\n\nCommand (or help):\n".repeat(2)
        + "Top-up gas (oxygen %) [21.0]:\n{bad_topup}\nTop-up gas (oxygen %) [21.0]:\n\n"
    )
    expect reply.contains("Oxygen supply (bar) [any]:\n") and reply.contains(help)
    expect plans_in(reply) == plan + plan + plan + plan
  })
}

test "the skip figure is refused, asked for and listed like the others" with scenarios {
  job = Answers { pressure: "60", mix: "31.8/0", working: "200", target: "32/0", order: "3" }
  opening = "{job}topup 32\n"
  bad = "Enter a pressure from 0 to 10 bar, in whole tenths."
  question = "Skip additions below (bar) [0.0]:\n"
  help = """
      bank any         Top-up supply (bar)
      skip 10.0        Skip additions below (bar)
      order            Choose the fill order
    """
  plan: List<Text> = [
    "1. Add 32.0% nitrox to 200.0 bar (+140.0), giving 31.9/0.0",
    "Skipped: 0.2 bar of oxygen.",
    "Result: 200.0 bar of 31.9/0.0. Analyse it before use.",
  ]

  with_tool(() => {
    reply = reply_to("skip 10.1\nskip any\nskip\n0.25\n10\nhelp\nskip\n\n", opening)
    expect reply.starts_with(
      "{bad} Nothing was changed.\n\nCommand (or help):\n".repeat(2)
        + "{question}{bad}\n{question}\n"
    )
    expect reply.contains(help) and reply.contains("Skip additions below (bar) [10.0]:\n")
    expect plans_in(reply) == plan + plan
  })
}
