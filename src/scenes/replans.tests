// After a yes to a bleed-down or a finished fill, a replan asks for readings again.
import server/scenarios { run_command, write_file }
import ../main { with_tool }
import ./answers { Answers, agreed_example, example, log_as, no_bleed }
import ./console { logged_amounts, output_for, reply_to, sheet_for }

const ask_pressure = "Cylinder pressure now (bar):\n"
const ask_mix = "Measured mix (oxygen/helium %):\n"
const bad_pressure = "Enter a pressure from 0 to 1000 bar, in whole tenths, such as 82.5.\n"
const bad_mix = "Enter the oxygen and helium percentages, such as 18/45, or 32/0 for nitrox."

const fill_is_finished = "That fill is finished, so read the gauge and analyse the cylinder again."

const read_again =
  "You agreed to bleed down from 150.0 to 117.6 bar, so read the gauge again.\n{ask_pressure}"

test "a replan after a bleed-down doesn't count on the gas that's gone" with scenarios {
  expected = """
    You agreed to bleed down from 150.0 to 117.6 bar, so read the gauge again.
    Cylinder pressure now (bar):

    Cylinder: 117.6 bar of 10.0/70.0, working pressure 232.0 bar
    Target:   232.0 bar of 18.0/45.0, tolerance 0.5
    Order:    helium, oxygen, air, with an oxygen limit of 40.0%

    1. Add helium to 139.7 bar (+22.1), giving 8.4/74.7
    2. Add oxygen to 153.1 bar (+13.4), giving 16.4/68.2
    3. Add air to 232.0 bar (+78.9), giving 18.0/45.0
    Result: 232.0 bar of 18.0/45.0. Analyse it before use.

    Command (or help):
    Cylinder's name or serial number:
    Analysed mix (oxygen/helium %) [none]:
    The fill is logged.

    Command (or help):

    """
  with_tool(() => {
    expect reply_to("target 18/45\n117.6\n{log_as("Twin 12")}", agreed_example) == expected
    expect logged_amounts() == [["117.6"], ["0.0"], ["22.1"]]
  })
}

test "after a yes, a replan asks for the pressure after its own question" with scenarios {
  (command, entered) = each(
    ("mix 12/60", Answers { ..example, mix: "12/60" }),
    ("working 300", Answers { ..example, working: "300", fill: "232" }),
    ("target\n18/45", Answers { ..example, target: "18/45" }),
    ("fill\n", example),
    ("tolerance 1", Answers { ..example, tolerance: "1" }),
    ("limit 23.5", Answers { ..example, limit: "23.5" }),
    ("order\n2", Answers { ..example, order: "2" }),
    ("plan", example),
  )

  reading = each("0", "100")
  with_tool(() => {
    expect reply_to("{command}\n{reading}\n", agreed_example)
      .ends_with(read_again + sheet_for(Answers { ..entered, pressure: reading }))
  })
}

test "only a reading settles a yes, and only another yes asks again" with scenarios {
  with_tool(() => {
    reply =
      reply_to("help\nfill x\nplan\n\n1001\n150\nn\nplan\ny\norder\n2\n120\nn\n", agreed_example)
    expect reply.ends_with(
      "Nothing was changed.\n\nCommand (or help):\n"
        + "{read_again}{bad_pressure}{ask_pressure}{bad_pressure}{ask_pressure}"
        + sheet_for(example, "n\n")
        + sheet_for(example, "y\n")
        + reply_to("order\n\n").cut_text("\n\n").0
        + "\n{read_again}"
        + sheet_for(Answers { ..example, pressure: "120", order: "2" }, "n\n")
    )
    expect reply.count("You agreed") == 2
  })
}

test "a command that doesn't replan neither asks for the pressure nor forgets the yes"
    with scenarios {
  command = each("", "help", "fil 200", "fill x", "pressure 1001")
  with_tool(() => {
    expect reply_to("plan\n150\ny\n", "{agreed_example}{command}\n")
      == read_again + sheet_for(example, "y\n")
  })
}

test "pressure with a value is the reading, so nothing is asked" with scenarios {
  with_tool(() => {
    expect reply_to("pressure 117.6\ntarget 18/45\n", agreed_example)
      == sheet_for(Answers { ..example, pressure: "117.6" })
        + sheet_for(Answers { ..example, pressure: "117.6", target: "18/45" })
  })
}

test "pressure by itself asks once after a yes, with no default" with scenarios {
  with_tool(() => {
    expect reply_to("pressure\n\n100\nlimit 23.5\n", agreed_example)
      == "{read_again}{bad_pressure}{ask_pressure}"
        + sheet_for(Answers { ..example, pressure: "100" })
        + sheet_for(Answers { ..example, pressure: "100", limit: "23.5" })
  })
}

test "a yes is logged as it was planned, and new forgets it" with scenarios {
  nitrox = Answers { pressure: "0", mix: "21/0", working: "232", target: "32/0", order: "1" }
  with_tool(() => {
    output =
      output_for("{agreed_example}{log_as("Twin 12")}plan\n150\n10/70\ny\nnew\n{nitrox}plan\n")
    expect output.count(fill_is_finished) == 1 and not output.contains("You agreed")
    expect output.ends_with(sheet_for(nitrox).repeat(2))
    expect logged_amounts() == [["150.0"], ["32.4"], ["0.0"]]
  })
}

test "a replan after a finished fill doesn't count on the mix from before it" with scenarios {
  expected = """
    {fill_is_finished}
    {ask_pressure}{ask_mix}{bad_mix}
    {ask_mix}
    Cylinder: 232.0 bar of 21.1/35.3, working pressure 232.0 bar
    Target:   232.0 bar of 18.0/45.0, tolerance 0.5
    Order:    helium, oxygen, air, with an oxygen limit of 40.0%

    The target can't be reached from what's in the cylinder.
    The smallest bleed-down is 33.0 bar, from 232.0 to 199.0 bar.
    Bleed down to 199.0 bar? [y/n]
    1. Bleed down to 199.0 bar (-33.0)
    2. Add helium to 232.0 bar (+33.0), giving 18.1/44.5
    Result: 232.0 bar of 18.1/44.5. Analyse it before use.

    Command (or help):

    """
  with_tool(() => {
    expect reply_to(
      "target 18/45\n232\n\n21.1/35.3\ny\n",
      "{agreed_example}{log_as("Twin 12", "21.1/35.3")}",
    ) == expected
  })
}

test "after a finished fill, the pressure and the mix are each given once" with scenarios {
  refilled = Answers { ..no_bleed, pressure: "220", mix: "18.2/44.8", order: "1" }
  ask_both = "{fill_is_finished}\n{ask_pressure}{ask_mix}"
  (answers, questions) = each(
    ("pressure 220\n18.2/44.8", "{fill_is_finished}\n{ask_mix}"),
    ("mix 18.2/44.8\n220", "{fill_is_finished}\n{ask_pressure}"),
    ("pressure\n220\n18.2/44.8", ask_both),
    ("mix\n220\n18.2/44.8", ask_both),
    ("fill\n\n220\n18.2/44.8", "Fill pressure (bar) [232.0]:\n{ask_both}"),
    (
      "mix x\nplan\n220\n18.2/44.8",
      "{bad_mix} Nothing was changed.\n\nCommand (or help):\n{ask_both}",
    ),
  )

  with_tool(() => {
    expect reply_to("{answers}\nplan\n", "{no_bleed}{log_as("Twin 12", "18.2/44.8")}")
      == questions + sheet_for(refilled).repeat(2)
  })
}

test "only a replan or new settles a finished fill, and its reminder replaces a yes's"
    with scenarios {
  opening = "{agreed_example}{log_as("A")}{each("", "log\n", "help\n", "pressure 1001\n")}"
  with_tool(() => {
    expect reply_to("plan\n150\n10/70\ny\n", opening)
      == "{fill_is_finished}\n{ask_pressure}{ask_mix}{sheet_for(example, "y\n")}"
    expect reply_to("plan\n", "{opening}new\n{no_bleed}") == sheet_for(no_bleed)
  })
}

test "a fill that couldn't be saved is finished too, however often it's tried" with scenarios {
  refilled = Answers { ..no_bleed, pressure: "232", mix: "18/45", order: "1" }
  attempts = each(1, 2)
  with_tool(() => {
    write_file("fills.csv", "time,tank\n")
    finished = run_command("", "{no_bleed}{log_as("A").repeat(attempts)}plan\n232\n18/45\n")
    expect finished.exit_code == 1
    expect finished.stderr.count("has no column called cylinder") == attempts
    expect finished.stdout.ends_with(
      "{fill_is_finished}\n{ask_pressure}{ask_mix}" + sheet_for(refilled)
    )
  })
}
