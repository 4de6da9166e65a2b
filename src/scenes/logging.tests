// The `log` command, and what it does when the disk or the output fails.
import csv
import tasks
import server/scenarios {
  becomes_true, check_concurrent, main_host, power_loss, read_file, run_command, start_command,
  write_file,
}
import ../main { with_tool }
import ../samples { old_header }
import ./answers { Answers, agreed_example, log_air, log_as, no_bleed }
import ./console { logged, output_for, output_lost, plans_in, reply_to }

test "the plan that was last shown is logged, once" with scenarios {
  with_tool(() => {
    reply = reply_to("fill 200\nlog\nTwin 12\n18\n18.2/44.8\nlog\n")
    expect reply.count("The fill is logged.") == 1 and reply.count("There's no plan to log.") == 1
    expect not reply.contains("WARNING")
    expect logged("fills.csv", "fill_bar") == ["200.0"]
    expect logged("fills.csv", "cylinder") == ["Twin 12"]
    expect logged("fills.csv", "analysed_mix") == ["18.2/44.8"]
  })
}

test "an old plan can't be logged after a change that has none" with scenarios {
  change = each("working 200", "target 10/0", "target 32/0\nn")
  with_tool(() => {
    expect reply_to("{change}\nlog\n").contains("There's no plan to log.")
    expect read_file("fills.csv") is none
  })
}

test "an analysis that's off target has a warning, and is still logged" with scenarios {
  with_tool(() => {
    expect reply_to(log_as("A", "19/45"))
      .contains("WARNING: the analysed mix isn't within 0.5 of 18.0/45.0.\nThe fill is logged.")
    expect logged("fills.csv", "warnings") == ["analysed mix off target"]
  })
}

test "a fill that's off target is logged once, and a declined replan isn't" with scenarios {
  input = "{no_bleed}log\nTwin 12\n18\n18.6/45\nlog\nplan\n232\n18.6/45\nn\nlog\n"
  expected = """
    Cylinder's name or serial number:
    Analysed mix (oxygen/helium %) [none]:
    Enter the oxygen and helium percentages, such as 18/45, or 32/0 for nitrox.
    Analysed mix (oxygen/helium %) [none]:
    WARNING: the analysed mix isn't within 0.5 of 18.0/45.0.
    The fill is logged.

    Command (or help):
    There's no plan to log. Type plan to plan again, or new for another cylinder.

    Command (or help):
    That fill is finished, so read the gauge and analyse the cylinder again.
    Cylinder pressure now (bar):
    Measured mix (oxygen/helium %):

    Cylinder: 232.0 bar of 18.6/45.0, working pressure 232.0 bar
    Target:   232.0 bar of 18.0/45.0, tolerance 0.5
    Order:    helium, oxygen, air, with an oxygen limit of 40.0%

    The target can't be reached from what's in the cylinder.
    The smallest bleed-down is 1.3 bar, from 232.0 to 230.7 bar.
    Bleed down to 230.7 bar? [y/n]
    No plan: the bleed-down was declined.

    Command (or help):
    There's no plan to log. Type plan to plan again, or new for another cylinder.

    Command (or help):

    """
  with_tool(() => {
    expect output_for(input, "--log shop.csv").ends_with(expected)
    expect logged("shop.csv", "warnings") == ["analysed mix off target"]
    expect read_file("fills.csv") is none
  })
}

test "--log names the file, which later sessions add to" with scenarios {
  with_tool(() => {
    for name in ["A", "B"] {
      expect run_command("--log shop.csv", "{no_bleed}{log_as(name)}").exit_code == 0
    }

    expect logged("shop.csv", "cylinder") == ["A", "B"]
    expect read_file("fills.csv") is none
  })
}

test "nitrox is named and logged as nitrox, in an older log too, and new keeps it" with scenarios {
  trimix = Answers { pressure: "50", mix: "21/35", working: "232", target: "21/35", order: "1" }
  air = Answers { pressure: "60", mix: "21/0", working: "232", target: "21/0", order: "1" }
  old_row = "2027-01-05T09:30:00Z,Twin 12,232.0,150.0,10.0/70.0,32.4,0.0,16.4,98.0,"
    + `"helium, oxygen, air",232.0,21.0/35.0,0.5,21.0/35.5,21.1/35.3,40.0,`
  menu = """
      1) helium, oxygen, 32.0% nitrox
      2) oxygen, helium, 32.0% nitrox
      3) helium, 32.0% nitrox, oxygen
      4) oxygen, 32.0% nitrox, helium
      5) 32.0% nitrox, helium, oxygen
      6) 32.0% nitrox, oxygen, helium
    Fill order [1]:
    """
  with_tool(() => {
    write_file("fills.csv", "{old_header}\n{old_row}\n")
    output = output_for(
      "{trimix}{log_as("Twin 12", "21.1/34.8")}new\n{air}topup 21\n{log_as("Stage 7")}",
      "--topup 32",
    )

    expect output.count("limit (%) [40.0]:\n{menu}") == 2
    expect output.count("Order:    helium, oxygen, 32.0% nitrox, with an oxygen limit") == 2
    expect plans_in(output) == [
      "1. Add helium to 113.7 bar (+63.7), giving 9.2/71.4",
      "2. Add oxygen to 114.2 bar (+0.5), giving 9.6/71.1",
      "3. Add 32.0% nitrox to 232.0 bar (+117.8), giving 21.0/35.0",
      "Result: 232.0 bar of 21.0/35.0. Analyse it before use.",
      "No plan: helium, oxygen and 32.0% nitrox can't make 21.0/0.0, however much is bled off.",
      "Change the target, or widen the tolerance.",
      "1. Add air to 232.0 bar (+172.0), giving 21.0/0.0",
      "Result: 232.0 bar of 21.0/0.0. Analyse it before use.",
    ]

    log = read_file("fills.csv") else panic("the log is still there")
    expect log.starts_with("{old_header},nitrox_bar\n{old_row}\n")
    expect csv.rows(log, ',')[2..].map(row => [row[8], row[17], row[9]].join("|"))
      == ["0.0|117.8|helium, oxygen, 32.0% nitrox", "172.0|0.0|helium, oxygen, air"]
  })
}

test "two consoles can share a log" with scenarios {
  with_tool(() => {
    check_concurrent(
      "",
      "",
      first_input: "{no_bleed}{log_as("A")}",
      second_input: "{no_bleed}{log_as("B")}",
    )
  })
}

test "a fill that couldn't be logged is reported, and can be logged again" with scenarios {
  with_tool(() => {
    main_host().edit_disk(disk => { disk.free_bytes = 0 })
    console = start_command("")
    console.type_text("{no_bleed}{log_as("A")}")
    expect becomes_true(1s, () => console.stderr().contains("the fill wasn't logged"))
    expect not console.stdout().contains("The fill is logged.")

    main_host().edit_disk(disk => { disk.free_bytes = 100_000 })
    console.type_text("{log_as("A")}quit\n")
    expect console.wait_for_exit(1s) == 1
    expect logged("fills.csv", "cylinder") == ["A"]
  })
}

test "a disk that fills up during a write leaves no part of the row" with scenarios {
  free_bytes = each(0, 1, 80, 120)
  with_tool(() => {
    _ = output_for("{no_bleed}{log_as("A")}")
    before = read_file("fills.csv")
    main_host().edit_disk(disk => { disk.free_bytes = free_bytes })
    expect run_command("", "{no_bleed}{log_as("B")}").exit_code == 1
    expect read_file("fills.csv") == before
  })
}

test "whatever fails during a write, the log has only whole rows and loses none" with scenarios {
  earlier = List.filled(each(0, 1), Text("A"))
  with_tool(() => {
    for name in earlier { _ = output_for("{no_bleed}{log_as(name)}") }
    finished = simulate(() => run_command("", "{no_bleed}{log_as("B")}"))
    _ = output_for("{no_bleed}{log_as("C")}")
    power_loss()

    // This reader is strict, so it refuses a log that has a part of a row.
    cylinders = logged("fills.csv", "cylinder")
    if finished.stdout.contains("The fill is logged.") {
      expect cylinders == earlier + ["B", "C"]
    } else {
      // A crash or a failure that comes just after the write can leave the row.
      expect finished.exit_code != 0
      expect cylinders == earlier + ["C"] or cylinders == earlier + ["B", "C"]

      // Only the exit code tells of it if standard error fails too. Answers that can't be read, and
      // lines that can't be written, have messages of their own.
      has_own_message =
        finished.stderr.contains("standard input") or finished.stderr.starts_with(output_lost)
      if finished.stderr.starts_with("trimix: the fill is logged") {
        expect cylinders == earlier + ["B", "C"]
      } else if not finished.stderr.is_empty() and not has_own_message {
        expect finished.stderr.contains("look before you log it again")
      }
    }
  })
}

test "wherever the output is lost, the console says so, and only logs a plan that was seen"
    with scenarios {
  answers = each(log_air, "{agreed_example}{log_as("A")}").lines().map(line => "{line}\n")
  given = each(0..answers.size)
  with_tool(() => {
    console = start_command("")
    console.type_text(answers[..given].join(""))
    _ = tasks.sleep(1s)
    console.close_output()
    console.type_text("{answers[given..].join("")}quit\n")
    expect console.wait_for_exit(1s) == 1

    // If only the last answer was left, every question had been seen.
    if given == answers.size - 1 {
      expect console.stdout().contains("Result: ") and logged("fills.csv", "cylinder") == ["A"]
      expect console.stderr().starts_with("trimix: the fill is logged\n{output_lost}")
    } else {
      expect read_file("fills.csv") is none and console.stderr().starts_with(output_lost)
    }
  })
}
