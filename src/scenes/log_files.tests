// Logging to a file that is older, has been edited or cut short, or isn't a log.
import csv
import server/scenarios { read_file, read_file_bytes, run_command, write_file }
import ../main { with_tool }
import ../samples { old_header }
import ./answers { air_fill, log_air, log_as, no_bleed }
import ./console { logged, output_for, reply_to }

// What `log_air` puts under the older columns, after the time.
const air_values =
  `A,200.0,0.0,21.0/0.0,0.0,0.0,0.0,200.0,"helium, oxygen, air",200.0,21.0/0.0,0.5,21.0/0.0,,40.0,`

// Returns why a fill isn't logged in this file, which has to be left alone.
fn refusal_of(contents: [u8]) -> Text {
  write_file("fills.csv", contents)
  finished = run_command("", log_air)
  expect finished.exit_code == 1 and not finished.stdout.contains("The fill is logged.")
  expect read_file_bytes("fills.csv") == copy contents
  finished.stderr.lines()[0]
    .trim_prefix("trimix: the fill wasn't logged: the first row of fills.csv ")
}

test "a fill has its own row after the log was edited by hand" with scenarios {
  ending = each(
    // The last row is given a note of two lines, and is saved with no line ending.
    "\"Valve is stiff.\nService it.\"",

    // The last row was torn inside its quotes, and an editor has since ended the line.
    "\"oxygen abo\n",
  )

  with_tool(() => {
    _ = output_for("{no_bleed}{log_as("A")}")
    log = read_file("fills.csv") else panic("A was logged")
    write_file("fills.csv", "{log.cut_last(',').0},{ending}")  // It takes the last cell's place.
    expect reply_to(log_as("B")).contains("The fill is logged.")
    expect logged("fills.csv", "cylinder") == ["A", "B"]
  })
}

test "a fill follows the log's columns after one has been added" with scenarios {
  with_tool(() => {
    _ = output_for("{no_bleed}{log_as("A")}")
    log = read_file("fills.csv") else panic("A was logged")
    write_file("fills.csv", log.replace(",cylinder,", ",cylinder,owner,").replace(",A,", ",A,Bo,"))
    _ = output_for("{no_bleed}{log_as("B")}")
    rows = csv.rows(read_file("fills.csv") else "", ',')
    helium = rows[0].find("helium_bar") else panic("the column is still there")
    expect rows[2][helium] == "76.4"
    expect logged("fills.csv", "owner") == ["Bo", ""]
  })
}

test "a log with an inch mark in its header, or lines that end in CR, gets the fill"
    with scenarios {
  // The header's last columns before and after, the values under them, and the end of each line.
  (had, has, values, end) = each(
    (`,nitrox_bar,size 7"`, `,nitrox_bar,size 7"`, ",0.0,", "\n"),
    (`,size 7"`, `,size 7",nitrox_bar`, ",,0.0", "\n"),
    (",nitrox_bar", ",nitrox_bar", ",0.0", "\r"),
    ("", ",nitrox_bar", ",0.0", "\r"),
  )

  earlier = "{end}2027-01-05T09:30:00Z,{air_values}{end}"
  with_tool(() => {
    write_file("fills.csv", "{old_header}{had}{earlier}")
    expect output_for(log_air).contains("The fill is logged.")
    log = read_file("fills.csv") else panic("the log is still there")
    row = log.strip_prefix("{old_header}{has}{earlier}") else panic("an earlier byte was changed")
    expect row.cut(',').1 == "{air_values}{values}{end}"
  })
}

test "a header that was torn is finished before the next fill" with scenarios {
  with_tool(() => {
    write_file("fills.csv", "time,cyli")
    _ = output_for("{no_bleed}{log_as("A")}")
    expect logged("fills.csv", "cylinder") == ["A"]
  })
}

test "a file that isn't a log is left alone, and the fill isn't said to be logged" with scenarios {
  with_tool(() => {
    workbook = concat(["PK", [3, 4, 0xff], "xl/workbook.xml"])
    write_file("fills.xlsx", workbook)
    finished = run_command("--log fills.xlsx", "{no_bleed}{log_as("A")}")
    expect not finished.stdout.contains("The fill is logged.")
    expect finished.exit_code == 1
    expect finished.stderr.lines() == [
      "trimix: the fill wasn't logged: the first row of fills.xlsx has no column called time",
      "Mend that row or move the file away, and then log the fill again.",
    ]
    expect read_file_bytes("fills.xlsx") == workbook
  })
}

test "a header with a quote left open isn't said to lack a column" with scenarios {
  rows = each("", "\n", "\n2027-01-05T09:30:00Z,{air_values}\n")
  with_tool(() => {
    expect refusal_of("{old_header},\"size 7{rows}") == "has a quote that isn't closed on its line"
  })
}

test "a log is only said to lack a column that it does lack" with scenarios {
  names = old_header.split(',').list()
  lacking = names[each(0..names.size)]
  header = names.filter(name => name != lacking).join(",") + each("", `,size 7"`, `,"A" grade`)
  end = each("\n", "\r")
  with_tool(() => {
    expect refusal_of("{header}{end}") == "has no column called {lacking}"
  })
}

test "a log that has every column, but in another format, is told so" with scenarios {
  run_together = "but not by itself between commas"
  (contents, reason) = each(
    (concat([old_header.replace(",", ";")]), "has time, {run_together}"),
    (concat([old_header.replace(",", "\t")]), "has time, {run_together}"),
    (concat([old_header.replace(",", ", ")]), "has cylinder, {run_together}"),
    (concat(["\"{old_header.replace(",", "\";\"")}\""]), "has time, {run_together}"),
    (concat(["\"{old_header}\""]), "has time, {run_together}"),
    (concat([[0xff, 0xfe], old_header.bytes.flat_map(byte => [byte, 0])]), "isn't saved as UTF-8"),
    (old_header.bytes.flat_map(byte => [0, byte]), "isn't saved as UTF-8"),
  )

  with_tool(() => { expect refusal_of(contents) == reason })
}

test "a refused fill can be tried again, and standard output only has its questions"
    with scenarios {
  (header, reason, attempts) = each(
    ("{old_header},nitrox_bar\n".replace(",", ";"), "between commas", 1),
    ("{old_header},nitrox_bar,\"size 7\n", "quote", 2),
  )

  questions = "Cylinder's name or serial number:\nAnalysed mix (oxygen/helium %) [none]:\n"
  with_tool(() => {
    write_file("fills.csv", header)
    finished = run_command("", "{air_fill}{log_as("A").repeat(attempts)}")
    expect finished.exit_code == 1 and finished.stderr.count(reason) == attempts
    expect finished.stdout
      == output_for("{air_fill}") + "{questions}\nCommand (or help):\n".repeat(attempts)
    expect read_file("fills.csv") == header
  })
}
