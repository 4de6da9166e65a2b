// Runs the console for the scenes in this folder, and reads back what it printed and logged.
import csv
import server/scenarios { read_file, run_command }
import ./answers { Answers, no_bleed }

pub const output_lost =
  "trimix: standard output couldn't be written, so nothing more is planned or logged"

// Returns what a session prints, which has to end well.
pub fn output_for(input: [u8], options: Str = "") -> Text {
  finished = run_command(options, input)
  expect (finished.exit_code, finished.stderr) == (0, "")
  finished.stdout
}

// Returns what's printed in answer to these lines, once the opening's job has been planned.
pub fn reply_to(lines: Str, opening: Str = "{no_bleed}") -> Text {
  output_for("{opening}{lines}").strip_prefix(output_for(opening)) else panic("both begin the same")
}

// Returns what a session prints once its job has been entered.
pub fn sheet_for(job: Answers, then: Str = "") -> Text {
  output_for("{job}{then}").cut_text("Fill order [1]:\n").1
    else panic("the order is asked for last")
}

// Returns the last worksheet in a session's output.
pub fn last_worksheet(output: Str) -> Text {
  output.split_text("\nCylinder: ").last() else panic("a split has at least one part")
}

// Returns the lines that answer each job's figures, as far as the next command.
pub fn plans_in(output: Str) -> List<Text> {
  var lines = List<Text>()
  for sheet in output.split_text("\nCylinder: ").list()[1..] {
    [_, plan, ..] = sheet.split_text("\n\n").list() else panic("a blank line follows the figures")
    for line in plan.lines() { lines.push(line) }
  }

  lines
}

// Runs a session, whose plans have to be just these lines.
pub fn expect_plans(input: Str, expected: Str, options: Str = "") {
  expect plans_in(output_for(input, options)).join("\n") == expected
}

// Returns one column of a log.
pub fn logged(path: Str, column: Str) -> List<Text> {
  var reader = csv.named_reader(read_file(path) else return [], ',')
  var cells = List<Text>()
  while reader.next() { cells.push(reader.get(column) else panic("no such column")) }
  cells
}

// Returns where each logged fill started, what it bled off and how much helium it added.
pub fn logged_amounts() -> List<List<Text>> {
  ["start_bar", "bled_bar", "helium_bar"].map(column => logged("fills.csv", column))
}

// Returns the cells that skipping can change, in the log's only row.
pub fn logged_gases() -> Text {
  ["bled_bar", "helium_bar", "oxygen_bar", "air_bar", "nitrox_bar", "planned_mix", "warnings"]
    .flat_map(column => logged("fills.csv", column))
    .join("|")
}
