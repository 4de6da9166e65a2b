// Lays a row out as CSV, to suit what's in the log already. That may have been edited in a
// spreadsheet, or cut short.
import csv
import system

// A column's name, and its value in one row.
pub type Cell = (Str, Text)

pub data NotALog { missing_column: Text }

// Logs that were begun before the console knew of nitrox don't have this column.
pub const nitrox_column = "nitrox_bar"

const line_ends = ascii_set("\r\n")

pub fn header_line(cells: [Cell]) -> Text { csv_line(cells.map(((name, _)) => Text(name))) }

pub fn row_line(cells: [Cell]) -> Text { csv_line(cells.map(((_, value)) => value)) }

// Returns the log with these cells as its next row, each under its own name.
pub fn with_row(contents: [u8], cells: [Cell]) -> List<u8> {
  whole = contents.utf8_lossy()
  unmarked = whole.trim_prefix("\u{feff}")
  log = unmarked[unmarked.bytes.skip(0, line_ends)..]

  // The log is new, or its header was torn.
  if header_line(cells).strip_prefix(log) is some(rest) {
    return concat([contents, rest, row_line(cells)])
  }

  var columns = first_row(log)
  is_older_log = not columns.any(column => column == nitrox_column)
  if is_older_log { columns.push(nitrox_column) }
  for (name, _) in cells {
    if not columns.any(column => column == name) { fail NotALog { missing_column: name } }
  }

  values = columns.map(column => Text(cells.first_where(((name, _)) => name == column)?.1 else ""))
  ending = "{end_of_last_row(log)}{csv_line(values)}"
  if not is_older_log { return concat([contents, ending]) }

  at = end_of_header(contents)
  concat([contents[..at], ",{nitrox_column}", contents[at..], ending])
}

// Returns where the last cell ends in a header that `first_row` has read, whose quotes are
// therefore in pairs. It counts the file's own bytes, since a spreadsheet may not have saved it as
// UTF-8.
fn end_of_header(contents: [u8]) -> Size {
  var is_in_quotes = false, is_in_header = false  // Blank lines may come first.
  for at, byte in contents {
    if byte == '"' { is_in_quotes = not is_in_quotes }
    if byte == ',' { is_in_header = true }
    if line_ends.has(byte) and is_in_header and not is_in_quotes { return at }
  }

  contents.size
}

// It has no cells if the text doesn't begin as CSV.
fn first_row(log: Str) -> List<Text> {
  var reader = csv.reader(log, ',')
  _ = reader.next() catch csv.ParseError(_) { return [] }
  reader.row
}

// Returns what the last row still needs, or a reader would take the next row for part of it.
fn end_of_last_row(log: Str) -> Str {
  if ends_inside_quotes(log) { "\"\n" } else if log.ends_with("\n") { "" } else { "\n" }
}

// Counting quotes won't do, since a log that's been edited may have one as text, as in 7" stage.
fn ends_inside_quotes(log: Str) -> Bool {
  var scanner = csv.Repairer.new(',', csv.Leniency { quotes: :allow_stray }, system.no_limit)
  var repaired = List<u8>()
  scanner.add(log, edit repaired)
  scanner.add("\n", edit repaired)  // This settles whether a last quote is the first of a pair.
  scanner.is_in_quotes()
}

fn csv_line(cells: [Text]) -> Text {
  var writer = csv.Writer.for_people(',', line_ending: :lf)
  writer.write_row(cells)
  writer.take_text()
}
