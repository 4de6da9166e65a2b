// Lays a row out as CSV, to suit what's in the log already. That may have been edited by hand or in
// a spreadsheet, or cut short. It's read as bytes, since it may not have been saved as UTF-8.
import csv

// A column's name, and its value in one row.
pub type Cell = (Str, Text)

// What's wrong with a file's first row.
pub type NotALog = missing(column: Text) | not_apart(column: Text) | open_quote | wide_characters

pub fn NotALog.describe(self) -> Text {
  match self {
    :missing(column) => "has no column called {column}"
    :not_apart(column) => "has {column}, but not by itself between commas"
    :open_quote => "has a quote that isn't closed on its line"
    :wide_characters => "isn't saved as UTF-8"
  }
}

// Logs that were begun before the console knew of nitrox don't have this column.
pub const nitrox_column = "nitrox_bar"

const line_ends = ascii_set("\r\n")
const separators = ascii_set(",;\t|")

pub fn header_line(cells: [Cell]) -> Text { csv_line(cells.map(((name, _)) => Text(name))) }

pub fn row_line(cells: [Cell]) -> Text { csv_line(cells.map(((_, value)) => value)) }

// Returns the log with these cells as its next row, each under its own name.
pub fn with_row(contents: [u8], cells: [Cell]) -> List<u8> {
  log = from_first_row(contents)

  // The log is new, or its header was torn.
  if header_line(cells).bytes.strip_prefix(log) is some(rest) {
    return concat([contents, rest, row_line(cells)])
  }

  var (columns, header_size) = read_header(log)
  is_older_log = not columns.has(nitrox_column)
  if is_older_log { columns.push(nitrox_column) }
  for (name, _) in cells {
    if not columns.has(name) { fail why_not_found(name, log[..header_size]) }
  }

  values = columns.map(column => Text(cells.first_where(((name, _)) => name == column)?.1 else ""))
  rows = log[header_size..]
  line_end = line_end_for(rows)
  concat([
    contents[..contents.size - rows.size],
    if is_older_log { ",{nitrox_column}" } else { "" },
    rows,
    end_of_last_row(rows, line_end),
    csv_line(values).trim_suffix("\n"),
    line_end,
  ])
}

// Leaves out any byte-order marks and blank lines at the start.
fn from_first_row(contents: [u8]) -> [u8] {
  var rest = contents[..]
  loop {
    rest = rest[rest.skip(0, line_ends)..]
    rest = rest.strip_prefix("\u{feff}") else return rest
  }
}

// Where a spreadsheet is as it reads. Unlike std's readers, it takes a quote inside a cell for
// text, as in size 7", and a lone CR for the end of a row.
type Place = cell_start | unquoted | quoted | after_quote

table place_after(place: Place, byte: u8) -> Place {
  :quoted                     | '"'                 => :after_quote
  :quoted                     | _                   => :quoted
  :cell_start or :after_quote | '"'                 => :quoted
  _                           | ',' or '\r' or '\n' => :cell_start
  _                           | _                   => :unquoted
}

// Returns the names in the first row, and how many bytes it has before its line end.
fn read_header(log: [u8]) -> (List<Text>, Size) {
  var names = List<Text>(), start = 0, place = Place.cell_start
  for at, byte in log {
    next = place_after(place, byte)
    if next is :cell_start {
      names.push(name_in(log[start..at], place))
      if byte != ',' { return (names, at) }
      start = at + 1
    }

    place = next
  }

  names.push(name_in(log[start..], place))
  (names, log.size)
}

// `end` is the place after the cell's last byte.
fn name_in(cell: [u8], end: Place) -> Text {
  if end is :after_quote { return cell[1..cell.size - 1].utf8_lossy() }

  // A quote that was left open has run to the end of the file, or to a quote in a later row.
  if end is :quoted or cell.find_in(line_ends) is not none { fail NotALog.open_quote }
  cell.utf8_lossy()
}

// A header may show a name that isn't one of its columns.
fn why_not_found(name: Str, header: [u8]) -> NotALog {
  text = header.utf8_lossy()
  if text.split_in(separators).any(part => part.trim_chars(ascii_set(" \"")) == name) {
    :not_apart(name)
  } else if not text.contains(name) and text.replace("\0", "").contains(name) {
    :wide_characters
  } else {
    :missing(name)
  }
}

// A new row ends in LF, unless the header, which these rows follow, ends in CR alone.
fn line_end_for(rows: [u8]) -> Str {
  after_header = rows[..rows.skip(0, line_ends)]
  if after_header.is_empty() or after_header.has('\n') { "\n" } else { "\r" }
}

// Returns what the last row still needs, or a reader would take the next row for part of it.
fn end_of_last_row(rows: [u8], line_end: Str) -> Text {
  var place = Place.cell_start
  for byte in rows { place = place_after(place, byte) }
  if place is :quoted { return "\"{line_end}" }
  if rows.ends_with("\n") or rows.ends_with(line_end) { "" } else { line_end }
}

fn csv_line(cells: [Text]) -> Text {
  var writer = csv.Writer.for_people(',', line_ending: :lf)
  writer.write_row(cells)
  writer.take_text()
}
