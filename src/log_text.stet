// Lays a row out as CSV, to suit what's in the log already. That may have been edited by hand or in
// a spreadsheet, or cut short. It's read as bytes, since it may not have been saved as UTF-8.
import csv

// A column's name, and its value in one row.
pub type Cell = (Str, Text)

// What's wrong with a file's first row.
pub type NotALog = missing(column: Text) | not_apart(column: Text) | open_quote | wide_characters

pub fn NotALog.describe(self) -> Text {
  match self {
    :missing(column) => "has no column called {column}"
    :not_apart(column) => "has {column}, but not by itself between commas"
    :open_quote => "has a quote that isn't closed on its line"
    :wide_characters => "isn't saved as UTF-8"
  }
}

// Logs that were begun before the console knew of nitrox don't have this column.
pub const nitrox_column = "nitrox_bar"

const line_ends = ascii_set("\r\n")
const separators = ascii_set(",;\t|")

pub fn header_line(cells: [Cell]) -> Text { csv_line(cells.map(((name, _)) => Text(name))) }

pub fn row_line(cells: [Cell]) -> Text { csv_line(cells.map(((_, value)) => value)) }

// Returns the log with these cells as its next row, each under its own name.
pub fn with_row(contents: [u8], cells: [Cell]) -> List<u8> {
  if rest_of_header(contents, cells) is some(rest) {
    return concat([contents, rest, row_line(cells)])
  }

  var log = read_log(contents)
  log.add_column_if_missing(nitrox_column)
  log.check_columns(cells)
  log.close_last_row()
  log.add_row(cells)
  log.bytes()
}

// Returns what's missing from the console's own header, if the log is new or that header was torn.
fn rest_of_header(contents: [u8], cells: [Cell]) -> List<u8>? {
  copy try header_line(cells).bytes.strip_prefix(from_first_row(contents))
}

// A log that has a first row. The last four fields are its bytes, in order.
type LogFile {
  columns: List<Text>,
  lead: [u8],  // Byte-order marks and blank lines.
  header: List<u8>,
  rows: [u8],  // These start with the header's line end.
  added: Text = "",
}

fn read_log(contents: [u8]) -> LogFile {
  log = from_first_row(contents)
  (columns, header_size) = read_header(log)
  LogFile {
    columns,
    lead: contents[..contents.size - log.size],
    header: log[..header_size],
    rows: log[header_size..],
  }
}

fn LogFile.add_column_if_missing(edit self, name: Str) {
  if @columns.has(name) { return }
  @columns.push(name)
  @header.extend(",{name}")
}

fn LogFile.check_columns(self, cells: [Cell]) {
  for (name, _) in cells {
    if not @columns.has(name) { fail why_not_found(name, @header) }
  }
}

// Adds what the last row still needs, or a reader would take the next row for part of it.
fn LogFile.close_last_row(edit self) {
  var place = Place.cell_start
  for byte in @rows { place = place_after(place, byte) }
  line_end = @line_end()
  if place is :quoted {
    @added.add("\"{line_end}")
  } else if not @rows.ends_with("\n") and not @rows.ends_with(line_end) {
    @added.add(line_end)
  }
}

// A column of the blender's own is left empty.
fn LogFile.add_row(edit self, cells: [Cell]) {
  values = @columns.map(column => Text(cells.first_where(((name, _)) => name == column)?.1 else ""))
  @added.add("{csv_line(values).trim_suffix("\n")}{@line_end()}")
}

// A new row ends in LF, unless the header ends in CR alone.
fn LogFile.line_end(self) -> Text {
  after_header = @rows[..@rows.skip(0, line_ends)]
  if after_header.is_empty() or after_header.has('\n') { "\n" } else { "\r" }
}

fn LogFile.bytes(self) -> List<u8> { concat([@lead, @header, @rows, @added]) }

// Leaves out any byte-order marks and blank lines at the start.
fn from_first_row(contents: [u8]) -> [u8] {
  var rest = contents[..]
  loop {
    rest = rest[rest.skip(0, line_ends)..]
    rest = rest.strip_prefix("\u{feff}") else return rest
  }
}

// Where a spreadsheet is as it reads. Unlike std's readers, it takes a quote inside a cell for
// text, as in size 7", and a lone CR for the end of a row.
type Place = cell_start | unquoted | quoted | after_quote

table place_after(place: Place, byte: u8) -> Place {
  :quoted                     | '"'                 => :after_quote
  :quoted                     | _                   => :quoted
  :cell_start or :after_quote | '"'                 => :quoted
  _                           | ',' or '\r' or '\n' => :cell_start
  _                           | _                   => :unquoted
}

// Returns the names in the first row, and how many bytes it has before its line end.
fn read_header(log: [u8]) -> (List<Text>, Size) {
  var names = List<Text>(), start = 0, place = Place.cell_start
  for at, byte in log {
    next = place_after(place, byte)
    if next is :cell_start {
      names.push(name_in(log[start..at], place))
      if byte != ',' { return (names, at) }
      start = at + 1
    }

    place = next
  }

  names.push(name_in(log[start..], place))
  (names, log.size)
}

// `end` is the place after the cell's last byte.
fn name_in(cell: [u8], end: Place) -> Text {
  if end is :after_quote { return cell[1..cell.size - 1].utf8_lossy() }

  // A quote that was left open has run to the end of the file, or to a quote in a later row.
  if end is :quoted or cell.find_in(line_ends) is not none { fail NotALog.open_quote }
  cell.utf8_lossy()
}

// A header may show a name that isn't one of its columns.
fn why_not_found(name: Str, header: [u8]) -> NotALog {
  text = header.utf8_lossy()
  if text.split_in(separators).any(part => part.trim_chars(ascii_set(" \"")) == name) {
    :not_apart(name)
  } else if not text.contains(name) and text.replace("\0", "").contains(name) {
    :wide_characters
  } else {
    :missing(name)
  }
}

fn csv_line(cells: [Text]) -> Text {
  var writer = csv.Writer.for_people(',', line_ending: :lf)
  writer.write_row(cells)
  writer.take_text()
}
