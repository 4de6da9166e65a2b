// These go through `append`, so that they have the console's own columns and see what's saved.
import io
import system { FakeDisk }
import ./fill_log { Fill, append, fill_of, last_values, small_fill }
import ./gas { parse_mix }
import ./samples { old_header, top_up, with_nitrox }

with Fs, Disk, FileInfo, FileControl = FakeDisk.new()

// Starts the log with this fill, and returns the names in its header and the values in its row.
fn start_log(fill: Fill) -> (List<Text>, List<Text>) {
  append("log", fill)
  [names, values] = csv.rows(io.read_text("log"), ',') else panic("a header and a row")
  (names, values)
}

// The same, but it returns the two lines as they're written.
fn start_log_as_lines(fill: Fill) -> (Text, Text) {
  append("log", fill)
  [header, row] = io.read_text("log").lines().map(line => "{line}\n") else panic("two lines")
  (header, row)
}

test "a log that's blank, or whose first write was torn at any byte, gets a whole header" {
  fill = small_fill("A")
  (names, values) = start_log(fill)
  whole = io.read_text("log")

  blank = each("", "\n", "\u{feff}", "\u{feff}\r\n")
  for size in 0..whole.size {
    io.save("log", "{blank}{whole.first_bytes(size)}")
    append("log", fill)
    expect last_values(names) == values
  }
}

test "a row that was torn at any byte doesn't take the next fill with it" {
  job = top_up(80, "21/35", "18/45", 232)
  (header, first) = start_log(fill_of(job, "A", none))
  start = Fs.files["log"].size

  append("log", fill_of(job, each("B", `Bo's 7" stage`, "=B", "B\nC"), none))
  whole = io.read("log")
  for size in start..whole.size {
    Fs.files["log"] = copy whole[..size]
    append("log", fill_of(job, "A", none))
    expect io.read("log").starts_with(whole[..size])

    rows = csv.rows(io.read_text("log"), ',')
    expect rows[..2] == [header, first] and rows.last() == first
    expect rows.size == if size == start { 3 } else { 4 }
  }
}

// What gives a CSV file its shape.
table Piece | text: Str {
  word      | "a"
  space     | " "
  comma     | ","
  quote     | "\""
  lf        | "\n"
  cr        | "\r"
  crlf      | "\r\n"
}

type Pieces = List<Piece> where it.size <= 12

// `last_row` is a model, so it shares nothing with the reader that it checks.
type ModelPlace = cell_start | unquoted | quoted | after_quote

// Returns the last row that a spreadsheet would find in any text, as it's written there.
fn last_row(text: Str) -> Text {
  var place = ModelPlace.cell_start, row = "", last = ""
  for char in text.chars {
    row.push_char(char)
    place = match (place, char) {
      (:quoted, '"') => :after_quote
      (:quoted, _) | (:cell_start | :after_quote, '"') => :quoted
      (_, ',' | '\r' | '\n') => :cell_start
      else => :unquoted
    }

    if char is '\r' | '\n' and place is :cell_start { last = replace(edit row, "") }
  }

  last
}

test "whatever follows the header, a fill is the next row and the rest is kept" (pieces: Pieces) {
  fill = small_fill("A")
  (header, row) = start_log_as_lines(fill)
  before = header + pieces.map(piece => piece.text).join("")
  io.save("log", before)

  append("log", fill)
  after = io.read_text("log")
  expect after.starts_with(before) and last_row(after) == row

  // A log that a strict reader took is still taken, with the same cells.
  earlier_rows = csv.rows(before, ',') catch _ { return }
  expect csv.rows(after, ',') == earlier_rows + csv.rows(row, ',')
}

type Column = Int where 0 <= it <= 20
type ColumnEdit = add(Column) | move(from: Column, to: Column) | remove(Column)
type ColumnEdits = List<ColumnEdit> where it.size <= 4

test "however the columns are edited, each value is under its own name or nothing is written" (
  edits: ColumnEdits,
  is_from_excel: Bool,
) {
  fill = fill_of(with_nitrox(top_up(15, "50/10", "32/20", 20), 25), "A", parse_mix("33/19"))
  (names, values) = start_log(fill)

  var columns = copy names
  for index, change in edits {
    match change {
      :add(at) => columns.insert(at % (columns.size + 1), "note,\n{index}")
      :move(from, to) => columns.swap(from % columns.size, to % columns.size)
      :remove(at) => _ = columns.remove(at % columns.size)
    }
  }

  var writer = csv.Writer.for_programs(',', if is_from_excel { :crlf } else { :lf })
  writer.write_row(columns)
  before = "{if is_from_excel { "\u{feff}" } else { "" }}{writer.take_text()}"
  io.save("log", before)

  if names.all(name => name == "nitrox_bar" or columns.has(name)) {
    append("log", fill)
    expect last_values(names) == values
  } else {
    expect append("log", fill) fails NotALog.missing(_)
    expect io.read_text("log") == before
  }
}

// A column of the blender's own: where it goes, its name, and what's under it in an earlier row.
data OwnColumn { at: Column, name: Pieces, note: Pieces, is_quoted: Bool }
type OwnColumns = List<OwnColumn> where it.size <= 3

// Writes a cell as a person might, who only puts it in quotes if they have to or like to.
fn written(text: Str, likes_quotes: Bool) -> Text {
  needs_quotes = text.starts_with("\"") or text.has(',') or text.has('\r') or text.has('\n')
  if needs_quotes or likes_quotes { "\"{text.replace("\"", "\"\"")}\"" } else { text }
}

test "a log that has every column gets the fill under them, however it's written" (
  own_columns: OwnColumns,
  is_older: Bool,
  likes_quotes: Bool,
  has_last_end: Bool,
) {
  fill = fill_of(with_nitrox(top_up(15, "50/10", "32/20", 20), 25), "A", parse_mix("32.1/19.9"))
  (names, values) = start_log(fill)

  var header = names.map(name => written(name, likes_quotes))
  var earlier = values.map(value => written(value, likes_quotes))
  var row = values.map(value => written(value, false))
  if is_older {
    header.truncate(names.size - 1)
    earlier.truncate(names.size - 1)
  }

  for column in own_columns {
    at = column.at % (header.size + 1)
    header.insert(at, written(column.name.map(piece => piece.text).join(""), column.is_quoted))
    earlier.insert(at, written(column.note.map(piece => piece.text).join(""), column.is_quoted))
    row.insert(at, "")
  }

  for start in ["", "\u{feff}"] {
    for (end, new_end) in [("\n", "\n"), ("\r\n", "\n"), ("\r", "\r")] {
      rest = "{end}{earlier.join(",")}{if has_last_end { end } else { "" }}"
      io.save("log", "{start}{header.join(",")}{rest}")
      append("log", fill)
      append("log", fill)
      expect io.read_text("log")
        == "{start}{header.join(",")}{if is_older { ",nitrox_bar" } else { "" }}{rest}"
          + (if has_last_end { "" } else { new_end })
          + "{row.join(",")}{new_end}".repeat(2)
    }
  }
}

test "an older log gets the nitrox column once, and keeps every other byte" {
  fill = fill_of(with_nitrox(top_up(5, "32/0", "32/0", 20), 32), "A", none)
  (_, row) = start_log_as_lines(fill)

  // The blender's own column may have a line break, or a Latin-1 byte, in its name.
  start = each("", "\u{feff}", "\u{feff}\r\n\n")
  own_column = each(concat([""]), concat([",\"a \"\"\r\nnote\""]), concat([",caf", [0xe9]]))
  (rest, mend) = each(
    (concat([""]), "\n"),
    (concat(["\n"]), ""),
    (concat(["\r\n1,Ren", [0xe9], ",7\" stage\r\n"]), ""),
    (concat(["\n1,\"torn"]), "\"\n"),
  )

  io.save("log", concat([start, old_header, own_column, rest]))
  append("log", fill)
  append("log", fill)
  added = if own_column.is_empty() { row } else { row.replace(",15.0\n", ",,15.0\n") }
  expect io.read("log")
    == concat([start, old_header, own_column, ",nitrox_bar", rest, mend, added.repeat(2)])
}

test "a log that lacks another column too is left alone" {
  before = "{old_header.replace("air_bar,", "")}\n"
  io.save("log", before)
  fill = small_fill("A")
  expect append("log", fill) fails NotALog.missing("air_bar")
  expect io.read_text("log") == before
}
