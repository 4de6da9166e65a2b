import csv
import system { FakeDisk }
import ./gas { parse_mix }
import ./job { Job }
import ./log_text { NotALog }
import ./plan { make_plan }
import ./samples { old_header, top_up, with_nitrox }

with Fs, Disk, FileInfo, FileControl = FakeDisk.new()

fn fill_of(job: Job, cylinder: Str, analysed: Mix?) -> Fill {
  Fill { plan: make_plan(job), cylinder, analysed, finished: Moment.epoch() }
}

fn small_fill(cylinder: Str) -> Fill { fill_of(top_up(8, "21/35", "18/45", 20), cylinder, none) }

// Starts the log with this fill, and returns the names in its header and the values in its row.
fn start_log(fill: Fill) -> (List<Text>, List<Text>) {
  append("log", fill)
  [names, values] = csv.rows(io.read_text("log"), ',') else panic("a header and a row")
  (names, values)
}

// The same, but it returns the two lines as they're written.
fn start_log_as_lines(fill: Fill) -> (Text, Text) {
  append("log", fill)
  [header, row] = io.read_text("log").lines().map(line => "{line}\n") else panic("two lines")
  (header, row)
}

// Returns the values in these columns of the log's last row, as a reader finds them by name.
fn last_values(names: [Text]) -> List<Text> {
  rows = csv.rows(io.read_text("log"), ',')
  row = rows[rows.size - 1]
  expect row.size == rows[0].size
  names.map(name => row[rows[0].find(name) else panic("no such column")])
}

test "the log has one header, and a row for each fill" {
  trimix = Job { ..top_up(80, "21/35", "18/45", 230), working_pressure: 232 }
  append("log", fill_of(Job { ..trimix, order: :oxygen_topup_helium }, "Twin 12", none))
  append("log", fill_of(top_up(150, "50/0", "32/0", 200), "=Ann, stage", parse_mix("33/0")))
  expect io.read_text("log").lines() == [
    "time,cylinder,working_bar,start_bar,start_mix,bled_bar,helium_bar,oxygen_bar,air_bar,order,"
      + "fill_bar,target_mix,tolerance,planned_mix,analysed_mix,oxygen_limit,warnings,nitrox_bar",
    `1970-01-01T00:00:00.000Z,Twin 12,232.0,80.0,21.0/35.0,0.0,75.5,11.3,63.2,"oxygen, air, helium",`
      + "230.0,18.0/45.0,0.5,18.0/45.0,,40.0,,0.0",
    // A name that a spreadsheet would run as a formula is marked, and its whole row is quoted.
    `"1970-01-01T00:00:00.000Z","'=Ann, stage","200.0","150.0","50.0/0.0","70.0","1.0","0.0",`
      + `"119.0","helium, oxygen, air","200.0","32.0/0.0","0.5","32.5/0.5","33.0/0.0","40.0",`
      + `"oxygen above limit; analysed mix off target","0.0"`,
  ]
}

test "an analysis is off target if either gas is outside the tolerance" {
  job = top_up(80, "21/35", "18/45", 232)
  expect not fill_of(job, "", parse_mix(each("17.5/45.5", "18.5/44.5"))).is_off_target()
  expect fill_of(job, "", parse_mix(each("17.4/45", "18.6/45", "18/44.4", "18/45.6")))
    .is_off_target()
}

test "a warning in a step or in the bleed-down is logged" {
  job = each(top_up(0, "21/0", "50/0", 200), Job {
    ..top_up(150, "80/0", "21/0", 200),
    tolerance: 0,
  })

  expect warnings(fill_of(job, "", none)) == "oxygen above limit"
}

test "a row that was torn at any byte doesn't take the next fill with it" {
  job = top_up(80, "21/35", "18/45", 232)
  (header, first) = start_log(fill_of(job, "A", none))
  start = Fs.files["log"].size

  append("log", fill_of(job, each("B", `Bo's 7" stage`, "=B", "B\nC"), none))
  whole = io.read("log")
  for size in start..whole.size {
    Fs.files["log"] = copy whole[..size]
    append("log", fill_of(job, "A", none))
    expect io.read("log").starts_with(whole[..size])

    rows = csv.rows(io.read_text("log"), ',')
    expect rows[..2] == [header, first] and rows.last() == first
    expect rows.size == if size == start { 3 } else { 4 }
  }
}

// What gives a CSV file its shape.
table Piece | text: Str {
  word      | "a"
  space     | " "
  comma     | ","
  quote     | "\""
  lf        | "\n"
  cr        | "\r"
  crlf      | "\r\n"
}

type Pieces = List<Piece> where it.size <= 12

type Place = cell_start | unquoted | quoted | after_quote

// Returns the last row that a spreadsheet would find in any text, as it's written there.
fn last_row(text: Str) -> Text {
  var place = Place.cell_start, row = "", last = ""
  for char in text.chars {
    row.push_char(char)
    place = match (place, char) {
      (:quoted, '"') => :after_quote
      (:quoted, _) | (:cell_start | :after_quote, '"') => :quoted
      (_, ',' | '\r' | '\n') => :cell_start
      else => :unquoted
    }

    if char is '\r' | '\n' and place is :cell_start { last = replace(edit row, "") }
  }

  last
}

test "whatever follows the header, a fill is the next row and the rest is kept" (pieces: Pieces) {
  fill = small_fill("A")
  (header, row) = start_log_as_lines(fill)
  before = header + pieces.map(piece => piece.text).join("")
  io.save("log", before)

  append("log", fill)
  after = io.read_text("log")
  expect after.starts_with(before) and last_row(after) == row

  // A log that a strict reader took is still taken, with the same cells.
  earlier_rows = csv.rows(before, ',') catch _ { return }
  expect csv.rows(after, ',') == earlier_rows + csv.rows(row, ',')
}

type Column = Int where 0 <= it <= 20
type ColumnEdit = add(Column) | move(from: Column, to: Column) | remove(Column)
type ColumnEdits = List<ColumnEdit> where it.size <= 4

test "however the columns are edited, each value is under its own name or nothing is written" (
  edits: ColumnEdits,
  is_from_excel: Bool,
) {
  fill = fill_of(with_nitrox(top_up(15, "50/10", "32/20", 20), 25), "A", parse_mix("33/19"))
  (names, values) = start_log(fill)

  var columns = copy names
  for index, change in edits {
    match change {
      :add(at) => columns.insert(at % (columns.size + 1), "note,\n{index}")
      :move(from, to) => columns.swap(from % columns.size, to % columns.size)
      :remove(at) => _ = columns.remove(at % columns.size)
    }
  }

  var writer = csv.Writer.for_programs(',', if is_from_excel { :crlf } else { :lf })
  writer.write_row(columns)
  before = "{if is_from_excel { "\u{feff}" } else { "" }}{writer.take_text()}"
  io.save("log", before)

  if names.all(name => name == "nitrox_bar" or columns.has(name)) {
    append("log", fill)
    expect last_values(names) == values
  } else {
    expect append("log", fill) fails NotALog.missing(_)
    expect io.read_text("log") == before
  }
}

// A column of the blender's own: where it goes, its name, and what's under it in an earlier row.
data OwnColumn { at: Column, name: Pieces, note: Pieces, is_quoted: Bool }
type OwnColumns = List<OwnColumn> where it.size <= 3

// Writes a cell as a person might, who only puts it in quotes if they have to or like to.
fn written(text: Str, likes_quotes: Bool) -> Text {
  needs_quotes = text.starts_with("\"") or text.has(',') or text.has('\r') or text.has('\n')
  if needs_quotes or likes_quotes { "\"{text.replace("\"", "\"\"")}\"" } else { text }
}

test "a log that has every column gets the fill under them, however it's written" (
  own_columns: OwnColumns,
  is_older: Bool,
  likes_quotes: Bool,
  has_last_end: Bool,
) {
  fill = fill_of(with_nitrox(top_up(15, "50/10", "32/20", 20), 25), "A", parse_mix("32.1/19.9"))
  (names, values) = start_log(fill)

  var header = names.map(name => written(name, likes_quotes))
  var earlier = values.map(value => written(value, likes_quotes))
  var row = values.map(value => written(value, false))
  if is_older {
    header.truncate(names.size - 1)
    earlier.truncate(names.size - 1)
  }

  for column in own_columns {
    at = column.at % (header.size + 1)
    header.insert(at, written(column.name.map(piece => piece.text).join(""), column.is_quoted))
    earlier.insert(at, written(column.note.map(piece => piece.text).join(""), column.is_quoted))
    row.insert(at, "")
  }

  for start in ["", "\u{feff}"] {
    for (end, new_end) in [("\n", "\n"), ("\r\n", "\n"), ("\r", "\r")] {
      rest = "{end}{earlier.join(",")}{if has_last_end { end } else { "" }}"
      io.save("log", "{start}{header.join(",")}{rest}")
      append("log", fill)
      append("log", fill)
      expect io.read_text("log")
        == "{start}{header.join(",")}{if is_older { ",nitrox_bar" } else { "" }}{rest}"
          + (if has_last_end { "" } else { new_end })
          + "{row.join(",")}{new_end}".repeat(2)
    }
  }
}

test "the top-up gas is logged as air or as nitrox, and never as both" {
  names: List<Text> = ["air_bar", "nitrox_bar", "order"]
  append("log", fill_of(top_up(60, "21/0", "21/0", 232), "A", none))
  expect last_values(names) == ["172.0", "0.0", "helium, oxygen, air"]
  append("log", fill_of(with_nitrox(top_up(60, "21.1/0", "21.1/0", 232), 21.1), "A", none))
  expect last_values(names) == ["0.0", "172.0", "helium, oxygen, 21.1% nitrox"]
}

test "an older log gets the nitrox column once, and keeps every other byte" {
  fill = fill_of(with_nitrox(top_up(5, "32/0", "32/0", 20), 32), "A", none)
  (_, row) = start_log_as_lines(fill)

  // The blender's own column may have a line break, or a Latin-1 byte, in its name.
  start = each("", "\u{feff}", "\u{feff}\r\n\n")
  own_column = each(concat([""]), concat([",\"a \"\"\r\nnote\""]), concat([",caf", [0xe9]]))
  (rest, mend) = each(
    (concat([""]), "\n"),
    (concat(["\n"]), ""),
    (concat(["\r\n1,Ren", [0xe9], ",7\" stage\r\n"]), ""),
    (concat(["\n1,\"torn"]), "\"\n"),
  )

  io.save("log", concat([start, old_header, own_column, rest]))
  append("log", fill)
  append("log", fill)
  added = if own_column.is_empty() { row } else { row.replace(",15.0\n", ",,15.0\n") }
  expect io.read("log")
    == concat([start, old_header, own_column, ",nitrox_bar", rest, mend, added.repeat(2)])
}

test "a log that lacks another column too is left alone" {
  before = "{old_header.replace("air_bar,", "")}\n"
  io.save("log", before)
  fill = small_fill("A")
  expect append("log", fill) fails NotALog.missing("air_bar")
  expect io.read_text("log") == before
}

test "a log that's blank, or whose first write was torn at any byte, gets a whole header" {
  fill = small_fill("A")
  (names, values) = start_log(fill)
  whole = io.read_text("log")

  blank = each("", "\n", "\u{feff}", "\u{feff}\r\n")
  for size in 0..whole.size {
    io.save("log", "{blank}{whole.first_bytes(size)}")
    append("log", fill)
    expect last_values(names) == values
  }
}

test "a write that can't be synced or taken back doesn't cost the next fill" {
  Fs.failing_changes = [each(0..8), 0]  // Two changes in a row fail.
  append("log", small_fill("A")) catch io.Error(_) {}

  Fs.failing_changes = []
  append("log", small_fill("B"))
  Disk.restart(each(0..4))
  expect io.read_text("log").contains(",B,")
}

test "a carriage return in a cylinder's name becomes a space" {
  append("log", small_fill("Twin\r12"))
  expect last_values(["cylinder"]) == ["Twin 12"]
}

test "a name loses each of Unicode's line breaks to a space, and keeps every other character" {
  plan = make_plan(top_up(8, "21/35", "18/45", 20))
  for code in 0..0x3000 {
    char = Char.of(u32(code)) else panic("the surrogates are higher")
    is_break = code is 0x0a..=0x0d | 0x85 | 0x2028 | 0x2029
    cells = cells_of(Fill { plan, cylinder: "A{char}B", analysed: none, finished: Moment.epoch() })
    expect cells[1] == ("cylinder", if is_break { "A B" } else { "A{char}B" })
  }
}
