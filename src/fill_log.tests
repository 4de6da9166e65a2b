import csv
import system { FakeDisk }
import ./gas { parse_mix }
import ./job { Job }
import ./plan { make_plan }
import ./samples { top_up, with_nitrox }

with Fs, Disk, FileInfo, FileControl = FakeDisk.new()

pub fn fill_of(job: Job, cylinder: Str, analysed: Mix?) -> Fill {
  Fill { plan: make_plan(job), cylinder, analysed, finished: Moment.epoch() }
}

pub fn small_fill(cylinder: Str) -> Fill {
  fill_of(top_up(8, "21/35", "18/45", 20), cylinder, none)
}

// Returns the values in these columns of the log's last row, as a reader finds them by name.
pub fn last_values(names: [Text]) -> List<Text> {
  rows = csv.rows(io.read_text("log"), ',')
  row = rows[rows.size - 1]
  expect row.size == rows[0].size
  names.map(name => row[rows[0].find(name) else panic("no such column")])
}

test "the log has one header, and a row for each fill" {
  trimix = Job { ..top_up(80, "21/35", "18/45", 230), working_pressure: 232 }
  append("log", fill_of(Job { ..trimix, order: :oxygen_topup_helium }, "Twin 12", none))
  append("log", fill_of(top_up(150, "50/0", "32/0", 200), "=Ann, stage", parse_mix("33/0")))
  expect io.read_text("log").lines() == [
    "time,cylinder,working_bar,start_bar,start_mix,bled_bar,helium_bar,oxygen_bar,air_bar,order,"
      + "fill_bar,target_mix,tolerance,planned_mix,analysed_mix,oxygen_limit,warnings,nitrox_bar",
    `1970-01-01T00:00:00.000Z,Twin 12,232.0,80.0,21.0/35.0,0.0,75.5,11.3,63.2,"oxygen, air, helium",`
      + "230.0,18.0/45.0,0.5,18.0/45.0,,40.0,,0.0",
    // A name that a spreadsheet would run as a formula is marked, and its whole row is quoted.
    `"1970-01-01T00:00:00.000Z","'=Ann, stage","200.0","150.0","50.0/0.0","70.0","1.0","0.0",`
      + `"119.0","helium, oxygen, air","200.0","32.0/0.0","0.5","32.5/0.5","33.0/0.0","40.0",`
      + `"oxygen above limit; analysed mix off target","0.0"`,
  ]
}

test "an analysis is off target if either gas is outside the tolerance" {
  job = top_up(80, "21/35", "18/45", 232)
  expect not fill_of(job, "", parse_mix(each("17.5/45.5", "18.5/44.5"))).is_off_target()
  expect fill_of(job, "", parse_mix(each("17.4/45", "18.6/45", "18/44.4", "18/45.6")))
    .is_off_target()
}

test "a warning in a step or in the bleed-down is logged" {
  job = each(top_up(0, "21/0", "50/0", 200), Job {
    ..top_up(150, "80/0", "21/0", 200),
    tolerance: 0,
  })

  expect warnings(fill_of(job, "", none)) == "oxygen above limit"
}

test "the top-up gas is logged as air or as nitrox, and never as both" {
  names: List<Text> = ["air_bar", "nitrox_bar", "order"]
  append("log", fill_of(top_up(60, "21/0", "21/0", 232), "A", none))
  expect last_values(names) == ["172.0", "0.0", "helium, oxygen, air"]
  append("log", fill_of(with_nitrox(top_up(60, "21.1/0", "21.1/0", 232), 21.1), "A", none))
  expect last_values(names) == ["0.0", "172.0", "helium, oxygen, 21.1% nitrox"]
}

test "a write that can't be synced or taken back doesn't cost the next fill" {
  Fs.failing_changes = [each(0..8), 0]  // Two changes in a row fail.
  append("log", small_fill("A")) catch io.Error(_) {}

  Fs.failing_changes = []
  append("log", small_fill("B"))
  Disk.restart(each(0..4))
  expect io.read_text("log").contains(",B,")
}

test "a carriage return in a cylinder's name becomes a space" {
  append("log", small_fill("Twin\r12"))
  expect last_values(["cylinder"]) == ["Twin 12"]
}

test "a name loses each of Unicode's line breaks to a space, and keeps every other character" {
  plan = make_plan(top_up(8, "21/35", "18/45", 20))
  for code in 0..0x3000 {
    char = Char.of(u32(code)) else panic("the surrogates are higher")
    is_break = code is 0x0a..=0x0d | 0x85 | 0x2028 | 0x2029
    cells = cells_of(Fill { plan, cylinder: "A{char}B", analysed: none, finished: Moment.epoch() })
    expect cells[1] == ("cylinder", if is_break { "A B" } else { "A{char}B" })
  }
}
