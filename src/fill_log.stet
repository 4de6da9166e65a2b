// The log of finished fills, which is a CSV file with a row for each.
import csv
import io
import system
import time
import ./gas { Bar, Gas, Mix }
import ./instructions { instructions_for }
import ./oxygen { is_ever_too_rich }
import ./plan { Plan, tenths_of }
import ./worksheet { final_mix }

pub data Fill { plan: Plan, cylinder: Text, analysed: Mix?, finished: Moment }

pub fn Fill.is_off_target(self) -> Bool {
  spec target = @plan.job.target
  spec tolerance = @plan.job.tolerance.units

  claim result
    == (@analysed is some(found)
      and not (-tolerance <= found.oxygen.units - target.oxygen.units <= tolerance
        and -tolerance <= found.helium.units - target.helium.units <= tolerance))

  mix = @analysed else return false
  job = @plan.job
  (mix.oxygen - job.target.oxygen).abs() > job.tolerance
    or (mix.helium - job.target.helium).abs() > job.tolerance
}

pub fn append(path: Path, fill: Fill) {
  // It writes the row at most once, and only succeeds if that write does.
  claim io.append_lines.calls.size <= 1
  claim succeeds == io.append_lines returned _
  claim never uses files except [io.append_lines, close_torn_cell]

  close_torn_cell(path)
  cells = cells_of(fill)
  header = csv_line(cells.map(((name, _)) => Text(name)))
  io.append_lines(path, csv_line(cells.map(((_, value)) => value)), header)
}

// A power cut can tear a row inside its quotes, and a reader would then take the next fill for part
// of that cell.
fn close_torn_cell(path: Path) {
  if io.stat(path)?.kind != :file { return }

  var log = io.open_appender(path)
  if ends_inside_quotes(log.file.read_all()) {
    log.add("\"\n")
    log.sync()
  }
}

// Counting quotes won't do, since a log that's been edited may have one as text, as in 7" stage.
fn ends_inside_quotes(contents: [u8]) -> Bool {
  var scanner = csv.Repairer.new(',', csv.Leniency { quotes: :allow_stray }, system.no_limit)
  var repaired = List<u8>()
  scanner.add(contents, edit repaired)
  scanner.add("\n", edit repaired)  // This settles whether a last quote is the first of a pair.
  scanner.is_in_quotes()
}

// Each column's name, with its value for this fill.
fn cells_of(fill: Fill) -> List<(Str, Text)> {
  plan = fill.plan
  job = plan.job
  [
    ("time", time.format(fill.finished)),
    ("cylinder", fill.cylinder.replace("\n", " ")),
    ("working_bar", "{job.working_pressure}"),
    ("start_bar", "{job.pressure}"),
    ("start_mix", "{job.mix}"),
    ("bled_bar", "{plan.bleed()}"),
    ("helium_bar", "{added(plan, :helium)}"),
    ("oxygen_bar", "{added(plan, :oxygen)}"),
    ("air_bar", "{added(plan, :air)}"),
    ("order", "{job.order}"),
    ("fill_bar", "{job.fill_pressure}"),
    ("target_mix", "{job.target}"),
    ("tolerance", "{job.tolerance}"),
    ("planned_mix", "{final_mix(plan)}"),
    ("analysed_mix", if fill.analysed is some(mix) { "{mix}" } else { "" }),
    ("oxygen_limit", "{job.oxygen_limit}"),
    ("warnings", warnings(fill)),
  ]
}

fn added(plan: Plan, gas: Gas) -> Bar {
  claim never panics
  claim result.units == tenths_of(plan.steps, gas)

  step = plan.steps.first_where(step => step.gas == gas) else panic("an order has every gas")
  step.added()
}

fn warnings(fill: Fill) -> Text {
  claim result.starts_with("oxygen above limit") == is_ever_too_rich(fill.plan)
  claim result.ends_with("analysed mix off target") == fill.is_off_target()

  var found = List<Text>()
  if instructions_for(fill.plan).any(each => each.has_warning) { found.push("oxygen above limit") }
  if fill.is_off_target() { found.push("analysed mix off target") }
  found.join("; ")
}

fn csv_line(cells: [Text]) -> Text {
  var writer = csv.Writer.for_people(',', line_ending: :lf)
  writer.write_row(cells)
  writer.take_text()
}
