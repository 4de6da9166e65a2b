// The log of finished fills, which is a CSV file with a row for each.
import io
import time
import ./charge { final_mix }
import ./gas { Bar, Gas, Mix }
import ./instructions { instructions_for }
import ./log_text { Cell, header_line, nitrox_column, row_line, with_row }
import ./oxygen { is_ever_too_rich }
import ./plan { Plan, tenths_of }

pub data Fill { plan: Plan, cylinder: Text, analysed: Mix?, finished: Moment }

pub fn Fill.is_off_target(self) -> Bool {
  spec target = @plan.job.target
  spec tolerance = @plan.job.tolerance.units

  claim result
    == (@analysed is some(found)
      and not (-tolerance <= found.oxygen.units - target.oxygen.units <= tolerance
        and -tolerance <= found.helium.units - target.helium.units <= tolerance))

  mix = @analysed else return false
  job = @plan.job
  (mix.oxygen - job.target.oxygen).abs() > job.tolerance
    or (mix.helium - job.target.helium).abs() > job.tolerance
}

pub fn append(path: Path, fill: Fill) {
  // It writes the row at most once, and only succeeds if that write does.
  claim io.append_lines.calls.size + io.update.calls.size <= 1
  claim succeeds == (io.append_lines returned _ or io.update returned _)
  claim never uses files except [io.append_lines, io.update, is_stream]

  cells = cells_of(fill)
  if is_stream(path) {
    io.append_lines(path, row_line(cells), header_line(cells))
  } else {
    // The file is replaced whole. Adding to it in place could leave a part of a row, or one that
    // failed to sync and so takes the next with it.
    io.update(path, found => with_row(found else [], cells))
  }
}

// Standard output and standard error count even when they're sent to a file.
fn is_stream(path: Path) -> Bool {
  claim never uses files except [io.stat]

  path.display() is "/dev/stdout" | "/dev/stderr" or (io.stat(path)?.kind else :file) != :file
}

// Each column's name, with its value for this fill.
fn cells_of(fill: Fill) -> List<Cell> {
  plan = fill.plan
  job = plan.job
  (air, nitrox) = air_and_nitrox(plan)
  [
    ("time", time.format(fill.finished)),
    ("cylinder", on_one_line(fill.cylinder)),
    ("working_bar", "{job.working_pressure}"),
    ("start_bar", "{job.pressure}"),
    ("start_mix", "{job.mix}"),
    ("bled_bar", "{plan.bleed()}"),
    ("helium_bar", "{added(plan, :helium)}"),
    ("oxygen_bar", "{added(plan, :oxygen)}"),
    ("air_bar", "{air}"),
    ("order", job.order.name_on(job.panel)),
    ("fill_bar", "{job.fill_pressure}"),
    ("target_mix", "{job.target}"),
    ("tolerance", "{job.tolerance}"),
    ("planned_mix", "{final_mix(plan)}"),
    ("analysed_mix", if fill.analysed is some(mix) { "{mix}" } else { "" }),
    ("oxygen_limit", "{job.oxygen_limit}"),
    ("warnings", warnings(fill)),
    (nitrox_column, "{nitrox}"),
  ]
}

fn on_one_line(text: Str) -> Text {
  var line = ""
  for char in text.chars {
    is_break = char is '\n'..='\r' | '\u{85}' | '\u{2028}' | '\u{2029}'
    line.push_char(if is_break { ' ' } else { char })
  }

  line
}

fn added(plan: Plan, gas: Gas) -> Bar {
  claim never panics
  claim result.units == tenths_of(plan.steps, gas)

  step = plan.steps.first_where(step => step.gas == gas) else panic("an order has every gas")
  step.added()
}

fn air_and_nitrox(plan: Plan) -> (Bar, Bar) {
  // All of the top-up gas is in one or the other, and it's only air at 21%.
  claim result.0.units + result.1.units == tenths_of(plan.steps, :topup)
  claim if plan.job.panel.topup == 21 { result.1 == 0 } else { result.0 == 0 }

  topup = added(plan, :topup)
  if plan.job.panel.has_nitrox() { (0, topup) } else { (topup, 0) }
}

// A step's warning of a gas that the target lacks isn't logged.
fn warnings(fill: Fill) -> Text {
  claim result.starts_with("oxygen above limit") == is_ever_too_rich(fill.plan)
  claim result.ends_with("analysed mix off target") == fill.is_off_target()

  var found = List<Text>()
  is_too_rich = instructions_for(fill.plan).any(each => each.warnings.has(:too_much_oxygen))
  if is_too_rich { found.push("oxygen above limit") }
  if fill.is_off_target() { found.push("analysed mix off target") }
  found.join("; ")
}
