// The log of finished fills, which is a CSV file with a row for each.
import csv
import io
import time
import ./gas { Gas, Mix }
import ./oxygen { is_bleed_too_rich, is_step_too_rich }
import ./plan { Plan }
import ./worksheet { final_mix }

pub data Fill { plan: Plan, cylinder: Text, analysed: Mix?, finished: Moment }

pub fn Fill.is_off_target(self) -> Bool {
  mix = @analysed else return false
  job = @plan.job
  (mix.oxygen - job.target.oxygen).abs() > job.tolerance
    or (mix.helium - job.target.helium).abs() > job.tolerance
}

pub fn append(path: Path, fill: Fill) {
  // It makes one write, and fails if that does.
  claim io.append_lines.calls.size <= 1
  claim succeeds == io.append_lines returned _
  claim never uses files except [io.append_lines]

  cells = cells_of(fill)
  header = csv_line(cells.map(((name, _)) => Text(name)))
  io.append_lines(path, csv_line(cells.map(((_, value)) => value)), header)
}

// Each column's name, with its value for this fill.
fn cells_of(fill: Fill) -> List<(Str, Text)> {
  plan = fill.plan
  job = plan.job
  [
    ("time", time.format(fill.finished)),
    ("cylinder", fill.cylinder),
    ("working_bar", "{job.working_pressure}"),
    ("start_bar", "{job.pressure}"),
    ("start_mix", "{job.mix}"),
    ("bled_bar", "{plan.bleed()}"),
    ("helium_bar", added(plan, :helium)),
    ("oxygen_bar", added(plan, :oxygen)),
    ("air_bar", added(plan, :air)),
    ("order", "{job.order}"),
    ("fill_bar", "{job.fill_pressure}"),
    ("target_mix", "{job.target}"),
    ("tolerance", "{job.tolerance}"),
    ("planned_mix", "{final_mix(plan)}"),
    ("analysed_mix", if fill.analysed is some(mix) { "{mix}" } else { "" }),
    ("oxygen_limit", "{job.oxygen_limit}"),
    ("warnings", warnings(fill)),
  ]
}

fn added(plan: Plan, gas: Gas) -> Text {
  step = plan.steps.first_where(step => step.gas == gas) else panic("an order has every gas")
  "{step.added()}"
}

fn warnings(fill: Fill) -> Text {
  plan = fill.plan
  var found = List<Text>()
  if is_bleed_too_rich(plan) or any_step_too_rich(plan) { found.push("oxygen above limit") }
  if fill.is_off_target() { found.push("analysed mix off target") }
  found.join("; ")
}

fn any_step_too_rich(plan: Plan) -> Bool { [0, 1, 2].any(index => is_step_too_rich(plan, index)) }

fn csv_line(cells: [Text]) -> Text {
  var writer = csv.Writer.for_people(',', line_ending: :lf)
  writer.write_row(cells)
  writer.take_text()
}
