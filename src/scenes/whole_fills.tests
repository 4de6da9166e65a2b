// The model blender follows what the console prints, and the log has to say what happened.
import server/scenarios
import ../blender { Cylinder, follow, from_tenths, order_name, overfill_warning }
import ../gas { SkipPressure }
import ../job { Job, Order }
import ../main { with_tool }
import ../plan { make_plan }
import ../samples { Blend, edge_jobs, with_skip }
import ./answers { answers_for, log_as, options_for }
import ./console { logged, output_for }

// Returns the lines that have to come before the steps, if they bleed off this many tenths.
fn offer_of_bleed(job: Job, bled: Int) -> List<Text> {
  if bled == 0 { return [] }

  kept = from_tenths(job.pressure.units - bled)
  var lines: List<Text> = [
    "The target can't be reached from what's in the cylinder.",
    "The smallest bleed-down is {from_tenths(bled)} bar, from {job.pressure} to {kept} bar.",
  ]

  if job.tolerance == 0 {
    saved = bled - make_plan(Job { ..job, tolerance: 0.1 }).bleed().units
    if saved > 0 {
      lines.push("A tolerance of 0.1 would save {from_tenths(saved)} bar of that.")
    }
  }

  if job.mix.oxygen > job.oxygen_limit {
    lines.push(
      "WARNING: oxygen is above the equipment's {job.oxygen_limit}% limit in the gas to be bled."
    )
  }

  lines.push("Bleed down to {kept} bar? [y/n]")
  lines
}

fn expect_logged(job: Job, cylinder: Cylinder) {
  var cells: List<(Text, Text)> = [
    ("working_bar", "{job.working_pressure}"),
    ("start_bar", "{job.pressure}"),
    ("start_mix", "{job.mix}"),
    ("bled_bar", from_tenths(cylinder.bled)),
    ("order", order_name(job)),
    ("fill_bar", from_tenths(cylinder.pressure)),
    ("target_mix", "{job.target}"),
    ("tolerance", "{job.tolerance}"),
    ("planned_mix", cylinder.mix()),
    ("oxygen_limit", "{job.oxygen_limit}"),
    ("warnings", if cylinder.was_too_rich { "oxygen above limit" } else { "" }),
  ]

  nitrox = "{job.panel.topup}% nitrox"
  for (column, gas) in [
    ("helium_bar", "helium"),
    ("oxygen_bar", "oxygen"),
    ("air_bar", "air"),
    ("nitrox_bar", nitrox[..]),
  ] {
    added = cylinder.added.sum(((name, tenths)) => if name == gas { tenths } else { 0 })
    cells.push((column, from_tenths(added)))
  }

  for (column, value) in cells {
    expect (column, logged("fills.csv", column)) == (column, [value])
  }
}

// Enters the job, agrees to any bleed-down, follows the lines that are printed, and logs the fill.
fn fill_and_log(job: Job) {
  // If there's no question, the y is just an unknown command.
  output = output_for("{answers_for(job)}y\n{log_as("A")}", options_for(job))
  [_, figures, sheet, ..] = output.split_text("\n\n").list() else panic("no worksheet")
  expect figures.lines() == [
    "Cylinder: {job.pressure} bar of {job.mix}, working pressure {job.working_pressure} bar",
    "Target:   {job.fill_pressure} bar of {job.target}, tolerance {job.tolerance}",
    "Order:    {order_name(job)}, with an oxygen limit of {job.oxygen_limit}%",
  ]

  lines = sheet.lines().map(line => Text(line))
  first_step = if lines.find_where(line => line.ends_with("[y/n]")) is some(at) {
    at + 1
  } else {
    0
  }

  cylinder = follow(job, lines[first_step..])
  expect lines[..first_step] == overfill_warning(job) + offer_of_bleed(job, cylinder.bled)
  expect_logged(job, cylinder)
}

test "what's asked, printed and logged is the same fill, at the edges" with scenarios {
  job = Job { ..edge_jobs[each(0..edge_jobs.size)], order: each(Order.all) }
  with_tool(() => fill_and_log(job))
}

test "what's asked, printed and logged is the same fill, for any blend" (blend: Blend)
    with scenarios {
  with_tool(() => fill_and_log(blend.job()))
}

test "what's printed and logged is the same fill, for any blend with steps skipped" (
  blend: Blend,
  skip: SkipPressure,
) with scenarios {
  with_tool(() => fill_and_log(with_skip(blend.job(), skip)))
}
