// A blender who knows only the job and the printed lines, and does as they say. It's a model for
// the tests, so it calls none of the program's functions and has its own figures for the gases.
import ./job { Job }

// Pressures are in tenths of a bar, and amounts of gas are those times tenths of a percent.
pub data Cylinder {
  pressure: Int,
  oxygen: Int,
  helium: Int,
  bled: Int = 0,
  added: List<(Text, Int)> = [],
  skipped: List<(Text, Int)> = [],
  was_too_rich: Bool = false,
}

pub fn from_tenths(tenths: Int) -> Text { "{tenths / 10}.{tenths % 10}" }

pub fn topup_name(job: Job) -> Text {
  if job.panel.topup == 21 { "air" } else { "{from_tenths(job.panel.topup.units)}% nitrox" }
}

// The names of the job's gases, in its order.
pub fn gas_names(job: Job) -> List<Text> {
  job.order.name.split('_').map(gas => if gas == "topup" { topup_name(job) } else { Text(gas) })
}

pub fn order_name(job: Job) -> Text { gas_names(job).join(", ") }

// Returns the line that has to come before any plan, if there is one.
pub fn overfill_warning(job: Job) -> List<Text> {
  if job.pressure <= job.working_pressure { return [] }
  ["WARNING: the cylinder is above its working pressure of {job.working_pressure} bar."]
}

fn to_tenths(text: Str) -> Int { text.replace(".", "").to_int() else panic("not a pressure") }

pub fn Cylinder.mix(self) -> Text {
  shares = [@oxygen, @helium].map(gas => gas.mul_div(1, @pressure, :half_even) else panic("empty"))
  shares.map(from_tenths).join("/")
}

fn Cylinder.is_too_rich(self, job: Job) -> Bool { @oxygen > @pressure * job.oxygen_limit.units }

// Returns whether the gas that was let out was too rich.
fn Cylinder.bleed_to(edit self, job: Job, pressure: Int) -> Bool {
  expect 0 <= pressure < @pressure and @bled == 0 and @added.is_empty()
  is_too_rich = @is_too_rich(job)
  @bled = @pressure - pressure
  @pressure = pressure
  @oxygen = pressure * job.mix.oxygen.units
  @helium = pressure * job.mix.helium.units
  is_too_rich
}

fn Cylinder.nitrogen(self) -> Int { @pressure * 1000 - @oxygen - @helium }

// Returns the gases that the target lacks, and of which there's now more than there was.
fn Cylinder.unwanted_since(self, job: Job, earlier: Cylinder) -> List<Text> {
  target = Cylinder {
    pressure: 1,
    oxygen: job.target.oxygen.units,
    helium: job.target.helium.units,
  }

  var gases = List<Text>()
  if target.helium == 0 and @helium > earlier.helium { gases.push("helium") }
  if target.nitrogen() == 0 and @nitrogen() > earlier.nitrogen() { gases.push("nitrogen") }
  gases
}

// Adds a tenth of a bar at a time, and returns whether the mix was ever too rich.
fn Cylinder.add_to(edit self, job: Job, gas: Str, pressure: Int) -> Bool {
  expect @pressure < pressure <= job.working_pressure.units
  (oxygen, helium, supply) = match gas {
    "helium" => (0, 1000, job.panel.helium)
    "oxygen" => (1000, 0, job.panel.oxygen)
    _ if gas == topup_name(job) => (job.panel.topup.units, 0, job.panel.bank)
    else => panic("no such gas")
  }

  if supply is :up_to(highest) { expect pressure <= highest.units }
  @added.push((gas, pressure - @pressure))
  var was_too_rich = @is_too_rich(job)
  while @pressure < pressure {
    @pressure += 1
    @oxygen += oxygen
    @helium += helium
    if @is_too_rich(job) { was_too_rich = true }
  }

  was_too_rich
}

fn Cylinder.skip(edit self, job: Job, gas: Str, tenths: Int) {
  expect gas is "helium" | "oxygen" and 0 < tenths < job.panel.skip.units
  expect not @added.any(((name, _)) => name == gas)
  @skipped.push((gas, tenths))
}

// Follows the numbered lines, and returns the cylinder that they leave. The test fails unless the
// fill is the one that was wanted, and the lines say just what happened in it.
pub fn follow(job: Job, lines: [Text]) -> Cylinder {
  start = job.pressure.units
  var cylinder = Cylinder {
    pressure: start,
    oxygen: start * job.mix.oxygen.units,
    helium: start * job.mix.helium.units,
  }

  var happened = List<Text>()
  for index, line in lines.filter(line => line[0].is_digit()) {
    number = index + 1
    (work, some(rest)) = line.cut_text(" to ") else panic("not a step")
    (_, gas_to_add) = work.cut_text(". Add ")
    pressure = to_tenths(rest.cut(' ').0)
    change = from_tenths((pressure - cylinder.pressure).abs())
    earlier = cylinder
    var is_too_rich = false
    if gas_to_add is some(gas) {
      is_too_rich = cylinder.add_to(job, gas, pressure)
      happened.push(
        "{number}. Add {gas} to {from_tenths(pressure)} bar (+{change}), giving {cylinder.mix()}"
      )
    } else {
      is_too_rich = cylinder.bleed_to(job, pressure)
      happened.push("{number}. Bleed down to {from_tenths(pressure)} bar (-{change})")
    }

    if is_too_rich {
      cylinder.was_too_rich = true
      limit = from_tenths(job.oxygen_limit.units)
      happened.push("   WARNING: oxygen is above the equipment's {limit}% limit in step {number}.")
    }

    for gas in cylinder.unwanted_since(job, earlier) {
      happened.push("   WARNING: step {number} adds {gas}, and the target has none.")
    }
  }

  if happened.is_empty() { happened.push("There's nothing to add.") }
  for gas in gas_names(job) {
    line = lines.first_where(line => line.ends_with(" bar of {gas}.")) else continue
    tenths = to_tenths(line.words().get(1) else panic("not a skipped gas"))
    cylinder.skip(job, gas, tenths)
    happened.push("Skipped: {from_tenths(tenths)} bar of {gas}.")
  }

  happened.push(
    "Result: {from_tenths(cylinder.pressure)} bar of {cylinder.mix()}. Analyse it before use."
  )
  expect lines == happened
  cylinder.expect_filled(job)
  cylinder
}

fn Cylinder.expect_filled(self, job: Job) {
  expect @pressure == job.fill_pressure.units and @pressure <= job.working_pressure.units

  allowed = @pressure * job.tolerance.units
  expect (@oxygen - @pressure * job.target.oxygen.units).abs() <= allowed
  expect (@helium - @pressure * job.target.helium.units).abs() <= allowed

  gases = @added.map(((gas, _)) => gas)
  expect gases == gas_names(job).filter(gas => gases.has(gas))
}
