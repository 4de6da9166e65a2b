// What a blender types at the console.
import ../job { Job }

// The answers that enter a job. An empty one is Enter by itself, which takes the default.
pub data Answers {
  pressure: Text,
  mix: Text,
  working: Text,
  target: Text,
  fill: Text = "",
  tolerance: Text = "",
  limit: Text = "",
  order: Text = "",
}

// They print as a pipe gives them, one on each line.
pub Answers is Shown {
  fn text(self) -> Text { "{@figures().join("\n")}\n{@order}\n" }
}

// The keys for a terminal. They stop short of the order, which has menus there.
pub fn Answers.keys(self) -> Text { "{@figures().join("\r")}\r" }

fn Answers.figures(self) -> List<Text> {
  [@pressure, @mix, @working, @target, @fill, @tolerance, @limit]
}

pub const no_bleed = Answers { pressure: "80", mix: "21/35", working: "232", target: "18/45" }
pub const needs_bleed = Answers { pressure: "150", mix: "10/70", working: "200", target: "21/35" }
pub const air_fill = Answers { pressure: "0", mix: "21/0", working: "200", target: "21/0" }

// The example in README.md, which bleeds down from 150 to 117.6 bar.
pub const example = Answers { ..needs_bleed, working: "232", order: "1" }
pub const agreed_example = "{example}y\n"

// The `log` command, with the answers to its questions.
pub fn log_as(cylinder: Str, analysed: Str = "") -> Text { "log\n{cylinder}\n{analysed}\n" }

// A whole sitting, which fills an empty cylinder with air and logs it.
pub const log_air = "{air_fill}{log_as("A")}"

pub fn answers_for(job: Job) -> Answers {
  Answers {
    pressure: "{job.pressure}",
    mix: "{job.mix}",
    working: "{job.working_pressure}",
    target: "{job.target}",
    fill: "{job.fill_pressure}",
    tolerance: "{job.tolerance}",
    limit: "{job.oxygen_limit}",
    order: "{Int(job.order) + 1}",
  }
}

// The options that set the job's panel.
pub fn options_for(job: Job) -> Text {
  panel = job.panel
  "--topup {panel.topup} --helium {panel.helium} --oxygen {panel.oxygen} --bank {panel.bank}"
    + " --skip {panel.skip}"
}
