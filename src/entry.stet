// Steps the blender through a job's figures.
import ./dialog { Dialog, choose_by_number, pick, say_line }
import ./gas {
  BadEntry, Gas, Mix, parse_fill_pressure, parse_mix, parse_pressure, parse_share, parse_skip,
  parse_supply, parse_topup,
}
import ./job { Job, Order, usual_oxygen_limit, usual_tolerance }
import ./panel { Panel }

pub table Figure | question: Str {
  pressure       | "Cylinder pressure now (bar)"
  mix            | "Measured mix (oxygen/helium %)"
  working        | "Working pressure (bar)"
  target         | "Target mix (oxygen/helium %)"
  fill           | "Fill pressure (bar)"
  tolerance      | "Tolerance (percentage points)"
  limit          | "Equipment's oxygen limit (%)"
  topup          | "Top-up gas (oxygen %)"
  helium         | "Helium supply (bar)"
  oxygen         | "Oxygen supply (bar)"
  bank           | "Top-up supply (bar)"
  skip           | "Skip additions below (bar)"
}

// Asks for each of the job's figures, apart from the panel's.
pub fn enter_job(edit dialog: Dialog, panel: Panel) -> Job {
  claim if succeeds {
    last parse_pressure returned reading and reading == result.pressure
  }

  claim if succeeds {
    last parse_measured_mix returned reading and reading == result.mix
  }

  var job = blank_job(panel)
  job = enter_figure(edit dialog, job, :pressure, default: none)
  job = enter_figure(edit dialog, job, :mix, default: none)
  job = enter_figure(edit dialog, job, :working, default: none)
  job = enter_figure(edit dialog, job, :target, default: none)
  job = enter_figure(edit dialog, job, :fill, default: "{job.working_pressure}")
  job = enter_figure(edit dialog, job, :tolerance, default: "{usual_tolerance}")
  job = enter_figure(edit dialog, job, :limit, default: "{usual_oxygen_limit}")
  Job { ..job, order: choose_order(job.order, panel) }
}

// Its pressures and mixes only hold their places until they've been asked for.
fn blank_job(panel: Panel) -> Job {
  blank = Mix { oxygen: 0, helium: 0 }
  Job { pressure: 0, mix: blank, working_pressure: 0.1, target: blank, fill_pressure: 0.1, panel }
}

// It has its own name so that a claim can tell the cylinder's mix from a target.
fn parse_measured_mix(text: Str) -> Mix { parse_mix(text) }

pub fn Figure.value_in(self, job: Job) -> Text {
  match self {
    :pressure => "{job.pressure}"
    :mix => "{job.mix}"
    :working => "{job.working_pressure}"
    :target => "{job.target}"
    :fill => "{job.fill_pressure}"
    :tolerance => "{job.tolerance}"
    :limit => "{job.oxygen_limit}"
    :topup => "{job.panel.topup}"
    :helium => "{job.panel.helium}"
    :oxygen => "{job.panel.oxygen}"
    :bank => "{job.panel.bank}"
    :skip => "{job.panel.skip}"
  }
}

pub fn with_figure(job: Job, figure: Figure, text: Str) -> Job {
  match figure {
    :pressure => Job { ..job, pressure: parse_pressure(text) }
    :mix => Job { ..job, mix: parse_measured_mix(text) }
    :working => Job { ..job, working_pressure: parse_fill_pressure(text) }
    :target => Job { ..job, target: parse_mix(text) }
    :fill => Job { ..job, fill_pressure: parse_fill_pressure(text) }
    :tolerance => Job { ..job, tolerance: parse_share(text) }
    :limit => Job { ..job, oxygen_limit: parse_share(text) }
    :topup => Job { ..job, panel: Panel { ..job.panel, topup: parse_topup(text) } }
    :helium => Job { ..job, panel: Panel { ..job.panel, helium: parse_supply(text) } }
    :oxygen => Job { ..job, panel: Panel { ..job.panel, oxygen: parse_supply(text) } }
    :bank => Job { ..job, panel: Panel { ..job.panel, bank: parse_supply(text) } }
    :skip => Job { ..job, panel: Panel { ..job.panel, skip: parse_skip(text) } }
  }
}

// Asks for one figure, and returns the job with the answer in it.
pub fn enter_figure(edit dialog: Dialog, job: Job, figure: Figure, default: Text?) -> Job {
  claim before ask_for(_, question, offered) { question == figure.question and offered == default }
  claim figure is :pressure or parse_pressure never called
  claim if succeeds {
    if figure is :pressure {
      last parse_pressure returned reading and reading == result.pressure
    } else {
      result.pressure == job.pressure
    }
  }

  claim figure is :mix or parse_measured_mix never called
  claim if succeeds {
    if figure is :mix {
      last parse_measured_mix returned reading and reading == result.mix
    } else {
      result.mix == job.mix
    }
  }

  ask_for(edit dialog, figure.question, default, text => with_figure(job, figure, text))
}

// Each menu picks one gas. A menu of whole orders couldn't tell them apart as the blender types,
// since its search takes the words in any order.
pub fn choose_order(current: Order, panel: Panel) -> Order {
  var gases: List<Gas> = [current.first, current.second, current.third]
  for place, name in ["first", "second"] {
    match pick("Fill order, {name} gas:", gases[place..].map(gas => panel.name_of(gas))) {
      :picked(index) => {
        gas = gases.remove(place + index)
        gases.insert(place, gas)
      }
      :escaped => return current
      :no_terminal => return choose_order_by_number(current, panel)
    }
  }

  Order.all.first_where(order => order.first == gases[0] and order.second == gases[1])
    else panic("every order of the gases is listed")
}

fn choose_order_by_number(current: Order, panel: Panel) -> Order {
  names = Order.all.map(order => order.name_on(panel))
  Order.all[choose_by_number("Fill order", names, Int(current))]
}

// Returns none if the fill hasn't been analysed.
pub fn enter_analysis(edit dialog: Dialog) -> Mix? {
  ask_for(edit dialog, "Analysed mix (oxygen/helium %)", "none", parse_analysis)
}

fn parse_analysis(text: Str) -> Mix? {
  if text == "none" { none } else { parse_mix(text) }
}

// Asks until `parse` accepts the answer. An empty answer stands for the default, if there is one.
fn ask_for<T: Plain>(
  edit dialog: Dialog,
  question: Str,
  default: Text?,
  parse: fn(Str) -> T fails BadEntry,
) -> T {
  hint = if default is some(value) { " [{value}]" } else { "" }
  loop {
    var answer = dialog.ask("{question}{hint}:")
    if answer.is_empty() and default is some(value) { answer = value }
    return parse(answer) catch problem {
      say_line(problem.message)
      continue
    }
  }
}
