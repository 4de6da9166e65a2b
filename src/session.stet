// One sitting at the console.
import screen_io { Interrupted }
import ./command { describe_commands, parse_command }
import ./dialog { Dialog, confirm, say, say_line }
import ./entry { Figure, choose_order, enter_job, with_figure }
import ./fill_log
import ./job { Job }
import ./logging { enter_fill, save_fill, say_logged }
import ./panel { Panel }
import ./plan { Plan, make_plan }
import ./readings {
  Progress, ask_unless_stale, asks_for_stale_reading, has_latest_pressure_and_mix,
  has_pressure_and_mix, has_pressure_and_mix_since_fill, has_pressure_since_bleed_down,
  has_stale_readings_answered, is_updated_from, with_fresh_readings,
}
import ./worksheet

type Session {
  job: Job,
  plan: Plan?,  // The one that was last shown, until it has been logged.
  progress: Progress,
}
  // A plan never outlives the figures that it was made for.
  claim if @plan is some(plan) { plan.job == @job }

// `plan` is the one that was just shown, so any bleed-down in it has had a yes.
fn Session.new(job: Job, plan: Plan?) -> Session {
  proved require if plan is some(shown) { shown.job == job }

  progress: Progress = if plan is some(shown) and shown.bleed() > 0 {
    :bleeding(job.pressure, shown.kept)
  } else {
    :as_entered
  }

  Session { job, plan, progress }
}

// Returns whether every write to the log succeeded.
pub fn run(log: Path, panel: Panel) -> Bool {
  // The log only ever gets the plan that was last shown, and a write that fails is never forgotten.
  claim before fill_log.append(_, fill) { last propose_plan returned shown and shown == fill.plan }

  // Apart from a terminal's prompts, no line can be lost without a failure.
  claim never uses Console except [say_line, dialog.on_terminal, screen_io.ScreenIo]

  claim never uses files except [fill_log.append]
  claim if succeeds { result == fill_log.append never failed }

  // Nothing is planned from a stale reading, and every plan starts from the last ones given.
  claim before make_plan(job) {
    has_pressure_since_bleed_down()
      and has_pressure_and_mix_since_fill()
      and has_latest_pressure_and_mix(job)
  }

  claim never uses worksheet.describe_steps except [propose_plan]

  // A stale reading isn't offered as a default either.
  claim before entry.ask_for(_, question, default) {
    if asks_for_stale_reading(question) { default is none }
  }

  var dialog = Dialog(), is_log_sound = true
  say_line("Trimix top-up console. Enter by itself takes the value in [brackets].")
  var session = start_cylinder(edit dialog, panel)
  loop {
    invariant if session.plan is not none {
      last propose_plan returned shown and shown == session.plan
    }

    invariant is_log_sound == fill_log.append never failed
    invariant if session.progress is :as_entered { has_pressure_since_bleed_down() }
    invariant session.progress is :finished or has_pressure_and_mix_since_fill()
    invariant has_latest_pressure_and_mix(session.job)

    say_line("")
    line = dialog.ask("Command (or help):") catch Interrupted(_) { break }
    if line.is_empty() { continue }
    command = parse_command(line) else {
      say_line("That isn't a command. Type help for a list.")
      continue
    }

    // Each arm gives the job to replan, or is done with its command.
    job = session.job
    changed = match command {
      :set(figure, text) => with_figure(job, figure, text) catch problem {
        say_line("{problem.message} Nothing was changed.")
        continue
      }
      :ask(figure) => ask_unless_stale(edit dialog, job, session.progress, figure)
      :action(:order) => Job { ..job, order: choose_order(job.order, job.panel) }
      :action(:plan) => job
      :action(:log) => {
        if session.log_fill(edit dialog, log) is :not_saved { is_log_sound = false }
        continue
      }
      :action(:new) => {
        session = start_cylinder(edit dialog, job.panel)
        continue
      }
      :action(:help) => {
        say(describe_commands(job))
        continue
      }
      :action(:quit) => break
    }

    session.replan(edit dialog, changed, given: command.given_figure())

    // Without this step, the search for its invariant's proof only sometimes ends in time.
    prove if session.progress is :as_entered { has_pressure_since_bleed_down() }
  }

  is_log_sound
}

fn start_cylinder(edit dialog: Dialog, panel: Panel) -> Session {
  claim if succeeds {
    has_pressure_and_mix() and has_latest_pressure_and_mix(result.job)
  }

  claim if succeeds {
    (result.progress is :bleeding(_, _)) == confirm returned true
  }

  job = enter_job(edit dialog, panel)
  Session(job, propose_plan(job))
}

// `given` is a figure that the command has just set.
fn Session.replan(edit self, edit dialog: Dialog, job: Job, given: Figure?) {
  claim if succeeds {
    has_stale_readings_answered(old @progress, given) and is_updated_from(job, @job)
  }

  claim if succeeds { (@progress is :bleeding(_, _)) == confirm returned true }

  fresh = with_fresh_readings(edit dialog, job, @progress, given)
  self = Session(fresh, propose_plan(fresh))
}

// Shows the job's plan and returns it, unless there is none or the blender declines its bleed-down.
fn propose_plan(job: Job) -> Plan? {
  // The blender is asked about the plan's own bleed-down, just after it has been described.
  claim before confirm(question) {
    last make_plan returned plan
      and plan.bleed() > 0
      and question == "Bleed down to {plan.kept} bar?"
      and last say(lines) returned _
      and lines == worksheet.describe_bleed(plan)
  }

  // No step is shown until any bleed-down, however small, has had a yes.
  claim before worksheet.describe_steps(plan) { plan.bleed() == 0 or last confirm returned true }

  // The plan that's returned is the job's own, and its steps were the last lines to be said.
  claim if succeeds and result is some(plan) {
    plan == make_plan(job)
      and last say(lines) returned _
      and lines == worksheet.describe_steps(plan)
  }

  // It's only returned, and so can only be logged, once every line has been written out.
  claim if succeeds { say_line never failed }

  // Only a no withholds a plan that there is.
  claim if succeeds {
    (result is none) == (make_plan failed _ or confirm returned false)
  }

  // It has a bleed-down exactly when the blender said yes to one.
  claim if succeeds {
    (result is some(plan) and plan.bleed() > 0) == confirm returned true
  }

  // Plan or no plan, a warning comes first exactly when the cylinder is overfilled.
  spec warning =
    "WARNING: the cylinder is above its working pressure of {job.working_pressure} bar."
  claim before make_plan(_) {
    (last say_line(line) returned _ and line == warning) == (job.pressure > job.working_pressure)
  }

  say_line("")
  say(worksheet.describe_job(job))
  say_line("")
  if job.pressure > job.working_pressure {
    say_line("WARNING: the cylinder is above its working pressure of {job.working_pressure} bar.")
  }

  plan = make_plan(job) catch reason {
    say(worksheet.describe_no_plan(job, reason))
    return none
  }

  if plan.bleed() > 0 {
    say(worksheet.describe_bleed(plan))
    if not confirm("Bleed down to {plan.kept} bar?") {
      say_line("No plan: the bleed-down was declined.")
      return none
    }
  }

  say(worksheet.describe_steps(plan))
  plan
}

type LogOutcome = no_plan | logged | not_saved

fn Session.log_fill(edit self, edit dialog: Dialog, log: Path) -> LogOutcome {
  // The plan is kept for another try unless it's in the log, and then it can't be logged again.
  claim fill_log.append.calls.size <= 1
  claim before fill_log.append(_, fill) { old @plan == fill.plan }
  claim if fill_log.append returned _ { @plan is none } else { @plan == old @plan }

  // An analysis that's off target is warned of before it's logged.
  claim before fill_log.append(_, fill) {
    if fill.is_off_target() {
      any say_line(line) returned _ { line.starts_with("WARNING: the analysed mix") }
    }
  }

  // The blender is only told that it's logged once it is.
  claim before say_line(line) {
    if line == "The fill is logged." { fill_log.append returned _ }
  }

  plan = @plan else {
    say_line("There's no plan to log. Type plan to plan again, or new for another cylinder.")
    return :no_plan
  }

  fill = enter_fill(edit dialog, plan)
  @progress = :finished
  if not save_fill(log, fill) { return :not_saved }

  @plan = none
  say_logged()
  :logged
}
