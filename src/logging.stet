// What the `log` command asks the blender, and what it tells them.
import io
import ./dialog { Dialog, say_line }
import ./entry { enter_analysis }
import ./fill_log { Fill }
import ./log_text { NotALog }
import ./plan { Plan }

// Asks about the finished fill, and warns of an analysis that's off target.
pub fn enter_fill(edit dialog: Dialog, plan: Plan) -> Fill {
  cylinder = dialog.ask("Cylinder's name or serial number:")
  fill = Fill { plan, cylinder, analysed: enter_analysis(edit dialog), finished: Clock.now() }
  if fill.is_off_target() {
    say_line("WARNING: the analysed mix isn't within {plan.job.tolerance} of {plan.job.target}.")
  }

  fill
}

// Returns whether the fill was saved. If it wasn't, standard error says why, and what to do.
pub fn save_fill(log: Path, fill: Fill) -> Bool {
  fill_log.append(log, fill) catch cause {
    match cause {
      io.Error(error) => say_not_logged(
        "{error}",
        "A failing disk may still have kept its row, so look before you log it again.",
      )
      NotALog(problem) => say_not_logged(
        "the first row of {log} {problem.describe()}",
        "Mend that row or move the file away, and then log the fill again.",
      )
    }

    return false
  }

  true
}

fn say_not_logged(reason: Str, advice: Str) {
  io.print_error("trimix: the fill wasn't logged: {reason}\n{advice}")
}

// If standard output is lost, standard error says it, or the blender might log the fill again.
pub fn say_logged() {
  say_line("The fill is logged.") catch lost {
    io.print_error("trimix: the fill is logged")
    fail lost
  }
}
