// One sitting at the console.
import ./dialog { Dialog, say }
import ./entry { enter_job }
import ./job { Job }
import ./plan { Plan, make_plan }
import ./worksheet

pub fn run(edit dialog: Dialog) {
  Console.print("Trimix top-up console. Enter by itself takes the value in [brackets].")
  job = enter_job(edit dialog)
  _ = propose_plan(edit dialog, job)
}

// Shows the job's plan and returns it, unless there is none or the blender declines its bleed-down.
fn propose_plan(edit dialog: Dialog, job: Job) -> Plan? {
  Console.print("")
  say(worksheet.describe_job(job))
  Console.print("")
  plan = make_plan(job) catch reason {
    say(worksheet.describe_no_plan(job, reason))
    return none
  }

  if plan.bleed() > 0 {
    say(worksheet.describe_bleed(plan))
    if not dialog.confirm("Bleed down to {plan.kept} bar?") {
      Console.print("No plan: the bleed-down was declined.")
      return none
    }
  }

  say(worksheet.describe_steps(plan))
  plan
}
