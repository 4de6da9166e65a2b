// One sitting at the console.
import screen_io { Interrupted }
import ./command { describe_commands, parse_command }
import ./dialog { Dialog, confirm, say }
import ./entry { choose_order, enter_job, reenter_figure, with_figure }
import ./job { Job }
import ./plan { Plan, make_plan }
import ./worksheet

type Session { job: Job, plan: Plan? }
  // A plan never outlives the figures that it was made for.
  claim if @plan is some(plan) { plan.job == @job }

pub fn run() {
  var dialog = Dialog()
  Console.print("Trimix top-up console. Enter by itself takes the value in [brackets].")
  var session = planned(enter_job(edit dialog))
  loop {
    Console.print("")
    line = dialog.ask("Command (or help):") catch Interrupted(_) { return }
    if line.is_empty() { continue }
    command = parse_command(line) else {
      Console.print("That isn't a command. Type help for a list.")
      continue
    }

    job = session.job
    match command {
      :set(figure, text) => {
        changed = with_figure(job, figure, text) catch problem {
          Console.print("{problem.message} Nothing was changed.")
          continue
        }

        session = planned(changed)
      }
      :ask(figure) => session = planned(reenter_figure(edit dialog, job, figure))
      :action(:order) => session = planned(Job { ..job, order: choose_order(job.order) })
      :action(:plan) => session = planned(job)
      :action(:new) => session = planned(enter_job(edit dialog))
      :action(:help) => say(describe_commands(job))
      :action(:quit) => return
    }
  }
}

fn planned(job: Job) -> Session { Session { job, plan: propose_plan(job) } }

// Shows the job's plan and returns it, unless there is none or the blender declines its bleed-down.
fn propose_plan(job: Job) -> Plan? {
  Console.print("")
  say(worksheet.describe_job(job))
  Console.print("")
  plan = make_plan(job) catch reason {
    say(worksheet.describe_no_plan(job, reason))
    return none
  }

  if plan.bleed() > 0 {
    say(worksheet.describe_bleed(plan))
    if not confirm("Bleed down to {plan.kept} bar?") {
      Console.print("No plan: the bleed-down was declined.")
      return none
    }
  }

  say(worksheet.describe_steps(plan))
  plan
}
