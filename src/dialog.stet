// Asks the blender questions. A terminal gets a line editor and menus, and anything else gets whole
// lines. A question fails with Interrupted if the input ends or Ctrl-C is pressed.
import io
import screen_io { Interrupted, ScreenIo }
import system
import terminal { NoTerminal }
import extra/prompt

pub type Dialog { history: List<Text> }

pub type Pick = picked(index: Size) | escaped | no_terminal

pub data OutputLost { reason: system.FsError }

pub fn Dialog.new() -> Dialog { Dialog { history: [] } }

// Unlike Console.print, this fails if the line doesn't get out, as on a full disk or a closed pipe.
pub fn say_line(line: Str) {
  claim succeeds == io.write_stdout returned _

  io.write_stdout("{line}\n") catch error { fail OutputLost { reason: error.reason } }
}

pub fn say(lines: [Text]) {
  // It only succeeds once the system has taken every line.
  claim if succeeds { io.printed() == lines.flat_map(line => "{line}\n".bytes) }
  claim if succeeds {
    io.write_stdout.calls.size == lines.size and io.write_stdout never failed
  }

  for line in lines { say_line(line) }
}

// Returns the answer, without the space around it.
pub fn Dialog.ask(edit self, question: Str) -> Text {
  var input = prompt.Input.new("{question} ", @history)
  typed =
    on_terminal(screen => with ScreenIo = screen { input.read() }) else return ask_plainly(question)
  :text(line) = typed else fail Interrupted {}
  if not line.is_blank() { @history.push(line) }
  line.trim()
}

// Shows a menu, whose first choice is the default.
pub fn pick(question: Str, choices: [Text]) -> Pick {
  var menu = prompt.Menu.new(question, choices)
  on_terminal(screen => with ScreenIo = screen {
    if menu.select() is some(index) { Pick.picked(index) } else { Pick.escaped }
  }) else :no_terminal
}

// There's no default, so that a stray Enter doesn't decide.
pub fn confirm(question: Str) -> Bool {
  on_terminal(screen => with ScreenIo = screen { prompt.confirm(question, none) })
    else confirm_plainly(question)
}

// Returns none, without asking, if the answers don't come from a terminal that can show a prompt.
fn on_terminal<T: Owned>(ask: fn(terminal.PromptIo) -> T fails Interrupted) -> T? {
  // Otherwise a prompt would turn to the terminal when piped input ran out.
  if not Terminal.is_terminal(:input) { return none }

  some(terminal.prompt(ask)) catch NoTerminal(_) { none }
}

fn ask_plainly(question: Str) -> Text {
  say_line(question)
  line = io.read_stdin_line(system.no_limit) else fail Interrupted {}
  line.utf8_lossy().trim()
}

// Returns the index of a choice. It's `current` if the blender doesn't give another.
pub fn choose_by_number(question: Str, choices: [Text], current: Size) -> Size {
  for index, choice in choices { say_line("  {index + 1}) {choice}") }
  loop {
    answer = ask_plainly("{question} [{current + 1}]:")
    if answer.is_empty() { return current }
    if answer.to_int() is some(number) and 1 <= number <= choices.size { return number - 1 }
    say_line("Enter a number from 1 to {choices.size}.")
  }
}

fn confirm_plainly(question: Str) -> Bool {
  loop {
    match ask_plainly("{question} [y/n]").lower_ascii() {
      "y" | "yes" => return true
      "n" | "no" => return false
      else => say_line("Enter y or n.")
    }
  }
}
