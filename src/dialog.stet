// Asks the blender questions, a whole line at a time.
import io
import system

// The input ended before there was an answer.
pub data Unanswered {}

pub type Dialog {}

pub fn Dialog.new() -> Dialog { Dialog {} }

pub fn say(lines: [Text]) {
  for line in lines { Console.print(line) }
}

// Returns the answer, without the space around it.
pub fn Dialog.ask(edit self, question: Str) -> Text { ask_plainly(question) }

// Returns the index of a choice. It's `current` if the blender doesn't pick another.
pub fn Dialog.choose(edit self, question: Str, choices: [Text], current: Size) -> Size {
  require current < choices.size

  for index, choice in choices { Console.print("  {index + 1}) {choice}") }
  loop {
    answer = ask_plainly("{question} [{current + 1}]:")
    if answer.is_empty() { return current }
    if answer.to_int() is some(number) and 1 <= number <= choices.size { return number - 1 }
    Console.print("Enter a number from 1 to {choices.size}.")
  }
}

// There's no default, so that a stray Enter doesn't decide.
pub fn Dialog.confirm(edit self, question: Str) -> Bool {
  loop {
    match ask_plainly("{question} [y/n]").lower_ascii() {
      "y" | "yes" => return true
      "n" | "no" => return false
      else => Console.print("Enter y or n.")
    }
  }
}

fn ask_plainly(question: Str) -> Text {
  Console.print(question)
  line = io.read_stdin_line(system.no_limit) else fail Unanswered {}
  line.utf8_lossy().trim()
}
