// What the blender can type once a job has been entered.
import unicode
import ./entry { Figure }
import ./job { Job }

pub table Action | purpose: Str {
  order          | "Choose the fill order"
  plan           | "Plan again with the same figures"
  log            | "Log this plan as a finished fill"
  new            | "Start on another cylinder"
  help           | "Show this list"
  quit           | "Leave the console"
}

pub type Command = set(figure: Figure, value: Text) | ask(Figure) | action(Action)

// The figure that the command itself has a value for.
pub fn Command.given_figure(self) -> Figure? {
  if self is :set(figure, _) { figure } else { none }
}

pub fn parse_command(line: Str) -> Command? {
  (word, value) = line.trim().cut(' ')
  name = word.lower_ascii()
  if value is some(text) { return :set(try Figure.from_name(name), text) }
  if Figure.from_name(name) is some(figure) { return :ask(figure) }
  :action(try Action.from_name(name))
}

pub fn describe_commands(job: Job) -> List<Text> {
  var rows = List<List<Text>>()
  for figure in Figure.all {
    rows.push(["  {figure} {figure.value_in(job)}", figure.question])
  }

  for action in Action.all { rows.push(["  {action}", action.purpose]) }

  var lines: List<Text> = ["To change a figure and replan, type its name and a new value."]
  for line in unicode.format_table(rows, []).lines() { lines.push(line) }
  lines
}

expect parse_command(" Fill 200 ") == :set(:fill, "200")
expect parse_command("mix") == :ask(:mix)
expect parse_command("quit") == :action(:quit)
expect parse_command("quit now") is none
