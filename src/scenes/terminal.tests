// The console on a terminal, where it has line editing and menus.
import extra/tui
import server/scenarios { HostProcess, becomes_true, start_command }
import ../blender { gas_names, order_name }
import ../job { Job, Order }
import ../main { with_tool }
import ../samples { small_job, with_nitrox }
import ./answers { Answers, needs_bleed, no_bleed, options_for }

fn screen(console: HostProcess) -> Text {
  var pane = tui.Pane.new(80, 60, 0)
  _ = pane.push(console.terminal_output().bytes)
  pane.frame(0).text()
}

// Types the keys, and waits for the screen to show the text.
fn press(console: HostProcess, keys: Str, expected: Str) {
  console.type_text(keys)
  expect becomes_true(1s, () => screen(console).contains(expected))
}

test "a terminal has line editing, a menu and a confirmation" with scenarios {
  with_tool(() => {
    console = start_command("", has_terminal: true)
    press(console, Answers { ..needs_bleed, pressure: "159\u{7f}0" }.keys(), "first gas")
    press(console, "\u{1b}[B\r", "second gas")
    press(console, "\r", "Bleed down to 101.4 bar?")
    press(console, "y\r", "2. Add oxygen to ")
    expect screen(console).contains("Order:    oxygen, helium, air")

    // Esc leaves the order as it was.
    press(console, "order\r", "> oxygen")
    press(console, "\u{1b}[B\u{1b}", "You agreed to bleed down from 150.0 to 101.4 bar")
    press(console, "\r", "Enter a pressure from 0 to 1000 bar")
    press(console, "120\r", "from 120.0 to 101.4 bar")
    expect becomes_true(1s, () => screen(console).count("Order:    oxygen, helium, air") == 2)
    press(console, "n\r", "declined")
    console.type_text("\u{4}")
    expect console.wait_for_exit(1s) == 0
  })
}

test "typing oxygen helium air in the menu doesn't plan helium first" with scenarios {
  with_tool(() => {
    console = start_command("", has_terminal: true)
    press(console, no_bleed.keys(), "Fill order")
    console.type_text("oxygen helium air\r")
    expect not becomes_true(1s, () => screen(console).contains("1. Add helium"))
  })
}

test "gases that are typed in the menu give that fill order, or none" with scenarios {
  set_time_limit(120s)
  job = with_nitrox(Job { ..small_job, order: each(Order.all) }, each(21, 32))
  gases = gas_names(job)[..each(2, 3)]
  between = each(" ", ", ", ",", "\r")
  with_tool(() => {
    console = start_command(options_for(job), has_terminal: true)
    press(console, no_bleed.keys(), "Fill order")
    console.type_text("{gases.join(between)}\r")
    if becomes_true(1s, () => screen(console).contains("Order: ")) {
      expect screen(console).contains("Order:    {order_name(job)}")
    } else {
      expect between != "\r"
    }
  })
}

test "Enter at both menus keeps the fill order, and so does Esc at the second" with scenarios {
  job = Job { ..small_job, order: each(Order.all) }
  gases = gas_names(job)
  (first_key, second_key) = each(("\r", "\r"), ("\u{1b}[B\r", "\u{1b}"))
  with_tool(() => {
    console = start_command("", has_terminal: true)
    press(console, "{no_bleed.keys()}{gases[0]}\r{gases[1]}\r", "Command")
    press(console, "order\r", "> {gases[0]}")
    console.type_text(first_key)
    expect becomes_true(1s, () => screen(console).count("second gas") == 2)
    console.type_text(second_key)
    expect becomes_true(1s, () => screen(console).count("Order:    {order_name(job)}") == 2)
  })
}

test "a stray Enter on a terminal doesn't agree to a bleed-down" with scenarios {
  with_tool(() => {
    console = start_command("", has_terminal: true)
    press(console, needs_bleed.keys(), "first gas")
    press(console, "\r", "second gas")
    press(console, "\r", "Bleed down to 101.4 bar?")
    console.type_text("\r")
    expect not becomes_true(1s, () => screen(console).contains("Command"))
    press(console, "n\r", "declined")
  })
}

test "Ctrl-C at a question stops the console" with scenarios {
  with_tool(() => {
    console = start_command("", has_terminal: true)
    press(console, "80\r", "Measured mix")
    console.type_text("\u{3}")
    expect console.wait_for_exit(1s) == 1
  })
}

test "a dumb terminal gets whole lines" with scenarios {
  with_tool(() => {
    console = start_command("TERM=dumb", has_terminal: true)
    console.type_text("{no_bleed}quit\n")
    expect console.wait_for_exit(1s) == 0
    expect console.terminal_output().contains("  2) oxygen, helium, air")
  })
}
