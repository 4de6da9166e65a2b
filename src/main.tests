// These tests run the real main on a simulated machine. So do those in scenes/, which has a file
// for each subject.
import server/scenarios { run_command }
import ./scenes/answers { agreed_example, needs_bleed, no_bleed }
import ./scenes/console { output_for }

pub fn with_tool(scene: fn()) { scenarios.run(main, autostart: false, scene) }

test "a whole session" with scenarios {
  expected = """
    Trimix top-up console. Enter by itself takes the value in [brackets].
    Cylinder pressure now (bar):
    Measured mix (oxygen/helium %):
    Working pressure (bar):
    Target mix (oxygen/helium %):
    Fill pressure (bar) [232.0]:
    Tolerance (percentage points) [0.5]:
    Equipment's oxygen limit (%) [40.0]:
      1) helium, oxygen, air
      2) oxygen, helium, air
      3) helium, air, oxygen
      4) oxygen, air, helium
      5) air, helium, oxygen
      6) air, oxygen, helium
    Fill order [1]:

    Cylinder: 80.0 bar of 21.0/35.0, working pressure 232.0 bar
    Target:   232.0 bar of 18.0/45.0, tolerance 0.5
    Order:    helium, oxygen, air, with an oxygen limit of 40.0%

    1. Add helium to 156.4 bar (+76.4), giving 10.7/66.8
    2. Add oxygen to 167.9 bar (+11.5), giving 16.9/62.2
    3. Add air to 232.0 bar (+64.1), giving 18.0/45.0
    Result: 232.0 bar of 18.0/45.0. Analyse it before use.

    Command (or help):

    """
  with_tool(() => { expect output_for("{no_bleed}") == expected })
}

test "input that ends at a question is a failure" with scenarios {
  input = each("", "80\n21/35\n", "{needs_bleed}", "{agreed_example}target\n18/45\n")
  with_tool(() => {
    finished = run_command("", input)
    expect finished.exit_code == 1
    expect finished.stderr == "trimix: stopped before the question was answered\n"
  })
}

test "a wrong option is refused before any question" with scenarios {
  with_tool(() => {
    finished = run_command("--lgo shop.csv", "{no_bleed}")
    expect (finished.exit_code, finished.stdout) == (2, "")
  })
}

test "a bad value for the panel is refused by its option's name" with scenarios {
  (option, value) = each(
    ("--topup", "41"),
    ("--topup", "20.9"),
    ("--topup", "32.05"),
    ("--helium", "-1"),
    ("--oxygen", "1000.1"),
    ("--bank", "full"),
    ("--skip", "11"),
    ("--skip", "-0.1"),
    ("--skip", "0.25"),
    ("--skip", "any"),
  )
  with_tool(() => {
    finished = run_command("{option} {value}", "{no_bleed}")
    expect (finished.exit_code, finished.stdout) == (2, "")
    expect finished.stderr.contains(option)
  })
}
