import cli
import io
import ./dialog { Dialog, Unanswered }
import ./session

// Plans the helium, oxygen and air that top up a diving cylinder.
data Options {}

Options is cli.Cli

fn main() -> u8 {
  _ = cli.read<Options>("trimix") catch e { return cli.report(e) }
  var dialog = Dialog()
  session.run(edit dialog) catch e {
    return match e {
      Unanswered(_) => io.report(1, "trimix: stopped before the question was answered")
      io.Error(reason) => io.report(1, "trimix: {reason}")
    }
  }

  0
}
