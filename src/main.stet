import cli
import io
import screen_io { Interrupted }
import system
import ./session

// Plans the helium, oxygen and air that top up a diving cylinder.
data Options {}

Options is cli.Cli

fn main() -> u8 {
  _ = cli.read<Options>("trimix") catch e { return cli.report(e) }
  session.run() catch e {
    return match e {
      Interrupted(_) => io.report(1, "trimix: stopped before the question was answered")
      io.Error(reason) => io.report(1, "trimix: {reason}")
      system.FsError(reason) => io.report(1, "trimix: the terminal failed: {reason}")
    }
  }

  0
}
