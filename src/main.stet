import cli
import io
import screen_io { Interrupted }
import system
import ./dialog { OutputLost }
import ./gas { SkipPressure, Supply, TopupShare }
import ./panel { Panel, oxygen_in_air }
import ./session

// Plans the helium, oxygen and air or nitrox that top up a diving cylinder.
data Options {
  log: cli.File?,                     // add finished fills to this file, in place of fills.csv
  topup: TopupShare = oxygen_in_air,  // the oxygen in the top-up gas
  helium: Supply = :unlimited,        // the pressure that the helium can fill to, or any
  oxygen: Supply = :unlimited,        // the same for the oxygen
  bank: Supply = :unlimited,          // the same for the top-up gas
  skip: SkipPressure = 0,             // skip additions of helium or oxygen below this
}

Options is cli.Cli {
  log as "--log FILE",
  topup as "--topup PERCENT",
  helium as "--helium BAR",
  oxygen as "--oxygen BAR",
  bank as "--bank BAR",
  skip as "--skip BAR"
}

fn main() -> u8 {
  options = cli.read<Options>("trimix") catch e { return cli.report(e) }
  log: Path = if options.log is some(file) { file.path() } else { "fills.csv" }
  panel = Panel {
    topup: options.topup,
    helium: options.helium,
    oxygen: options.oxygen,
    bank: options.bank,
    skip: options.skip,
  }

  is_log_sound = session.run(log, panel) catch e {
    return match e {
      Interrupted(_) => io.report(1, "trimix: stopped before the question was answered")
      OutputLost(lost) => io.report(
        1,
        "trimix: standard output couldn't be written, so nothing more is planned or logged: {lost.reason}",
      )
      io.Error(reason) => io.report(1, "trimix: {reason}")
      system.FsError(reason) => io.report(1, "trimix: the terminal failed: {reason}")
    }
  }

  if is_log_sound { 0 } else { 1 }
}
