// Reads the command line, makes the sheets, and turns each way of failing into an exit code.
import cli
import io
import unix
import ./command_line
import ./press
import ./run
import ./search
import ./winners

// A shell expects a command to end by the signal that stopped it.
fn end_by(signal: unix.SignalKind) -> u8 {
  Signals.exit_with_signal(signal)
  signal.exit_code()
}

fn main() -> u8 {
  options = command_line.read_options() catch e { return cli.report(e) }
  run.make_sheets(options) catch e {
    return match e {
      run.TooFewWinners(few) => io.report(
        1,
        "giftwrap: only made {few.found} of {options.sheet_count()}; try more --candidates",
      )
      winners.Refusal(refusal) =>
        io.report(2, "giftwrap: --map {refusal.name} {refusal.flaw.complaint}")
      io.Error(reason) => io.report(3, "giftwrap: {reason}")
      press.ReaderLeft(_) => 141  // Any command that's stopped by a closed pipe gives this.
      press.Interrupted(by) => end_by(by.signal)
      search.Disagreement(about) =>
        io.report(4, "giftwrap: a bug: the two screens disagree about {about.name.letters()}")
    }
  }

  0
}
