// Searches a seed's candidates, chooses the winners, and saves a sheet for each.
import cli
import cores
import io
import parallel
import unix
import ./looks
import ./papers { Paper }
import ./press
import ./quadratic { Code }
import ./search
import ./sheets
import ./winners

const points_per_sheet = 4_000_000

// Finds a fresh strange attractor for each sheet of wrapping paper.
data Options {
  seed: u64?,                   // the same seed gives the same sheets (random by default)
  sheets: Count = 6,            // how many sheets to make
  paper: Paper = :a4,           // the size of each sheet
  out: cli.File?,               // the folder to save them in (this one by default)
  candidates: Count = 100_000,  // how many random maps to screen
  check: Bool,                  // also screen one map at a time, and stop if a verdict differs
}

type Count = Int where it >= 1

Options is cli.Cli {
  seed as "-s --seed", sheets as "-n --sheets", paper as "-p --paper", out as "-o --out DIR"
}

data TooFewWinners { found: Int }

fn run(options: Options) {
  folder: Path = options.out?.path() else "."
  io.make_folders(folder)
  seed = options.seed else u64(Random.below(1_000_000_000))
  Console.print("seed {seed}")

  ranked = search_and_rank(seed, options)

  // The rehearsals leave most cores idle, so those get the films ready.
  core_count = cores.count()
  film_count = min(min(options.sheets, ranked.size), core_count)
  (chosen, films) = parallel.both_complete(
    () => winners.choose(ranked, options.sheets, points_per_sheet),
    () => parallel.filled_by(film_count, _ => sheets.blank_film()),
  )

  press.print(sheets.design(seed, chosen, options.paper), folder, core_count, films)
  if chosen.size < options.sheets { fail TooFewWinners { found: chosen.size } }
}

// A long search's findings are large, and are freed when this returns.
fn search_and_rank(seed: u64, options: Options) -> List<Code> {
  findings = search.run(seed, options.candidates, options.check)
  Console.print("screened {options.candidates}: {findings.summary()}")
  looks.rank(findings.chaotic)
}

// A shell expects a command to end by the signal that stopped it.
fn end_by(signal: unix.SignalKind) -> u8 {
  Signals.exit_with_signal(signal)
  signal.exit_code()
}

fn main() -> u8 {
  options = cli.read<Options>("giftwrap") catch e { return cli.report(e) }
  run(options) catch e {
    return match e {
      TooFewWinners(few) =>
        io.report(1, "giftwrap: only made {few.found} of {options.sheets}; try more --candidates")
      io.Error(reason) => io.report(3, "giftwrap: {reason}")
      press.ReaderLeft(_) => 141  // Any command that's stopped by a closed pipe gives this.
      press.Interrupted(by) => end_by(by.signal)
      search.Disagreement(about) =>
        io.report(4, "giftwrap: a bug: the two screens disagree about {about.code.letters()}")
    }
  }

  0
}
