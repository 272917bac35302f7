import cli
import io
import ./search

// Finds a fresh strange attractor for each sheet of wrapping paper.
data Options {
  seed: u64?,                   // the same seed gives the same sheets (default: a random one)
  candidates: Count = 100_000,  // how many random maps to screen
  check: Bool,                  // also screen one map at a time, and stop if a verdict differs
}

type Count = Int where it >= 1

Options is cli.Cli { seed as "-s --seed" }

fn main() -> u8 {
  options = cli.read<Options>("giftwrap") catch e { return cli.report(e) }
  seed = options.seed else u64(Random.below(1_000_000_000))
  Console.print("seed {seed}")

  findings = search.run(seed, options.candidates, options.check) catch e {
    return io.report(3, "giftwrap: a bug: the two screens disagree about {e.code.letters()}")
  }

  Console.print("screened {options.candidates}: {findings.summary()}")
  0
}
