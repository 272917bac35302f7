// Searches a seed's candidates, chooses the winners, and saves a sheet for each.
import cli
import io
import parallel
import ./looks
import ./search
import ./sheets { Paper, Sheet }
import ./winners

const points_per_sheet = 4_000_000

// Each sheet that's being rendered holds its plot in memory.
const sheets_at_once = 6

// Finds a fresh strange attractor for each sheet of wrapping paper.
data Options {
  seed: u64?,                   // the same seed gives the same sheets (random by default)
  sheets: Count = 6,            // how many sheets to make
  paper: Paper = :a4,           // the size of each sheet
  out: cli.File?,               // the folder to save them in (this one by default)
  candidates: Count = 100_000,  // how many random maps to screen
  check: Bool,                  // also screen one map at a time, and stop if a verdict differs
}

type Count = Int where it >= 1

Options is cli.Cli {
  seed as "-s --seed", sheets as "-n --sheets", paper as "-p --paper", out as "-o --out DIR"
}

data TooFewWinners { found: Int }

fn run(options: Options) {
  folder: Path = options.out?.path() else "."
  io.make_folders(folder)
  seed = options.seed else u64(Random.below(1_000_000_000))
  Console.print("seed {seed}")

  findings = search.run(seed, options.candidates, options.check)
  Console.print("screened {options.candidates}: {findings.summary()}")

  chosen = winners.choose(looks.rank(findings.chaotic), options.sheets, points_per_sheet)
  for group in sheets.design(seed, chosen, options.paper).chunks(sheets_at_once) {
    save(group, folder)
  }

  if chosen.size < options.sheets { fail TooFewWinners { found: chosen.size } }
}

fn save(group: [Sheet], folder: Path) {
  images = parallel.map(group, sheet => {
    var film = sheets.blank_film()
    sheet.image(sheet.tile(edit film))
  })

  for i, image in images {
    name = group[i].file_name()
    io.save_with("{folder}/{name}", add => image.write(add))
    Console.print("{name}: {group[i].caption()}")
  }
}

fn main() -> u8 {
  options = cli.read<Options>("giftwrap") catch e { return cli.report(e) }
  run(options) catch e {
    return match e {
      TooFewWinners(few) =>
        io.report(1, "giftwrap: only made {few.found} of {options.sheets}; try more --candidates")
      io.Error(reason) => io.report(3, "giftwrap: {reason}")
      search.Disagreement(about) =>
        io.report(4, "giftwrap: a bug: the two screens disagree about {about.code.letters()}")
    }
  }

  0
}
