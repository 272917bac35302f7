// Searches a seed's candidates, chooses the winners, and saves a sheet for each.
import cli
import cores
import io
import parallel
import unix
import ./looks
import ./papers { Paper }
import ./presents { Present }
import ./press
import ./quadratic { MapName }
import ./search
import ./sheets
import ./winners

const points_per_sheet = 4_000_000
const most_pages_per_present = 64

// Finds a fresh strange attractor for each sheet of wrapping paper.
//
// Give --box once for each present, with its three sides in any order, as in --box 330x200x120.
// Each gets its own map, a repeat that suits its size, and as many pages as it takes to wrap it, up
// to 64. Print them at full size, and overlap neighbors by 15 mm so that the pattern matches.
//
// Give --map once for each favorite, by its name in a report, as in --map PGTKKKYKCBPK. It works
// with any seed. Favorites take the first sheets or boxes in the order given, and the search fills
// the rest. Colors and angle still go by the seed and the place.
data Options {
  seed: u64?,                   // the same seed gives the same sheets (random by default)
  sheets: Count?,               // how many sheets to make (6 by default)
  presents: List<Present>,      // a present's sides, each from 1 to 2000 mm (in place of --sheets)
  favorites: List<MapName>,     // a favorite map's name, which is twelve letters from A to Y
  paper: Paper = :a4,           // the size of each sheet or page
  out: cli.File?,               // the folder to save them in (this one by default)
  candidates: Count = 100_000,  // how many random maps to screen
  check: Bool,                  // also screen one map at a time, and stop if a verdict differs
} where sheets is none or presents.is_empty(), "--box can't be used with --sheets"

type Count = Int where it >= 1

Options is cli.Cli {
  seed as "-s --seed",
  sheets as "-n --sheets",
  presents as "--box LxWxH",
  favorites as "--map NAME",
  paper as "-p --paper",
  out as "-o --out DIR"
}

// Each present takes one sheet's place.
fn Options.sheet_count(self) -> Count {
  if @presents.is_empty() { @sheets else 6 } else { @presents.size }
}

fn read_options() -> Options {
  claim if succeeds {
    every present in result.presents {
      result.paper.grid(present.cut()).across * result.paper.grid(present.cut()).down <= 64
    }
  }

  claim if succeeds { result.favorites.size <= result.sheet_count() }

  options = cli.read<Options>("giftwrap")
  for present in options.presents {
    if not fits(present, options.paper) {
      fail cli.invalid("giftwrap", too_large(present, options.paper))
    }
  }

  if options.favorites.size > options.sheet_count() {
    fail cli.invalid("giftwrap", too_many_favorites(options))
  }

  options
}

fn fits(present: Present, paper: Paper) -> Bool {
  paper.grid(present.cut()).pages() <= most_pages_per_present
}

fn too_large(present: Present, paper: Paper) -> LogLine {
  advice: LogLine = match Paper.all.first_where(other => fits(present, other)) {
    some(larger) => "try larger paper, such as --paper {larger.name}"
    none => "it would take larger paper than --paper offers"
  }

  needed = paper.grid(present.cut()).pages()
  "--box {present} needs {needed} pages, and the most is {most_pages_per_present}; {advice}"
}

fn too_many_favorites(options: Options) -> LogLine {
  advice: LogLine = if options.presents.is_empty() {
    "try more --sheets"
  } else {
    "give each a --box"
  }

  places = options.sheet_count()
  "--map names {options.favorites.size} maps, but there's only room for {places}; {advice}"
}

data TooFewWinners { found: Int }

fn run(options: Options) {
  proved require options.favorites.size <= options.sheet_count()

  // A name that's refused leaves no folder, report or file.
  claim before io.make_folders(_, _) { winners.named returned _ }
  claim before Console.print(_) { winners.named returned _ }

  // The favorites go to the press first, in the order given, and no map goes twice.
  claim before press.print(sheets, _, _, _) {
    options.favorites.size <= sheets.size <= options.sheet_count()
      and every i, name in options.favorites { sheets[i].winner.name == name }
  }

  claim before press.print(sheets, _, _, _) {
    every i in 0..sheets.size {
      every j in 0..i { sheets[i].winner.name != sheets[j].winner.name }
    }
  }

  // Every run's sheets are of the kind that `pages.name_decides_page` is about.
  claim before press.print(sheets, _, _, _) {
    every sheet in sheets {
      sheet.is_as_designed() and sheet.winner.route.points == points_per_sheet
    }
  }

  favorites = winners.named(options.favorites, points_per_sheet)
  folder: Path = options.out?.path() else "."
  io.make_folders(folder)
  seed = options.seed else u64(Random.below(1_000_000_000))
  Console.print("seed {seed}")

  ranked = search_and_rank(seed, options)

  // The rehearsals leave most cores idle, so those get the films ready.
  core_count = cores.count()
  film_count = min(min(options.sheet_count(), favorites.size + ranked.size), core_count)
  (chosen, films) = parallel.both_complete(
    () => winners.choose(ranked, options.sheet_count(), points_per_sheet, favorites),
    () => parallel.filled_by(film_count, _ => sheets.blank_film(sheets.plain_repeat)),
  )

  press.print(
    sheets.design(seed, chosen, options.paper, options.presents),
    folder,
    core_count,
    films,
  )
  if chosen.size < options.sheet_count() { fail TooFewWinners { found: chosen.size } }
}

// A long search's findings are large, and are freed when this returns.
fn search_and_rank(seed: u64, options: Options) -> List<MapName> {
  findings = search.run(seed, options.candidates, options.check)
  Console.print("screened {options.candidates}: {findings.summary()}")
  looks.rank(findings.chaotic)
}

// A shell expects a command to end by the signal that stopped it.
fn end_by(signal: unix.SignalKind) -> u8 {
  Signals.exit_with_signal(signal)
  signal.exit_code()
}

fn main() -> u8 {
  options = read_options() catch e { return cli.report(e) }
  run(options) catch e {
    return match e {
      TooFewWinners(few) => io.report(
        1,
        "giftwrap: only made {few.found} of {options.sheet_count()}; try more --candidates",
      )
      winners.Refusal(refusal) =>
        io.report(2, "giftwrap: --map {refusal.name} {refusal.flaw.complaint}")
      io.Error(reason) => io.report(3, "giftwrap: {reason}")
      press.ReaderLeft(_) => 141  // Any command that's stopped by a closed pipe gives this.
      press.Interrupted(by) => end_by(by.signal)
      search.Disagreement(about) =>
        io.report(4, "giftwrap: a bug: the two screens disagree about {about.name.letters()}")
    }
  }

  0
}
