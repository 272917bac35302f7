// The options, and the limits on them that can be tested before any work is done.
import cli
import ./papers { Paper }
import ./presents { Present }
import ./quadratic { MapName }

const most_pages_per_present = 64

// Finds a fresh strange attractor for each sheet of wrapping paper.
//
// Give --box once for each present, with its three sides in any order, as in --box 330x200x120.
// Each gets its own map, a repeat that suits its size, and as many pages as it takes to wrap it, up
// to 64. Print them at full size, and overlap neighbors by 15 mm so that the pattern matches.
//
// Give --map once for each favorite, by its name in a report, as in --map PGTKKKYKCBPK. It works
// with any seed. Favorites take the first sheets or boxes in the order given, and the search fills
// the rest. Colors and angle still go by the seed and the place.
pub data Options {
  seed: u64?,                   // the same seed gives the same sheets (random by default)
  sheets: Count?,               // how many sheets to make (6 by default)
  presents: List<Present>,      // a present's sides, each from 1 to 2000 mm (in place of --sheets)
  favorites: List<MapName>,     // a favorite map's name, which is twelve letters from A to Y
  paper: Paper = :a4,           // the size of each sheet or page
  out: cli.File?,               // the folder to save them in (this one by default)
  candidates: Count = 100_000,  // how many random maps to screen
  check: Bool,                  // also screen one map at a time, and stop if a verdict differs
} where sheets is none or presents.is_empty(), "--box can't be used with --sheets"

pub type Count = Int where it >= 1

Options is cli.Cli {
  seed as "-s --seed",
  sheets as "-n --sheets",
  presents as "--box LxWxH",
  favorites as "--map NAME",
  paper as "-p --paper",
  out as "-o --out DIR"
}

// Each present takes one sheet's place.
pub fn Options.sheet_count(self) -> Count {
  if @presents.is_empty() { @sheets else 6 } else { @presents.size }
}

pub fn read_options() -> Options {
  claim if succeeds {
    every present in result.presents {
      result.paper.grid(present.cut()).across * result.paper.grid(present.cut()).down <= 64
    }
  }

  claim if succeeds { result.favorites.size <= result.sheet_count() }

  options = cli.read<Options>("giftwrap")
  for present in options.presents {
    if not fits(present, options.paper) {
      fail cli.invalid("giftwrap", too_large(present, options.paper))
    }
  }

  if options.favorites.size > options.sheet_count() {
    fail cli.invalid("giftwrap", too_many_favorites(options))
  }

  options
}

fn fits(present: Present, paper: Paper) -> Bool {
  paper.grid(present.cut()).pages() <= most_pages_per_present
}

fn too_large(present: Present, paper: Paper) -> LogLine {
  advice: LogLine = match Paper.all.first_where(other => fits(present, other)) {
    some(larger) => "try larger paper, such as --paper {larger.name}"
    none => "it would take larger paper than --paper offers"
  }

  needed = paper.grid(present.cut()).pages()
  "--box {present} needs {needed} pages, and the most is {most_pages_per_present}; {advice}"
}

fn too_many_favorites(options: Options) -> LogLine {
  advice: LogLine = if options.presents.is_empty() {
    "try more --sheets"
  } else {
    "give each a --box"
  }

  places = options.sheet_count()
  "--map names {options.favorites.size} maps, but there's only room for {places}; {advice}"
}
