// Searches a seed's candidates, chooses the winners, and saves a sheet for each.
import cores
import io
import parallel
import ./command_line { Options }
import ./exposure { Film }
import ./looks
import ./press
import ./quadratic { MapName }
import ./search
import ./sheets
import ./winners { Winner }

const points_per_sheet = 4_000_000

pub data TooFewWinners { found: Int }

pub fn make_sheets(options: Options) {
  proved require options.favorites.size <= options.sheet_count()

  // A name that's refused leaves no folder, report or file.
  claim before io.make_folders(_, _) { winners.named returned _ }
  claim before Console.print(_) { winners.named returned _ }

  // The favorites go to the press first, in the order given, and no map goes twice.
  claim before press.print(sheets, _, _, _) {
    options.favorites.size <= sheets.size <= options.sheet_count()
      and every i, name in options.favorites { sheets[i].winner.name == name }
  }

  claim before press.print(sheets, _, _, _) {
    every i in 0..sheets.size {
      every j in 0..i { sheets[i].winner.name != sheets[j].winner.name }
    }
  }

  // Every run's sheets are of the kind that `pages.name_decides_page` is about.
  claim before press.print(sheets, _, _, _) {
    every sheet in sheets {
      sheet.is_as_designed() and sheet.winner.route.points == points_per_sheet
    }
  }

  favorites = winners.named(options.favorites, points_per_sheet)
  folder: Path = options.out?.path() else "."
  io.make_folders(folder)
  seed = options.seed else u64(Random.below(1_000_000_000))
  Console.print("seed {seed}")

  ranked = search_and_rank(seed, options)
  (chosen, films) = choose_and_ready_films(ranked, favorites, options.sheet_count())
  all_sheets = sheets.design(seed, chosen, options.paper, options.presents)
  press.print(all_sheets, folder, cores.count(), films)
  if chosen.size < options.sheet_count() { fail TooFewWinners { found: chosen.size } }
}

// A long search's findings are large, and are freed when this returns.
fn search_and_rank(seed: u64, options: Options) -> List<MapName> {
  findings = search.run(seed, options.candidates, options.check)
  Console.print("screened {options.candidates}: {findings.summary()}")
  looks.rank(findings.chaotic)
}

// Choosing the winners leaves most cores idle, so those get the films ready. Each core plots one
// sheet at a time, and any sheet's plot fits on a plain sheet's film.
//
// It's inline so that the proof of `make_sheets` can use the claims of `winners.choose`.
inline fn choose_and_ready_films(
  ranked: [MapName],
  favorites: [Winner],
  sheet_count: Int,
) -> (List<Winner>, List<Film>) {
  most_winners = min(sheet_count, favorites.size + ranked.size)
  film_count = min(most_winners, cores.count())
  parallel.both_complete(
    () => winners.choose(ranked, sheet_count, points_per_sheet, favorites),
    () => parallel.filled_by(film_count, _ => sheets.blank_film(sheets.plain_repeat)),
  )
}
