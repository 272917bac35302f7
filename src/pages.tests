import random
import ./papers { Paper }
import ./presents { Present }
import ./samples
import ./winners { Winner }

fn sheet_for(sides: Str, paper: Paper) -> Sheet {
  sheets.design(1, [samples.winner()], paper, [samples.present(sides)])[0]
}

test "each present has a line before its first page's, and its pages go row by row" {
  reports =
    of([sheet_for("120x330x200", :a3), sheet_for("35x49x49", :a4)]).map(page => page.report())
  expect reports.join("\n") == """
    box 330x200x120: cut 670 x 480 mm, pages 2 across by 2 down, repeat 4 in
    wrap-1-place1-TWHMLFEVQYCM-a3-330x200x120-r1c1.png: map TWHMLFEVQYCM, exponent 0.063, sherbet
    wrap-1-place1-TWHMLFEVQYCM-a3-330x200x120-r1c2.png: map TWHMLFEVQYCM, exponent 0.063, sherbet
    wrap-1-place1-TWHMLFEVQYCM-a3-330x200x120-r2c1.png: map TWHMLFEVQYCM, exponent 0.063, sherbet
    wrap-1-place1-TWHMLFEVQYCM-a3-330x200x120-r2c2.png: map TWHMLFEVQYCM, exponent 0.063, sherbet
    box 49x49x35: cut 198 x 114 mm, pages 1 across by 1 down, repeat 1 in
    wrap-1-place1-TWHMLFEVQYCM-a4-49x49x35-r1c1.png: map TWHMLFEVQYCM, exponent 0.063, sherbet
    """
}

test "a plain sheet is one page, with no present in its name or its report" {
  expect of(sheets.design(1, [samples.winner()], :a4, [])).map(page => page.report())
    == ["wrap-1-place1-TWHMLFEVQYCM-a4.png: map TWHMLFEVQYCM, exponent 0.063, sherbet"]
}

test "places count from 1 with no leading zeros, and a present's pages share one" {
  chosen = List.filled(11, samples.winner())
  names = of(sheets.design(7, chosen, :letter, [])).map(page => page.file_name())
  expect names[0] == "wrap-7-place1-TWHMLFEVQYCM-letter.png"
  expect names[10] == "wrap-7-place11-TWHMLFEVQYCM-letter.png"

  presents = ["198x129x20", "9x9x9"].map(samples.present)
  expect of(sheets.design(1, chosen[..2], :a4, presents)).map(page => page.file_name()) == [
    "wrap-1-place1-TWHMLFEVQYCM-a4-198x129x20-r1c1.png",
    "wrap-1-place1-TWHMLFEVQYCM-a4-198x129x20-r1c2.png",
    "wrap-1-place2-TWHMLFEVQYCM-a4-9x9x9-r1c1.png",
  ]
}

test "each page begins 180 dots before its neighbor ends, on one repeating pattern" {
  (paper, side) = (each(Paper.all), 37)
  sheet = Sheet { ..sheet_for("600x400x200", paper), repeat: side }
  var film = sheets.blank_film(side), whole = List.filled(3 * side * side, u8(0))
  tile = sheet.tile(edit film)
  for y in 0..side { tile.draw(y, edit whole.chunk(y, 3 * side)) }

  var rgb = List.filled(3 * side, u8(0))
  for page in of([sheet]) {
    (left, top) = (page.column * (paper.width - 180), page.row * (paper.height - 180))
    for y in 0..side {
      page.draw(tile, y, edit rgb)
      row = whole.chunk((top + y) % side, 3 * side)
      expect rgb == List.filled_by(3 * side, i => row[(3 * left + i) % (3 * side)])
    }
  }
}

// There are few of each choice, so that runs often have some in common. The first two presents
// would be confused if their sides ran together in a name.
fn draw_run(pool: [Winner], edit rng: random.Rng) -> List<Page> {
  choices = ["330x111x1", "330x11x11", "330x200x120"].map(samples.present)
  chosen = rng.sample(pool, 1 + rng.below(pool.size))
  presents: List<Present> = if rng.chance(0.5) { rng.sample(choices, chosen.size) } else { [] }
  (seed, paper) = ([u64(1), 11][rng.below(2)], [Paper.a4, :a3][rng.below(2)])
  of(sheets.design(seed, chosen, paper, presents))
}

test "pages of the same name are the same, whichever runs they came from" (draw: u64) {
  pool = winners.named([samples.lace, "INSLBPKXPQTN", "PGTKKKYKCBPK"].map(samples.name), 9000)
  var rng = random.new(draw), folder = Map<Text, Page>()
  for _ in 0..60 {
    for page in draw_run(pool, edit rng) {
      expect folder.get_or_insert(page.file_name(), page) == page
    }
  }
}
