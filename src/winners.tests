import ./samples { lace, late_loop, late_runaway, solid }
import ./search

fn chosen(ranked: [Str], count: Int, points: Size, favorites: [Str] = []) -> List<Text> {
  first = named(favorites.map(samples.name), points)
  choose(ranked.map(samples.name), count, points, first).map(winner => winner.name.letters())
}

test "the best are chosen in order, and none twice" {
  expect chosen([lace, solid], 1, 9000) == [lace]
  expect chosen([lace, lace, solid], 2, 9000) == [lace, solid]
  expect chosen([solid, lace, solid], 5, 9000) == [solid, lace]
  expect chosen([], 5, 9000) == []
}

test "a map that flies apart or loops after its trial gives way to the next" {
  expect chosen([late_runaway, late_loop, solid], 2, 5000) == [late_runaway, late_loop]
  expect chosen([late_runaway, late_loop, solid], 2, 100_000) == [solid]
}

test "each winner has its own map's route, even after a whole round of maps has failed" {
  ranked = List.filled(2 * routes.width + 1, late_runaway) + [lace, late_runaway, solid]
  won = choose(ranked.map(samples.name), 2, 20_000, [])
  expect won.map(winner => winner.name.letters()) == [lace, solid]
  expect won.all(winner => winner.route.map == winner.name.map() and winner.route.points == 20_000)
}

test "favorites come first in their own order, and don't win again" {
  expect chosen([lace], 2, 9000, favorites: [solid]) == [solid, lace]
  expect chosen([lace], 1, 9000, favorites: [solid]) == [solid]
  expect chosen([lace, solid], 2, 9000, favorites: [lace]) == [lace, solid]
  expect chosen([lace, solid], 5, 9000, favorites: [solid, lace]) == [solid, lace]
  expect chosen([], 5, 9000, favorites: [solid]) == [solid]
}

test "favorites are the very winners that a search makes of them" (seed: u64) {
  ranked = looks.rank(search.run(seed, 3000, check: false).chaotic)
  won = choose(ranked, 20, 9000, [])

  // So many favorites take up whole rounds of the search's rehearsals.
  names = won.first_items(18).map(winner => winner.name)
  expect choose(ranked, 20, 9000, named(names, 9000)) == won
  expect named(names.reversed(), 9000) == won.first_items(18).reversed()
}

fn refusal_of(names: [Str], points: Size) -> Refusal? {
  _ = named(names.map(samples.name), points) catch refusal { return refusal }
  none
}

test "a map that can't be used is refused by its name, wherever it stands" {
  (letters, flaw) = each(
    ("YYYYYYYYYYYY", Flaw.not_chaotic),
    ("MMMMMMMMMMMM", Flaw.not_chaotic),
    ("WMAMMMMMMMMM", Flaw.not_chaotic),
    (late_runaway, Flaw.unfit),
    (late_loop, Flaw.unfit),
    (lace, Flaw.repeated),
  )
  var names: List<Str> = [lace, solid]
  names.insert(each(0..3), letters)
  expect refusal_of(names, 100_000) == Refusal { name: samples.name(letters), flaw }
}

test "any map at all is either refused or made a winner" (name: MapName) {
  won = named([name], 9000) catch refusal {
    expect refusal.name == name
    return
  }

  expect won.map(winner => winner.name) == [name]
}
