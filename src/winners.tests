import ./samples { lace, late_loop, late_runaway, solid }

fn chosen(ranked: [Str], count: Int, points: Size) -> List<Text> {
  choose(ranked.map(samples.code), count, points).map(winner => winner.code.letters())
}

test "the best are chosen in order, and none twice" {
  expect chosen([lace, solid], 1, 9000) == [lace]
  expect chosen([lace, lace, solid], 2, 9000) == [lace, solid]
  expect chosen([solid, lace, solid], 5, 9000) == [solid, lace]
  expect chosen([], 5, 9000) == []
}

test "a map that flies apart or loops after its trial gives way to the next" {
  expect chosen([late_runaway, late_loop, solid], 2, 5000) == [late_runaway, late_loop]
  expect chosen([late_runaway, late_loop, solid], 2, 100_000) == [solid]
}

test "each winner has its own map's route, even after a whole round of maps has failed" {
  ranked = List.filled(2 * routes.width + 1, late_runaway) + [lace, late_runaway, solid]
  won = choose(ranked.map(samples.code), 2, 20_000)
  expect won.map(winner => winner.code.letters()) == [lace, solid]
  expect won.all(winner => winner.route.map == winner.code.map() and winner.route.points == 20_000)
}
