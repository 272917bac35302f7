import ./samples { lace, late_loop, late_runaway, solid }

fn chosen(ranked: [Str], count: Int, points: Size) -> List<Text> {
  choose(ranked.map(samples.code), count, points).map(winner => winner.code.letters())
}

test "the best are chosen in order, and none twice" {
  expect chosen([lace, solid], 1, 9000) == [lace]
  expect chosen([lace, lace, solid], 2, 9000) == [lace, solid]
  expect chosen([solid, lace, solid], 5, 9000) == [solid, lace]
  expect chosen([], 5, 9000) == []
}

test "a map that flies apart or loops after its trial gives way to the next" {
  expect chosen([late_runaway, late_loop, solid], 2, 5000) == [late_runaway, late_loop]
  expect chosen([late_runaway, late_loop, solid], 2, 100_000) == [solid]
}
