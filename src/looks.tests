import ./samples

fn find(letters: Str) -> Find {
  name = samples.name(letters)
  :chaotic(exponent) = trial.judge(name.map()) else panic("the samples are chaotic")
  Find { name, exponent, end: trial.end_of(name.map()) }
}

test "lace ranks above a solid shape, wherever they stand in a group" {
  (lace, solid) = (find(samples.lace), find(samples.solid))
  var finds = List.filled(width + 2, solid)
  finds[each(0, width - 1, width, width + 1)] = lace
  expect rank(finds) == [lace.name] + List.filled(width + 1, solid.name)
}

// Follows the orbit from its start, one step at a time.
fn plain_detail(found: Find) -> Int? {
  map = found.name.map()
  var p = trial.start
  orbit = List.filled_by(4096 + sketch_steps, _ => {
    p = map.next(p)
    p
  })

  detail_of(try frame.around(orbit[4096..]), orbit[4096..])
}

test "a search's finds get the plain details, and are ranked by their plain scores" (seed: u64) {
  finds = search.run(seed, 700, check: false).chaotic
  plain = finds.map(plain_detail)
  expect details(finds) == plain

  var rated = List<(F64, MapName)>()
  for i, found in finds {
    rated.push((F64(plain[i] else continue) / (1.0 + 2.0 * found.exponent), found.name))
  }

  expect rank(finds) == rated.sorted_by(((score, _)) => -score).map(((_, name)) => name)
}

test "sketches that fly apart or have no breadth don't disturb the others" {
  odd = samples.name(each("YYYYYYYYYYYY", "MMMMMMMMMMMM", "WMAMMMMMMMMM"))
  var finds =
    List.filled(width + 1, Find { name: odd, exponent: 0.1, end: trial.end_of(odd.map()) })
  finds[3] = find(samples.lace)
  expect details(finds) == finds.map(plain_detail)
  expect details(finds).count(detail => detail is not none) == 1
}

test "a point is in the same cell as if it were moved and then scaled" (coordinate: F64, edge: i8) {
  near_edge = F64(edge) / 32.0
  for c in [coordinate, near_edge, near_edge.nextafter(-9.0), near_edge.nextafter(9.0)] {
    expect cell(c) == ((c + 1.0) * 32.0).to_int_clamped(0, 63)
  }
}

test "a few specks aren't fit to print" {
  specks = List.filled_by(8192, i => Point { x: F64(i % 5), y: F64(i % 7) })
  expect detail_of(frame.around(specks) else panic("they have breadth"), specks) is none
}

test "a chaotic map that draws a mere wire isn't fit to print" {
  expect rank([find("RREIUNNIYPOF")]) == []
}

expect rank([]) == []
