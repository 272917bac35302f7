import ./samples

fn find(letters: Str) -> Find {
  code = samples.code(letters)
  :chaotic(exponent) = trial.judge(code.map()) else panic("the samples are chaotic")
  Find { code, exponent, end: trial.end_of(code.map()) }
}

test "lace ranks above a solid shape, wherever they stand in a group" {
  (lace, solid) = (find(samples.lace), find(samples.solid))
  var finds = List.filled(width + 2, solid)
  finds[each(0, width - 1, width, width + 1)] = lace
  expect rank(finds) == [lace.code] + List.filled(width + 1, solid.code)
}

test "a sketch is the plain orbit, from where the trial ended" {
  map = samples.code(samples.lace).map()
  var maps = Maps<width>.blank(), p = trial.start
  maps.set(3, map)
  orbit = List.filled_by(4096 + sketch_steps, _ => {
    p = map.next(p)
    p
  })

  expect sketch(maps)[3 * sketch_steps..4 * sketch_steps] == orbit[4096..]
}

test "a few specks aren't fit to print" {
  expect detail_of(List.filled_by(8192, i => Point { x: F64(i % 5), y: F64(i % 7) })) is none
}

test "a chaotic map that draws a mere wire isn't fit to print" {
  expect rank([find("RREIUNNIYPOF")]) == []
}

expect rank([]) == []
