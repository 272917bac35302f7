import random
import ./quadratic { MapName, Quadratic }
import ./samples

fn pack(maps: [Quadratic]) -> Candidates {
  var rows = List.filled(maps.size.ceil_div(width), Maps<width>.blank())
  for i, map in maps { rows[i / width].set(i % width, map) }
  Candidates { rows, count: maps.size }
}

// Maps that leave the pool at very different stages, or overflow and stay in their lanes.
table Kind      | map: Quadratic {
  chaotic       | samples.henon(1.4)
  point         | samples.logistic(2.9)
  cycle         | samples.henon(1.3)
  late_cycle    | samples.logistic(3.44)
  orderly       | samples.rotation(1.0)
  runaway       | samples.henon(2.0)
  late_runaway  | samples.rotation(1.0025)
  brief_runaway | samples.flip(1001.0)
  infinite      | samples.henon(F64.infinity())
  not_a_number  | samples.logistic(F64.nan())
}

test "random maps get the plain verdicts, down to each exponent's last bit" {
  var rng = random.new(3)
  maps = List.filled_by(3001, _ => samples.random_name(edit rng).map())
  screened = side_by_side(pack(maps))
  expect screened == one_at_a_time(pack(maps))
  verdicts = screened.verdicts
  expect [Verdict.flew_apart, :point, :cycle, :orderly].all(verdict => verdicts.has(verdict))
  expect verdicts.count(verdict => verdict is :chaotic(_)) > width
}

test "any mix of maps gets the plain verdicts" (runs: [(Kind, u8)]) {
  maps = runs.first_items(8).flat_map(((kind, count)) => List.filled(count % 20, kind.map))
  expect side_by_side(pack(maps)) == one_at_a_time(pack(maps))
}

test "a map in any lane is undisturbed by a block full of runaways" {
  runaway = each(Kind.runaway, :late_runaway, :infinite, :not_a_number)
  lane = each(0..width + 1)
  var maps = List.filled(width + 1, runaway.map)
  var expected = List.filled(width + 1, Verdict.flew_apart)
  maps[lane] = Kind.chaotic.map
  expected[lane] = trial.judge(Kind.chaotic.map)
  expect side_by_side(pack(maps)).verdicts == expected
}

test "a brief runaway is caught on either axis" {
  for far in [-1001.0, 1001.0] {
    upright = Quadratic { a: [0.0, 0.0, 0.0, 0.0, 0.0, 0.0, far, 0.0, 0.0, 0.0, -1.0, 0.0] }
    expect side_by_side(pack([samples.flip(far), upright])).verdicts == [:flew_apart, :flew_apart]
  }
}

expect side_by_side(pack([])).verdicts == []
