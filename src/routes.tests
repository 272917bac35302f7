import ./samples

// Follows one map, a step at a time.
fn plain_orbit(map: Quadratic, points: Size) -> List<Point> {
  var at = trial.end_of(map)
  List.filled_by(points, _ => {
    at = map.next(at)
    at
  })
}

test "a route is retraced exactly, wherever its stretches end" {
  points = each(0, 1, stretch_steps, stretch_steps + 1, width * stretch_steps, 10_001)
  maps = [samples.henon(1.4), samples.name(samples.lace).map()]
  for i, followed in follow(maps, points) {
    route = followed else panic("the samples stay bounded")
    for count in [0, 1, 700, 5000, 20_000] {
      expect route.closing(count) == plain_orbit(maps[i], points).last_items(count)
    }
  }
}

test "a runaway has no route from the step when it leaves, and doesn't disturb the others" {
  runaway = samples.name(samples.late_runaway).map()
  last_inside = plain_orbit(runaway, 20_000).find_where(p => not trial.is_bounded(p)) else 0
  lane = each(0..width)
  var maps = List.filled(width, samples.henon(1.4))
  maps[lane] = runaway
  expect follow(maps, last_inside).all(route => route is not none)
  for i, route in follow(maps, last_inside + each(1, 1000)) {
    expect (route is none) == (i == lane)
  }
}

test "a brief runaway or a NaN has no route" {
  expect follow([samples.flip(1001.0), samples.logistic(F64.nan())], 10).all(route => route is none)
}

test "a map that leaves the bounds during its trial has no route, even if it comes back" {
  // x' = 40,000 y and y' = 0, so the orbit leaps out once and then stays at the origin.
  returning = Quadratic { a: [0.0, 0.0, 0.0, 0.0, 40_000.0, 0.0, 0.0, 0.0, 0.0, 0.0, 0.0, 0.0] }
  expect trial.end_of(returning) == Point { x: 0.0, y: 0.0 }
  expect follow([returning], each(0, 10))[0] is none
}
