import math { tau }

fn radius(p: Point) -> F64 { p.x.hypot(p.y) }

test "a thin, slanted ellipse far from the origin becomes the unit circle, at any angle" {
  ellipse = List.filled_by(1000, i => {
    angle = tau * F64(i) / 1000.0
    Point { x: 500.0 + angle.cos(), y: -70.0 + 3.0 * angle.cos() + 0.01 * angle.sin() }
  })

  frame = (around(ellipse) else panic("an ellipse has breadth")).turned(each(0.0, 1.0, 4.0))
  expect ellipse.all(p => (radius(frame.project(p)) - 1.0).abs() < 1e-4)
}

test "every point of a cloud fits" (pairs: List<(i16, i16)>) {
  cloud = pairs.map(((x, y)) => Point { x: F64(x) / 40.0, y: F64(y) / 40.0 })
  if around(cloud) is some(frame) { expect cloud.all(p => radius(frame.project(p)) < 1.000_001) }
}

test "a dot, a line or a runaway has no frame" {
  line = List.filled_by(100, i => Point { x: F64(i) / 7.0, y: 1.0 - F64(i) / 3.0 })
  expect around([]) is none
  expect around(line[..1]) is none
  expect around(line) is none
  expect around(line + [Point { x: each(F64.nan(), F64.infinity()), y: 5.0 }]) is none
}
