import random
import ./quadratic { MapName }
import ./samples

expect (settling_legs.sum() * leg_steps, measured_steps) == (1024, 3072)

test "the estimates match the known exponents" {
  expect judge(samples.henon(1.4)) is :chaotic(henon) and (henon - 0.419).abs() < 0.02
  expect judge(samples.logistic(4.0)) is :chaotic(logistic) and (logistic - 0.693).abs() < 0.01
}

test "points and loops are thrown out" {
  expect judge(samples.logistic(2.0)) == :point
  expect judge(samples.logistic(2.9)) == :point
  expect judge(samples.rotation(0.9)) == :point
  expect judge(samples.logistic(3.2)) == :cycle
  expect judge(samples.logistic(3.83)) == :cycle  // Its period is 3.
  expect judge(samples.henon(1.3)) == :cycle      // Its period is 7.
  expect judge(samples.rotation(1.0)) == :orderly
}

test "a runaway is thrown out, however late or briefly it leaves" {
  expect judge(samples.henon(2.0)) == :flew_apart
  expect judge(samples.rotation(1.0025)) == :flew_apart  // It leaves after some 3,800 steps.
  expect judge(samples.flip(1001.0)) == :flew_apart
  expect judge(samples.flip(999.0)) == :cycle
  expect judge(samples.logistic(F64.nan())) == :flew_apart
  expect judge(samples.henon(F64.infinity())) == :flew_apart
}

// Works out the exponent from the map's derivative, with no companion.
fn exponent_by_derivative(map: Quadratic) -> F64 {
  a = map.a
  var p = start, u = 1.0, v = 0.0, total = 0.0
  for _ in 0..1024 { p = map.next(p) }
  for _ in 0..3072 {
    du = (a[1] + 2.0 * a[2] * p.x + a[3] * p.y) * u + (a[3] * p.x + a[4] + 2.0 * a[5] * p.y) * v
    dv = (a[7] + 2.0 * a[8] * p.x + a[9] * p.y) * u + (a[9] * p.x + a[10] + 2.0 * a[11] * p.y) * v
    length = du.hypot(dv)
    (u, v) = (du / length, dv / length)
    total += length.ln()
    p = map.next(p)
  }

  total / 3072.0
}

test "the companion agrees with calculus on random maps" {
  var rng = random.new(7), chaotic = 0
  for _ in 0..5000 {
    map = samples.random_name(edit rng).map()
    match judge(map) {
      :chaotic(exponent) => {
        chaotic += 1
        expect (exponent - exponent_by_derivative(map)).abs() < 0.002
      }
      :orderly => expect exponent_by_derivative(map) < 0.012
      else => {}
    }
  }

  expect chaotic >= 25
}
