// Samples that the tests share. The maps' behavior is known from the literature, or can be worked
// out by hand.
import random
import ./exposure { Film, Hits }
import ./presents { Present }
import ./quadratic { MapName, Digit, Quadratic }
import ./winners { Winner }

pub fn name(letters: Str) -> MapName {
  var digits: [Digit; 12] = [0; 12]
  for i in 0..12 { digits[i] = letters[i] - 'A' }
  MapName { digits }
}

pub fn random_name(edit rng: random.Rng) -> MapName {
  MapName.numbered(quadratic.draw_number(edit rng))
}

// x' = 1 - a x² + y and y' = 0.3 x. It's chaotic when a is 1.4.
pub fn henon(a: F64) -> Quadratic {
  Quadratic { a: [1.0, 0.0, -a, 0.0, 1.0, 0.0, 0.0, 0.3, 0.0, 0.0, 0.0, 0.0] }
}

// x' = r x (1 - x) and y' = 0.
pub fn logistic(r: F64) -> Quadratic {
  Quadratic { a: [0.0, r, -r, 0.0, 0.0, 0.0, 0.0, 0.0, 0.0, 0.0, 0.0, 0.0] }
}

// Turns the plane by one radian, and enlarges it by `scale`.
pub fn rotation(scale: F64) -> Quadratic {
  (sin, cos) = (scale * F64(1).sin(), scale * F64(1).cos())
  Quadratic { a: [0.0, cos, 0.0, 0.0, -sin, 0.0, 0.0, sin, 0.0, 0.0, cos, 0.0] }
}

// x' = `x` - x and y' = 0, so the orbit is only far out on every other step.
pub fn flip(x: F64) -> Quadratic {
  Quadratic { a: [x, -1.0, 0.0, 0.0, 0.0, 0.0, 0.0, 0.0, 0.0, 0.0, 0.0, 0.0] }
}

// These all pass their trials.
pub const lace = "TWHMLFEVQYCM"
pub const solid = "LWBMCNMVADNQ"
pub const late_runaway = "BNSBFYTQHLBV"  // It flies apart at step 14,735.
pub const late_loop = "KUQWUVGXBIYR"     // It falls into a loop soon after its sketch.

// A winner whose plot is short enough for a test.
pub fn winner(letters: Str = lace, points: Size = 9000) -> Winner {
  winners.choose([name(letters)], 1, points, favorites: [])[0]
}

pub fn present(sides: Str) -> Present { Present.read(sides) else panic("it's well written") }

// `density` is the share of cells that are hit. Their counts span `count_range` powers of two, and
// their steps are longer than `step` by up to `step_range` times its length.
pub data Scatter { density: F64, count_range: F64, step: F64, step_range: F64 }

pub fn random_film(edit rng: random.Rng, side: exposure.Side, scatter: Scatter) -> Film {
  var film = Film.new(side)
  for cell in 0..side * side {
    if rng.float() >= scatter.density { continue }
    count = (scatter.count_range * (rng.float() - 0.7)).exp2()
    travel = count * scatter.step * (1.0 + scatter.step_range * rng.float())
    film.set_hits(cell, Hits { count: F32(count), travel: F32(travel) })
  }

  film
}
