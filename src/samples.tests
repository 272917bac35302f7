// Maps whose behavior is known from the literature, or can be worked out by hand.
import random
import ./quadratic { MapName, Digit, Quadratic }

pub fn name(letters: Str) -> MapName {
  var digits: [Digit; 12] = [0; 12]
  for i in 0..12 { digits[i] = letters[i] - 'A' }
  MapName { digits }
}

pub fn random_name(edit rng: random.Rng) -> MapName {
  MapName.numbered(quadratic.draw_number(edit rng))
}

// x' = 1 - a x² + y and y' = 0.3 x. It's chaotic when a is 1.4.
pub fn henon(a: F64) -> Quadratic {
  Quadratic { a: [1.0, 0.0, -a, 0.0, 1.0, 0.0, 0.0, 0.3, 0.0, 0.0, 0.0, 0.0] }
}

// x' = r x (1 - x) and y' = 0.
pub fn logistic(r: F64) -> Quadratic {
  Quadratic { a: [0.0, r, -r, 0.0, 0.0, 0.0, 0.0, 0.0, 0.0, 0.0, 0.0, 0.0] }
}

// Turns the plane by one radian, and enlarges it by `scale`.
pub fn rotation(scale: F64) -> Quadratic {
  (sin, cos) = (scale * F64(1).sin(), scale * F64(1).cos())
  Quadratic { a: [0.0, cos, 0.0, 0.0, -sin, 0.0, 0.0, sin, 0.0, 0.0, cos, 0.0] }
}

// x' = `x` - x and y' = 0, so the orbit is only far out on every other step.
pub fn flip(x: F64) -> Quadratic {
  Quadratic { a: [x, -1.0, 0.0, 0.0, 0.0, 0.0, 0.0, 0.0, 0.0, 0.0, 0.0, 0.0] }
}

// These all pass their trials.
pub const lace = "TWHMLFEVQYCM"
pub const solid = "LWBMCNMVADNQ"
pub const late_runaway = "BNSBFYTQHLBV"  // It flies apart at step 14,735.
pub const late_loop = "KUQWUVGXBIYR"     // It falls into a loop soon after its sketch.
