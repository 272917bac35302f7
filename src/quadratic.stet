// Quadratic maps of the plane, and their twelve-letter names.
import random

pub data Point { x: F64, y: F64 }

// x' = a0 + a1 x + a2 x² + a3 xy + a4 y + a5 y², and y' is the same with a6 to a11.
pub data Quadratic { a: [F64; 12] }

pub inline fn Quadratic.next(self, p: Point) -> Point {
  Point { x: polynomial(@a, 0, p), y: polynomial(@a, 6, p) }
}

// Chaos magnifies every rounding, so regrouping this sum would change every seed's sheets.
inline fn polynomial(a: [F64; 12], first: Int, p: Point) -> F64 {
  require 0 <= first <= 6

  x_factor = a[first + 2].mul_add(p.x, a[first + 3].mul_add(p.y, a[first + 1]))
  y_terms = a[first + 5].mul_add(p.y, a[first + 4]).mul_add(p.y, a[first])
  x_factor.mul_add(p.x, y_terms)
}

// A map's name, in the notation of J. C. Sprott's "Strange Attractors". Each coefficient is a
// letter, from A for -1.2 to Y for 1.2, in steps of 0.1.
pub data MapName { digits: [Digit; 12] }
pub type Digit = u8 where it < 25

const coefficients: List<F64> = List.filled_by(25, digit => F64(digit - 12) / 10.0)
const name_count = 25.pow(12)

// A name's digits, read as a number whose lowest digit comes first.
pub type Number = Int where 0 <= it < name_count

// Every name is equally likely.
pub inline fn draw_number(edit rng: random.Rng) -> Number { rng.below(name_count) }

pub fn MapName.numbered(number: Number) -> MapName {
  var rest = u64(number), digits: [Digit; 12] = [0; 12]
  for i in 0..12 {
    digits[i] = u8(rest % 25)
    rest /= 25
  }

  MapName { digits }
}

pub fn MapName.map(self) -> Quadratic {
  var a = [0.0; 12]
  for i, digit in @digits { a[i] = coefficients[Int(digit)] }
  Quadratic { a }
}

pub fn MapName.letters(self) -> Text {
  claim result.size == 12 and every i, digit in @digits { result[i] == 'A' + digit }

  var letters = ""
  for digit in @digits { letters.push('A' + digit) }
  letters
}

MapName is Shown {
  fn text(self) -> Text { @letters() }
}

pub MapName is FromText {
  misfit = "must be twelve capital letters from A to Y, as in PGTKKKYKCBPK"

  fn read(text: Str) -> MapName? {
    if text.size != 12 { return none }

    var digits: [Digit; 12] = [0; 12]
    for i, letter in text.bytes {
      if letter is not 'A'..='Y' { return none }
      digits[i] = letter - 'A'
    }

    MapName { digits }
  }
}
