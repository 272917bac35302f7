// Maps whose behavior is known from the literature, or can be worked out by hand.
import ./quadratic { Code, Digit, Quadratic }

pub fn code(letters: Str) -> Code {
  var digits: [Digit; 12] = [0; 12]
  for i in 0..12 { digits[i] = letters[i] - 'A' }
  Code { digits }
}
