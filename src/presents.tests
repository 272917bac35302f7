import ./samples { present }

test "the sides may come in any order, and are shown longest first" (a: Side, b: Side, c: Side) {
  (long, short) = (max(a, max(b, c)), min(a, min(b, c)))
  expect "{present("{a}x{b}x{c}")}" == "{long}x{a + b + c - long - short}x{short}"
}

expect "{present("1x2000x1")}" == "2000x1x1"
expect "{present("050x0000000000000000000000007x9")}" == "50x9x7"

test "badly written sides are refused" {
  for text in ["", "x", "xx", "5", "5x5", "5x5x", "x5x5", "5xx5", "5x5x5x", "5x5x5x5"] {
    expect Present.read(text) is none
  }

  for text in ["5X5X5", "5×5×5", "5*5*5", "5,5,5", "5 x 5 x 5"] {
    expect Present.read(text) is none
  }

  for side in [
    "0", "2001", "18446744073709551621", "-5", "+5", "5.0", "1e2", "1_0", "5mm", " 5", "5\n", "５",
  ] {
    for text in ["{side}x5x5", "5x{side}x5", "5x5x{side}"] { expect Present.read(text) is none }
  }
}

expect present("330x200x120").cut() == Cut { around: 670, along: 480 }
expect present("20x198x129").cut() == Cut { around: 328, along: 248 }

test "the repeat goes by the middle side" {
  (middle, inches) = each((1, 1), (49, 1), (50, 2), (99, 2), (100, 4), (2000, 4))
  for text in ["2000x{middle}x1", "{middle}x{middle}x{middle}"] {
    expect present(text).repeat_inches() == inches
  }
}
