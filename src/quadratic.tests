import ./samples

test "each coefficient multiplies its own term" {
  map = Quadratic { a: [1.0, 2.0, 3.0, 4.0, 5.0, 6.0, -6.0, -5.0, -4.0, -3.0, -2.0, -1.0] }
  expect map.next(Point { x: 10.0, y: 1000.0 }) == Point { x: 6_045_321.0, y: -1_032_456.0 }
}

test "letters stand for tenths, from A to Y" {
  code = samples.code("AMYNLBXMMMMC")
  expect code.map().a == [-1.2, 0.0, 1.2, 0.1, -0.1, -1.1, 1.1, 0.0, 0.0, 0.0, 0.0, -1.0]
  expect code.letters() == "AMYNLBXMMMMC"
}

test "a code is read back from its letters" (code: Code) {
  expect Code.read(code.letters()) == code
}

test "a name has just twelve letters" {
  size = each(0..30)
  expect (Code.read("M".repeat(size)) is not none) == (size == 12)
}

test "only the capitals from A to Y are read, in every position" {
  position = each(0..12)
  for byte in 0..128 {
    name = "M".repeat(position) + "{Char(u8(byte))}" + "M".repeat(11 - position)
    expect (Code.read(name) is not none) == "ABCDEFGHIJKLMNOPQRSTUVWXY".has(u8(byte))
  }
}

// One has twelve bytes, and the other twelve characters.
expect Code.read("PGTKKKYKCBÉ") is none and Code.read("PGTKKKYKCBPÉ") is none

test "every letter is drawn about equally often in every position" {
  var rng = random.new(1), counts = [[0; 25]; 12]
  for _ in 0..10_000 {
    for position, digit in samples.random_code(edit rng).digits {
      counts[position][Int(digit)] += 1
    }
  }

  expect counts.all(row => row.all(count => 300 < count < 500))
}
