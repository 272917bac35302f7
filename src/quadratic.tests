import ./samples

test "each coefficient multiplies its own term" {
  map = Quadratic { a: [1.0, 2.0, 3.0, 4.0, 5.0, 6.0, -6.0, -5.0, -4.0, -3.0, -2.0, -1.0] }
  expect map.next(Point { x: 10.0, y: 1000.0 }) == Point { x: 6_045_321.0, y: -1_032_456.0 }
}

test "letters stand for tenths, from A to Y" {
  name = samples.name("AMYNLBXMMMMC")
  expect name.map().a == [-1.2, 0.0, 1.2, 0.1, -0.1, -1.1, 1.1, 0.0, 0.0, 0.0, 0.0, -1.0]
  expect name.letters() == "AMYNLBXMMMMC"
}

test "a name is read back from its letters" (name: MapName) {
  expect MapName.read(name.letters()) == name
}

test "a name has just twelve letters" {
  size = each(0..30)
  expect (MapName.read("M".repeat(size)) is not none) == (size == 12)
}

test "only the capitals from A to Y are read, in every position" {
  position = each(0..12)
  for byte in 0..128 {
    text = "M".repeat(position) + "{Char(u8(byte))}" + "M".repeat(11 - position)
    expect (MapName.read(text) is not none) == "ABCDEFGHIJKLMNOPQRSTUVWXY".has(u8(byte))
  }
}

// One has twelve bytes, and the other twelve characters.
expect MapName.read("PGTKKKYKCBÉ") is none and MapName.read("PGTKKKYKCBPÉ") is none

test "every letter is drawn about equally often in every position" {
  var rng = random.new(1), counts = [[0; 25]; 12]
  for _ in 0..10_000 {
    for position, digit in samples.random_name(edit rng).digits {
      counts[position][Int(digit)] += 1
    }
  }

  expect counts.all(row => row.all(count => 300 < count < 500))
}
