import ./samples

test "every candidate is counted once" {
  candidates = each(0, 1, 2047, 2048, 2049, 5000)
  found = run(5, candidates, check: true)
  rejected = found.flew_apart + found.points + found.cycles + found.orderly
  expect rejected + found.chaotic.size == candidates
}

test "a longer search begins with a shorter one's finds, and doesn't repeat them" {
  (short, long) = (run(5, 3000, check: false).chaotic, run(5, 7000, check: false).chaotic)
  expect 0 < short.size < long.size
  expect long[..short.size] == short
  expect Set.of(long.map(find => find.code.letters())).size == long.size
}

test "neighboring seeds share no finds" {
  (first, second) = (run(5, 5000, check: false).chaotic, run(6, 5000, check: false).chaotic)
  expect not first.any(find => second.has(find))
}

test "the check notices a wrong verdict" {
  code = samples.code("MMMMMMMMMMMM")
  compare_with_plain([code], [:point])
  expect compare_with_plain([code], [:cycle]) fails Disagreement { .. }
}

test "maps that are made in lanes have their codes' coefficients" (drawn: [Number]) {
  extremes: List<Number> = [0, 24, 25, 25.pow(6) - 1, 25.pow(6), 25.pow(12) - 25, 25.pow(12) - 1]
  numbers = extremes + drawn
  rows = candidates_of(numbers).rows
  for i, number in numbers {
    expect rows[i / width].get(i % width) == Code.numbered(number).map()
  }
}
