import ./samples

test "every candidate is counted once" {
  candidates = each(0, 1, 2047, 2048, 2049, 5000)
  found = run(5, candidates, check: true)
  rejected = found.flew_apart + found.points + found.cycles + found.orderly
  expect rejected + found.chaotic.size == candidates
}

test "a longer search begins with a shorter one's finds, and doesn't repeat them" {
  (short, long) = (run(5, 3000, check: false).chaotic, run(5, 7000, check: false).chaotic)
  expect 0 < short.size < long.size
  expect long[..short.size] == short
  expect Set.of(long.map(find => find.name.letters())).size == long.size
}

test "neighboring seeds share no finds" {
  (first, second) = (run(5, 5000, check: false).chaotic, run(6, 5000, check: false).chaotic)
  expect not first.any(find => second.has(find))
}

test "the check notices a wrong verdict" {
  name = samples.name("MMMMMMMMMMMM")
  compare_with_plain([name], [:point])
  expect compare_with_plain([name], [:cycle]) fails Disagreement { .. }
}

test "maps that are made in lanes have their names' coefficients" (drawn: [Number]) {
  extremes: List<Number> = [0, 24, 25, 25.pow(6) - 1, 25.pow(6), 25.pow(12) - 25, 25.pow(12) - 1]
  numbers = extremes + drawn
  rows = candidates_of(numbers).rows
  for i, number in numbers {
    expect rows[i / width].get(i % width) == MapName.numbered(number).map()
  }
}

// The proof of the screen begins at maps in lanes and ends at their verdicts. This covers the rest.
test "a search finds what judging each drawn map alone would" (seed: u64) {
  var plain = Findings {}
  for batch, size in [batch_size, 300] {
    var rng = random.stream(seed, batch)
    for _ in 0..size {
      name = samples.random_name(edit rng)
      match trial.judge(name.map()) {
        :flew_apart => plain.flew_apart += 1
        :point => plain.points += 1
        :cycle => plain.cycles += 1
        :orderly => plain.orderly += 1
        :chaotic(exponent) =>
          plain.chaotic.push(Find { name, exponent, end: trial.end_of(name.map()) })
      }
    }
  }

  expect run(seed, batch_size + 300, check: false) == plain
}

// A quotient's rounding is likeliest to matter when the digits below it are all lowest or highest.
test "every digit is made right in lanes, in every position, between extreme digits" {
  for position in 0..12 {
    unit = 25.pow(position)
    for above in [0, 25.pow(12) - 25 * unit] {
      for below in [0, unit - 1] {
        numbers = List.filled_by(25, digit => Number(above + digit * unit + below))
        rows = candidates_of(numbers).rows
        for i, number in numbers {
          expect rows[i / width].get(i % width) == MapName.numbered(number).map()
        }
      }
    }
  }
}
