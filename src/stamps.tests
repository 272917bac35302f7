// Measures the estimates' real errors, and compares them with their margins.
import random
import ./exposure { Film }
import ./samples

// Each cell's estimate beside its exact ink.
fn large_inks(motif: Motif, brush: Brush) -> List<(Estimate, Ink)> {
  side = motif.film.side
  List.filled_by(side * side, cell => {
    hits = motif.film.hits(cell)
    (brush.estimate(hits.count, hits.travel), motif.ink(cell % side, cell / side))
  })
}

// The same for each small pixel, from the totals that the brush itself adds up.
fn small_inks(motif: Motif, brush: Brush) -> List<(Estimate, Ink)> {
  (room, small_side) = (motif.film.side.round_up(width * shrinkage), motif.film.side / shrinkage)
  var inks = List<(Estimate, Ink)>(), pixels = List.filled(room, u32(0))
  for y in 0..small_side {
    var strengths = List.filled(room, F32(0)), shades = List.filled(room, F32(0))
    for row in y * shrinkage..(y + 1) * shrinkage {
      brush.estimate_large(motif, row, edit pixels, edit strengths, edit shades)
    }

    for x in 0..small_side {
      (totals, weighted) = (squares(strengths, x - x % width), squares(shades, x - x % width))
      inks.push((shrunk_estimate(totals[x % width], weighted[x % width]), motif.shrunk_ink(x, y)))
    }
  }

  inks
}

// How far the worst channel of any estimate is from its exact level.
fn largest_error(inks: [(Estimate, Ink)], brush: Brush, palette: Palette) -> F64 {
  var largest = 0.0
  for (estimate, ink) in inks {
    exact = palettes.color(palette.paper).toward(palette.ink(ink.shade), ink.strength)
    for i, level in [exact.red, exact.green, exact.blue] {
      largest = max(largest, (F64(brush.channels[i].level(estimate)) - level).abs())
    }
  }

  largest
}

fn expect_safe_margins(film: Film, palette: Palette) {
  motif = Motif.of(film)
  brush = Brush.new(motif, palette)
  (large, small) = (large_inks(motif, brush), small_inks(motif, brush))
  expect 2.0 * largest_error(large, brush, palette) <= F64(brush.large_margin)
  expect 2.0 * largest_error(small, brush, palette) <= F64(brush.small_margin)

  // The proof that the margins are enough begins from these.
  touchy = touchiness(motif)
  for (estimate, ink) in large { expect Scale.large.is_close(estimate, ink, touchy) }
  for (estimate, ink) in small { expect Scale.small.is_close(estimate, ink, touchy) }
  expect (brush.large_margin, brush.small_margin)
    == (Scale.large.margin(touchy), Scale.small.margin(touchy))
}

test "a real plot's errors are within their slacks and half of their margins, in every palette" {
  var film = Film.new(90)
  motif.plot(samples.winner(each(samples.lace, samples.solid), 30_000), 1.0, edit film)
  for palette in Palette.all { expect_safe_margins(film, palette) }
}

// Counts run from specks to blots, and the steps from all alike, or nearly so, to widely spread.
test "any hits' errors are within their slacks and half of their margins" (
  seed: u64,
  palette: Palette,
) {
  var rng = random.new(seed)
  (density, step) = (0.1 + 0.9 * rng.float(), (10.0 * rng.float()).exp2())
  for count_range in [0.0, 6.0, 40.0] {
    for step_range in [0.0, 1e-6, 1e-3, 1.0, 1000.0] {
      scatter = samples.Scatter { density, count_range, step, step_range }
      expect_safe_margins(samples.random_film(edit rng, 48, scatter), palette)
    }
  }
}

test "an estimate is in doubt just when some channel is within its margin of a boundary" {
  (channel, margin) = (each(0..3), each(F32(0.0005), F32(0.005)))
  var brush = Brush.new(Motif.of(Film.new(1)), :holly)
  brush.channels = [Channel.of(100.0, 100.0, 100.0, 100.0); 3]
  brush.channels[channel] = Channel.of(100.0, 101.0, 101.0, 101.0)

  // That channel's level is 100 plus the strength.
  for (distance, is_in_doubt) in [
    (-1.1, false),
    (-0.9, true),
    (0.0, true),
    (0.9, true),
    (1.1, false),
  ] {
    pixels = brush.colors([0.5 + F32(distance) * margin; width], [0.5; width], margin)
    expect pixels.all(pixel => (pixel & doubtful != 0) == is_in_doubt)
  }
}
