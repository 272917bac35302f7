import random
import ./exposure { Film }
import ./motif { Ink }
import ./plain_pattern
import ./samples

fn expect_plain_tile(film: Film, palette: Palette, side: png.Side) {
  made = tile(Motif.of(film), palette, side)
  var rgb = List.filled(side * side * 3, u8(7))
  for y in 0..side { made.draw(y, edit rgb.chunk(y, side * 3)) }

  plain = plain_pattern.Motif {
    side: film.side,
    cells: plain_pattern.develop(plain_pattern.hits_of(film)),
  }

  expect rgb == plain_pattern.tile(plain, palette, side)
}

test "a real plot makes the plain tile, in every palette" {
  var film = Film.new(motif_side(150))
  motif.plot(samples.winner(points: 30_000), 1.0, edit film)
  for palette in Palette.all { expect_plain_tile(film, palette, 150) }
}

// Ink in the corners makes the copies overlap. Counts run from specks to blots, and the steps from
// all alike, or nearly so, to widely spread.
test "any hits make the plain tile" (seed: u64, side: u8, gap: u8, inked: u8, palette: Palette) {
  var rng = random.new(seed)
  scatter = samples.Scatter {
    density: F64(inked) / 255.0,
    count_range: 40.0 * rng.float().powi(3),
    step: 256.0,
    step_range: [0.0, 1e-6, 1e-3, 1.0][rng.below(4)],
  }

  film = samples.random_film(edit rng, 3 + side % 48, scatter)
  expect_plain_tile(film, palette, film.side + gap % 32)
}

test "the four copies are turned, and wrap around the edges" {
  // Only the top left quarter is inked.
  corner =
    List.filled_by(36, i => Ink { strength: if i % 6 < 3 and i / 6 < 3 { 1.0 } else { 0.0 } })
  made = plain_pattern.tile(plain_pattern.Motif { side: 6, cells: corner }, :porcelain, 12)
  picture = made.chunks(36).map(
    row => row.chunks(3)
      .map(pixel => {
        if pixel == [0xfb, 0xfa, 0xf5] {
          "."
        } else if pixel == [0x10, 0x1f, 0x6b] {
          "#"
        } else {
          "?"
        }
      })
      .join("")
  )

  expect picture == [
    "............",
    ".###........",
    ".###........",
    ".#####......",
    "...###......",
    "...###......",
    "............",
    "...........#",
    "............",
    "............",
    "............",
    ".......#....",
  ]
}

test "shrinking takes its shade from the inked cells alone" {
  cells = [Ink { strength: 1.0, shade: 0.25 }, Ink {}, Ink {}, Ink {}]
  [ink] = plain_pattern.shrunk(plain_pattern.Motif { side: 2, cells }, 2).cells
    else panic("it has one cell")
  expect ink.shade == 0.25 and 0.25 < ink.strength < 0.5
}
