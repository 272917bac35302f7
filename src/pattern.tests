test "the four copies are turned, and wrap around the edges" {
  // Only the top left quarter is inked.
  corner =
    List.filled_by(36, i => Ink { strength: if i % 6 < 3 and i / 6 < 3 { 1.0 } else { 0.0 } })
  made = tile(Motif { side: 6, cells: corner }, :porcelain, 12)
  picture = made.rgb.chunks(36).map(
    row => row.chunks(3)
      .map(pixel => {
        if pixel == [0xfb, 0xfa, 0xf5] {
          "."
        } else if pixel == [0x10, 0x1f, 0x6b] {
          "#"
        } else {
          "?"
        }
      })
      .join("")
  )

  expect picture == [
    "............",
    ".###........",
    ".###........",
    ".#####......",
    "...###......",
    "...###......",
    "............",
    "...........#",
    "............",
    "............",
    "............",
    ".......#....",
  ]
}

test "shrinking takes its shade from the inked cells alone" {
  cells = [Ink { strength: 1.0, shade: 0.25 }, Ink {}, Ink {}, Ink {}]
  [ink] = shrunk(Motif { side: 2, cells }, 2).cells else panic("it has one cell")
  expect ink.shade == 0.25 and 0.25 < ink.strength < 0.5
}
