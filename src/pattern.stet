// Lays a motif out on a tile that repeats with no seam. Large copies sit on a diagonal lattice, and
// small ones fill the gaps. Each of the four faces another way, so the paper has no top.
import ./motif { Ink, Motif }
import ./palettes { Color, Palette }
import ./png

// A square of `side` by `side` pixels, row by row, with a byte each for red, green and blue.
pub data Tile { side: png.Side, rgb: List<u8> } where rgb.size == side * side * 3

// The large copies are 0.71 of a tile apart, so at 0.69 of a tile across they nearly touch.
pub fn motif_side(tile_side: png.Side) -> Int { tile_side * 69 / 100 }

pub fn tile(large: Motif, palette: Palette, side: png.Side) -> Tile {
  paper = palettes.color(palette.paper).bytes()
  var rgb = List.filled_by(side * side * 3, i => paper[i % 3])
  (small, half) = (shrunk(large, 3), side / 2)
  stamp(edit rgb, side, large, palette, Placement { x: half, y: half, quarter_turns: 0 })
  stamp(edit rgb, side, large, palette, Placement { x: 0, y: 0, quarter_turns: 2 })
  stamp(edit rgb, side, small, palette, Placement { x: half, y: 0, quarter_turns: 1 })
  stamp(edit rgb, side, small, palette, Placement { x: 0, y: half, quarter_turns: 3 })
  Tile { side, rgb }
}

// Where a copy's center goes.
data Placement { x: Int, y: Int, quarter_turns: Int }

// What goes over one edge of the tile comes back at the opposite one.
fn stamp(edit rgb: [u8], side: png.Side, motif: Motif, palette: Palette, place: Placement) {
  for i, ink in motif.cells {
    if ink.strength == 0.0 { continue }
    var x = i % motif.side - motif.side / 2, y = i / motif.side - motif.side / 2
    for _ in 0..place.quarter_turns { (x, y) = (-y, x) }

    at = ((place.y + y).floor_mod(side) * side + (place.x + x).floor_mod(side)) * 3
    under = Color { red: F64(rgb[at]), green: F64(rgb[at + 1]), blue: F64(rgb[at + 2]) }
    rgb[at..at + 3].copy_from(under.toward(palette.ink(ink.shade), ink.strength).bytes())
  }
}

// Averages each square of `factor` by `factor` cells. That thins fine threads, so it adds some ink.
fn shrunk(motif: Motif, factor: Int) -> Motif {
  side = motif.side / factor
  cells = List.filled_by(side * side, i => {
    var strength = 0.0, shade = 0.0
    for y in i / side * factor..(i / side + 1) * factor {
      for ink in motif.cells[y * motif.side + i % side * factor..][..factor] {
        strength += ink.strength
        shade += ink.strength * ink.shade
      }
    }

    if strength == 0.0 { return Ink {} }
    Ink { strength: (strength / F64(factor * factor)).pow(0.75), shade: shade / strength }
  })

  Motif { side, cells }
}
