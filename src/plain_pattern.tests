// The plain way to make a tile, which works out every cell's ink exactly and stamps each copy in
// turn. The fast way has to give the same bytes.
import ./exposure { Film, Hits, Side }
import ./motif { Ink }
import ./palettes { Color, Palette }
import ./png

pub data Motif { side: Side, cells: List<Ink> } where cells.size == side * side

pub fn hits_of(film: Film) -> List<Hits> {
  List.filled_by(film.side * film.side, cell => film.hits(cell))
}

// Busier cells get more ink, and cells that are reached by longer steps get a higher shade. Both
// are measured against this motif's own cells, since attractors differ widely.
pub fn develop(hits: [Hits]) -> List<Ink> {
  marked = hits.filter(cell => cell.count > 0.0)
  typical_count = mean(marked, cell => F64(cell.count).sqrt()).powi(2)
  typical_step = mean(marked, cell => cell.step_length())
  spread = mean(marked, cell => (cell.step_length() - typical_step).abs())

  hits.map(cell => {
    if cell.count == 0.0 { return Ink {} }
    busyness = F64(cell.count) / typical_count
    offset = cell.step_length() - typical_step
    Ink {
      strength: 1.0 - (-0.75 * busyness).exp(),
      shade: if spread > 0.0 { 0.5 + 0.5 * (0.8 * offset / spread).tanh() } else { 0.5 },
    }
  })
}

fn mean(cells: [Hits], value: fn(Hits) -> F64) -> F64 { cells.sum(value) / F64(cells.size) }

pub fn tile(large: Motif, palette: Palette, side: png.Side) -> List<u8> {
  paper = palettes.color(palette.paper).bytes()
  var rgb = List.filled_by(side * side * 3, i => paper[i % 3])
  (small, half) = (shrunk(large, 3), side / 2)
  stamp(edit rgb, side, large, palette, Pose { x: half, y: half, quarter_turns: 0 })
  stamp(edit rgb, side, large, palette, Pose { x: 0, y: 0, quarter_turns: 2 })
  stamp(edit rgb, side, small, palette, Pose { x: half, y: 0, quarter_turns: 1 })
  stamp(edit rgb, side, small, palette, Pose { x: 0, y: half, quarter_turns: 3 })
  rgb
}

// Where a copy's center goes.
data Pose { x: Int, y: Int, quarter_turns: Int }

// What goes over one edge of the tile comes back at the opposite one.
fn stamp(edit rgb: [u8], side: png.Side, motif: Motif, palette: Palette, pose: Pose) {
  for i, ink in motif.cells {
    if ink.strength == 0.0 { continue }
    var x = i % motif.side - motif.side / 2, y = i / motif.side - motif.side / 2
    for _ in 0..pose.quarter_turns { (x, y) = (-y, x) }

    at = ((pose.y + y).floor_mod(side) * side + (pose.x + x).floor_mod(side)) * 3
    under = Color { red: F64(rgb[at]), green: F64(rgb[at + 1]), blue: F64(rgb[at + 2]) }
    rgb[at..at + 3].copy_from(under.toward(palette.ink(ink.shade), ink.strength).bytes())
  }
}

// Averages each square of `factor` by `factor` cells. That thins fine threads, so it adds some ink.
pub fn shrunk(motif: Motif, factor: Int) -> Motif {
  side = motif.side / factor
  cells = List.filled_by(side * side, i => {
    var strength = 0.0, shade = 0.0
    for y in i / side * factor..(i / side + 1) * factor {
      for ink in motif.cells[y * motif.side + i % side * factor..][..factor] {
        strength += ink.strength
        shade += ink.strength * ink.shade
      }
    }

    if strength == 0.0 { return Ink {} }
    Ink { strength: (strength / F64(factor * factor)).pow(0.75), shade: shade / strength }
  })

  Motif { side, cells }
}
