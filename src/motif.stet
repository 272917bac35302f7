// Plots a winner's orbit as a square of ink, with no colors chosen yet.
import ./exposure { Exposure, Hits, Side }
import ./winners { Winner }

// `strength` is from 0 for bare paper to 1. `shade` picks a color, and is also from 0 to 1.
pub data Ink { strength: F64 = 0.0, shade: F64 = 0.0 }

pub data Motif { side: Side, cells: List<Ink> } where cells.size == side * side

// The frame was fitted to a sample of the orbit, and the rest may reach a little further.
const margin = 0.98

pub fn plot(winner: Winner, side: Side, angle: F64) -> Motif {
  Motif { side, cells: develop(expose(winner, side, angle)) }
}

fn expose(winner: Winner, side: Side, angle: F64) -> List<Hits> {
  var film = Exposure.new(side)
  film.expose(winner.route, winner.frame.turned(angle, scale: margin * F64(side - 1) / 2.0))
  film.cells()
}

// Busier cells get more ink, and cells that are reached by longer steps get a higher shade. Both
// are measured against this motif's own cells, since attractors differ widely.
fn develop(hits: [Hits]) -> List<Ink> {
  marked = hits.filter(cell => cell.count > 0.0)
  typical_count = mean(marked, cell => F64(cell.count).sqrt()).powi(2)
  typical_step = mean(marked, cell => cell.step_length())
  spread = mean(marked, cell => (cell.step_length() - typical_step).abs())

  hits.map(cell => {
    if cell.count == 0.0 { return Ink {} }
    busyness = F64(cell.count) / typical_count
    offset = cell.step_length() - typical_step
    Ink {
      strength: 1.0 - (-0.75 * busyness).exp(),
      shade: if spread > 0.0 { 0.5 + 0.5 * (0.8 * offset / spread).tanh() } else { 0.5 },
    }
  })
}

fn mean(cells: [Hits], value: fn(Hits) -> F64) -> F64 { cells.sum(value) / F64(cells.size) }
