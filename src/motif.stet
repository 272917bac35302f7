// Plots a winner's orbit as a square of ink, with no colors chosen yet.
import ./quadratic { Point }
import ./trial
import ./winners { Winner }

// `strength` is from 0 for bare paper to 1. `shade` picks a color, and is also from 0 to 1.
pub data Ink { strength: F64 = 0.0, shade: F64 = 0.0 }

pub data Motif { side: Side, cells: List<Ink> } where cells.size == side * side
pub type Side = Int where 1 <= it <= 10_000

// How many points fell on a cell, and the total length of the steps that brought them there.
data Hits { count: F32 = 0.0, travel: F32 = 0.0 }

// The frame was fitted to a sample of the orbit, and the rest may reach a little further.
const margin = 0.98

pub fn plot(winner: Winner, side: Side, angle: F64) -> Motif {
  Motif { side, cells: develop(expose(winner, side, angle)) }
}

// Shares each point among the four cells around it, so that fine threads come out smooth.
fn expose(winner: Winner, side: Side, angle: F64) -> List<Hits> {
  (map, last) = (winner.code.map(), F64(side - 1))
  frame = winner.frame.turned(angle, scale: margin * last / 2.0)
  var hits = List.filled(side * side, Hits {}), at = trial.end_of(map), before = frame.place(at)
  for _ in 0..winner.route.points {
    at = map.next(at)
    p = frame.place(at)
    travel = distance(p, before)
    before = p

    (x, y) = (p.x + last / 2.0, p.y + last / 2.0)
    if not (0.0 <= x < last and 0.0 <= y < last) { continue }  // It's a stray, outside the square.
    (column, row) = (x.to_int_clamped(0, side), y.to_int_clamped(0, side))
    (right, down, corner) = (x - F64(column), y - F64(row), row * side + column)
    hits[corner].add((1.0 - right) * (1.0 - down), travel)
    hits[corner + 1].add(right * (1.0 - down), travel)
    hits[corner + side].add((1.0 - right) * down, travel)
    hits[corner + side + 1].add(right * down, travel)
  }

  hits
}

fn distance(a: Point, b: Point) -> F64 { ((a.x - b.x).powi(2) + (a.y - b.y).powi(2)).sqrt() }

fn Hits.add(edit self, share: F64, travel: F64) {
  @count += F32(share)
  @travel += F32(share * travel)
}

fn Hits.step_length(self) -> F64 { F64(@travel) / F64(@count) }

// Busier cells get more ink, and cells that are reached by longer steps get a higher shade. Both
// are measured against this motif's own cells, since attractors differ widely.
fn develop(hits: [Hits]) -> List<Ink> {
  marked = hits.filter(cell => cell.count > 0.0)
  typical_count = mean(marked, cell => F64(cell.count).sqrt()).powi(2)
  typical_step = mean(marked, cell => cell.step_length())
  spread = mean(marked, cell => (cell.step_length() - typical_step).abs())

  hits.map(cell => {
    if cell.count == 0.0 { return Ink {} }
    busyness = F64(cell.count) / typical_count
    offset = cell.step_length() - typical_step
    Ink {
      strength: 1.0 - (-0.75 * busyness).exp(),
      shade: if spread > 0.0 { 0.5 + 0.5 * (0.8 * offset / spread).tanh() } else { 0.5 },
    }
  })
}

fn mean(cells: [Hits], value: fn(Hits) -> F64) -> F64 { cells.sum(value) / F64(cells.size) }
