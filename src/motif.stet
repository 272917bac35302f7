// Plots a winner's orbit as a square of ink, with no colors chosen yet.
import masks
import ./exposure { Film }
import ./winners { Winner }

// `strength` is from 0 for bare paper to 1. `shade` picks a color, and is also from 0 to 1.
pub data Ink { strength: F64 = 0.0, shade: F64 = 0.0 }

// Busier cells get more ink, and cells that are reached by longer steps get a higher shade. Both
// are measured against this motif's own cells, since attractors differ widely.
pub data Motif { film: read Film, typical_count: F64, typical_step: F64, spread: F64 }

pub const strength_gain = 0.75
pub const shade_gain = 0.8

// A small copy has a cell for each square of this many cells across.
pub const shrinkage = 3

// The frame was fitted to a sample of the orbit, and the rest may reach a little further.
const margin = 0.98

pub fn plot(winner: Winner, angle: F64, edit film: Film) {
  film.expose(winner.route, winner.frame.turned(angle, scale: margin * F64(film.side - 1) / 2.0))
}

pub fn Motif.of(film: Film) -> Motif {
  marked = total_of_marked(film)
  typical_step = marked.steps / marked.cells
  Motif {
    film,
    typical_count: (marked.roots / marked.cells).powi(2),
    typical_step,
    spread: total_deviation(film, typical_step) / marked.cells,
  }
}

pub fn Motif.ink(self, x: Int, y: Int) -> Ink {
  cell = @film.hits(y * @film.side + x)
  if cell.count == 0.0 { return Ink {} }
  busyness = F64(cell.count) / @typical_count
  offset = cell.step_length() - @typical_step
  Ink {
    strength: 1.0 - (-strength_gain * busyness).exp(),
    shade: if @spread > 0.0 { 0.5 + 0.5 * (shade_gain * offset / @spread).tanh() } else { 0.5 },
  }
}

// Averages a square of cells. That thins fine threads, so it adds some ink.
pub fn Motif.shrunk_ink(self, x: Int, y: Int) -> Ink {
  var strength = 0.0, shade = 0.0
  for row in y * shrinkage..(y + 1) * shrinkage {
    for column in x * shrinkage..(x + 1) * shrinkage {
      ink = @ink(column, row)
      strength += ink.strength
      shade += ink.strength * ink.shade
    }
  }

  if strength == 0.0 { return Ink {} }
  Ink { strength: (strength / F64(shrinkage * shrinkage)).pow(0.75), shade: shade / strength }
}

// The totals below are rounded as they grow, so their terms are worked out in lanes but added in
// order. A bare cell's term is 0, which changes nothing.
const width = 16
const run_size = 64 * width

data Totals { cells: F64, roots: F64, steps: F64 }

simd fn total_of_marked(film: Film) -> Totals {
  var cells = [0.0; width], roots = 0.0, steps = 0.0
  var root_terms = [0.0; run_size], step_terms = [0.0; run_size]
  for run in 0..film.side * film.side by run_size {
    terms = each_marked_row(film, run, (at, counts, lengths) => {
      for k in 0..width {
        cells[k] += if counts[k] > 0.0 { 1.0 } else { 0.0 }
      }

      for k in 0..width { root_terms[at + k] = counts[k].sqrt() }
      for k in 0..width {
        step_terms[at + k] = if counts[k] > 0.0 { lengths[k] } else { 0.0 }
      }
    })

    for i in 0..terms {
      (roots, steps) = (roots + root_terms[i], steps + step_terms[i])
    }
  }

  Totals { cells: cells.sum(), roots, steps }
}

simd fn total_deviation(film: Film, typical_step: F64) -> F64 {
  var total = 0.0, deviations = [0.0; run_size]
  for run in 0..film.side * film.side by run_size {
    terms = each_marked_row(film, run, (at, counts, lengths) => {
      for k in 0..width {
        deviations[at + k] = if counts[k] > 0.0 { (lengths[k] - typical_step).abs() } else { 0.0 }
      }
    })

    for i in 0..terms { total += deviations[i] }
  }

  total
}

type Row = [F64; width]
type RowStart = Int where 0 <= it <= run_size - width

// Passes on the counts and step lengths of each row of cells in a run, unless it's all bare.
// Returns how many cells that was, and `f` is told how many came before its own.
inline fn each_marked_row(film: Film, run: Size, f: fn(RowStart, Row, Row)) -> Size {
  var passed: Size = 0
  end = film.side * film.side
  for first in run..min(run + run_size, end) by width {
    row = film.row(first, end)
    if masks.bitmask_x16(k => row.counts[k] > 0.0) == 0 { continue }

    var counts = [0.0; width], lengths = [0.0; width]
    for k in 0..width { counts[k] = F64(row.counts[k]) }
    for k in 0..width { lengths[k] = F64(row.travels[k]) / counts[k] }
    f(passed, counts, lengths)
    passed += width
  }

  passed
}
