// Ranks chaotic maps by how handsome a short sketch of each one is.
import masks
import parallel
import ./frame { Frame, Frames }
import ./lanes { Maps, Points }
import ./quadratic { MapName, Point }
import ./search { Find }
import ./trial

// A sketch begins where the trial ended.
const sketch_steps = 8192

// A sketch is judged by the cells that it marks in a grid this wide. One that marks fewer than
// `least_cells` would make a sheet that's nearly bare.
const grid = 64
const least_cells = 600

// This many sketches are made side by side. They take a megabyte, and more would outgrow the cache.
const width = 8

// Returns the finds that are fit to print, best first. Ties stay in their order.
pub fn rank(finds: [Find]) -> List<MapName> {
  // A job has to set up its sketches, and ends with a pass that only marks them, so large ones
  // waste less. But the cores need several to share: about eight, or more after a long search. A
  // multiple of `width` leaves no lane idle. The size only affects the speed.
  job_size = (finds.size / 8).clamp(1, 512).round_up(width)
  jobs = parallel.filled_by(finds.size.ceil_div(job_size), job => {
    details(finds.chunk_up_to(job, job_size))
  })

  var rated = List<(F64, Int)>()
  for job, found in jobs {
    for i, detail in found {
      index = job * job_size + i

      // Wilder chaos smears its folds together.
      rated.push((F64(detail else continue) / (1.0 + 2.0 * finds[index].exponent), index))
    }
  }

  // A score is positive, so its bits are in the same order as it is.
  rated.sort_by_int(((score, _)) => -Int(score.bits()))
  rated.map(((_, index)) => finds[index].name)
}

// A byte for each cell of each lane's grid.
const mark_count = width * grid * grid
type Mark = u32 where it < mark_count

// Returns what `detail_of` would for each find's sketch.
//
// Each step of a sketch waits for the one before. So while one group's sketches are being drawn,
// the last group's are marked on their grids, each row just before it's replaced.
simd fn details(finds: [Find]) -> List<Int?> {
  var sketches = List.filled(sketch_steps, Points<width>.all(trial.start))
  var marks = Box.of([u8(0); mark_count])
  var frames = Frames<width>.blank(), found = List<Int?>()
  for first in 0..finds.size + width by width {
    group = finds[min(first, finds.size)..].first_items(width)
    totals = draw_and_mark(group, edit sketches, frames, edit marks)
    for lane in 0..min(first, finds.size) - found.size {
      found.push(count_borders(rows_of(marks[lane * grid * grid..][..grid * grid])))
    }

    if group.is_empty() { break }
    marks.fill(0)
    frames = frame.around_each(sketches, totals)
  }

  found
}

// Marks the sketches, and replaces them with the group's. Returns the totals of the new points.
inline fn draw_and_mark(
  group: [Find],
  edit sketches: [Points<width>],
  frames: Frames<width>,
  edit marks: [u8; mark_count],
) -> Points<width> {
  require sketches.size == sketch_steps

  var maps = Maps<width>.blank(), starts = Points<width>.all(trial.start)
  for lane, find in group {
    maps.set(lane, find.name.map())
    starts.set(lane, find.end)
  }

  // Marks wait in a queue for a few steps, so that nothing has to wait for them to be worked out.
  var x = copy starts.x, y = copy starts.y, total_x = [0.0; width], total_y = [0.0; width]
  var queue: [[Mark; width]; queue_size] = [[0; width]; queue_size]
  for step in 0..sketch_steps {
    maps.advance(edit x, edit y)
    edit row = sketches[step]
    edit waiting = queue[step % queue_size]
    if step >= queue_size {
      for mark in waiting { marks[Int(mark)] = 1 }
    }

    for k in 0..width {
      p = frames.project(k, row.x[k], row.y[k])
      waiting[k] = u32(k * grid * grid) + u32(cell(p.y)) * grid + u32(cell(p.x))
    }

    for k in 0..width {
      (row.x[k], row.y[k]) = (x[k], y[k])
      (total_x[k], total_y[k]) = (total_x[k] + x[k], total_y[k] + y[k])
    }
  }

  for waiting in queue {
    for mark in waiting { marks[Int(mark)] = 1 }
  }

  Points { x: total_x, y: total_y }
}

const queue_size = 8

inline fn rows_of(marks: [u8]) -> [u64; grid] {
  require marks.size == grid * grid

  var rows = [u64(0); grid]
  for y, edit row in rows {
    cells = marks[y * grid..][..grid]
    row = masks.bitmask_x64(x => cells[x] != 0)
  }

  rows
}

// Counts the borders between marked and empty cells, so lace scores more than a blob or a wire.
// Returns none if the cloud is too slight to print, as a wire or a few specks are.
pub fn detail_of(fitted: Frame, cloud: [Point]) -> Int? {
  var rows = [u64(0); grid]
  for point in cloud {
    p = fitted.project(point)
    rows[cell(p.y)] |= u64(1) << cell(p.x)
  }

  count_borders(rows)
}

fn count_borders(rows: [u64; grid]) -> Int? {
  if rows.sum(row => Int(row.count_ones())) < least_cells { return none }

  var borders = 0
  for i in 1..grid {
    borders += (rows[i] ^ (rows[i] >> 1)).count_ones() + (rows[i] ^ rows[i - 1]).count_ones()
  }

  borders
}

// A point on the circle's very edge belongs to the last cell.
inline fn cell(coordinate: F64) -> Int {
  coordinate.mul_add(F64(grid / 2), F64(grid / 2)).to_int_clamped(0, grid - 1)
}
