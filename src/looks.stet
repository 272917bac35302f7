// Ranks chaotic maps by how handsome a short sketch of each one is.
import parallel
import ./frame { Frame }
import ./lanes { Maps }
import ./quadratic { Code, Point }
import ./search { Find }
import ./trial

const width = 16

// A sketch begins where the trial ended.
const sketch_steps = 8192

// A sketch is judged by the cells that it marks in a grid this wide. One that marks fewer than
// `least_cells` would make a sheet that's nearly bare.
const grid = 64
const least_cells = 600

// Returns the finds that are fit to print, best first. Ties stay in their order.
pub fn rank(finds: [Find]) -> List<Code> {
  groups = parallel.filled_by(finds.size.ceil_div(width), group => {
    rate(finds[group * width..].first_items(width))
  })

  groups.join([]).sorted_by(((score, _)) => -score).map(((_, code)) => code)
}

fn rate(finds: [Find]) -> List<(F64, Code)> {
  var maps = Maps<width>.blank(), rated = List<(F64, Code)>()
  for lane, find in finds { maps.set(lane, find.code.map()) }
  sketches = sketch(maps)
  for lane, find in finds {
    detail = detail_of(sketches[lane * sketch_steps..][..sketch_steps]) else continue

    // Wilder chaos smears its folds together.
    rated.push((F64(detail) / (1.0 + 2.0 * find.exponent), find.code))
  }

  rated
}

// Returns each lane's sketch, one after another.
simd fn sketch(maps: Maps<width>) -> List<Point> {
  var x = [trial.start.x; width], y = [trial.start.y; width]
  for _ in 0..trial.total_steps { maps.advance(edit x, edit y) }

  var sketches = List.filled(width * sketch_steps, trial.start)
  for step in 0..sketch_steps {
    maps.advance(edit x, edit y)
    for lane in 0..width {
      sketches[lane * sketch_steps + step] = Point { x: x[lane], y: y[lane] }
    }
  }

  sketches
}

// Counts the borders between marked and empty cells, so lace scores more than a blob or a wire.
// Returns none if the cloud is too slight to print, as a wire or a few specks are.
pub fn detail_of(cloud: [Point]) -> Int? { detail_in(try frame.around(cloud), cloud) }

// The same, for a cloud whose frame is known.
pub fn detail_in(fitted: Frame, cloud: [Point]) -> Int? {
  var rows = [u64(0); grid]
  for point in cloud {
    p = fitted.place(point)
    rows[cell(p.y)] |= u64(1) << cell(p.x)
  }

  if rows.sum(row => Int(row.count_ones())) < least_cells { return none }

  var borders = 0
  for i in 1..grid {
    borders += (rows[i] ^ (rows[i] >> 1)).count_ones() + (rows[i] ^ rows[i - 1]).count_ones()
  }

  borders
}

// A point on the circle's very edge belongs to the last cell.
fn cell(coordinate: F64) -> Int {
  ((coordinate + 1.0) * F64(grid / 2)).to_int_clamped(0, grid - 1)
}
