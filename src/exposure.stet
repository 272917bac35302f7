// Counts where a route's points fall on a square of cells.
import ./frame { Frame }
import ./lanes
import ./quadratic { Point }
import ./routes { Route, stretch_steps, width }

pub type Side = Int where 1 <= it <= 10_000

// How many points fell on a cell, and the total length of the steps that brought them there.
pub data Hits { count: F32 = 0.0, travel: F32 = 0.0 }

pub inline fn Hits.step_length(self) -> F64 { F64(@travel) / F64(@count) }

// `sums` has each cell's count and then its travel, row by row. After the square there's a gutter,
// which catches the strays that fall outside it.
pub type Film { pub readonly side: Side, sums: List<F32> }
  // The gutter has room for a stray's four cells, and for a `row` that begins at the last cell.
  claim @sums.size == 2 * (@side * @side + @side + 16)

pub fn Film.new(side: Side) -> Film {
  claim result.side == side

  Film { side, sums: List.filled(sum_count(side), F32(0)) }
}

// Keeps the memory, and leaves the sums for `expose` to replace.
pub fn Film.resize(edit self, side: Side) {
  claim @side == side

  @side = side
  @sums.truncate(sum_count(side))
  @sums.grow_to(sum_count(side), 0.0)
}

fn sum_count(side: Side) -> Size { 2 * (side * side + side + 16) }

// The system only provides memory when it's first written to, which takes a while.
pub fn Film.touch_memory(edit self) {
  claim @side == old @side

  for at in 0..@sums.size by 1024 { @sums[at] = 0.0 }
}

pub fn Film.set_hits(edit self, cell: Int, hits: Hits) {
  require 0 <= cell < @side * @side

  (@sums[2 * cell], @sums[2 * cell + 1]) = (hits.count, hits.travel)
}

pub inline fn Film.hits(self, cell: Int) -> Hits {
  Hits { count: @sums[2 * cell], travel: @sums[2 * cell + 1] }
}

pub data Row { counts: [F32; 16], travels: [F32; 16] }

// The hits on sixteen cells from `first` on. Any from `end` on count as bare.
pub inline fn Film.row(self, first: Size, end: Size) -> Row {
  require first < end <= @side * @side
  claim never panics

  (pairs, inside) = (@sums[2 * first..2 * first + 32], i32(min(end - first, 16)))
  var counts = [F32(0); 16], travels = [F32(0); 16]
  for k in 0..16 { (counts[k], travels[k]) = (pairs[2 * k], pairs[2 * k + 1]) }
  for k in 0..16 {
    counts[k] = if i32(k) < inside { counts[k] } else { 0.0 }
  }

  Row { counts, travels }
}

// A batch is retraced in one go, and its points are then added a group at a time.
const batch_size = width * stretch_steps
const group_size = 16
const batch_groups = batch_size / group_size

// Points in a row, as the frame projects them. The first is at `lead`, after the one before it.
const lead = width

type Batch {
  x: [F64; lead + batch_size] = [0.0; lead + batch_size],
  y: [F64; lead + batch_size] = [0.0; lead + batch_size],
}

// What a group of points adds to the sums. From its `offset_of` on, each point has four numbers in
// `upper` for the two cells from its `corner`, and four in `lower` for the two cells below those.
type Shares {
  upper: [F32; 4 * group_size] = [0.0; 4 * group_size],
  lower: [F32; 4 * group_size] = [0.0; 4 * group_size],
  corner: [u32; group_size] = [0; group_size],
}

// This order takes the fewest shuffles to make.
inline fn offset_of(point: Int) -> Int { point % 4 * group_size + point / 4 * 4 }

// Replaces the sums with those of `route`. `frame` measures in cells, from the square's center.
// Each point is shared among the four cells around it, so that fine threads come out smooth.
//
// The sums are rounded as they grow, so the points have to be added in their order.
pub simd fn Film.expose(edit self, route: Route, frame: Frame) {
  claim @side == old @side

  @sums.fill(0.0)
  var batch = Box.of(Batch {}), queue = [Shares {}; 4]
  side = @side
  edit sums = @sums[..]
  for done in 0..route.points by batch_size {
    batch.retrace(route, done / stretch_steps, frame)

    // Points past the route's end become strays.
    if route.points - done < batch_size { batch.x[lead + route.points - done..].fill(F64.nan()) }

    // The shares wait in a queue while their cells are fetched, and the next ones are worked out.
    for group in 0..batch_groups + 2 {
      if group < batch_groups { batch.share(group, side, edit queue[group & 3]) }
      if group >= 2 {
        add(edit sums, side, queue[(group - 2) & 3], queue[(group - 1) & 3])
      }
    }
  }
}

// Fills the batch with the route's points, from stretch `first` on.
inline fn Batch.retrace(edit self, route: Route, first: Size, frame: Frame) {
  claim every lane in 0..width { @has_stretch(route, first, frame, lane, stretch_steps) }

  (maps, starts) = (route.maps(), route.starts(first))
  before = frame.project(starts.get(0))
  (@x[lead - 1], @y[lead - 1]) = (before.x, before.y)

  var x = copy starts.x, y = copy starts.y
  for block in 0..stretch_steps / width {
    invariant route.is_retraced(x, y, first, block * width)

    var projected_x = [[0.0; width]; width], projected_y = [[0.0; width]; width]
    for step in 0..width {
      invariant every s in 0..step {
        every k in 0..width {
          is_projected(
            projected_x[s][k],
            projected_y[s][k],
            route,
            frame,
            first + k,
            block * width + s,
          )
        }
      }

      maps.advance(edit x, edit y)
      prove route.is_retraced(x, y, first, block * width + step + 1)
      for k in 0..width {
        p = frame.project(Point { x: x[k], y: y[k] })
        (projected_x[step][k], projected_y[step][k]) = (p.x, p.y)
      }
    }

    (steps_x, steps_y) = (lanes.transposed(projected_x), lanes.transposed(projected_y))
    for lane in 0..width {
      invariant every k in 0..width {
        @has_stretch(route, first, frame, k, block * width + if k < lane { width } else { 0 })
      }

      at = lead + lane * stretch_steps + block * width
      for k in 0..width { @x[at + k] = steps_x[lane][k] }
      for k in 0..width { @y[at + k] = steps_y[lane][k] }
    }
  }
}

// Whether the batch has the first `steps` points of the stretch in this lane.
spec fn Batch.has_stretch(
  self,
  route: Route,
  first: Int,
  frame: Frame,
  lane: Int,
  steps: Int,
) -> Bool {
  require 0 <= lane < width, steps <= stretch_steps

  every step in 0..steps {
    is_projected(
      @x[lead + lane * stretch_steps + step],
      @y[lead + lane * stretch_steps + step],
      route,
      frame,
      first + lane,
      step,
    )
  }
}

// Whether (x, y) is where the frame puts one of a stretch's points, if the route has that stretch.
spec fn is_projected(x: F64, y: F64, route: Route, frame: Frame, stretch: Int, step: Int) -> Bool {
  if stretch * stretch_steps < route.points {
    identical(Point { x, y }, frame.project(route.after(stretch * stretch_steps + step + 1)))
  }
}

inline fn Batch.share(self, group: Int, side: Side, edit shares: Shares) {
  require 0 <= group < batch_groups

  (at, last, gutter) = (lead + group * group_size, F64(side - 1), F64(side * side))
  var parts = [[F32(0); group_size]; 8], corner = [u32(0); group_size]
  for k in 0..group_size {
    (dx, dy) = (@x[at + k] - @x[at + k - 1], @y[at + k] - @y[at + k - 1])
    travel = (dx * dx + dy * dy).sqrt()

    (x, y) = (@x[at + k] + last / 2.0, @y[at + k] + last / 2.0)
    (column, row) = (x.floor(), y.floor())
    is_inside = (0.0 <= x) & (x < last) & (0.0 <= y) & (y < last)
    cell = if is_inside { row.mul_add(F64(side), column) } else { gutter }
    corner[k] = u32(cell.to_int_clamped(0, 1 << 30))

    (right, down) = (x - column, y - row)
    (left, up) = (1.0 - right, 1.0 - down)
    (parts[0][k], parts[1][k]) = (F32(left * up), F32(left * up * travel))
    (parts[2][k], parts[3][k]) = (F32(right * up), F32(right * up * travel))
    (parts[4][k], parts[5][k]) = (F32(left * down), F32(left * down * travel))
    (parts[6][k], parts[7][k]) = (F32(right * down), F32(right * down * travel))
  }

  // Each point's parts go to its `offset_of`, a whole vector at a time.
  for row in 0..4 {
    first = row * group_size
    for k in 0..group_size { shares.upper[first + k] = parts[k % 4][k / 4 * 4 + row] }
    for k in 0..group_size { shares.lower[first + k] = parts[4 + k % 4][k / 4 * 4 + row] }
  }

  for k in 0..group_size { shares.corner[k] = corner[k] }
}

inline fn add(edit sums: [F32], side: Side, shares: Shares, next: Shares) {
  for point in 0..group_size {
    sums.prefetch(2 * Int(next.corner[point]))
    sums.prefetch(2 * Int(next.corner[point]) + 2 * side)

    at = 2 * Int(shares.corner[point])
    edit cells = sums[at..at + 2 * side + 4]
    for k in 0..4 { cells[k] += shares.upper[offset_of(point) + k] }
    for k in 0..4 { cells[2 * side + k] += shares.lower[offset_of(point) + k] }
  }
}
