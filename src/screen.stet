// The trial, run on many maps side by side with vector instructions.
//
// All the maps take each stage together. Between stages, those that have a verdict leave, and the
// last of the rest take their places, so that the vectors stay full. Within a stage a runaway just
// overflows in its own lane, since no operation mixes lanes.
import masks
import ./lanes { Maps, Points, note_escapes }
import ./quadratic { Point }
import ./trial { Verdict, companion_gap, leg_steps, repeat_distance }

// One vector's step has to wait for its last, so a row is several vectors wide.
pub const width = 16

type Row = [F64; width]

// Map i is in lane `i % width` of row `i / width`.
pub data Candidates { rows: List<Maps<width>>, count: Size }
  where rows.size == count.ceil_div(width)

// `ends` says where each chaotic map's orbit was when its trial ended, in the maps' order.
pub data Screened { verdicts: List<Verdict>, ends: List<Point> }

// How a row of maps on trial is doing. `repeated` and `staying` have a bit for each lane, from the
// last stage. A lane with neither left the bounds.
type Block {
  orbits: Points<width> = Points.all(trial.start),
  companions: Points<width> = Points.all(trial.start),
  growth: Row = [0.0; width],
  repeated: u16 = 0,
  staying: u16 = 0,
}

// Lane k of row b holds the map whose index is `on_trial[b * width + k]`. The last row's spare
// lanes hold leftovers, which run too but are never read.
type Pool { rows: List<Maps<width>>, blocks: List<Block>, on_trial: List<Int> }

pub fn one_at_a_time(take candidates: Candidates) -> Screened {
  var screened = Screened { verdicts: [], ends: [] }
  for i in 0..candidates.count {
    map = candidates.rows[i / width].get(i % width)
    verdict = trial.judge(map)
    screened.verdicts.push(verdict)
    if verdict is :chaotic(_) { screened.ends.push(trial.end_of(map)) }
  }

  screened
}

pub fn side_by_side(take candidates: Candidates) -> Screened {
  tested claim same as one_at_a_time

  Candidates { rows, count } = take candidates
  var verdicts = List.filled(count, Verdict.flew_apart)
  var pool = Pool {
    blocks: List.filled(rows.size, Block {}),
    rows,
    on_trial: List.filled_by(count, index => index),
  }

  for legs in trial.settling_legs {
    for i, edit block in pool.blocks { block.settle(pool.rows[i], legs) }
    pool.dismiss(edit verdicts)
  }

  for edit block in pool.blocks { block.add_companions() }
  for _ in 0..trial.measuring_stages {
    for i, edit block in pool.blocks { block.measure(pool.rows[i]) }
    pool.dismiss(edit verdicts)
  }

  var ends = List<(Int, Point)>()
  for slot, index in pool.on_trial {
    block = pool.blocks[slot / width]
    verdicts[index] = trial.finished(block.growth[slot % width])
    if verdicts[index] is :chaotic(_) { ends.push((index, block.orbits.get(slot % width))) }
  }

  ends.sort_by(((index, _)) => index)
  Screened { verdicts, ends: ends.map(((_, end)) => end) }
}

// Takes out each map that left the bounds or repeated in the last stage. A verdict starts as
// `:flew_apart`, so only those that repeated need one.
fn Pool.dismiss(edit self, edit verdicts: [Verdict]) {
  if @on_trial.size % width != 0 and edit @blocks.last() is some(last) {
    used = u16((1 << (@on_trial.size % width)) - 1)
    (last.repeated, last.staying) = (last.repeated & used, last.staying & used)
  }

  var kept = 0
  for row, block in @blocks {
    kept += block.staying.count_ones()
    each_lane(block.repeated, lane => {
      verdicts[@on_trial[row * width + lane]] =
        trial.repeating(@rows[row].get(lane), block.orbits.get(lane))
    })
  }

  // There are as many gaps before `kept` as there are maps after it.
  var source_row = @blocks.size, movers: u16 = 0
  for row in 0..kept.ceil_div(width) {
    wanted = u16((1 << min(kept - row * width, width)) - 1)
    each_lane(~@blocks[row].staying & wanted, gap => {
      while movers == 0 {
        source_row -= 1
        movers = @blocks[source_row].staying
      }

      lane = movers.bit_width() - 1
      movers ^= u16(1) << lane
      @move(source_row, lane, row, gap)
    })
  }

  @on_trial.truncate(kept)
  @rows.truncate(kept.ceil_div(width))
  @blocks.truncate(kept.ceil_div(width))
}

inline fn each_lane(mask: u16, f: fn(masks.Lane16)) {
  var rest = u64(mask)
  while rest != 0 {
    f(masks.first_set_bit(rest))
    rest = masks.clear_first_set_bit(rest)
  }
}

inline fn Pool.move(edit self, row: Int, lane: masks.Lane16, to_row: Int, to_lane: masks.Lane16) {
  (map, at) = (@rows[row].get(lane), @blocks[row].orbits.get(lane))
  (companion, growth) = (@blocks[row].companions.get(lane), @blocks[row].growth[lane])
  @rows[to_row].set(to_lane, map)
  edit to = @blocks[to_row]
  to.orbits.set(to_lane, at)
  to.companions.set(to_lane, companion)
  to.growth[to_lane] = growth
  @on_trial[to_row * width + to_lane] = @on_trial[row * width + lane]
}

simd fn Block.settle(edit self, maps: Maps<width>, legs: Int) {
  var x = copy @orbits.x, y = copy @orbits.y
  var inside = [lanes.flag_set; width], nearest = [F64.infinity(); width]
  for _ in 0..legs {
    for _ in 0..leg_steps {
      maps.advance(edit x, edit y)
      note_escapes(edit inside, x, y)
    }

    note_nearest(edit nearest, x, y, @orbits)
  }

  @end_stage(x, y, inside, nearest)
}

fn Block.add_companions(edit self) {
  @companions = @orbits
  for edit x in @companions.x { x += companion_gap }
}

simd fn Block.measure(edit self, maps: Maps<width>) {
  var x = copy @orbits.x, y = copy @orbits.y
  var inside = [lanes.flag_set; width], nearest = [F64.infinity(); width]
  var companion_x = @companions.x, companion_y = @companions.y, stretch = [1.0; width]
  for _ in 0..trial.measuring_legs {
    for _ in 0..leg_steps {
      maps.advance(edit x, edit y)
      maps.advance(edit companion_x, edit companion_y)
      note_escapes(edit inside, x, y)
    }

    note_nearest(edit nearest, x, y, @orbits)
    for k in 0..width {
      (dx, dy) = (companion_x[k] - x[k], companion_y[k] - y[k])
      factor = (dx * dx + dy * dy).sqrt() * (1.0 / companion_gap)
      shrink = 1.0 / factor
      companion_x[k] = x[k] + dx * shrink
      companion_y[k] = y[k] + dy * shrink
      stretch[k] *= factor
    }
  }

  for k in 0..width { @growth[k] += stretch[k].ln() }
  @end_stage(x, y, inside, nearest)
  @companions = Points { x: companion_x, y: companion_y }
}

inline fn note_nearest(edit nearest: Row, x: Row, y: Row, anchors: Points<width>) {
  for k in 0..width {
    distance = (x[k] - anchors.x[k]).abs() + (y[k] - anchors.y[k]).abs()
    nearest[k] = if distance < nearest[k] { distance } else { nearest[k] }
  }
}

inline fn Block.end_stage(edit self, x: Row, y: Row, inside: [u64; width], nearest: Row) {
  for k in 0..width { (@orbits.x[k], @orbits.y[k]) = (x[k], y[k]) }

  bounded = masks.bitmask_x16(k => inside[k] != 0)
  repeated = masks.bitmask_x16(k => nearest[k] < repeat_distance)
  (@repeated, @staying) = (bounded & repeated, bounded & ~repeated)
}
