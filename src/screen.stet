// The trial, run on many maps side by side with vector instructions.
//
// All the maps take each stage together. Between stages, those that have a verdict leave, and the
// last of the rest take their places, so that the vectors stay full. Within a stage a runaway just
// overflows in its own lane, since no operation mixes lanes.
part screen_terms

import masks
import ./lanes { Maps, Points }
import ./quadratic { Point, Quadratic }
import ./trial {
  Verdict, companion_gap, dismissal, leg_steps, repeat_distance, settling_stages, steps_in,
}

// One vector's step has to wait for its last, so a row is several vectors wide.
pub const width = 16

type Row = [F64; width]

// Map i is in lane `i % width` of row `i / width`.
pub data Candidates { rows: List<Maps<width>>, count: Size }
  where rows.size == count.ceil_div(width)

// `ends` says where each chaotic map's orbit was when its trial ended, in the maps' order.
pub data Screened { verdicts: List<Verdict>, ends: List<Point> }

// How a row of maps on trial is doing. `repeated` and `staying` have a bit for each lane, from the
// last stage. A lane with neither left the bounds.
type Block {
  orbits: Points<width> = Points.all(trial.start),
  companions: Points<width> = Points.all(trial.start),
  growth: Row = [0.0; width],
  repeated: u16 = 0,
  staying: u16 = 0,
}

// Lane k of row b holds the map whose index is `on_trial[b * width + k]`. The last row's spare
// lanes hold leftovers, which run too but are never read.
type Pool { rows: List<Maps<width>>, blocks: List<Block>, on_trial: List<Int> }

pub fn one_at_a_time(take candidates: Candidates) -> Screened {
  var screened = Screened { verdicts: [], ends: [] }
  for i in 0..candidates.count {
    map = candidates.rows[i / width].get(i % width)
    verdict = trial.judge(map)
    screened.verdicts.push(verdict)
    if verdict is :chaotic(_) { screened.ends.push(trial.end_of(map)) }
  }

  screened
}

pub fn side_by_side(take candidates: Candidates) -> Screened {
  tested claim same as one_at_a_time

  Candidates { rows, count } = take candidates
  var verdicts = List.filled(count, Verdict.flew_apart)
  var pool = Pool {
    blocks: List.filled(rows.size, Block {}),
    rows,
    on_trial: List.filled_by(count, index => index),
  }

  for stage, legs in trial.settling_legs {
    for i, edit block in pool.blocks { block.settle(pool.rows[i], legs, proof_only(stage)) }
    pool.dismiss(edit verdicts)
  }

  for edit block in pool.blocks { block.add_companions() }
  for stage in settling_stages..trial.stage_count {
    for i, edit block in pool.blocks { block.measure(pool.rows[i], proof_only(stage)) }
    pool.dismiss(edit verdicts)
  }

  var ends = List<(Int, Point)>()
  for slot, index in pool.on_trial {
    block = pool.blocks[slot / width]
    verdicts[index] = trial.finished(block.growth[slot % width])
    if verdicts[index] is :chaotic(_) { ends.push((index, block.orbits.get(slot % width))) }
  }

  ends.sort_by(((index, _)) => index)
  Screened { verdicts, ends: ends.map(((_, end)) => end) }
}

// Takes out each map that left the bounds or repeated in the last stage. A verdict starts as
// `:flew_apart`, so only those that repeated need one.
fn Pool.dismiss(edit self, edit verdicts: [Verdict]) {
  if @on_trial.size % width != 0 and edit @blocks.last() is some(last) {
    used = u16((1 << (@on_trial.size % width)) - 1)
    (last.repeated, last.staying) = (last.repeated & used, last.staying & used)
  }

  var kept = 0
  for row, block in @blocks {
    kept += block.staying.count_ones()
    each_lane(block.repeated, lane => {
      verdicts[@on_trial[row * width + lane]] =
        trial.repeating(@rows[row].get(lane), block.orbits.get(lane))
    })
  }

  // There are as many gaps before `kept` as there are maps after it.
  var source_row = @blocks.size, movers: u16 = 0
  for row in 0..kept.ceil_div(width) {
    wanted = u16((1 << min(kept - row * width, width)) - 1)
    each_lane(~@blocks[row].staying & wanted, gap => {
      while movers == 0 {
        source_row -= 1
        movers = @blocks[source_row].staying
      }

      lane = movers.bit_width() - 1
      movers ^= u16(1) << lane
      @move(source_row, lane, row, gap)
    })
  }

  @on_trial.truncate(kept)
  @rows.truncate(kept.ceil_div(width))
  @blocks.truncate(kept.ceil_div(width))
}

inline fn each_lane(mask: u16, f: fn(masks.Lane16)) {
  var rest = u64(mask)
  while rest != 0 {
    f(masks.first_set_bit(rest))
    rest = masks.clear_first_set_bit(rest)
  }
}

inline fn Pool.move(edit self, row: Int, lane: masks.Lane16, to_row: Int, to_lane: masks.Lane16) {
  (map, at) = (@rows[row].get(lane), @blocks[row].orbits.get(lane))
  (companion, growth) = (@blocks[row].companions.get(lane), @blocks[row].growth[lane])
  @rows[to_row].set(to_lane, map)
  edit to = @blocks[to_row]
  to.orbits.set(to_lane, at)
  to.companions.set(to_lane, companion)
  to.growth[to_lane] = growth
  @on_trial[to_row * width + to_lane] = @on_trial[row * width + lane]
}

simd fn Block.settle(edit self, maps: Maps<width>, legs: Int, stage: ProofOnly<Int>) {
  proved require 0 <= stage < settling_stages and legs == trial.legs_of(stage)
  proved require @is_in_step(maps, stage, false)
  claim @is_in_step(maps, stage + 1, false) and @has_results(maps, stage)

  spec from = steps_in(stage)
  var x = copy @orbits.x, y = copy @orbits.y
  var inside = [lanes.flag_set; width], nearest = [F64.infinity(); width]
  for leg in 0..legs {
    invariant maps.lead_to(x, y, from + leg * leg_steps)
    invariant maps.are_flagged(inside, from, from + leg * leg_steps)
    invariant shows_repeats(nearest, maps, from, leg)

    for step in 0..leg_steps {
      invariant maps.lead_to(x, y, from + leg * leg_steps + step)
      invariant maps.are_flagged(inside, from, from + leg * leg_steps + step)

      maps.advance_watched(
        edit x,
        edit y,
        edit inside,
        proof_only(from),
        proof_only(from + leg * leg_steps + step),
      )
    }

    note_nearest(edit nearest, x, y, @orbits)
  }

  @end_stage(x, y, inside, nearest)
  proof results_follow(self, maps, stage, inside, nearest)
}

fn Block.add_companions(edit self) {
  claim identical(@orbits, old @orbits) and identical(@growth, old @growth)
  claim every k in 0..width {
    identical(@companions.get(k), Point { x: @orbits.x[k] + companion_gap, y: @orbits.y[k] })
  }

  @companions = @orbits
  for edit x in @companions.x { x += companion_gap }
}

simd fn Block.measure(edit self, maps: Maps<width>, stage: ProofOnly<Int>) {
  proved require settling_stages <= stage < trial.stage_count and @is_in_step(maps, stage, true)
  claim @is_in_step(maps, stage + 1, true) and @has_results(maps, stage)

  spec from = steps_in(stage)
  spec legs_done = (stage - settling_stages) * trial.measuring_legs
  proof trial.measuring_begins_at(stage - settling_stages)

  var x = copy @orbits.x, y = copy @orbits.y
  var inside = [lanes.flag_set; width], nearest = [F64.infinity(); width]
  var companion_x = @companions.x, companion_y = @companions.y, stretch = [1.0; width]
  for leg in 0..trial.measuring_legs {
    invariant maps.lead_to(x, y, from + leg * leg_steps)
    invariant maps.are_flagged(inside, from, from + leg * leg_steps)
    invariant shows_repeats(nearest, maps, from, leg)
    invariant are_companions(companion_x, companion_y, maps, legs_done + leg, 0)
    invariant every k in 0..width {
      identical(stretch[k], trial.stretch_over(maps.lane(k), legs_done, leg))
    }

    for step in 0..leg_steps {
      invariant maps.lead_to(x, y, from + leg * leg_steps + step)
      invariant maps.are_flagged(inside, from, from + leg * leg_steps + step)
      invariant are_companions(companion_x, companion_y, maps, legs_done + leg, step)

      maps.advance_watched(
        edit x,
        edit y,
        edit inside,
        proof_only(from),
        proof_only(from + leg * leg_steps + step),
      )
      maps.advance(edit companion_x, edit companion_y)
    }

    note_nearest(edit nearest, x, y, @orbits)
    pull_in(edit companion_x, edit companion_y, edit stretch, x, y)
  }

  add_logarithms(edit @growth, stretch)
  @end_stage(x, y, inside, nearest)
  @companions = Points { x: companion_x, y: companion_y }
  proof results_follow(self, maps, stage, inside, nearest)
}

// Pulls each companion back in, and multiplies `stretch` by the factor by which its gap had grown.
inline fn pull_in(edit companion_x: Row, edit companion_y: Row, edit stretch: Row, x: Row, y: Row) {
  spec strayed = Points { x: old companion_x, y: old companion_y }
  claim every k in 0..width {
    at = Point { x: x[k], y: y[k] }
    identical(Point { x: companion_x[k], y: companion_y[k] }, trial.pulled_in(strayed.get(k), at))
      and identical(stretch[k], (old stretch)[k] * trial.gap_factor(strayed.get(k), at))
  }

  for k in 0..width {
    (dx, dy) = (companion_x[k] - x[k], companion_y[k] - y[k])
    factor = (dx * dx + dy * dy).sqrt() * (1.0 / companion_gap)
    shrink = 1.0 / factor
    companion_x[k] = x[k] + dx * shrink
    companion_y[k] = y[k] + dy * shrink
    stretch[k] *= factor
  }
}

inline fn add_logarithms(edit growth: Row, stretch: Row) {
  claim every k in 0..width { identical(growth[k], (old growth)[k] + stretch[k].ln()) }

  for k in 0..width { growth[k] += stretch[k].ln() }
}

// It passes over a NaN, which is near nothing.
inline fn note_nearest(edit nearest: Row, x: Row, y: Row, anchors: Points<width>) {
  claim every k in 0..width {
    if not (old nearest)[k].is_nan() {
      not nearest[k].is_nan()
        and (nearest[k] < repeat_distance)
          == ((old nearest)[k] < repeat_distance
            or trial.is_within(Point { x: x[k], y: y[k] }, anchors.get(k), repeat_distance))
    }
  }

  for k in 0..width {
    distance = (x[k] - anchors.x[k]).abs() + (y[k] - anchors.y[k]).abs()
    nearest[k] = if distance < nearest[k] { distance } else { nearest[k] }
  }
}

inline fn Block.end_stage(edit self, x: Row, y: Row, inside: [u64; width], nearest: Row) {
  claim identical(@companions, old @companions) and identical(@growth, old @growth)
  claim every k in 0..width { identical(@orbits.get(k), Point { x: x[k], y: y[k] }) }
  claim @has_masks_of(inside, nearest)

  for k in 0..width { (@orbits.x[k], @orbits.y[k]) = (x[k], y[k]) }

  bounded = masks.bitmask_x16(k => inside[k] != 0)
  repeated = masks.bitmask_x16(k => nearest[k] < repeat_distance)
  (@repeated, @staying) = (bounded & repeated, bounded & ~repeated)
}
