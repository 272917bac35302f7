// The trial, run on many maps side by side with vector instructions.
//
// All the maps take each stage together. Between stages, those that have a verdict leave, and the
// last of the rest take their places, so that the vectors stay full. Within a stage a runaway just
// overflows in its own lane, since no operation mixes lanes.
part screen_terms

import masks
import ./lanes { Maps, Points }
import ./quadratic { Point, Quadratic }
import ./trial {
  Verdict, companion_gap, dismissal, leg_steps, repeat_distance, settling_stages, steps_in,
}

// One vector's step has to wait for its last, so a row is several vectors wide.
pub const width = 16

type Row = [F64; width]

// Map i is in lane `i % width` of row `i / width`.
pub data Candidates { rows: List<Maps<width>>, count: Size }
  where rows.size == count.ceil_div(width)

// `ends` says where each chaotic map's orbit was when its trial ended, in the maps' order.
pub data Screened { verdicts: List<Verdict>, ends: List<Point> }

// How a row of maps on trial is doing. `repeated` and `staying` have a bit for each lane, from the
// last stage. A lane with neither left the bounds.
type Block {
  orbits: Points<width> = Points.all(trial.start),
  companions: Points<width> = Points.all(trial.start),
  growth: Row = [0.0; width],
  repeated: u16 = 0,
  staying: u16 = 0,
}

// Lane k of row b is slot `b * width + k`, and holds `maps[on_trial[slot]]`. The last row's spare
// lanes hold leftovers, which run too but are never read.
type Pool {
  rows: List<Maps<width>>,
  blocks: List<Block>,
  on_trial: List<Int>,
  maps: ProofOnly<List<Quadratic>>,
}

// The candidates' maps, in order.
pub spec fn Candidates.maps(self) -> [Quadratic] {
  claim result.size == @count
  claim every i in 0..@count { identical(result[i], @rows[i / width].lane(i % width)) }

  range_list(0, @count).map(i => @rows[i / width].lane(i % width))
}

// Whether these are the verdicts and ends that the maps get, each from its own trial.
pub spec fn Screened.is_true_of(self, maps: [Quadratic]) -> Bool {
  @verdicts.size == maps.size
    and (every i in 0..maps.size { identical(@verdicts[i], trial.verdict_of(maps[i])) })
    and identical(@ends[..], chaotic_ends(maps, maps.size))
}

// Where the trials ended for those of the first `count` maps that are chaotic.
spec fn chaotic_ends(maps: [Quadratic], count: Int) -> [Point] {
  require count <= maps.size

  if count <= 0 { return [] }
  (earlier, map) = (chaotic_ends(maps, count - 1), maps[count - 1])
  if trial.verdict_of(map) is :chaotic(_) { earlier + [trial.position(map, 4096)] } else { earlier }
}

pub fn one_at_a_time(take candidates: Candidates) -> Screened {
  spec maps = (old candidates).maps()
  claim result.is_true_of(maps)

  var screened = Screened { verdicts: [], ends: [] }
  for i in 0..candidates.count {
    invariant screened.verdicts.size == i and identical(screened.ends[..], chaotic_ends(maps, i))

    map = candidates.rows[i / width].get(i % width)
    verdict = trial.judge(map)
    screened.verdicts.push(verdict)
    if verdict is :chaotic(_) { screened.ends.push(trial.end_of(map)) }
  }

  screened
}

pub fn side_by_side(take candidates: Candidates) -> Screened {
  spec maps = (old candidates).maps()
  claim result.is_true_of(maps)
  claim same as one_at_a_time

  var verdicts = List.filled(candidates.count, Verdict.flew_apart), pool = Pool.of(candidates)
  for stage, legs in trial.settling_legs {
    // The pool has just the maps that are still on trial, and the others have their verdicts.
    invariant pool.is_after(stage, false) and are_verdicts_after(verdicts, maps, stage)

    pool.settle(legs, proof_only(stage))
    pool.dismiss(edit verdicts, proof_only(stage), proof_only(false))
  }

  pool.add_companions()
  for stage in settling_stages..trial.stage_count {
    // The same holds now that they have companions.
    invariant pool.is_after(stage, true) and are_verdicts_after(verdicts, maps, stage)

    pool.measure(proof_only(stage))
    pool.dismiss(edit verdicts, proof_only(stage), proof_only(true))
  }

  pool.conclude(verdicts)
}

fn Pool.of(take candidates: Candidates) -> Pool {
  claim identical(result.maps[..], (old candidates).maps()) and result.is_after(0, false)

  spec maps = candidates.maps()
  Candidates { rows, count } = take candidates
  Pool {
    blocks: List.filled(rows.size, Block {}),
    rows,
    on_trial: List.filled_by(count, index => index),
    maps: proof_only(maps),
  }
}

fn Pool.settle(edit self, legs: Int, stage: ProofOnly<Int>) {
  proved require 0 <= stage < settling_stages and legs == trial.legs_of(stage)
  proved require @is_after(stage, false)
  claim identical(@maps, old @maps) and @has_run(stage, false)

  for row in 0..@blocks.size {
    invariant @is_running(old self, row, stage, false)

    @blocks[row].settle(@rows[row], legs, stage)
  }
}

fn Pool.add_companions(edit self) {
  proved require @is_after(settling_stages, false)
  claim identical(@maps, old @maps) and @is_after(settling_stages, true)

  for row in 0..@blocks.size { @blocks[row].add_companions() }
}

fn Pool.measure(edit self, stage: ProofOnly<Int>) {
  proved require settling_stages <= stage < trial.stage_count and @is_after(stage, true)
  claim identical(@maps, old @maps) and @has_run(stage, true)

  for row in 0..@blocks.size {
    invariant @is_running(old self, row, stage, true)

    @blocks[row].measure(@rows[row], stage)
  }
}

// Gives the maps that lasted the whole trial their verdicts.
fn Pool.conclude(self, take verdicts: List<Verdict>) -> Screened {
  proved require @is_after(trial.stage_count, true)
  proved require are_verdicts_after(verdicts, @maps, trial.stage_count)
  claim result.is_true_of(@maps)

  var slots = List.filled(verdicts.size, 0)
  for slot, index in @on_trial {
    invariant verdicts.size == @maps.size and slots.size == @maps.size
    invariant every i in 0..@maps.size {
      if dismissal(@maps[i], trial.stage_count) is not none {
        identical(verdicts[i], trial.verdict_of(@maps[i]))
      }
    }

    invariant every s in 0..slot {
      i = @on_trial[s]
      identical(verdicts[i], trial.verdict_of(@maps[i]))
        and 0 <= slots[i] < slot
        and @on_trial[slots[i]] == i
    }

    prove @lane(slot).is_in_step(trial.stage_count, true)
    verdicts[index] = trial.finished(@blocks[slot / width].growth[slot % width])
    slots[index] = slot
  }

  prove every i in 0..@maps.size { identical(verdicts[i], trial.verdict_of(@maps[i])) }
  var ends = List<Point>()
  for index, verdict in verdicts {
    invariant identical(ends[..], chaotic_ends(@maps, index))

    if verdict is :chaotic(_) {
      proof trial.dismissal_is_not_chaos(@maps[index], trial.stage_count)
      slot = slots[index]
      prove 0 <= slot < @on_trial.size and @on_trial[slot] == index
      prove @lane(slot).is_in_step(trial.stage_count, true)
      ends.push(@blocks[slot / width].orbits.get(slot % width))
    }
  }

  Screened { verdicts, ends }
}

// Takes out each map that left the bounds or repeated in this stage.
fn Pool.dismiss(
  edit self,
  edit verdicts: [Verdict],
  stage: ProofOnly<Int>,
  has_companions: ProofOnly<Bool>,
) {
  proved require 0 <= stage < trial.stage_count and @has_run(stage, has_companions)
  proved require are_verdicts_after(verdicts, @maps, stage)
  claim identical(@maps, old @maps) and @is_after(stage + 1, has_companions)
  claim are_verdicts_after(verdicts, @maps, stage + 1)

  @clear_spare_lanes(stage, has_companions)
  @judge_repeats(edit verdicts, stage, has_companions)
  @close_gaps(stage, has_companions)
}

inline fn Pool.clear_spare_lanes(
  edit self,
  stage: ProofOnly<Int>,
  has_companions: ProofOnly<Bool>,
) {
  proved require 0 <= stage < trial.stage_count and @has_run(stage, has_companions)
  claim identical(@maps, old @maps) and @is_marked(stage, has_companions)

  if @on_trial.size % width != 0 and edit @blocks.last() is some(last) {
    used = first_lanes(@on_trial.size % width)
    (last.repeated, last.staying) = (both(last.repeated, used), both(last.staying, used))
  }
}

// A verdict starts as `:flew_apart`, so only the maps that repeated need one.
inline fn Pool.judge_repeats(
  self,
  edit verdicts: [Verdict],
  stage: ProofOnly<Int>,
  has_companions: ProofOnly<Bool>,
) {
  proved require 0 <= stage < trial.stage_count and @is_marked(stage, has_companions)
  proved require are_verdicts_after(verdicts, @maps, stage)
  claim are_verdicts_after(verdicts, @maps, stage + 1)

  for row, block in @blocks {
    var rest = u64(block.repeated)
    spec var from = 0
    while rest != 0 {
      invariant 0 <= from <= width and @has_judged(verdicts, stage, row * width + from)
      invariant every k in 0..64 {
        has_bit(rest, k) == (from <= k < width and has_bit(block.repeated, k))
      }

      decreases width - from

      lane = masks.first_set_bit(rest)
      prove @has_repeated(row * width + lane)
        and @lane(row * width + lane).is_in_step(stage + 1, has_companions)
      verdicts[@on_trial[row * width + lane]] =
        trial.repeating(@rows[row].get(lane), block.orbits.get(lane))
      rest = masks.clear_first_set_bit(rest)
      spec from = lane + 1
    }
  }
}

// Moves the last of the maps that stay into the places of those that don't.
inline fn Pool.close_gaps(edit self, stage: ProofOnly<Int>, has_companions: ProofOnly<Bool>) {
  proved require 0 <= stage < trial.stage_count and @is_marked(stage, has_companions)
  claim identical(@maps, old @maps) and @is_after(stage + 1, has_companions)

  spec marks = @marks()
  kept = count_staying(@blocks)
  proof none_stay_between(marks, @on_trial.size, marks.size * width)
  proof count_grows(marks, 0, @on_trial.size)

  // The slots before `done` are full, and the maps from `cursor` on have been moved.
  var movers = Movers { row: @blocks.size, lanes: 0, cursor: proof_only(@blocks.size * width) }
  spec var done = 0
  for row in 0..kept.ceil_div(width) {
    invariant done == min(row * width, kept) and movers.are_before_cursor(marks)
    invariant is_balanced(marks, kept, done, movers.cursor)

    var gaps =
      u64(both(complement(@blocks[row].staying), first_lanes(min(kept - row * width, width))))
    while gaps != 0 {
      invariant row * width <= done <= row * width + width and movers.are_before_cursor(marks)
      invariant is_balanced(marks, kept, done, movers.cursor)
      invariant @is_closing(old self, done, movers.cursor, stage + 1, has_companions)
      invariant every k in 0..64 {
        has_bit(gaps, k)
          == (k < width and done <= row * width + k < kept and not has_bit(marks[row], k))
      }

      decreases kept - done

      gap = masks.first_set_bit(gaps)
      spec cursor: Int = movers.cursor

      proof all_stay_between(marks, done, row * width + gap)
      proof count_grows(marks, 0, row * width + gap)
      lane = movers.next(@blocks, proof_only(marks))
      proof mover_is_past_kept(marks, kept, row * width + gap, movers.cursor, cursor)
      spec earlier = self
      @move(movers.row, lane, row, gap)
      proof move_closes_gap(
        old self,
        earlier,
        self,
        done,
        cursor,
        row * width + gap,
        movers.cursor,
        stage,
        has_companions,
      )
      gaps = masks.clear_first_set_bit(gaps)
      spec done = row * width + gap + 1
    }

    spec end = min(row * width + width, kept)

    proof all_stay_between(marks, done, end)
    spec done = end
  }

  proof none_left_between(marks, kept, movers.cursor)
  spec closed = self
  @on_trial.truncate(kept)
  @rows.truncate(kept.ceil_div(width))
  @blocks.truncate(kept.ceil_div(width))
  proof closing_ends(old self, closed, self, kept, movers.cursor, stage, has_companions)
}

inline fn count_staying(blocks: [Block]) -> Int {
  spec marks = marks_of(blocks)
  claim result == staying_before(marks, blocks.size * width)

  var count = 0
  for row, block in blocks {
    proof row_is_counted(marks, row)
    count += block.staying.count_ones()
  }

  count
}

// Visits the maps that stay, from the last one back. `lanes` are those that are left in `row`, and
// `cursor` is the slot that was visited last.
type Movers { row: Int, lanes: u16, cursor: ProofOnly<Int> }

// Returns the next one's lane.
inline fn Movers.next(edit self, blocks: [Block], marks: ProofOnly<List<u16>>) -> masks.Lane16 {
  proved require identical(marks[..], marks_of(blocks))
  proved require @are_before_cursor(marks) and staying_before(marks, @cursor) > 0
  claim @are_before_cursor(marks) and @cursor == @row * width + result and @cursor < old @cursor
  claim stays(marks, @cursor) and every slot in @cursor + 1..old @cursor { not stays(marks, slot) }

  while @lanes == 0 {
    invariant @are_before_cursor(marks) and @cursor <= old @cursor
    invariant every slot in @cursor..old @cursor { not stays(marks, slot) }
    decreases @row

    prove every slot in @row * width..@cursor { not stays(marks, slot) }

    @cursor = proof_only(@row * width)
    @row -= 1
    @lanes = blocks[@row].staying
  }

  lane = take_last_lane(edit @lanes)
  prove every slot in @row * width + lane + 1..@cursor { not stays(marks, slot) }

  @cursor = proof_only(@row * width + lane)
  lane
}

inline fn take_last_lane(edit mask: u16) -> masks.Lane16 {
  require mask != 0
  claim has_bit(old mask, result) and every k in result + 1..width { not has_bit(old mask, k) }
  claim every k in 0..width { has_bit(mask, k) == (has_bit(old mask, k) and k != result) }

  lane = mask.bit_width() - 1
  mask ^= u16(1) << lane
  lane
}

inline fn first_lanes(count: Int) -> u16 {
  require 0 <= count <= width
  claim every k in 0..64 { has_bit(result, k) == (k < count) }

  u16((1 << count) - 1)
}

inline fn both(a: u16, b: u16) -> u16 {
  claim every k in 0..64 { has_bit(result, k) == (has_bit(a, k) and has_bit(b, k)) }

  a & b
}

inline fn complement(a: u16) -> u16 {
  claim every k in 0..width { has_bit(result, k) == not has_bit(a, k) }

  ~a
}

inline fn Pool.move(edit self, row: Int, lane: masks.Lane16, to_row: Int, to_lane: masks.Lane16) {
  proved require @is_shaped()
    and 0 <= to_row * width + to_lane < row * width + lane < @on_trial.size
  claim @has_moved(old self, row * width + lane, to_row * width + to_lane)

  (map, at) = (@rows[row].get(lane), @blocks[row].orbits.get(lane))
  (companion, growth) = (@blocks[row].companions.get(lane), @blocks[row].growth[lane])
  @rows[to_row].set(to_lane, map)
  edit to = @blocks[to_row]
  to.orbits.set(to_lane, at)
  to.companions.set(to_lane, companion)
  to.growth[to_lane] = growth
  @on_trial[to_row * width + to_lane] = @on_trial[row * width + lane]
}

simd fn Block.settle(edit self, maps: Maps<width>, legs: Int, stage: ProofOnly<Int>) {
  proved require 0 <= stage < settling_stages and legs == trial.legs_of(stage)
  proved require @is_in_step(maps, stage, false)
  claim @is_in_step(maps, stage + 1, false) and @has_results(maps, stage)

  spec from = steps_in(stage)
  var x = copy @orbits.x, y = copy @orbits.y
  var inside = [lanes.flag_set; width], nearest = [F64.infinity(); width]
  for leg in 0..legs {
    invariant shows_repeats(nearest, maps, from, leg)

    for step in 0..leg_steps {
      invariant maps.lead_to(x, y, from + leg * leg_steps + step)

      maps.advance_watched(
        edit x,
        edit y,
        edit inside,
        proof_only(from),
        proof_only(from + leg * leg_steps + step),
      )
    }

    note_nearest(edit nearest, x, y, @orbits)
  }

  @end_stage(x, y, inside, nearest)
}

fn Block.add_companions(edit self) {
  claim identical(@orbits, old @orbits) and identical(@growth, old @growth)
  claim every k in 0..width {
    identical(@companions.get(k), Point { x: @orbits.x[k] + companion_gap, y: @orbits.y[k] })
  }

  @companions = @orbits
  for edit x in @companions.x { x += companion_gap }
}

simd fn Block.measure(edit self, maps: Maps<width>, stage: ProofOnly<Int>) {
  proved require settling_stages <= stage < trial.stage_count and @is_in_step(maps, stage, true)
  claim @is_in_step(maps, stage + 1, true) and @has_results(maps, stage)

  spec from = steps_in(stage)
  spec legs_done = (stage - settling_stages) * trial.measuring_legs

  var x = copy @orbits.x, y = copy @orbits.y
  var inside = [lanes.flag_set; width], nearest = [F64.infinity(); width]
  var companion_x = @companions.x, companion_y = @companions.y, stretch = [1.0; width]
  for leg in 0..trial.measuring_legs {
    invariant shows_repeats(nearest, maps, from, leg)
    invariant every k in 0..width {
      identical(stretch[k], trial.stretch_over(maps.lane(k), legs_done, leg))
    }

    for step in 0..leg_steps {
      invariant maps.lead_to(x, y, from + leg * leg_steps + step)
      invariant maps.are_flagged(inside, from, from + leg * leg_steps + step)
      invariant are_companions(companion_x, companion_y, maps, legs_done + leg, step)

      maps.advance_watched(
        edit x,
        edit y,
        edit inside,
        proof_only(from),
        proof_only(from + leg * leg_steps + step),
      )
      maps.advance(edit companion_x, edit companion_y)
    }

    note_nearest(edit nearest, x, y, @orbits)
    pull_in(edit companion_x, edit companion_y, edit stretch, x, y)
  }

  add_logarithms(edit @growth, stretch)
  @end_stage(x, y, inside, nearest)
  @companions = Points { x: companion_x, y: companion_y }
  proof results_follow(self, maps, stage, inside, nearest)
}

// Pulls each companion back in, and multiplies `stretch` by the factor by which its gap had grown.
inline fn pull_in(edit companion_x: Row, edit companion_y: Row, edit stretch: Row, x: Row, y: Row) {
  spec strayed = Points { x: old companion_x, y: old companion_y }
  claim every k in 0..width {
    at = Point { x: x[k], y: y[k] }
    identical(Point { x: companion_x[k], y: companion_y[k] }, trial.pulled_in(strayed.get(k), at))
      and identical(stretch[k], (old stretch)[k] * trial.gap_factor(strayed.get(k), at))
  }

  for k in 0..width {
    (dx, dy) = (companion_x[k] - x[k], companion_y[k] - y[k])
    factor = (dx * dx + dy * dy).sqrt() * (1.0 / companion_gap)
    shrink = 1.0 / factor
    companion_x[k] = x[k] + dx * shrink
    companion_y[k] = y[k] + dy * shrink
    stretch[k] *= factor
  }
}

inline fn add_logarithms(edit growth: Row, stretch: Row) {
  claim every k in 0..width { identical(growth[k], (old growth)[k] + stretch[k].ln()) }

  for k in 0..width { growth[k] += stretch[k].ln() }
}

// It passes over a NaN, which is near nothing.
inline fn note_nearest(edit nearest: Row, x: Row, y: Row, anchors: Points<width>) {
  claim every k in 0..width {
    if not (old nearest)[k].is_nan() {
      not nearest[k].is_nan()
        and (nearest[k] < repeat_distance)
          == ((old nearest)[k] < repeat_distance
            or trial.is_within(Point { x: x[k], y: y[k] }, anchors.get(k), repeat_distance))
    }
  }

  for k in 0..width {
    distance = (x[k] - anchors.x[k]).abs() + (y[k] - anchors.y[k]).abs()
    nearest[k] = if distance < nearest[k] { distance } else { nearest[k] }
  }
}

inline fn Block.end_stage(edit self, x: Row, y: Row, inside: [u64; width], nearest: Row) {
  claim identical(@companions, old @companions) and identical(@growth, old @growth)
  claim every k in 0..width { identical(@orbits.get(k), Point { x: x[k], y: y[k] }) }
  claim @has_masks_of(inside, nearest)

  for k in 0..width { (@orbits.x[k], @orbits.y[k]) = (x[k], y[k]) }

  bounded = masks.bitmask_x16(k => inside[k] != 0)
  repeated = masks.bitmask_x16(k => nearest[k] < repeat_distance)
  (@repeated, @staying) = (bounded & repeated, bounded & ~repeated)
}
