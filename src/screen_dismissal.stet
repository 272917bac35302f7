// Between stages, the maps that have a verdict leave the pool, and the rest close up.
part of screen

// Takes out each map that left the bounds or repeated in this stage.
fn Pool.dismiss(
  edit self,
  edit verdicts: [Verdict],
  stage: ProofOnly<Int>,
  has_companions: ProofOnly<Bool>,
) {
  proved require 0 <= stage < trial.stage_count and @has_run(stage, has_companions)
  proved require are_verdicts_after(verdicts, @maps, stage)
  claim identical(@maps, old @maps) and @is_after(stage + 1, has_companions)
  claim are_verdicts_after(verdicts, @maps, stage + 1)

  @clear_spare_lanes(stage, has_companions)
  @judge_repeats(edit verdicts, stage, has_companions)
  @close_gaps(stage, has_companions)
}

inline fn Pool.clear_spare_lanes(
  edit self,
  stage: ProofOnly<Int>,
  has_companions: ProofOnly<Bool>,
) {
  proved require 0 <= stage < trial.stage_count and @has_run(stage, has_companions)
  claim identical(@maps, old @maps) and @is_marked(stage, has_companions)

  if @on_trial.size % width != 0 and edit @blocks.last() is some(last) {
    used = first_lanes(@on_trial.size % width)
    (last.repeated, last.staying) = (both(last.repeated, used), both(last.staying, used))
  }
}

// A verdict starts as `:flew_apart`, so only the maps that repeated need one.
inline fn Pool.judge_repeats(
  self,
  edit verdicts: [Verdict],
  stage: ProofOnly<Int>,
  has_companions: ProofOnly<Bool>,
) {
  proved require 0 <= stage < trial.stage_count and @is_marked(stage, has_companions)
  proved require are_verdicts_after(verdicts, @maps, stage)
  claim are_verdicts_after(verdicts, @maps, stage + 1)

  for row, block in @blocks {
    var rest = u64(block.repeated)
    spec var from = 0
    while rest != 0 {
      invariant 0 <= from <= width and @has_judged(verdicts, stage, row * width + from)
      invariant every k in 0..64 {
        has_bit(rest, k) == (from <= k < width and has_bit(block.repeated, k))
      }

      decreases width - from

      lane = masks.first_set_bit(rest)
      prove @has_repeated(row * width + lane)
        and @lane(row * width + lane).is_in_step(stage + 1, has_companions)
      verdicts[@on_trial[row * width + lane]] =
        trial.repeating(@rows[row].get(lane), block.orbits.get(lane))
      rest = masks.clear_first_set_bit(rest)
      spec from = lane + 1
    }
  }
}

// Moves the last of the maps that stay into the slots of those that don't.
inline fn Pool.close_gaps(edit self, stage: ProofOnly<Int>, has_companions: ProofOnly<Bool>) {
  proved require 0 <= stage < trial.stage_count and @is_marked(stage, has_companions)
  claim identical(@maps, old @maps) and @is_after(stage + 1, has_companions)

  spec marks = @marks()
  kept = count_staying(@blocks)
  proof none_stay_between(marks, @on_trial.size, marks.size * width)
  proof count_grows(marks, 0, @on_trial.size)

  // The slots before `done` are full, and the maps from `cursor` on have been moved.
  var movers = Movers { row: @blocks.size, lanes: 0, cursor: proof_only(@blocks.size * width) }
  spec var done = 0
  for row in 0..kept.ceil_div(width) {
    invariant done == min(row * width, kept) and movers.are_before_cursor(marks)

    // There's a map left to move for each gap that's left.
    invariant is_balanced(marks, kept, done, movers.cursor)

    var gaps =
      u64(both(complement(@blocks[row].staying), first_lanes(min(kept - row * width, width))))
    while gaps != 0 {
      invariant row * width <= done <= row * width + width and movers.are_before_cursor(marks)
      invariant is_balanced(marks, kept, done, movers.cursor)
      invariant @is_closing(old self, done, movers.cursor, stage + 1, has_companions)
      invariant every k in 0..64 {
        has_bit(gaps, k)
          == (k < width and done <= row * width + k < kept and not has_bit(marks[row], k))
      }

      decreases kept - done

      gap = masks.first_set_bit(gaps)
      spec cursor: Int = movers.cursor

      proof all_stay_between(marks, done, row * width + gap)
      proof count_grows(marks, 0, row * width + gap)
      lane = movers.next(@blocks, proof_only(marks))
      proof mover_is_past_kept(marks, kept, row * width + gap, movers.cursor, cursor)
      spec earlier = self
      @move(movers.row, lane, row, gap)
      proof move_closes_gap(
        old self,
        earlier,
        self,
        done,
        cursor,
        row * width + gap,
        movers.cursor,
        stage,
        has_companions,
      )
      gaps = masks.clear_first_set_bit(gaps)
      spec done = row * width + gap + 1
    }

    spec end = min(row * width + width, kept)

    proof all_stay_between(marks, done, end)
    spec done = end
  }

  proof none_left_between(marks, kept, movers.cursor)
  spec closed = self
  @on_trial.truncate(kept)
  @rows.truncate(kept.ceil_div(width))
  @blocks.truncate(kept.ceil_div(width))
  proof closing_ends(old self, closed, self, kept, movers.cursor, stage, has_companions)
}

inline fn count_staying(blocks: [Block]) -> Int {
  spec marks = marks_of(blocks)
  claim result == staying_before(marks, blocks.size * width)

  var count = 0
  for row, block in blocks {
    proof row_is_counted(marks, row)
    count += block.staying.count_ones()
  }

  count
}

// Visits the maps that stay, from the last one back. `lanes` are those that are left in `row`, and
// `cursor` is the slot that was visited last.
type Movers { row: Int, lanes: u16, cursor: ProofOnly<Int> }

// Returns the next one's lane.
inline fn Movers.next(edit self, blocks: [Block], marks: ProofOnly<List<u16>>) -> masks.Lane16 {
  proved require identical(marks[..], marks_of(blocks))
  proved require @are_before_cursor(marks) and staying_before(marks, @cursor) > 0
  claim @are_before_cursor(marks) and @cursor == @row * width + result and @cursor < old @cursor
  claim stays(marks, @cursor) and every slot in @cursor + 1..old @cursor { not stays(marks, slot) }

  while @lanes == 0 {
    invariant @are_before_cursor(marks) and @cursor <= old @cursor
    invariant every slot in @cursor..old @cursor { not stays(marks, slot) }
    decreases @row

    // This row has no map left to move.
    prove every slot in @row * width..@cursor { not stays(marks, slot) }

    @cursor = proof_only(@row * width)
    @row -= 1
    @lanes = blocks[@row].staying
  }

  lane = take_last_lane(edit @lanes)
  prove every slot in @row * width + lane + 1..@cursor { not stays(marks, slot) }

  @cursor = proof_only(@row * width + lane)
  lane
}

inline fn take_last_lane(edit mask: u16) -> masks.Lane16 {
  require mask != 0
  claim has_bit(old mask, result) and every k in result + 1..width { not has_bit(old mask, k) }
  claim every k in 0..width { has_bit(mask, k) == (has_bit(old mask, k) and k != result) }

  lane = mask.bit_width() - 1
  mask ^= u16(1) << lane
  lane
}

inline fn first_lanes(count: Int) -> u16 {
  require 0 <= count <= width
  claim every k in 0..64 { has_bit(result, k) == (k < count) }

  u16((1 << count) - 1)
}

inline fn both(a: u16, b: u16) -> u16 {
  claim every k in 0..64 { has_bit(result, k) == (has_bit(a, k) and has_bit(b, k)) }

  a & b
}

inline fn complement(a: u16) -> u16 {
  claim every k in 0..width { has_bit(result, k) == not has_bit(a, k) }

  ~a
}

inline fn Pool.move(edit self, row: Int, lane: masks.Lane16, to_row: Int, to_lane: masks.Lane16) {
  proved require @is_shaped()
    and 0 <= to_row * width + to_lane < row * width + lane < @on_trial.size
  claim @has_moved(old self, row * width + lane, to_row * width + to_lane)

  (map, at) = (@rows[row].get(lane), @blocks[row].orbits.get(lane))
  (companion, growth) = (@blocks[row].companions.get(lane), @blocks[row].growth[lane])
  @rows[to_row].set(to_lane, map)
  edit to = @blocks[to_row]
  to.orbits.set(to_lane, at)
  to.companions.set(to_lane, companion)
  to.growth[to_lane] = growth
  @on_trial[to_row * width + to_lane] = @on_trial[row * width + lane]
}
