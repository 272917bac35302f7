// What the screen's state means between stages, for its proof.
part of screen

// All that a lane holds.
spec data Lane { map: Quadratic, at: Point, companion: Point, growth: F64 }

spec fn Block.lane(self, maps: Maps<width>, k: Int) -> Lane {
  require 0 <= k < width

  Lane { map: maps.lane(k), at: @orbits.get(k), companion: @companions.get(k), growth: @growth[k] }
}

// Whether a lane holds just what its own map leads to in `stages` stages.
spec fn Lane.is_in_step(self, stages: Int, has_companion: Bool) -> Bool {
  measured = stages - settling_stages
  identical(@at, trial.position(@map, steps_in(stages)))
    and identical(@growth, trial.growth_after(@map, measured))
    and if has_companion {
      identical(@companion, trial.companion_after(@map, measured * trial.measuring_legs))
    }
}

spec fn Block.is_in_step(self, maps: Maps<width>, stages: Int, has_companions: Bool) -> Bool {
  every k in 0..width { @lane(maps, k).is_in_step(stages, has_companions) }
}

// Whether each companion has taken `steps` steps since it was pulled in after `legs` legs.
spec fn are_companions(x: Row, y: Row, maps: Maps<width>, legs: Int, steps: Int) -> Bool {
  every k in 0..width {
    identical(
      Point { x: x[k], y: y[k] },
      trial.moved(maps.lane(k), trial.companion_after(maps.lane(k), legs), steps),
    )
  }
}

spec fn shows_repeats(nearest: Row, maps: Maps<width>, from: Int, legs: Int) -> Bool {
  every k in 0..width {
    not nearest[k].is_nan()
      and (nearest[k] < repeat_distance) == trial.repeats(maps.lane(k), from, legs)
  }
}

spec fn Block.has_masks_of(self, inside: [u64; width], nearest: Row) -> Bool {
  every k in 0..width {
    has_bit(@repeated, k) == (inside[k] != 0 and nearest[k] < repeat_distance)
      and has_bit(@staying, k) == (inside[k] != 0 and not (nearest[k] < repeat_distance))
  }
}

// Whether a map that was still on trial came back to where it was in this stage, without leaving.
spec fn repeats_in(map: Quadratic, stage: Int) -> Bool {
  trial.stays_bounded(map, steps_in(stage + 1))
    and trial.repeats(map, steps_in(stage), trial.legs_of(stage))
}

// Whether the masks tell what happened in this stage to each map that was still on trial.
spec fn Block.has_results(self, maps: Maps<width>, stage: Int) -> Bool {
  every k in 0..width {
    if dismissal(maps.lane(k), stage) is none {
      has_bit(@staying, k) == (dismissal(maps.lane(k), stage + 1) is none)
        and has_bit(@repeated, k) == repeats_in(maps.lane(k), stage)
    }
  }
}

proof fn results_follow(
  block: Block,
  maps: Maps<width>,
  stage: Int,
  inside: [u64; width],
  nearest: Row,
) {
  require stage >= 0, block.has_masks_of(inside, nearest)
  require maps.are_flagged(inside, steps_in(stage), steps_in(stage + 1))
  require shows_repeats(nearest, maps, steps_in(stage), trial.legs_of(stage))
  claim block.has_results(maps, stage)
}

spec fn Pool.is_shaped(self) -> Bool {
  @rows.size == @on_trial.size.ceil_div(width) and @blocks.size == @rows.size
}

spec fn Pool.lane(self, slot: Int) -> Lane {
  require @rows.size == @blocks.size, 0 <= slot < @rows.size * width

  @blocks[slot / width].lane(@rows[slot / width], slot % width)
}

spec fn Pool.map_in(self, slot: Int) -> Quadratic {
  require 0 <= slot < @rows.size * width

  @rows[slot / width].lane(slot % width)
}

// Whether a slot holds the map that `on_trial` says, and that's still on trial after `stages`.
spec fn Pool.has_survivor(self, slot: Int, stages: Int) -> Bool {
  0 <= slot < @on_trial.size
    and slot < @rows.size * width
    and 0 <= @on_trial[slot] < @maps.size
    and identical(@map_in(slot), @maps[@on_trial[slot]])
    and dismissal(@maps[@on_trial[slot]], stages) is none
}

// Whether the pool holds just the maps that are still on trial after `stages` stages.
spec fn Pool.has_survivors(self, stages: Int) -> Bool {
  (every slot in 0..@on_trial.size { @has_survivor(slot, stages) })
    and every index in 0..@maps.size {
      if dismissal(@maps[index], stages) is none { @on_trial.has(index) }
    }
}

spec fn Pool.is_in_step(self, stages: Int, has_companions: Bool) -> Bool {
  @is_shaped()
    and every row in 0..@rows.size { @blocks[row].is_in_step(@rows[row], stages, has_companions) }
}

// The state between two stages.
spec fn Pool.is_after(self, stages: Int, has_companions: Bool) -> Bool {
  @is_in_step(stages, has_companions) and @has_survivors(stages)
}

// The state when the first `done` rows have taken a stage.
spec fn Pool.is_running(self, before: Pool, done: Int, stage: Int, has_companions: Bool) -> Bool {
  @is_shaped()
    and identical(@rows, before.rows)
    and identical(@on_trial, before.on_trial)
    and identical(@maps, before.maps)
    and every row in 0..@rows.size {
      if row < done {
        @blocks[row].is_in_step(@rows[row], stage + 1, has_companions)
          and @blocks[row].has_results(@rows[row], stage)
      } else {
        @blocks[row].is_in_step(@rows[row], stage, has_companions)
      }
    }
}

// The state when every row has taken a stage, and no map has been dismissed yet.
spec fn Pool.has_run(self, stage: Int, has_companions: Bool) -> Bool {
  @is_in_step(stage + 1, has_companions)
    and @has_survivors(stage)
    and every row in 0..@rows.size { @blocks[row].has_results(@rows[row], stage) }
}

// The same, once the spare lanes have been cleared from the masks.
spec fn Pool.is_marked(self, stage: Int, has_companions: Bool) -> Bool {
  @is_in_step(stage + 1, has_companions)
    and @has_survivors(stage)
    and every slot in 0..@rows.size * width {
      stays(@marks(), slot)
          == (slot < @on_trial.size and dismissal(@map_in(slot), stage + 1) is none)
        and @has_repeated(slot) == (slot < @on_trial.size and repeats_in(@map_in(slot), stage))
    }
}

spec fn Pool.has_repeated(self, slot: Int) -> Bool {
  0 <= slot < @blocks.size * width and has_bit(@blocks[slot / width].repeated, slot % width)
}

// A map's verdict is `:flew_apart` for as long as it's on trial.
spec fn is_verdict_after(verdict: Verdict, map: Quadratic, stages: Int) -> Bool {
  identical(verdict, dismissal(map, stages) else Verdict.flew_apart)
}

spec fn are_verdicts_after(verdicts: [Verdict], maps: [Quadratic], stages: Int) -> Bool {
  verdicts.size == maps.size
    and every i in 0..maps.size { is_verdict_after(verdicts[i], maps[i], stages) }
}

// Whether the maps that repeated in the slots before `done` have their verdicts from this stage.
spec fn Pool.has_judged(self, verdicts: [Verdict], stage: Int, done: Int) -> Bool {
  verdicts.size == @maps.size
    and (every i in 0..@maps.size {
      is_verdict_after(verdicts[i], @maps[i], stage)
        or is_verdict_after(verdicts[i], @maps[i], stage + 1)
    })
    and every slot in 0..min(done, @on_trial.size) {
      i = @on_trial[slot]
      if @has_repeated(slot) {
        0 <= i < @maps.size and is_verdict_after(verdicts[i], @maps[i], stage + 1)
      }
    }
}

// Each row's `staying` mask.
spec fn marks_of(blocks: [Block]) -> [u16] {
  claim result.size == blocks.size
    and every row in 0..blocks.size { result[row] == blocks[row].staying }

  blocks.map(block => block.staying)
}

spec fn Pool.marks(self) -> [u16] { marks_of(@blocks) }

spec fn stays(marks: [u16], slot: Int) -> Bool {
  0 <= slot < marks.size * width and has_bit(marks[slot / width], slot % width)
}

spec fn staying_before(marks: [u16], slot: Int) -> Int {
  if slot <= 0 {
    0
  } else {
    staying_before(marks, slot - 1) + Int(stays(marks, slot - 1))
  }
}

spec fn Movers.are_before_cursor(self, marks: [u16]) -> Bool {
  0 <= @row * width <= @cursor <= min(@row + 1, marks.size) * width and every k in 0..width {
    has_bit(@lanes, k) == (@row * width + k < @cursor and has_bit(marks[@row], k))
  }
}

// As many gaps have been filled before `done` as maps have been moved from `cursor` on.
spec fn is_balanced(marks: [u16], kept: Int, done: Int, cursor: Int) -> Bool {
  0 <= done <= kept <= cursor
    and done - staying_before(marks, done) == kept - staying_before(marks, cursor)
}

spec fn Pool.has_moved(self, before: Pool, from: Int, to: Int) -> Bool {
  before.is_shaped()
    and 0 <= to < from < before.on_trial.size
    and identical(@on_trial[..], before.on_trial.with_item_at(to, before.on_trial[from]))
    and @is_shaped()
    and identical(@maps, before.maps)
    and identical(@marks(), before.marks())
    and every slot in 0..@rows.size * width {
      identical(@lane(slot), before.lane(if slot == to { from } else { slot }))
    }
}

// The state when the slots before `done` are full, and the maps from `cursor` on have been moved.
spec fn Pool.is_closing(
  self,
  before: Pool,
  done: Int,
  cursor: Int,
  stages: Int,
  has_companions: Bool,
) -> Bool {
  @is_shaped()
    and @on_trial.size == before.on_trial.size
    and 0 <= done <= @on_trial.size
    and cursor >= 0
    and identical(@maps, before.maps)
    and identical(@marks(), before.marks())
    and (every slot in 0..@rows.size * width { @lane(slot).is_in_step(stages, has_companions) })
    and (every slot in 0..@on_trial.size {
      if stays(before.marks(), slot) {
        @on_trial[slot] == before.on_trial[slot] and @has_survivor(slot, stages)
      }
    })
    and (every slot in 0..done { @has_survivor(slot, stages) })
    and every slot in cursor..@on_trial.size {
      if stays(before.marks(), slot) {
        any to in 0..done { @on_trial[to] == before.on_trial[slot] }
      }
    }
}

proof fn move_closes_gap(
  first: Pool,
  before: Pool,
  after: Pool,
  done: Int,
  cursor: Int,
  gap: Int,
  mover: Int,
  stage: Int,
  has_companions: Bool,
) {
  require before.is_closing(first, done, cursor, stage + 1, has_companions),
    after.has_moved(before, mover, gap)
  require done <= gap,
    not stays(first.marks(), gap),
    every slot in done..gap { stays(first.marks(), slot) }
  require mover < cursor,
    stays(first.marks(), mover),
    every slot in mover + 1..cursor { not stays(first.marks(), slot) }
  claim after.is_closing(first, gap + 1, mover, stage + 1, has_companions)

  prove every slot in 0..after.rows.size * width {
    identical(after.map_in(slot), before.map_in(if slot == gap { mover } else { slot }))
  }
}

proof fn closing_ends(
  first: Pool,
  closed: Pool,
  after: Pool,
  kept: Int,
  cursor: Int,
  stage: Int,
  has_companions: Bool,
) {
  require stage >= 0,
    first.is_marked(stage, has_companions),
    closed.is_closing(first, kept, cursor, stage + 1, has_companions)
  require every slot in kept..cursor { not stays(first.marks(), slot) }
  require identical(after.maps, closed.maps), identical(after.on_trial[..], closed.on_trial[..kept])
  require identical(after.rows[..], closed.rows[..kept.ceil_div(width)]),
    identical(after.blocks[..], closed.blocks[..kept.ceil_div(width)])
  claim after.is_after(stage + 1, has_companions)

  prove every row in 0..after.rows.size {
    after.blocks[row].is_in_step(after.rows[row], stage + 1, has_companions)
  } by {
    prove every k in 0..width {
      after.blocks[row].lane(after.rows[row], k).is_in_step(stage + 1, has_companions)
    } by {
      prove closed.lane(row * width + k).is_in_step(stage + 1, has_companions)
    }
  }

  prove every slot in 0..first.on_trial.size {
    if dismissal(first.maps[first.on_trial[slot]], stage + 1) is none {
      after.on_trial.has(first.on_trial[slot])
    }
  }
}

proof fn mover_is_past_kept(marks: [u16], kept: Int, gap: Int, mover: Int, cursor: Int) {
  require is_balanced(marks, kept, gap, cursor), gap < kept, not stays(marks, gap)
  require mover < cursor,
    stays(marks, mover),
    every slot in mover + 1..cursor { not stays(marks, slot) }
  claim is_balanced(marks, kept, gap + 1, mover)
}

proof fn count_grows(marks: [u16], from: Int, to: Int) {
  require 0 <= from <= to
  claim 0 <= staying_before(marks, to) - staying_before(marks, from) <= to - from
}

proof fn none_stay_between(marks: [u16], from: Int, to: Int) {
  require 0 <= from <= to, every slot in from..to { not stays(marks, slot) }
  claim staying_before(marks, to) == staying_before(marks, from)
}

proof fn none_left_between(marks: [u16], from: Int, to: Int) {
  require 0 <= from <= to, staying_before(marks, to) == staying_before(marks, from)
  claim every slot in from..to { not stays(marks, slot) }
}

proof fn all_stay_between(marks: [u16], from: Int, to: Int) {
  require 0 <= from <= to, every slot in from..to { stays(marks, slot) }
  claim staying_before(marks, to) == staying_before(marks, from) + to - from
}

spec fn bits_below(mask: u16, count: Int) -> Int {
  if count <= 0 { 0 } else { bits_below(mask, count - 1) + Int(has_bit(mask, count - 1)) }
}

proof fn row_is_counted(marks: [u16], row: Int) {
  require 0 <= row < marks.size
  claim staying_before(marks, row * width + width)
    == staying_before(marks, row * width) + marks[row].count_ones()

  prove every k in 0..width + 1 {
    staying_before(marks, row * width + k)
      == staying_before(marks, row * width) + bits_below(marks[row], k)
  }
}
