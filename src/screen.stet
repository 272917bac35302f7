// The trial, run on many maps side by side with vector instructions.
//
// All the maps take each stage together. Between stages, those that have a verdict leave, and the
// rest close ranks, so that the vectors stay full. Within a stage a runaway just overflows in its
// own lane, since no operation mixes lanes.
import ./lanes { Maps, Points, note_reach }
import ./quadratic { Point, Quadratic }
import ./trial { Verdict, bound, companion_gap, leg_steps, repeat_distance }

// One vector's step has to wait for its last, so a row is several vectors wide.
const width = 16

type Row = [F64; width]

// A row of maps on trial. `reach` is the largest coordinate that an orbit has had, and `nearest` is
// the closest that a leg has ended to where its stage began.
type Block {
  maps: Maps<width> = Maps.blank(),
  orbits: Points<width> = Points.all(trial.start),
  companions: Points<width> = Points.all(trial.start),
  growth: Row = [0.0; width],
  reach: Row = [0.0; width],
  nearest: Row = [0.0; width],
}

// Lane k of block b holds the map whose index is `on_trial[b * width + k]`. The last block's spare
// lanes hold leftovers, which run too but are never read.
type Pool { blocks: List<Block>, on_trial: List<Int> }

pub fn one_at_a_time(maps: [Quadratic]) -> List<Verdict> { maps.map(trial.judge) }

pub fn side_by_side(maps: [Quadratic]) -> List<Verdict> {
  tested claim same as one_at_a_time

  var pool = Pool.new(maps), verdicts = List.filled(maps.size, Verdict.flew_apart)
  for legs in trial.settling_legs {
    for edit block in pool.blocks { block.settle(legs) }
    pool.dismiss(maps, edit verdicts)
  }

  for edit block in pool.blocks { block.add_companions() }
  for _ in 0..trial.measuring_stages {
    for edit block in pool.blocks { block.measure() }
    pool.dismiss(maps, edit verdicts)
  }

  for slot, index in pool.on_trial {
    verdicts[index] = trial.finished(pool.blocks[slot / width].growth[slot % width])
  }

  verdicts
}

fn Pool.new(maps: [Quadratic]) -> Pool {
  var blocks = List.filled(maps.size.ceil_div(width), Block {})
  for slot, map in maps {
    edit block = blocks[slot / width]
    block.maps.set(slot % width, map)
    block.orbits.set(slot % width, trial.start)
  }

  Pool { blocks, on_trial: List.filled_by(maps.size, index => index) }
}

// Gives a verdict to each map that left the bounds or repeated in the last stage, and moves the
// others to the front.
fn Pool.dismiss(edit self, maps: [Quadratic], edit verdicts: [Verdict]) {
  var kept = 0
  for slot in 0..@on_trial.size {
    (index, block, lane) = (@on_trial[slot], slot / width, slot % width)
    at = @blocks[block].orbits.get(lane)

    // `reach` passes over a NaN, but an orbit that has had one keeps it.
    if @blocks[block].reach[lane] > bound or not trial.is_bounded(at) {
      verdicts[index] = :flew_apart
    } else if @blocks[block].nearest[lane] < repeat_distance {
      verdicts[index] = trial.repeating(maps[index], at)
    } else {
      if kept != slot {
        (companion, growth) = (@blocks[block].companions.get(lane), @blocks[block].growth[lane])
        edit to = @blocks[kept / width]
        to.maps.set(kept % width, maps[index])
        to.orbits.set(kept % width, at)
        to.companions.set(kept % width, companion)
        to.growth[kept % width] = growth
        @on_trial[kept] = index
      }

      kept += 1
    }
  }

  @on_trial.truncate(kept)
  @blocks.truncate(kept.ceil_div(width))
}

simd fn Block.settle(edit self, legs: Int) {
  var x = @orbits.x, y = @orbits.y, reach = [0.0; width], nearest = [F64.infinity(); width]
  for _ in 0..legs {
    for _ in 0..leg_steps {
      @maps.advance(edit x, edit y)
      note_reach(edit reach, x, y)
    }

    note_nearest(edit nearest, x, y, @orbits)
  }

  (@orbits, @reach, @nearest) = (Points { x, y }, reach, nearest)
}

fn Block.add_companions(edit self) {
  @companions = @orbits
  for edit x in @companions.x { x += companion_gap }
}

simd fn Block.measure(edit self) {
  var x = @orbits.x, y = @orbits.y, reach = [0.0; width], nearest = [F64.infinity(); width]
  var companion_x = @companions.x, companion_y = @companions.y, stretch = [1.0; width]
  for _ in 0..trial.measuring_legs {
    for _ in 0..leg_steps {
      @maps.advance(edit x, edit y)
      @maps.advance(edit companion_x, edit companion_y)
      note_reach(edit reach, x, y)
    }

    note_nearest(edit nearest, x, y, @orbits)
    for k in 0..width {
      (dx, dy) = (companion_x[k] - x[k], companion_y[k] - y[k])
      factor = (dx * dx + dy * dy).sqrt() * (1.0 / companion_gap)
      shrink = 1.0 / factor
      companion_x[k] = x[k] + dx * shrink
      companion_y[k] = y[k] + dy * shrink
      stretch[k] *= factor
    }
  }

  for k in 0..width { @growth[k] += stretch[k].ln() }
  (@orbits, @reach, @nearest) = (Points { x, y }, reach, nearest)
  @companions = Points { x: companion_x, y: companion_y }
}

inline fn note_nearest(edit nearest: Row, x: Row, y: Row, anchors: Points<width>) {
  for k in 0..width {
    distance = (x[k] - anchors.x[k]).abs() + (y[k] - anchors.y[k]).abs()
    nearest[k] = if distance < nearest[k] { distance } else { nearest[k] }
  }
}
