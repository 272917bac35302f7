// What the screen's state means between stages, for its proof.
part of screen

// All that a lane holds.
spec data Lane { map: Quadratic, at: Point, companion: Point, growth: F64 }

spec fn Block.lane(self, maps: Maps<width>, k: Int) -> Lane {
  require 0 <= k < width

  Lane { map: maps.lane(k), at: @orbits.get(k), companion: @companions.get(k), growth: @growth[k] }
}

// Whether a lane holds just what its own map leads to in `stages` stages.
spec fn Lane.is_in_step(self, stages: Int, has_companion: Bool) -> Bool {
  measured = stages - settling_stages
  identical(@at, trial.position(@map, steps_in(stages)))
    and identical(@growth, trial.growth_after(@map, measured))
    and if has_companion {
      identical(@companion, trial.companion_after(@map, measured * trial.measuring_legs))
    }
}

spec fn Block.is_in_step(self, maps: Maps<width>, stages: Int, has_companions: Bool) -> Bool {
  every k in 0..width { @lane(maps, k).is_in_step(stages, has_companions) }
}

// Whether each companion has taken `steps` steps since it was pulled in after `legs` legs.
spec fn are_companions(x: Row, y: Row, maps: Maps<width>, legs: Int, steps: Int) -> Bool {
  every k in 0..width {
    identical(
      Point { x: x[k], y: y[k] },
      trial.moved(maps.lane(k), trial.companion_after(maps.lane(k), legs), steps),
    )
  }
}

spec fn shows_repeats(nearest: Row, maps: Maps<width>, from: Int, legs: Int) -> Bool {
  every k in 0..width {
    not nearest[k].is_nan()
      and (nearest[k] < repeat_distance) == trial.repeats(maps.lane(k), from, legs)
  }
}

spec fn Block.has_masks_of(self, inside: [u64; width], nearest: Row) -> Bool {
  every k in 0..width {
    has_bit(@repeated, k) == (inside[k] != 0 and nearest[k] < repeat_distance)
      and has_bit(@staying, k) == (inside[k] != 0 and not (nearest[k] < repeat_distance))
  }
}

// Whether a map that was still on trial came back to where it was in this stage, without leaving.
spec fn repeats_in(map: Quadratic, stage: Int) -> Bool {
  trial.stays_bounded(map, steps_in(stage + 1))
    and trial.repeats(map, steps_in(stage), trial.legs_of(stage))
}

// Whether the masks tell what happened in this stage to each map that was still on trial.
spec fn Block.has_results(self, maps: Maps<width>, stage: Int) -> Bool {
  every k in 0..width {
    if dismissal(maps.lane(k), stage) is none {
      has_bit(@staying, k) == (dismissal(maps.lane(k), stage + 1) is none)
        and has_bit(@repeated, k) == repeats_in(maps.lane(k), stage)
    }
  }
}

proof fn results_follow(
  block: Block,
  maps: Maps<width>,
  stage: Int,
  inside: [u64; width],
  nearest: Row,
) {
  require stage >= 0, block.has_masks_of(inside, nearest)
  require maps.are_flagged(inside, steps_in(stage), steps_in(stage + 1))
  require shows_repeats(nearest, maps, steps_in(stage), trial.legs_of(stage))
  claim block.has_results(maps, stage)

  prove every k in 0..width {
    if dismissal(maps.lane(k), stage) is none { trial.stays_bounded(maps.lane(k), steps_in(stage)) }
  } by {
    trial.survivor_is_bounded(maps.lane(k), stage)
  }
}
