// One stage of the trial, for a row of maps.
part of screen

simd fn Block.settle(edit self, maps: Maps<width>, legs: Int, stage: ProofOnly<Int>) {
  proved require 0 <= stage < settling_stages and legs == trial.legs_of(stage)
  proved require @is_in_step(maps, stage, false)
  claim @is_in_step(maps, stage + 1, false) and @has_results(maps, stage)

  spec from = steps_in(stage)
  var x = copy @orbits.x, y = copy @orbits.y
  var inside = [lanes.flag_set; width], nearest = [F64.infinity(); width]
  for leg in 0..legs {
    invariant shows_repeats(nearest, maps, from, leg)

    for step in 0..leg_steps {
      invariant maps.lead_to(x, y, from + leg * leg_steps + step)

      maps.advance_watched(
        edit x,
        edit y,
        edit inside,
        proof_only(from),
        proof_only(from + leg * leg_steps + step),
      )
    }

    note_nearest(edit nearest, x, y, @orbits)
  }

  @end_stage(x, y, inside, nearest)
}

fn Block.add_companions(edit self) {
  claim identical(@orbits, old @orbits) and identical(@growth, old @growth)
  claim every k in 0..width {
    identical(@companions.get(k), Point { x: @orbits.x[k] + companion_gap, y: @orbits.y[k] })
  }

  @companions = @orbits
  for edit x in @companions.x { x += companion_gap }
}

simd fn Block.measure(edit self, maps: Maps<width>, stage: ProofOnly<Int>) {
  proved require settling_stages <= stage < trial.stage_count and @is_in_step(maps, stage, true)
  claim @is_in_step(maps, stage + 1, true) and @has_results(maps, stage)

  spec from = steps_in(stage)
  spec legs_done = (stage - settling_stages) * trial.measuring_legs

  var x = copy @orbits.x, y = copy @orbits.y
  var inside = [lanes.flag_set; width], nearest = [F64.infinity(); width]
  var companion_x = @companions.x, companion_y = @companions.y, stage_factor = [1.0; width]
  for leg in 0..trial.measuring_legs {
    invariant shows_repeats(nearest, maps, from, leg)
    invariant every k in 0..width {
      identical(stage_factor[k], trial.gap_factor_over(maps.lane(k), legs_done, leg))
    }

    for step in 0..leg_steps {
      invariant maps.lead_to(x, y, from + leg * leg_steps + step)

      // The flags say which orbits have stayed bounded so far.
      invariant maps.are_flagged(inside, from, from + leg * leg_steps + step)
      invariant are_companions(companion_x, companion_y, maps, legs_done + leg, step)

      maps.advance_watched(
        edit x,
        edit y,
        edit inside,
        proof_only(from),
        proof_only(from + leg * leg_steps + step),
      )
      maps.advance(edit companion_x, edit companion_y)
    }

    note_nearest(edit nearest, x, y, @orbits)
    pull_in(edit companion_x, edit companion_y, edit stage_factor, x, y)
  }

  add_logarithms(edit @growth, stage_factor)
  @end_stage(x, y, inside, nearest)
  @companions = Points { x: companion_x, y: companion_y }

  // The flags and the nearest returns decide which maps stay.
  proof results_follow(self, maps, stage, inside, nearest)
}

// Pulls each companion back in, and multiplies `stage_factor` by the factor by which its gap had
// grown.
inline fn pull_in(
  edit companion_x: Row,
  edit companion_y: Row,
  edit stage_factor: Row,
  x: Row,
  y: Row,
) {
  spec strayed = Points { x: old companion_x, y: old companion_y }
  claim every k in 0..width {
    at = Point { x: x[k], y: y[k] }
    identical(Point { x: companion_x[k], y: companion_y[k] }, trial.pulled_in(strayed.get(k), at))
      and identical(stage_factor[k], (old stage_factor)[k] * trial.gap_factor(strayed.get(k), at))
  }

  for k in 0..width {
    (dx, dy) = (companion_x[k] - x[k], companion_y[k] - y[k])
    factor = (dx * dx + dy * dy).sqrt() * (1.0 / companion_gap)
    shrink = 1.0 / factor
    companion_x[k] = x[k] + dx * shrink
    companion_y[k] = y[k] + dy * shrink
    stage_factor[k] *= factor
  }
}

inline fn add_logarithms(edit growth: Row, stage_factor: Row) {
  claim every k in 0..width { identical(growth[k], (old growth)[k] + stage_factor[k].ln()) }

  for k in 0..width { growth[k] += stage_factor[k].ln() }
}

// It passes over a NaN, which is near nothing.
inline fn note_nearest(edit nearest: Row, x: Row, y: Row, anchors: Points<width>) {
  claim every k in 0..width {
    if not (old nearest)[k].is_nan() {
      not nearest[k].is_nan()
        and (nearest[k] < repeat_distance)
          == ((old nearest)[k] < repeat_distance
            or trial.is_within(Point { x: x[k], y: y[k] }, anchors.get(k), repeat_distance))
    }
  }

  for k in 0..width {
    distance = (x[k] - anchors.x[k]).abs() + (y[k] - anchors.y[k]).abs()
    nearest[k] = if distance < nearest[k] { distance } else { nearest[k] }
  }
}

inline fn Block.end_stage(edit self, x: Row, y: Row, inside: [u64; width], nearest: Row) {
  claim identical(@companions, old @companions) and identical(@growth, old @growth)
  claim every k in 0..width { identical(@orbits.get(k), Point { x: x[k], y: y[k] }) }
  claim @has_masks_of(inside, nearest)

  for k in 0..width { (@orbits.x[k], @orbits.y[k]) = (x[k], y[k]) }

  bounded = masks.bitmask_x16(k => inside[k] != 0)
  repeated = masks.bitmask_x16(k => nearest[k] < repeat_distance)
  (@repeated, @staying) = (bounded & repeated, bounded & ~repeated)
}
