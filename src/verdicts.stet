// What the trial says about a map, stage by stage, in terms that only proofs use. The plain trial
// and the screen are each proved to give `verdict_of`, which is why they agree.
part of trial

pub spec fn verdict_of(map: Quadratic) -> Verdict {
  dismissal(map, stage_count) else finished(growth_after(map, measuring_stages))
}

pub const settling_stages = settling_legs.size
pub const stage_count = settling_stages + measuring_stages

// The verdict that a map got in its first `stages` stages, or none if it's still on trial.
pub spec fn dismissal(map: Quadratic, stages: Int) -> Verdict? {
  if stages <= 0 { return none }
  if dismissal(map, stages - 1) is some(earlier) { return earlier }

  if not stays_bounded(map, steps_in(stages)) { return :flew_apart }
  if not repeats(map, steps_in(stages - 1), legs_of(stages - 1)) { return none }
  repeating(map, position(map, steps_in(stages)))
}

pub spec fn legs_of(stage: Int) -> Int {
  claim 0 < result <= 32

  if 0 <= stage < settling_stages { settling_legs[stage] } else { measuring_legs }
}

// How many steps the first `stages` stages take.
pub spec fn steps_in(stages: Int) -> Int {
  claim 0 <= result <= 256 * max(stages, 0)

  if stages <= 0 { 0 } else { steps_in(stages - 1) + legs_of(stages - 1) * leg_steps }
}

// Whether any of the `legs` legs after step `from` ends where the first one began.
pub spec fn repeats(map: Quadratic, from: Int, legs: Int) -> Bool {
  legs > 0
    and (repeats(map, from, legs - 1)
      or is_within(position(map, from + legs * leg_steps), position(map, from), repeat_distance))
}

// Where the companion is after `legs` legs, when it has been pulled back in.
pub spec fn companion_after(map: Quadratic, legs: Int) -> Point {
  at = position(map, 1024 + legs * leg_steps)
  if legs <= 0 { return Point { x: at.x + companion_gap, y: at.y } }
  pulled_in(moved(map, companion_after(map, legs - 1), leg_steps), at)
}

pub spec fn moved(map: Quadratic, from: Point, steps: Int) -> Point {
  if steps <= 0 { from } else { map.next(moved(map, from, steps - 1)) }
}

// The factor by which a companion's gap has grown since it was last pulled in.
pub spec fn gap_factor(companion: Point, at: Point) -> F64 {
  (dx, dy) = (companion.x - at.x, companion.y - at.y)
  (dx * dx + dy * dy).sqrt() * (1.0 / companion_gap)
}

pub spec fn pulled_in(companion: Point, at: Point) -> Point {
  shrink = 1.0 / gap_factor(companion, at)
  Point { x: at.x + (companion.x - at.x) * shrink, y: at.y + (companion.y - at.y) * shrink }
}

// The factor by which the gap grows in the `legs` legs that follow the first `from`.
pub spec fn gap_factor_over(map: Quadratic, from: Int, legs: Int) -> F64 {
  if legs <= 0 { return 1.0 }
  strayed = moved(map, companion_after(map, from + legs - 1), leg_steps)
  gap_factor_over(map, from, legs - 1)
    * gap_factor(strayed, position(map, 1024 + (from + legs) * leg_steps))
}

// The logarithm of the factor by which the gap grows in the first `stages` measuring stages.
pub spec fn growth_after(map: Quadratic, stages: Int) -> F64 {
  if stages <= 0 { return 0.0 }
  growth_after(map, stages - 1)
    + gap_factor_over(map, (stages - 1) * measuring_legs, measuring_legs).ln()
}

proof fn measuring_begins_at(stage: Int) {
  require stage >= 0
  claim steps_in(settling_stages + stage) == 1024 + stage * 256

  if stage > 0 { measuring_begins_at(stage - 1) }
}

proof fn dismissal_decides(map: Quadratic, stages: Int) {
  require 0 <= stages <= stage_count
  claim if dismissal(map, stages) is some(verdict) { identical(verdict_of(map), verdict) }
  claim steps_in(stages) <= 4096
}

pub proof fn dismissal_is_not_chaos(map: Quadratic, stages: Int) {
  claim dismissal(map, stages) is not some(:chaotic(_))
}
