// The trial that every candidate gets: its terms, and the plain version, which runs one map at a
// time and defines the verdicts.
//
// The orbit first settles onto whatever attracts it. Then a close companion joins it, and the
// average rate at which the two part estimates the largest Lyapunov exponent.
part verdicts

import ./quadratic { Point, Quadratic }

pub type Verdict =
  | flew_apart
  | point
  | cycle
  | orderly       // It never repeated, but its companion stayed close, as on a closed curve.
  | chaotic(F64)  // This holds the exponent, in natural logarithms per step.

pub const start = Point { x: 0.05, y: 0.05 }
pub const bound = 1000.0

// A trial is a series of stages, a stage is a series of legs, and a leg is a few steps. After each
// leg, the orbit is compared with where its stage began, and the companion is pulled back in. The
// first stages are short, since most maps fly apart at once.
pub const leg_steps = 8
pub const settling_legs = [2, 2, 4, 8, 16, 32, 32, 32]
pub const measuring_stages = 12
pub const measuring_legs = 32
pub const measured_steps = measuring_stages * measuring_legs * leg_steps
pub const total_steps = settling_legs.sum() * leg_steps + measured_steps

pub const companion_gap = 1e-8
pub const repeat_distance = 1e-10
const point_distance = 1e-6

// A closed curve's true exponent is 0, but its estimate is often slightly positive.
const least_exponent = 0.01

// `has_repeated` says whether some leg has ended where its stage began.
type Orbit { map: Quadratic, at: Point = start, steps: Int = 0, has_repeated: Bool = false }

// Where an orbit is after `steps` steps.
pub spec fn position(map: Quadratic, steps: Int) -> Point {
  if steps <= 0 { Point { x: 0.05, y: 0.05 } } else { map.next(position(map, steps - 1)) }
}

// The limits here and in `judge`'s claims are written out, so that they also check the constants.
pub spec fn stays_bounded(map: Quadratic, steps: Int) -> Bool {
  every step in 1..steps + 1 {
    position(map, step).x.abs() <= 1000.0 and position(map, step).y.abs() <= 1000.0
  }
}

// Whether `orbit` is where `map` leads in `steps` steps, and has stayed bounded on the way.
spec fn has_reached(orbit: Orbit, map: Quadratic, steps: Int) -> Bool {
  identical(orbit.map, map)
    and orbit.steps == steps
    and steps >= 0
    and identical(orbit.at, position(map, steps))
    and stays_bounded(map, steps)
}

// What it means for a run of `steps` steps to report truly whether it stayed `inside` the bounds.
spec fn is_true_run(before: Orbit, after: Orbit, steps: Int, inside: Bool) -> Bool {
  if has_reached(before, before.map, before.steps) {
    if inside {
      has_reached(after, before.map, before.steps + steps)
    } else {
      not stays_bounded(before.map, before.steps + steps)
    }
  }
}

// What it means for a run of `legs` legs to note truly whether any of them ended where it began.
spec fn notes_repeats(before: Orbit, after: Orbit, legs: Int) -> Bool {
  if has_reached(before, before.map, before.steps) {
    after.has_repeated == (before.has_repeated or repeats(before.map, before.steps, legs))
  }
}

pub fn judge(map: Quadratic) -> Verdict {
  claim identical(result, verdict_of(map))
  claim if result is :chaotic(exponent) { stays_bounded(map, 4096) and exponent > 0.01 }

  // No map is accused of flying apart unless it did.
  claim if result is :flew_apart { not stays_bounded(map, 4096) }

  var orbit = Orbit { map }
  for stage, legs in settling_legs {
    invariant has_reached(orbit, map, steps_in(stage)) and not orbit.has_repeated
    invariant dismissal(map, stage) is none

    proof dismissal_decides(map, stage + 1)
    if not orbit.settle(legs) { return :flew_apart }
    if orbit.has_repeated { return repeating(map, orbit.at) }
  }

  var companion = Point { x: orbit.at.x + companion_gap, y: orbit.at.y }, growth = 0.0
  for stage in 0..measuring_stages {
    invariant dismissal(map, settling_stages + stage) is none and not orbit.has_repeated
    invariant identical(growth, growth_after(map, stage))

    proof measuring_begins_at(stage)
    proof dismissal_decides(map, settling_stages + stage + 1)
    stage_factor =
      orbit.measure(edit companion, proof_only(stage * measuring_legs)) else return :flew_apart
    if orbit.has_repeated { return repeating(map, orbit.at) }
    growth += stage_factor.ln()
  }

  finished(growth)
}

// Where a map's orbit is when its trial ends.
pub fn end_of(map: Quadratic) -> Point {
  claim identical(result, position(map, 4096))

  var at = start
  for step in 0..total_steps {
    invariant identical(at, position(map, step))

    at = map.next(at)
  }

  at
}

// The verdict on an orbit that has come back to where it was.
pub fn repeating(map: Quadratic, at: Point) -> Verdict {
  if is_within(map.next(at), at, point_distance) { :point } else { :cycle }
}

// The verdict on an orbit that lasted the whole trial. `growth` is the logarithm of the factor by
// which its gap grew. That isn't finite if the companion merged with the orbit, or got away.
pub fn finished(growth: F64) -> Verdict {
  exponent = growth / F64(measured_steps)
  if exponent.is_finite() and exponent > least_exponent { :chaotic(exponent) } else { :orderly }
}

// Runs a stage with no companion. Returns false if the orbit leaves the bounds.
fn Orbit.settle(edit self, legs: Size) -> Bool {
  claim is_true_run(old self, self, legs * leg_steps, result)
  claim if result { notes_repeats(old self, self, legs) }

  anchor = @at
  for leg in 0..legs {
    invariant is_true_run(old self, self, leg * leg_steps, true)
    invariant notes_repeats(old self, self, leg)

    if not @run_leg(anchor) { return false }
  }

  true
}

// Runs a stage with the companion. Returns the factor by which their gap grew, or none if the orbit
// leaves the bounds.
fn Orbit.measure(edit self, edit companion: Point, legs_done: ProofOnly<Int>) -> F64? {
  proved require legs_done >= 0 and has_reached(self, @map, 1024 + legs_done * leg_steps)
  proved require identical(companion, companion_after(@map, legs_done))
  claim is_true_run(old self, self, measuring_legs * leg_steps, result is not none)
  claim if result is some(stage_factor) {
    notes_repeats(old self, self, measuring_legs)
      and identical(stage_factor, gap_factor_over(@map, legs_done, measuring_legs))
      and identical(companion, companion_after(@map, legs_done + measuring_legs))
  }

  anchor = @at
  var stage_factor = 1.0
  for leg in 0..measuring_legs {
    invariant is_true_run(old self, self, leg * leg_steps, true)
    invariant notes_repeats(old self, self, leg)
    invariant identical(stage_factor, gap_factor_over(@map, legs_done, leg))
    invariant identical(companion, companion_after(@map, legs_done + leg))

    if not @run_leg(anchor) { return none }
    for step in 0..leg_steps {
      invariant identical(companion, moved(@map, companion_after(@map, legs_done + leg), step))

      companion = @map.next(companion)
    }

    (dx, dy) = (companion.x - @at.x, companion.y - @at.y)
    factor = (dx * dx + dy * dy).sqrt() * (1.0 / companion_gap)
    shrink = 1.0 / factor
    companion = Point { x: @at.x + dx * shrink, y: @at.y + dy * shrink }
    stage_factor *= factor
  }

  stage_factor
}

fn Orbit.run_leg(edit self, anchor: Point) -> Bool {
  claim is_true_run(old self, self, leg_steps, result)
  claim if result {
    @has_repeated == (old @has_repeated or is_within(@at, anchor, repeat_distance))
  }

  for step in 0..leg_steps {
    invariant is_true_run(old self, self, step, true)

    prove if @steps >= 0 {
      stays_bounded(@map, @steps + 1)
        == (stays_bounded(@map, @steps) and is_bounded(position(@map, @steps + 1)))
    }

    @at = @map.next(@at)
    @steps += 1
    if not is_bounded(@at) { return false }
  }

  if is_within(@at, anchor, repeat_distance) { @has_repeated = true }
  true
}

// A NaN isn't bounded.
pub fn is_bounded(p: Point) -> Bool { p.x.abs() <= bound and p.y.abs() <= bound }

pub fn is_within(a: Point, b: Point, distance: F64) -> Bool {
  (a.x - b.x).abs() + (a.y - b.y).abs() < distance
}
