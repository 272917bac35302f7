// The trial that every candidate gets: its terms, and the plain version, which runs one map at a
// time and defines the verdicts.
//
// The orbit first settles onto whatever attracts it. Then a close companion joins it, and the
// average rate at which the two part estimates the largest Lyapunov exponent.
import ./quadratic { Point, Quadratic }

pub type Verdict =
  | flew_apart
  | point
  | cycle
  | orderly       // It never repeated, but its companion stayed close, as on a closed curve.
  | chaotic(F64)  // This holds the exponent, in natural logarithms per step.

pub const start = Point { x: 0.05, y: 0.05 }
pub const bound = 1000.0

// A trial is a series of stages, a stage is a series of legs, and a leg is a few steps. After each
// leg, the orbit is compared with where its stage began, and the companion is pulled back in. The
// first stages are short, since most maps fly apart at once.
pub const leg_steps = 8
pub const settling_legs = [2, 2, 4, 8, 16, 32, 32, 32]
pub const measuring_stages = 12
pub const measuring_legs = 32
pub const measured_steps = measuring_stages * measuring_legs * leg_steps

pub const companion_gap = 1e-8
pub const repeat_distance = 1e-10
const point_distance = 1e-6

// A closed curve's true exponent is 0, but its estimate is often slightly positive.
const least_exponent = 0.01

// `has_repeated` says whether a leg ended where the stage began.
type Orbit { at: Point, has_repeated: Bool = false }

pub fn judge(map: Quadratic) -> Verdict {
  var at = start
  for legs in settling_legs {
    orbit = settle(map, at, legs) else return :flew_apart
    if orbit.has_repeated { return repeating(map, orbit.at) }
    at = orbit.at
  }

  var companion = Point { x: at.x + companion_gap, y: at.y }, growth = 0.0
  for _ in 0..measuring_stages {
    (orbit, stretch) = measure(map, at, edit companion) else return :flew_apart
    if orbit.has_repeated { return repeating(map, orbit.at) }
    at = orbit.at
    growth += stretch.ln()
  }

  finished(growth)
}

// The verdict on an orbit that has come back to where it was.
pub fn repeating(map: Quadratic, at: Point) -> Verdict {
  if is_within(map.next(at), at, point_distance) { :point } else { :cycle }
}

// The verdict on an orbit that lasted the whole trial. `growth` is the logarithm of the factor by
// which its gap grew. That isn't finite if the companion merged with the orbit, or got away.
pub fn finished(growth: F64) -> Verdict {
  exponent = growth / F64(measured_steps)
  if exponent.is_finite() and exponent > least_exponent { :chaotic(exponent) } else { :orderly }
}

// Runs a stage with no companion. Returns none if the orbit leaves the bounds.
fn settle(map: Quadratic, from: Point, legs: Int) -> Orbit? {
  var orbit = Orbit { at: from }
  for _ in 0..legs {
    orbit.at = try run_leg(map, orbit.at)
    if is_within(orbit.at, from, repeat_distance) { orbit.has_repeated = true }
  }

  orbit
}

// Runs a stage with the companion, and also returns the factor by which their gap grew.
fn measure(map: Quadratic, from: Point, edit companion: Point) -> (Orbit, F64)? {
  var orbit = Orbit { at: from }, stretch = 1.0
  for _ in 0..measuring_legs {
    orbit.at = try run_leg(map, orbit.at)
    if is_within(orbit.at, from, repeat_distance) { orbit.has_repeated = true }

    for _ in 0..leg_steps { companion = map.next(companion) }
    (dx, dy) = (companion.x - orbit.at.x, companion.y - orbit.at.y)
    factor = (dx * dx + dy * dy).sqrt() * (1.0 / companion_gap)
    shrink = 1.0 / factor
    companion = Point { x: orbit.at.x + dx * shrink, y: orbit.at.y + dy * shrink }
    stretch *= factor
  }

  (orbit, stretch)
}

fn run_leg(map: Quadratic, from: Point) -> Point? {
  var at = from
  for _ in 0..leg_steps {
    at = map.next(at)
    if not is_bounded(at) { return none }
  }

  at
}

// A NaN isn't bounded.
pub fn is_bounded(p: Point) -> Bool { p.x.abs() <= bound and p.y.abs() <= bound }

fn is_within(a: Point, b: Point, distance: F64) -> Bool {
  (a.x - b.x).abs() + (a.y - b.y).abs() < distance
}
