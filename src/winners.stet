// Chooses the maps to print. Only this module can make a Winner, and only a Winner can be plotted.
import ./frame { Frame }
import ./looks
import ./quadratic { Code, Point }
import ./trial

// `frame` fits the first `points` points after the trial, apart from rare strays.
pub type Winner {
  pub readonly code: Code,
  pub readonly exponent: F64,
  pub readonly points: Size,
  pub readonly frame: Frame,
}
  claim trial.judge(@code.map()) is :chaotic(exponent) and identical(exponent, @exponent)
  claim trial.stays_bounded(@code.map(), 4096) and @exponent > 0.0

const closing_points = 1 << 16

// Returns the first `count` different maps that last for `points` points, or all that do if there
// are fewer. Every code in `ranked` has to have passed its trial.
pub fn choose(ranked: [Code], count: Int, points: Size) -> List<Winner> {
  claim every i in 0..result.size {
    every j in 0..i { result[i].code != result[j].code }
  }

  var winners = List<Winner>()
  for code in ranked {
    if winners.size >= count { break }
    if winners.any(winner => winner.code == code) { continue }
    if rehearse(code, points) is some(winner) { winners.push(winner) }
  }

  winners
}

// Some maps are chaotic for a long while, and then fly apart or fall into a loop. So this follows
// the very orbit that will be plotted, and returns none unless it's still fit to print at the end.
fn rehearse(code: Code, points: Size) -> Winner? {
  claim if result is some(winner) { winner.code == code }

  map = code.map()
  :chaotic(exponent) = trial.judge(map) else panic("the screen passed a map that fails its trial")

  var at = trial.end_of(map), closing = List<Point>()
  for step in 0..points {
    at = map.next(at)
    if not trial.is_bounded(at) { return none }
    if step >= points - closing_points { closing.push(at) }
  }

  if looks.detail_of(closing) is none { return none }
  Winner { code, exponent, points, frame: try frame.around(closing) }
}
