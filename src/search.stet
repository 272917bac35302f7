// Draws a seed's candidates, and screens them on all cores.
import parallel
import random
import ./quadratic { Code }
import ./screen
import ./trial { Verdict }

// Each batch draws from its own stream, so the cores can't affect what's drawn. Changing this size
// would change every seed's sheets.
const batch_size = 2048
const parts = 64

pub data Find { code: Code, exponent: F64 }

// `chaotic` is in the order that the candidates were drawn.
pub data Findings {
  flew_apart: Int = 0,
  points: Int = 0,
  cycles: Int = 0,
  orderly: Int = 0,
  chaotic: List<Find> = [],
}

// The two ways of screening gave different verdicts on this map, which would be a bug.
pub data Disagreement { code: Code }

// With `check`, every candidate is also judged by the plain trial.
pub fn run(seed: u64, candidates: Int, check: Bool) -> Findings {
  parallel.fold(
    candidates.ceil_div(batch_size),
    parts,
    Findings {},
    (edit findings, batch) => {
      var rng = random.stream(seed, batch)
      size = min(batch_size, candidates - batch * batch_size)
      codes = List.filled_by(size, _ => Code.draw(edit rng))
      verdicts = screen.side_by_side(codes.map(code => code.map()))
      if check { compare_with_plain(codes, verdicts) }
      for i, code in codes { findings.add(code, verdicts[i]) }
    },
    (edit findings, take later) => findings.join(later),
  )
}

fn compare_with_plain(codes: [Code], verdicts: [Verdict]) {
  for i, code in codes {
    if trial.judge(code.map()) != verdicts[i] { fail Disagreement { code } }
  }
}

fn Findings.add(edit self, code: Code, verdict: Verdict) {
  match verdict {
    :flew_apart => @flew_apart += 1
    :point => @points += 1
    :cycle => @cycles += 1
    :orderly => @orderly += 1
    :chaotic(exponent) => @chaotic.push(Find { code, exponent })
  }
}

fn Findings.join(edit self, later: Findings) {
  @flew_apart += later.flew_apart
  @points += later.points
  @cycles += later.cycles
  @orderly += later.orderly
  @chaotic.extend(later.chaotic)
}

pub fn Findings.summary(self) -> Text {
  "{@flew_apart} flew apart, {@points} collapsed to a point, "
    + "{@cycles + @orderly} settled into a loop, {@chaotic.size} chaotic"
}
