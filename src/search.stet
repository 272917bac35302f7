// Draws a seed's candidates, and screens them on all cores.
import parallel
import random
import ./lanes { Maps }
import ./quadratic { MapName, Number, Point }
import ./screen { Candidates, Screened, width }
import ./trial { Verdict }

// Each batch draws from its own stream, so the cores can't affect what's drawn. Changing this size
// would change every seed's sheets.
const batch_size = 2048

// The cores share the batches in at most this many parts, and each part costs a join. An ordinary
// run's 49 batches get one each. Parts are joined in order, so this only affects the speed.
const most_parts = 64

// `end` is where the orbit was when its trial ended.
pub data Find { name: MapName, exponent: F64, end: Point }

// `chaotic` is in the order that the candidates were drawn.
pub data Findings {
  flew_apart: Int = 0,
  points: Int = 0,
  cycles: Int = 0,
  orderly: Int = 0,
  chaotic: List<Find> = [],
}

// The two ways of screening gave different verdicts on this map, which would be a bug.
pub data Disagreement { name: MapName }

// With `check`, every candidate is also judged by the plain trial.
pub fn run(seed: u64, candidates: Int, check: Bool) -> Findings {
  parallel.fold(
    candidates.ceil_div(batch_size),
    most_parts,
    Findings {},
    (edit findings, batch) => {
      var rng = random.stream(seed, batch)
      size = min(batch_size, candidates - batch * batch_size)
      numbers = List.filled_by(size, _ => quadratic.draw_number(edit rng))
      screened = screen.side_by_side(candidates_of(numbers))
      if check {
        compare_with_plain(numbers.map(MapName.numbered), screened.verdicts)
      }

      findings.add(numbers, screened)
    },
    (edit findings, take later) => findings.join(later),
  )
}

simd fn candidates_of(numbers: [Number]) -> Candidates {
  var rows = List<Maps<width>>()
  rows.reserve(numbers.size.ceil_div(width))
  for chunk in numbers.chunks(width) {
    var row: [Number; width] = [0; width]
    row[..chunk.size].copy_from(chunk)
    rows.push(Maps.numbered(row))
  }

  Candidates { rows, count: numbers.size }
}

fn compare_with_plain(names: [MapName], verdicts: [Verdict]) {
  for i, name in names {
    if trial.judge(name.map()) != verdicts[i] { fail Disagreement { name } }
  }
}

// The verdicts are counted without branches, since no processor can predict them.
fn Findings.add(edit self, numbers: [Number], screened: Screened) {
  var flew_apart = 0, points = 0, cycles = 0, orderly = 0, found = 0
  for i, verdict in screened.verdicts {
    flew_apart += Int(verdict is :flew_apart)
    points += Int(verdict is :point)
    cycles += Int(verdict is :cycle)
    orderly += Int(verdict is :orderly)
    if verdict is :chaotic(exponent) {
      @chaotic.push(Find {
        name: MapName.numbered(numbers[i]),
        exponent,
        end: screened.ends[found],
      })

      found += 1
    }
  }

  @join(Findings { flew_apart, points, cycles, orderly })
}

fn Findings.join(edit self, later: Findings) {
  @flew_apart += later.flew_apart
  @points += later.points
  @cycles += later.cycles
  @orderly += later.orderly
  @chaotic.extend(later.chaotic)
}

pub fn Findings.summary(self) -> Text {
  "{@flew_apart} flew apart, {@points} collapsed to a point, "
    + "{@cycles + @orderly} settled into a loop, {@chaotic.size} chaotic"
}
