// The trial, run on many maps side by side with vector instructions.
//
// All the maps take each stage together. Between stages, those that have a verdict leave, and the
// last of the rest take their slots, so that the vectors stay full. Within a stage a runaway just
// overflows in its own lane, since no operation mixes lanes.
part screen_stages, screen_dismissal, screen_terms

import masks
import ./lanes { Maps, Points }
import ./quadratic { Point, Quadratic }
import ./trial {
  Verdict, companion_gap, dismissal, leg_steps, repeat_distance, settling_stages, steps_in,
}

// One vector's step has to wait for its last, so a row is several vectors wide.
pub const width = 16

type Row = [F64; width]

// Map i is in lane `i % width` of row `i / width`.
pub data Candidates { rows: List<Maps<width>>, count: Size }
  where rows.size == count.ceil_div(width)

// `ends` says where each chaotic map's orbit was when its trial ended, in the maps' order.
pub data Screened { verdicts: List<Verdict>, ends: List<Point> }

// How a row of maps on trial is doing. `repeated` and `staying` have a bit for each lane, from the
// last stage. A lane with neither left the bounds.
type Block {
  orbits: Points<width> = Points.all(trial.start),
  companions: Points<width> = Points.all(trial.start),
  growth: Row = [0.0; width],
  repeated: u16 = 0,
  staying: u16 = 0,
}

// Lane k of row b is slot `b * width + k`, and holds `maps[on_trial[slot]]`. The last row's spare
// lanes hold leftovers, which run too but are never read.
type Pool {
  rows: List<Maps<width>>,
  blocks: List<Block>,
  on_trial: List<Int>,
  maps: ProofOnly<List<Quadratic>>,
}

// The candidates' maps, in order.
pub spec fn Candidates.maps(self) -> [Quadratic] {
  claim result.size == @count
  claim every i in 0..@count { identical(result[i], @rows[i / width].lane(i % width)) }

  range_list(0, @count).map(i => @rows[i / width].lane(i % width))
}

// Whether these are the verdicts and ends that the maps get, each from its own trial.
pub spec fn Screened.is_true_of(self, maps: [Quadratic]) -> Bool {
  @verdicts.size == maps.size
    and (every i in 0..maps.size { identical(@verdicts[i], trial.verdict_of(maps[i])) })
    and identical(@ends[..], chaotic_ends(maps, maps.size))
}

// Where the trials ended for those of the first `count` maps that are chaotic.
spec fn chaotic_ends(maps: [Quadratic], count: Int) -> [Point] {
  require count <= maps.size

  if count <= 0 { return [] }
  (earlier, map) = (chaotic_ends(maps, count - 1), maps[count - 1])
  if trial.verdict_of(map) is :chaotic(_) { earlier + [trial.position(map, 4096)] } else { earlier }
}

pub fn one_at_a_time(take candidates: Candidates) -> Screened {
  spec maps = (old candidates).maps()
  claim result.is_true_of(maps)

  var screened = Screened { verdicts: [], ends: [] }
  for i in 0..candidates.count {
    invariant screened.verdicts.size == i and identical(screened.ends[..], chaotic_ends(maps, i))

    map = candidates.rows[i / width].get(i % width)
    verdict = trial.judge(map)
    screened.verdicts.push(verdict)
    if verdict is :chaotic(_) { screened.ends.push(trial.end_of(map)) }
  }

  screened
}

pub fn side_by_side(take candidates: Candidates) -> Screened {
  spec maps = (old candidates).maps()
  claim result.is_true_of(maps)
  claim same as one_at_a_time

  var verdicts = List.filled(candidates.count, Verdict.flew_apart), pool = Pool.of(candidates)
  for stage, legs in trial.settling_legs {
    // The pool has just the maps that are still on trial, and the others have their verdicts.
    invariant pool.is_after(stage, false) and are_verdicts_after(verdicts, maps, stage)

    pool.settle(legs, proof_only(stage))
    pool.dismiss(edit verdicts, proof_only(stage), proof_only(false))
  }

  pool.add_companions()
  for stage in settling_stages..trial.stage_count {
    // The same holds now that they have companions.
    invariant pool.is_after(stage, true) and are_verdicts_after(verdicts, maps, stage)

    pool.measure(proof_only(stage))
    pool.dismiss(edit verdicts, proof_only(stage), proof_only(true))
  }

  pool.conclude(verdicts)
}

fn Pool.of(take candidates: Candidates) -> Pool {
  claim identical(result.maps[..], (old candidates).maps()) and result.is_after(0, false)

  spec maps = candidates.maps()
  Candidates { rows, count } = take candidates
  Pool {
    blocks: List.filled(rows.size, Block {}),
    rows,
    on_trial: List.filled_by(count, index => index),
    maps: proof_only(maps),
  }
}

fn Pool.settle(edit self, legs: Int, stage: ProofOnly<Int>) {
  proved require 0 <= stage < settling_stages and legs == trial.legs_of(stage)
  proved require @is_after(stage, false)
  claim identical(@maps, old @maps) and @has_run(stage, false)

  for row in 0..@blocks.size {
    invariant @is_running(old self, row, stage, false)

    @blocks[row].settle(@rows[row], legs, stage)
  }
}

fn Pool.add_companions(edit self) {
  proved require @is_after(settling_stages, false)
  claim identical(@maps, old @maps) and @is_after(settling_stages, true)

  for row in 0..@blocks.size { @blocks[row].add_companions() }
}

fn Pool.measure(edit self, stage: ProofOnly<Int>) {
  proved require settling_stages <= stage < trial.stage_count and @is_after(stage, true)
  claim identical(@maps, old @maps) and @has_run(stage, true)

  for row in 0..@blocks.size {
    invariant @is_running(old self, row, stage, true)

    @blocks[row].measure(@rows[row], stage)
  }
}

// Gives the maps that lasted the whole trial their verdicts.
fn Pool.conclude(self, take verdicts: List<Verdict>) -> Screened {
  proved require @is_after(trial.stage_count, true)
  proved require are_verdicts_after(verdicts, @maps, trial.stage_count)
  claim result.is_true_of(@maps)

  var slots = List.filled(verdicts.size, 0)
  for slot, index in @on_trial {
    invariant verdicts.size == @maps.size and slots.size == @maps.size
    invariant every i in 0..@maps.size {
      if dismissal(@maps[i], trial.stage_count) is not none {
        identical(verdicts[i], trial.verdict_of(@maps[i]))
      }
    }

    invariant every s in 0..slot {
      i = @on_trial[s]
      identical(verdicts[i], trial.verdict_of(@maps[i]))
        and 0 <= slots[i] < slot
        and @on_trial[slots[i]] == i
    }

    prove @lane(slot).is_in_step(trial.stage_count, true)
    verdicts[index] = trial.finished(@blocks[slot / width].growth[slot % width])
    slots[index] = slot
  }

  prove every i in 0..@maps.size { identical(verdicts[i], trial.verdict_of(@maps[i])) }
  var ends = List<Point>()
  for index, verdict in verdicts {
    invariant identical(ends[..], chaotic_ends(@maps, index))

    if verdict is :chaotic(_) {
      proof trial.dismissal_is_not_chaos(@maps[index], trial.stage_count)
      slot = slots[index]
      prove 0 <= slot < @on_trial.size and @on_trial[slot] == index
      prove @lane(slot).is_in_step(trial.stage_count, true)
      ends.push(@blocks[slot / width].orbits.get(slot % width))
    }
  }

  Screened { verdicts, ends }
}
