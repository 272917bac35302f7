// Turns winners into printable sheets.
import math { tau }
import random
import ./exposure { Film }
import ./motif { Motif }
import ./palettes { Palette }
import ./papers { Grid, Paper, dots_per_inch }
import ./pattern { Tile }
import ./png
import ./presents { Present }
import ./winners { Winner }

// In dots. No present's repeat is larger.
pub const plain_repeat = 4 * dots_per_inch

// Where a sheet comes in its run. With the seed, this decides its palette and its angle.
pub type Place = Int where it >= 1

// A plain sheet is one page. A present's is joined from as many as it takes to cover its cut.
// `repeat` is how many dots apart the pattern repeats, so it's also the side of its tile.
pub data Sheet {
  seed: u64,
  place: Place,
  winner: Winner,
  palette: Palette,
  angle: F64,
  paper: Paper,
  repeat: png.Side,
  present: Present?,
}

// No palette is used again until all have been. `presents` is empty if the sheets are plain.
pub fn design(seed: u64, chosen: [Winner], paper: Paper, presents: [Present]) -> List<Sheet> {
  require presents.is_empty() or chosen.size <= presents.size
  claim result.size == chosen.size
  claim every i, sheet in result { sheet.seed == seed and sheet.place == i + 1 }
  claim every i, sheet in result { identical(sheet.winner, chosen[i]) }
  claim every i, sheet in result { sheet.paper == paper and sheet.present == presents.get(i) }
  claim every sheet in result { sheet.is_as_designed() }

  // The search has the streams from 0 up.
  var rng = random.stream(seed, -1), sheets = List<Sheet>()
  order = palettes.shuffled(edit rng)
  for i, winner in chosen {
    invariant rng == generator_at(seed, i + 1)

    sheets.push(Sheet {
      seed,
      place: i + 1,
      winner,
      palette: order[i % order.size],
      angle: rng.float() * tau,
      paper,
      repeat: repeat_for(presents.get(i)),
      present: presents.get(i),
    })
  }

  sheets
}

// Its palette and angle depend only on its seed and its place, and its repeat only on its present.
pub spec fn Sheet.is_as_designed(self) -> Bool {
  var first = random.stream(@seed, -1), rng = generator_at(@seed, @place)
  order = palettes.shuffled(edit first)
  turns = rng.float()
  @palette == order[(@place - 1) % order.size]
    and identical(@angle, turns * tau)
    and @repeat == repeat_for(@present)
}

// The seed's generator, once the palettes and the earlier places' angles have been drawn.
spec fn generator_at(seed: u64, place: Int) -> random.Rng {
  var rng = if place <= 1 { random.stream(seed, -1) } else { generator_at(seed, place - 1) }
  if place <= 1 { _ = palettes.shuffled(edit rng) } else { _ = rng.float() }
  rng
}

fn repeat_for(wrapped: Present?) -> png.Side {
  claim result == match wrapped {
    some(present) if present.middle < 50 => 300
    some(present) if present.middle < 100 => 600
    else => 1200
  }

  if wrapped is some(present) { present.repeat_inches() * dots_per_inch } else { plain_repeat }
}

pub fn Sheet.repeat_inches(self) -> Int { @repeat / dots_per_inch }

pub fn Sheet.grid(self) -> Grid {
  claim if @present is some(present) {
    result == @paper.grid(present.cut())
      and @paper.covers(result.across, result.down, present.cut())
  }

  if @present is some(present) { @paper.grid(present.cut()) } else { Grid { across: 1, down: 1 } }
}

pub fn Sheet.caption(self) -> Text {
  "map {@winner.name.letters()}, exponent {@winner.exponent.to_fixed(3)}, {@palette.name}"
}

// One film can be used for any number of sheets, whatever their repeats.
pub fn blank_film(repeat: png.Side) -> Film {
  claim result.side == pattern.motif_side(repeat)

  var film = Film.new(pattern.motif_side(repeat))
  film.touch_memory()
  film
}

// A film of another size would make the motif too large or too small for the tile.
spec fn Sheet.fits(self, film: Film) -> Bool { film.side == pattern.motif_side(@repeat) }

pub fn Sheet.tile(self, edit film: Film) -> Tile {
  claim result.side == @repeat and @fits(film)

  film.resize(pattern.motif_side(@repeat))
  motif.plot(@winner, @angle, edit film)
  pattern.tile(Motif.of(film), @palette, @repeat)
}

pub fn Sheet.plan(self) -> png.Plan {
  png.Plan.new(@repeat, png.Canvas { width: @paper.width, height: @paper.height, dots_per_inch })
}
