// A motif in color on bare paper, at full size and shrunk.
//
// A color ends up as three bytes, so single precision nearly always settles it. Each one is
// estimated in lanes, and any estimate that's too near a rounding boundary is worked out exactly.
part margins

import masks
import parallel
import ./motif { Ink, Motif, shade_gain, shrinkage, strength_gain }
import ./palettes { Palette }

// Each row only has the pixels from its first inked one to its last.
pub type Stamp { pub readonly rows: List<Span> }
  // It's square.
  claim fit_within(@rows, @rows.size)

pub data Span { first: Size = 0, pixels: List<u32> = [] }

pub spec fn fit_within(spans: [Span], side: Int) -> Bool {
  every span in spans { span.first + span.pixels.size <= side }
}

// The small stamp is on its side, so its rows are the motif's columns.
pub type Stamps { pub readonly large: Stamp, pub readonly small: Stamp }
  claim @small.rows.size == @large.rows.size / shrinkage

const width = 16
type Row = [F32; width]

// An estimated pixel has these flags above its color.
const color_bits: u32 = 0xff_ffff
const inked: u32 = 1 << 24
const doubtful: u32 = 1 << 25

// How many small rows are made in one job, along with their large ones. The three repeats have 69,
// 138 and 276 small rows, which this splits into 3, 6 and 12 equal jobs. It only affects the speed.
const swath_rows = 23

data Swath { large: List<Span> = [], small: List<u32> = [] }

pub fn of(motif: Motif, palette: Palette) -> Stamps {
  claim result.large.rows.size == motif.film.side

  (side, small_side) = (motif.film.side, motif.film.side / shrinkage)
  swaths = parallel.filled_by(side.ceil_div(swath_rows * shrinkage), number => {
    top = number * swath_rows * shrinkage
    paint_swath(motif, palette, top, min(top + swath_rows * shrinkage, side))
  })

  var large = List<Span>(), small = List<u32>()
  for number, swath in take swaths {
    invariant large.size == min(number * swath_rows * shrinkage, side) and fit_within(large, side)

    small.extend(swath.small)
    large.append(swath.large)
  }

  Stamps { large: Stamp { rows: large }, small: on_its_side(small, small_side) }
}

// `pixels` has a square's rows, one after another.
fn on_its_side(pixels: [u32], side: Size) -> Stamp {
  claim result.rows.size == side

  var rows = List<Span>(), column = List.filled(side, u32(0))
  for x in 0..side {
    invariant rows.size == x and column.size == side and fit_within(rows, side)

    for y, edit pixel in column { pixel = pixels[y * side + x] }
    rows.push(trimmed(column))
  }

  Stamp { rows }
}

// `strengths` and `shades` are totals down each column of the small row that's being made. Each
// shade is weighted by its strength.
fn paint_swath(motif: Motif, palette: Palette, top: Size, bottom: Size) -> Swath {
  require top <= bottom
  claim result.large.size == bottom - top and fit_within(result.large, motif.film.side)

  (side, brush) = (motif.film.side, Brush.new(motif, palette))
  room = side.round_up(width * shrinkage)
  var swath = Swath {}, pixels = List.filled(room, u32(0))
  var strengths = List.filled(room, F32(0)), shades = List.filled(room, F32(0))
  for y in top..bottom {
    brush.estimate_large(motif, y, edit pixels, edit strengths, edit shades)
    settle(edit pixels, side, x => palette.over(palette.bare(), motif.ink(x, y)))
    swath.large.push(trimmed(pixels[..side]))

    if y % shrinkage == shrinkage - 1 {
      brush.estimate_small(strengths, shades, edit pixels[..room / shrinkage])
      settle(edit pixels, side / shrinkage, x => {
        palette.over(palette.bare(), motif.shrunk_ink(x, y / shrinkage))
      })

      swath.small.extend(pixels[..side / shrinkage])
      strengths.fill(0.0)
      shades.fill(0.0)
    }
  }

  swath
}

// Replaces any doubtful pixels among the first `count` with exact ones.
inline fn settle(edit pixels: [u32], count: Size, exact: fn(Int) -> u32) {
  for first in 0..count by width {
    edit row = pixels[first..first + width]
    var doubts = u64(masks.bitmask_x16(k => row[k] & doubtful != 0))
    while doubts != 0 {
      lane = masks.first_set_bit(doubts)
      if first + lane < count { row[lane] = inked | exact(first + lane) }
      doubts = masks.clear_first_set_bit(doubts)
    }
  }
}

simd fn trimmed(pixels: [u32]) -> Span {
  claim result.first + result.pixels.size <= pixels.size

  first = pixels.find_where(pixel => pixel & inked != 0) else return Span {}
  last = pixels.find_last_where(pixel => pixel & inked != 0) else first
  Span { first, pixels: pixels[first..last + 1].map(pixel => pixel & color_bits) }
}

// A channel of the ink, as a distance from the paper's. It's `middle` at a shade of one half, and
// has one slope below that and another above.
data Channel { paper: F32, middle: F32, slope_below: F32, slope_above: F32 }

// The formulas of `Motif.ink` and `Palette.over`, in single precision. An estimate is trusted if
// each channel is further than a margin from being rounded the other way.
type Brush {
  count_scale: F32,
  typical_step: F32,
  step_scale: F32,
  channels: [Channel; 3],
  bare: u32,
  large_margin: F32,
  small_margin: F32,
}

fn Brush.new(motif: Motif, palette: Palette) -> Brush {
  step_scale = step_scale_of(motif)
  Brush {
    count_scale: F32(strength_gain / motif.typical_count),
    typical_step: F32(motif.typical_step),
    step_scale: F32(step_scale),
    channels: channels_of(palette),
    bare: palette.bare(),
    large_margin: Scale.large.margin(touchiness(motif)),
    small_margin: Scale.small.margin(touchiness(motif)),
  }
}

fn step_scale_of(motif: Motif) -> F64 {
  if motif.spread > 0.0 { 2.0 * shade_gain / motif.spread } else { 0.0 }
}

// Red comes first.
fn channels_of(palette: Palette) -> [Channel; 3] {
  (paper, low) = (palettes.color(palette.paper), palettes.color(palette.low))
  (middle, high) = (palettes.color(palette.middle), palettes.color(palette.high))
  [
    Channel.of(paper.red, low.red, middle.red, high.red),
    Channel.of(paper.green, low.green, middle.green, high.green),
    Channel.of(paper.blue, low.blue, middle.blue, high.blue),
  ]
}

fn Channel.of(paper: F64, low: F64, middle: F64, high: F64) -> Channel {
  Channel {
    paper: F32(paper),
    middle: F32(middle - paper),
    slope_below: F32(2.0 * (middle - low)),
    slope_above: F32(2.0 * (high - middle)),
  }
}

// An `Ink`, in single precision.
data Estimate { strength: F32, shade: F32 }

inline fn Brush.estimate(self, count: F32, travel: F32) -> Estimate {
  offset = if count > 0.0 { travel / count - @typical_step } else { 0.0 }
  Estimate {
    strength: 1.0 - (-@count_scale * count).exp(),
    shade: 1.0 / (1.0 + (-@step_scale * offset).exp()),  // This is 0.5 + 0.5 tanh(z / 2).
  }
}

// Takes a square's total strength, and the total of its shades weighted by their strengths.
inline fn shrunk_estimate(total: F32, weighted: F32) -> Estimate {
  root = (total / F32(shrinkage * shrinkage)).sqrt()
  Estimate {
    strength: root * root.sqrt(),
    shade: if total == 0.0 { 0.0 } else { weighted / total },
  }
}

// How far the ink of this shade is from the paper.
inline fn Channel.reach(self, shade: F32) -> F32 {
  (shade - 0.5).mul_add(if shade < 0.5 { @slope_below } else { @slope_above }, @middle)
}

// The channel's level where this ink lies on bare paper, before it's rounded.
inline fn Channel.level(self, ink: Estimate) -> F32 {
  @reach(ink.shade).mul_add(ink.strength, @paper)
}

// Estimates the pixels of row y, and adds its inks to the totals.
simd fn Brush.estimate_large(
  self,
  motif: Motif,
  y: Size,
  edit pixels: [u32],
  edit strengths: [F32],
  edit shades: [F32],
) {
  side = motif.film.side
  for x in 0..side by width {
    cells = motif.film.row(y * side + x, (y + 1) * side)
    edit out = pixels[x..x + width]
    if masks.bitmask_x16(k => cells.counts[k] > 0.0) == 0 {
      for k in 0..width { out[k] = @bare }
      continue
    }

    var strength = [F32(0); width], shade = [F32(0); width]
    for k in 0..width {
      ink = @estimate(cells.counts[k], cells.travels[k])
      (strength[k], shade[k]) = (ink.strength, ink.shade)
    }

    edit total_strength = strengths[x..x + width]
    edit total_shade = shades[x..x + width]
    for k in 0..width { total_strength[k] += strength[k] }
    for k in 0..width { total_shade[k] += strength[k] * shade[k] }
    colors = @colors(strength, shade, @large_margin)
    for k in 0..width { out[k] = colors[k] }
  }
}

simd fn Brush.estimate_small(self, strengths: [F32], shades: [F32], edit pixels: [u32]) {
  for x in 0..pixels.size by width {
    (totals, weighted) = (squares(strengths, x), squares(shades, x))
    var strength = [F32(0); width], shade = [F32(0); width]
    for k in 0..width {
      ink = shrunk_estimate(totals[k], weighted[k])
      (strength[k], shade[k]) = (ink.strength, ink.shade)
    }

    colors = @colors(strength, shade, @small_margin)
    edit out = pixels[x..x + width]
    for k in 0..width { out[k] = colors[k] }
  }
}

// Adds up the columns of each small cell from x on.
inline fn squares(columns: [F32], x: Size) -> Row {
  covered = columns[x * shrinkage..(x + width) * shrinkage]
  var totals = [F32(0); width]
  for k in 0..width {
    totals[k] = covered[k * shrinkage]
    for i in 1..shrinkage { totals[k] += covered[k * shrinkage + i] }
  }

  totals
}

// Ink that's too faint to show in single precision can't change any pixel, so it counts as none.
inline fn Brush.colors(self, strength: Row, shade: Row, margin: F32) -> [u32; width] {
  var packed = [F32(0); width], worst = [F32(0); width], pixels = [u32(0); width]
  for i in 0..3 {
    channel = @channels[2 - i]
    for k in 0..width {
      value = channel.level(Estimate { strength: strength[k], shade: shade[k] })
      nearest = value.round_half_even()
      packed[k] = packed[k].mul_add(256.0, nearest)

      // A NaN in the last channel is kept, and a NaN in any is in all of them.
      worst[k] = if worst[k] > (value - nearest).abs() { worst[k] } else { (value - nearest).abs() }
    }
  }

  for k in 0..width {
    flags = if is_trusted(worst[k], margin) {
      if strength[k] > 0.0 { inked } else { 0 }
    } else {
      doubtful
    }

    pixels[k] = u32(packed[k].to_int_clamped(0, color_bits)) | flags
  }

  pixels
}
