// How near a rounding boundary a color estimate may be and still be trusted, and why that's safe.
part of stamps

// The most by which one rounding can change a number below 2, in single precision.
const unit = 1.0 / 16_777_216.0

// The slacks are how many units an estimated ink may be off. They were worked out by hand, given
// that exp is within one unit in the last place, and the tests measure them. A small pixel's are
// larger, since its power and its division magnify the errors of faint ink.
table Scale | strength_slack: F64 | shade_slack: F64 | least_margin: F64 {
  large     | 3.0                 | 4.0              | 0.0005
  small     | 100.0               | 80.0             | 0.005
}

// How much a shade magnifies the rounding of a step's length. It's large if the steps are alike.
fn touchiness(motif: Motif) -> F64 { motif.typical_step * step_scale_of(motif) }

fn Scale.margin(self, touchy: F64) -> F32 { F32(@least_margin + 0.000_03 * touchy) }

// `distance` is how far a level is from the nearest whole number.
inline fn is_trusted(distance: F32, margin: F32) -> Bool { distance < 0.5 - margin }

// Whether an estimate is within the slacks. A shade only matters as much as its ink is strong.
fn Scale.is_close(self, estimate: Estimate, ink: Ink, touchy: F64) -> Bool {
  are_in_range(estimate, ink)
    and (F64(estimate.strength) - ink.strength).abs() <= @strength_slack * unit
    and shade_error(estimate, ink) <= (@shade_slack + touchy / 2.0) * unit
}

fn are_in_range(estimate: Estimate, ink: Ink) -> Bool {
  0.0 <= estimate.strength <= 1.0
    and 0.0 <= estimate.shade <= 1.0
    and 0.0 <= ink.strength <= 1.0
    and 0.0 <= ink.shade <= 1.0
}

fn shade_error(estimate: Estimate, ink: Ink) -> F64 {
  F64(estimate.strength) * (F64(estimate.shade) - ink.shade).abs()
}

// One channel of a palette's four colors.
spec data Levels { paper: F64, low: F64, middle: F64, high: F64 }

spec fn Levels.are_bytes(self) -> Bool {
  0.0 <= @paper <= 255.0
    and 0.0 <= @low <= 255.0
    and 0.0 <= @middle <= 255.0
    and 0.0 <= @high <= 255.0
}

spec fn Levels.channel(self) -> Channel { Channel.of(@paper, @low, @middle, @high) }

spec fn Levels.ink(self, shade: F64) -> F64 {
  if shade < 0.5 {
    @low + (@middle - @low) * (shade * 2.0)
  } else {
    @middle + (@high - @middle) * (shade * 2.0 - 1.0)
  }
}

spec fn Levels.blend(self, ink: Ink) -> F64 { @paper + (@ink(ink.shade) - @paper) * ink.strength }

spec fn channel_in(color: palettes.Color, i: Int) -> F64 {
  if i == 0 { color.red } else if i == 1 { color.green } else { color.blue }
}

// If an ink's estimate is within its slacks, then any channel of it that's trusted rounds to the
// same whole number as the exact color does.
pub proof fn trusted_level_is_right(
  palette: Palette,
  i: Int,
  scale: Scale,
  estimate: Estimate,
  ink: Ink,
  touchy: F64,
) {
  require 0 <= i < 3, 0.0 <= touchy <= 1e30, scale.is_close(estimate, ink, touchy)

  spec level = channels_of(palette)[i].level(estimate)
  spec nearest = level.round_half_even()
  spec exact =
    channel_in(palettes.color(palette.paper).toward(palette.ink(ink.shade), ink.strength), i)
  claim if is_trusted((level - nearest).abs(), scale.margin(touchy)) {
    (exact - F64(nearest)).abs() < 0.499_99
  }

  levels = Levels {
    paper: channel_in(palettes.color(palette.paper), i),
    low: channel_in(palettes.color(palette.low), i),
    middle: channel_in(palettes.color(palette.middle), i),
    high: channel_in(palettes.color(palette.high), i),
  }

  prove levels.are_bytes()
  prove identical(channels_of(palette)[i], levels.channel()) and identical(exact, levels.blend(ink))
  level_is_close(levels, estimate, ink)
  margin_covers(
    scale,
    touchy,
    level,
    exact,
    (F64(estimate.strength) - ink.strength).abs(),
    shade_error(estimate, ink),
  )
  rounds_alike(level, exact, scale.margin(touchy))
}

proof fn margin_covers(
  scale: Scale,
  touchy: F64,
  level: F32,
  exact: F64,
  strength_error: F64,
  shade_off: F64,
) {
  require 0.0 <= touchy <= 1e30, -600.0 <= level <= 600.0, -600.0 <= exact <= 600.0
  require 0.0 <= strength_error <= scale.strength_slack * unit,
    0.0 <= shade_off <= 1.0,
    shade_off <= (scale.shade_slack + touchy / 2.0) * unit
  require (F64(level) - exact).abs() <= 0.000_26 + 257.0 * strength_error + 515.0 * shade_off
  claim 0.0 <= scale.margin(touchy) <= 1e26
  claim (F64(level) - exact).abs() <= 0.99 * F64(scale.margin(touchy)) - 0.000_05
}

proof fn rounds_alike(level: F32, exact: F64, margin: F32) {
  require -600.0 <= level <= 600.0, -600.0 <= exact <= 600.0, 0.0 <= margin <= 1e26
  require (F64(level) - exact).abs() <= 0.99 * F64(margin) - 0.000_05

  spec nearest = level.round_half_even()
  claim if is_trusted((level - nearest).abs(), margin) { (exact - F64(nearest)).abs() < 0.499_99 }
}

proof fn level_is_close(levels: Levels, estimate: Estimate, ink: Ink) {
  require levels.are_bytes(), are_in_range(estimate, ink)

  spec level = levels.channel().level(estimate)
  claim -600.0 <= level <= 600.0 and -600.0 <= levels.blend(ink) <= 600.0
  claim 0.0 <= shade_error(estimate, ink) <= 1.0
  claim (F64(level) - levels.blend(ink)).abs()
    <= 0.000_26
      + 257.0 * (F64(estimate.strength) - ink.strength).abs()
      + 515.0 * shade_error(estimate, ink)

  shade = F64(estimate.shade)
  (reach, exact_reach) =
    (levels.channel().reach(estimate.shade), levels.ink(ink.shade) - levels.paper)
  reach_is_close(levels, estimate.shade, ink.shade)
  blend_is_close(
    reach,
    exact_reach,
    levels.paper,
    estimate.strength,
    ink.strength,
    (shade - ink.shade).abs(),
  )
}

proof fn reach_is_close(levels: Levels, estimated: F32, shade: F64) {
  require levels.are_bytes(), 0.0 <= estimated <= 1.0, 0.0 <= shade <= 1.0

  spec reach = levels.channel().reach(estimated)
  spec exact = levels.ink(shade) - levels.paper
  claim -256.0 <= reach <= 256.0 and -256.0 <= exact <= 256.0
  claim (F64(reach) - exact).abs() <= 0.000_181 + 512.0 * (F64(estimated) - shade).abs()

  ink_moves_slowly(levels, F64(estimated), shade)

  // The prover only needs help below the middle shade.
  if estimated < 0.5 {
    lower_half_is_close(levels.paper, levels.low, levels.middle, estimated)
  }

  gaps_add_up(
    F64(reach),
    levels.ink(F64(estimated)),
    levels.ink(shade),
    levels.paper,
    (F64(estimated) - shade).abs(),
  )
}

proof fn gaps_add_up(reach: F64, near: F64, ink: F64, paper: F64, gap: F64) {
  require -1000.0 <= reach <= 1000.0,
    -0.001 <= near <= 255.001,
    -0.001 <= ink <= 255.001,
    0.0 <= paper <= 255.0,
    0.0 <= gap <= 1.0
  require (reach - (near - paper)).abs() <= 0.000_18, (near - ink).abs() <= 1e-9 + 511.0 * gap
  claim -256.0 <= reach <= 256.0 and (reach - (ink - paper)).abs() <= 0.000_181 + 512.0 * gap
}

proof fn lower_half_is_close(paper: F64, low: F64, middle: F64, shade: F32) {
  require 0.0 <= paper <= 255.0, 0.0 <= low <= 255.0, 0.0 <= middle <= 255.0, 0.0 <= shade <= 0.5

  spec reach = F64((shade - 0.5).mul_add(F32(2.0 * (middle - low)), F32(middle - paper)))
  claim -1000.0 <= reach <= 1000.0
  claim (reach - (low + (middle - low) * (F64(shade) * 2.0) - paper)).abs() <= 0.000_18
}

proof fn blend_is_close(
  reach: F32,
  exact_reach: F64,
  paper: F64,
  estimated: F32,
  strength: F64,
  gap: F64,
) {
  require -256.0 <= reach <= 256.0, -256.0 <= exact_reach <= 256.0, 0.0 <= paper <= 255.0
  require 0.0 <= estimated <= 1.0, 0.0 <= strength <= 1.0, 0.0 <= gap <= 1.0
  require (F64(reach) - exact_reach).abs() <= 0.000_181 + 512.0 * gap

  spec level = reach.mul_add(estimated, F32(paper))
  spec exact = paper + exact_reach * strength
  claim -600.0 <= level <= 600.0 and -600.0 <= exact <= 600.0 and 0.0 <= F64(estimated) * gap <= 1.0
  claim (F64(level) - exact).abs()
    <= 0.000_26 + 257.0 * (F64(estimated) - strength).abs() + 515.0 * (F64(estimated) * gap)

  product_is_close(F64(reach), exact_reach, F64(estimated), strength, gap)
}

proof fn product_is_close(a: F64, b: F64, s: F64, t: F64, gap: F64) {
  require -256.0 <= a <= 256.0,
    -256.0 <= b <= 256.0,
    0.0 <= s <= 1.0,
    0.0 <= t <= 1.0,
    0.0 <= gap <= 1.0
  require (a - b).abs() <= 0.000_181 + 512.0 * gap
  claim (a * s - b * t).abs() <= 0.000_185 + 256.5 * (s - t).abs() + 514.0 * (s * gap)

  scaled_gap(s, t, b)
}

proof fn scaled_gap(s: F64, t: F64, factor: F64) {
  require 0.0 <= s <= 1.0, 0.0 <= t <= 1.0, -256.0 <= factor <= 256.0
  claim (factor * s - factor * t).abs() <= 1e-9 + 256.2 * (s - t).abs() by { cases s < t }
}

proof fn ink_moves_slowly(levels: Levels, a: F64, b: F64) {
  require levels.are_bytes(), 0.0 <= a <= 1.0, 0.0 <= b <= 1.0
  claim -0.001 <= levels.ink(a) <= 255.001 and -0.001 <= levels.ink(b) <= 255.001
  claim (levels.ink(a) - levels.ink(b)).abs() <= 1e-9 + 511.0 * (a - b).abs()

  if (a < 0.5) == (b < 0.5) {
    prove (levels.ink(a) - levels.ink(b)).abs() <= 1e-9 + 511.0 * (a - b).abs() by { cases a < 0.5 }
  } else {
    prove (levels.ink(a) - levels.middle).abs() <= 1e-10 + 510.5 * (a - 0.5).abs() by {
      cases a < 0.5
    }

    prove (levels.ink(b) - levels.middle).abs() <= 1e-10 + 510.5 * (b - 0.5).abs() by {
      cases b < 0.5
    }
  }
}
