// The colors of the paper and of its inks.
import random
import ./motif { Ink }

// Each channel is from 0 to 255.
pub data Color { red: F64, green: F64, blue: F64 }

// A motif's shades run from `low` through `middle` to `high`.
pub table Palette | paper: u32 | low: u32 | middle: u32 | high: u32 {
  midnight        | 0x0e1a3a   | 0x5fd4ff | 0xfff3d6    | 0xffb238
  holly           | 0x0c3326   | 0xff6b5e | 0xffd67a    | 0xf2fff0
  cranberry       | 0x690c22   | 0xffb347 | 0xfff1d0    | 0xff9ec2
  aurora          | 0x1a1030   | 0x3df5b5 | 0x6fb1ff    | 0xff6fd8
  lagoon          | 0x064452   | 0xff9478 | 0xfff0c9    | 0x6ff2dc
  ember           | 0x1b1517   | 0xff4d5e | 0xffa630    | 0xfff3b8
  porcelain       | 0xfbfaf5   | 0x101f6b | 0x1c5fc4    | 0x0aa3a8
  sherbet         | 0xfff6e6   | 0x5e1a9c | 0xe01e6b    | 0xf58300
  meadow          | 0xf4f6e4   | 0x0a4f66 | 0x1d8a47    | 0xd98a00
  peony           | 0xfde4e4   | 0x2b2170 | 0x9c1369    | 0xe8382e
}

// Every palette, in an order that the seed decides.
pub fn shuffled(edit rng: random.Rng) -> List<Palette> {
  var palettes = copy Palette.all[..]
  rng.shuffle(edit palettes)
  palettes
}

pub fn Palette.ink(self, shade: F64) -> Color {
  if shade < 0.5 {
    color(@low).toward(color(@middle), shade * 2.0)
  } else {
    color(@middle).toward(color(@high), shade * 2.0 - 1.0)
  }
}

pub fn color(hex: u32) -> Color {
  Color { red: F64(hex >> 16), green: F64((hex >> 8) & 0xff), blue: F64(hex & 0xff) }
}

pub fn Color.toward(self, other: Color, share: F64) -> Color {
  Color {
    red: @red + (other.red - @red) * share,
    green: @green + (other.green - @green) * share,
    blue: @blue + (other.blue - @blue) * share,
  }
}

pub fn Color.bytes(self) -> [u8; 3] { [byte(@red), byte(@green), byte(@blue)] }

// Red is in the lowest byte, and blue in the third.
pub fn Color.pixel(self) -> u32 {
  u32(byte(@red)) | (u32(byte(@green)) << 8) | (u32(byte(@blue)) << 16)
}

// The color that a pixel gets when `ink` is laid over it.
pub fn Palette.over(self, under: u32, ink: Ink) -> u32 {
  if ink.strength == 0.0 { return under }
  Color { red: F64(under & 0xff), green: F64((under >> 8) & 0xff), blue: F64(under >> 16) }.toward(
    @ink(ink.shade),
    ink.strength,
  ).pixel()
}

pub fn Palette.bare(self) -> u32 { color(@paper).pixel() }

fn byte(channel: F64) -> u8 { u8((channel + 0.5).to_int_clamped(0, 255)) }
