// Lays a motif out on a tile that repeats with no seam. Large copies sit on a diagonal lattice, and
// small ones fill the gaps. Each of the four faces another way, so the paper has no top.
import ./motif { Motif }
import ./palettes { Palette }
import ./png
import ./stamps { Stamp, Stamps }

// The large copies are 0.71 of a tile apart, so at 0.69 of a tile across they nearly touch.
pub fn motif_side(tile_side: png.Side) -> Int { tile_side * 69 / 100 }

// The stamps are colored as if on bare paper. Strays can make two copies overlap, so each row has
// `patches`, with the true colors of those pixels.
pub type Tile {
  pub readonly side: png.Side,
  bare_row: List<u8>,
  stamps: Stamps,
  patches: List<List<Patch>>,
}
  claim @bare_row.size == 3 * @side and @stamps.large.rows.size <= @side
  claim @patches.size == @side
  claim every row in @patches {
    every patch in row { patch.x < @side }
  }

data Patch { x: Size, pixel: u32 }

// Where a copy's center goes, in halves of a tile, and which way its stamp's rows and columns run.
// They're laid down in this order.
table Pose     | is_small: Bool | x: Int | y: Int | across: Int | down: Int {
  upright      | false          | 1      | 1      | 1           | 1
  upside_down  | false          | 0      | 0      | -1          | -1
  turned_right | true           | 1      | 0      | -1          | 1
  turned_left  | true           | 0      | 1      | 1           | -1
}

pub fn tile(motif: Motif, palette: Palette, side: png.Side) -> Tile {
  require motif.film.side <= side
  claim result.side == side

  bare_row = palettes.color(palette.paper).bytes().repeat(side)
  var made = Tile {
    side,
    bare_row,
    stamps: stamps.of(motif, palette),
    patches: List.filled(side, []),
  }

  patches = List.filled_by(side, y => {
    made.overlaps(y).map(x => Patch { x, pixel: made.exact_pixel(motif, palette, x, y) })
  })

  made.patches = patches
  made
}

// Fills in row y, with a byte each for red, green and blue.
pub simd fn Tile.draw(self, y: Int, edit rgb: [u8]) {
  require 0 <= y < @side, rgb.size == 3 * @side
  claim never panics

  rgb.copy_from(@bare_row)
  @each_run(y, (x, pixels, is_reversed) => {
    edit out = rgb[3 * x..3 * (x + pixels.size)]
    if is_reversed {
      put_pixels(edit out, pixels, true)
    } else {
      put_pixels(edit out, pixels, false)
    }
  })

  for patch in @patches[y] { put_pixel(edit rgb, patch.x, patch.pixel) }
}

// A row of 16 pixels is stored as 16 words, and the next row replaces the four that aren't needed.
inline fn put_pixels(edit rgb: [u8], pixels: [u32], is_reversed: Bool) {
  require rgb.size == 3 * pixels.size

  count = pixels.size
  var done: Size = 0
  while 3 * done + 64 <= rgb.size {
    from = if is_reversed {
      pixels[count - done - 16..count - done]
    } else {
      pixels[done..done + 16]
    }

    var row = [u32(0); 16], words = [u32(0); 16]
    for k in 0..16 {
      row[k] = from[if is_reversed { 15 - k } else { k }]
    }

    // Three words hold four pixels.
    for k in 0..16 {
      (first, shift) = (min(k / 3 * 4 + k % 3, 14), k % 3 * 8)
      words[k] = (row[first] >> shift) | (row[first + 1] <<% (24 - shift))
    }

    edit out = rgb[3 * done..3 * done + 64]
    for k in 0..16 { out.store_le32(4 * k, words[k]) }
    done += 16
  }

  for i in done..count {
    put_pixel(edit rgb, i, pixels[if is_reversed { count - 1 - i } else { i }])
  }
}

inline fn put_pixel(edit rgb: [u8], x: Size, pixel: u32) {
  rgb[3 * x..3 * x + 3].copy_from(pixel.le_bytes()[..3])
}

fn Tile.stamp(self, pose: Pose) -> read Stamp {
  if pose.is_small { @stamps.small } else { @stamps.large }
}

// Which of a stamp's rows or columns falls on one of the tile's, if any does.
fn Tile.on_stamp(self, pose: Pose, at: Int, halves: Int, direction: Int) -> Int? {
  size = @stamp(pose).rows.size
  found = (size / 2 + direction * (at - halves * (@side / 2))).floor_mod(@side)
  if found < size { found } else { none }
}

// Passes on each run of a stamp's pixels in row y, with where it begins and whether it's reversed.
// What goes over one edge of the tile comes back at the opposite one.
inline fn Tile.each_run(self, y: Int, f: fn(Size, [u32], Bool)) {
  for pose in Pose.all {
    row = @on_stamp(pose, y, pose.y, pose.down) else continue
    stamp = @stamp(pose)
    (first, pixels) = (stamp.rows[row].first, stamp.rows[row].pixels[..])
    if pixels.is_empty() { continue }

    is_reversed = pose.across < 0
    leftmost = if is_reversed { first + pixels.size - 1 } else { first }
    x = (pose.x * (@side / 2) + pose.across * (leftmost - stamp.rows.size / 2)).floor_mod(@side)
    fits = min(pixels.size, @side - x)
    wraps = pixels.size - fits
    f(x, if is_reversed { pixels[wraps..] } else { pixels[..fits] }, is_reversed)
    if wraps > 0 {
      f(0, if is_reversed { pixels[..wraps] } else { pixels[fits..] }, is_reversed)
    }
  }
}

// The pixels of row y that are in more than one run.
fn Tile.overlaps(self, y: Int) -> List<Size> {
  claim every x in result { x < @side }

  var runs = List<(Size, Size)>(), xs = List<Size>()
  @each_run(y, (from, pixels, _) => {
    for (other_from, other_to) in runs {
      for x in max(from, other_from)..min(from + pixels.size, other_to) { xs.push(x) }
    }

    runs.push((from, from + pixels.size))
  })

  xs
}

fn Tile.exact_pixel(self, source: Motif, palette: Palette, x: Int, y: Int) -> u32 {
  var pixel = palette.bare()
  for pose in Pose.all {
    column = @on_stamp(pose, x, pose.x, pose.across) else continue
    row = @on_stamp(pose, y, pose.y, pose.down) else continue
    ink = if pose.is_small { source.shrunk_ink(row, column) } else { source.ink(column, row) }
    pixel = palette.over(pixel, ink)
  }

  pixel
}
