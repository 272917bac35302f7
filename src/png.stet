// Writes a repeating pattern as a PNG that knows its printed size.
import crc
import ./zlib

// A square of `side` by `side` pixels, row by row, with a byte each for red, green and blue.
pub data Tile { side: Side, rgb: List<u8> } where rgb.size == side * side * 3

// A row of the tile has to fit in DEFLATE's window.
pub type Side = Int where 1 <= it <= 10_000

pub type Length = Int where 1 <= it < 1 << 31
pub data Page { width: Length, height: Length, dots_per_inch: u16 }

const signature: [u8; 8] = [0x89, 'P', 'N', 'G', '\r', '\n', 0x1a, '\n']

// Covers the page with the tile, from the top left corner. `comment` has to be ASCII.
pub fn encode(tile: Tile, page: Page, comment: Str) -> List<u8> {
  require comment.is_ascii()

  dots_per_meter = u32((Int(page.dots_per_inch) * 10_000 + 127) / 254).be_bytes()
  size = concat([u32(page.width).be_bytes(), u32(page.height).be_bytes()])
  one_pixel_or_tile_back: [zlib.Distance; 2] = [3, tile.side * 3]

  var file = copy signature[..]
  add_chunk(edit file, "IHDR", size + [8, 2, 0, 0, 0])  // It's 8-bit RGB, and isn't interlaced.
  add_chunk(edit file, "pHYs", concat([dots_per_meter, dots_per_meter]) + [1])
  add_chunk(edit file, "tEXt", concat(["Comment\0", comment]))
  add_chunk(edit file, "IDAT", zlib.compress(scanlines(tile, page), one_pixel_or_tile_back))
  add_chunk(edit file, "IEND", [])
  file
}

fn scanlines(tile: Tile, page: Page) -> List<u8> {
  var lines = List<u8>()
  lines.reserve((1 + page.width * 3) * page.height)
  for y in 0..page.height {
    lines.push(0)  // The line isn't filtered.
    row = tile.rgb[(y % tile.side) * tile.side * 3..]
    for x in 0..page.width by tile.side { lines.extend(row[..min(tile.side, page.width - x) * 3]) }
  }

  lines
}

fn add_chunk(edit file: List<u8>, name: Str, contents: [u8]) {
  file.put_be32(u32(contents.size))
  start = file.size
  file.extend(name)
  file.extend(contents)
  file.put_be32(crc.crc32(0, file[start..]))
}
