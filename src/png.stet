// Writes a repeating pattern as a PNG that knows its printed size.
import crc
import ./zlib { Compressor, Part }

// A row of the tile has to fit in DEFLATE's window.
pub type Side = Int where 1 <= it <= 10_000

pub type Length = Int where 1 <= it < 1 << 31

// The size of a file's picture, in dots, and how densely those are printed.
pub data Canvas { width: Length, height: Length, dots_per_inch: u16 }

// A file that's ready to write. It's far smaller than the file, since the repeats are only listed.
pub type Image { head: List<u8>, pixels: zlib.Stream }

const signature: [u8; 8] = [0x89, 'P', 'N', 'G', '\r', '\n', 0x1a, '\n']

// How to cover a canvas with a square tile, from the top left corner. The work comes in pieces,
// which can be done in any order. `order` says which of the `originals` has each band's codes.
pub type Plan { layout: Layout, originals: List<Band>, order: List<Size> }
pub type Piece { parts: List<Part> }

// An inner band has the same codes as the one a tile above it, so most bands aren't compressed.
pub fn Plan.new(side: Side, canvas: Canvas) -> Plan {
  layout = Layout { side, canvas }
  (bands, per_tile) = (layout.bands(), side.ceil_div(band_lines))
  var originals = List<Band>(), order = List<Size>()
  for i, band in bands {
    if i >= per_tile and layout.is_inner(band) and layout.is_inner(bands[i - per_tile]) {
      order.push(order[i - per_tile])
    } else {
      order.push(originals.size)
      originals.push(band)
    }
  }

  Plan { layout, originals, order }
}

pub fn Plan.piece_count(self) -> Size { @originals.size.ceil_div(bands_per_piece) }

// `draw(y, edit rgb)` has to fill in row y of the tile, with a byte each for red, green and blue.
pub fn Plan.piece(self, number: Size, draw: fn(Int, edit [u8])) -> Piece {
  var packer = Packer.new(@layout)
  Piece {
    parts: @originals.chunk_up_to(number, bands_per_piece).map(band => packer.part(band, 0, draw)),
  }
}

// Takes all the pieces, in order. `comment` has to be ASCII.
pub fn Plan.image(self, take pieces: List<Piece>, comment: Str, draw: fn(Int, edit [u8])) -> Image {
  var parts = List<Part>(), order = @order
  for piece in take pieces { parts.append(piece.parts) }

  // A match seldom runs on from one band into the next. If it does, that one is done again.
  for i, band in @layout.bands() {
    covered = if i > 0 { parts[order[i - 1]].overrun } else { 0 }
    if covered > 0 {
      var packer = Packer.new(@layout)
      order[i] = parts.size
      parts.push(packer.part(band, covered, draw))
    }
  }

  Image { head: head_of(@layout.canvas, comment), pixels: zlib.Stream { parts, order } }
}

fn head_of(canvas: Canvas, comment: Str) -> List<u8> {
  require comment.is_ascii()

  dots_per_meter = u32((Int(canvas.dots_per_inch) * 10_000 + 127) / 254).be_bytes()
  size = concat([u32(canvas.width).be_bytes(), u32(canvas.height).be_bytes()])

  var head = copy signature[..]
  head.extend(chunk("IHDR", size + [8, 2, 0, 0, 0]))  // It's 8-bit RGB, and isn't interlaced.
  head.extend(chunk("pHYs", concat([dots_per_meter, dots_per_meter]) + [1]))
  head.extend(chunk("tEXt", concat(["Comment\0", comment])))
  head
}

// Passes the file's bytes to `add`, a piece at a time.
pub fn Image.write<E>(self, add: fn([u8]) fails E) fails E {
  add(concat([@head, u32(@pixels.size()).be_bytes(), "IDAT"]))
  var sum = crc.crc32(0, "IDAT")
  @pixels.write(piece => {
    sum = crc.crc32(sum, piece)
    add(piece)
  })

  add(concat([sum.be_bytes(), chunk("IEND", [])]))
}

fn chunk(name: Str, contents: [u8]) -> List<u8> {
  named = concat([name, contents])
  concat([u32(contents.size).be_bytes(), named, crc.crc32(0, named).be_bytes()])
}

// The canvas is compressed in bands of a few lines, which begin afresh at the top of each tile.
const band_lines = 24
const bands_per_piece = 5

data Layout { side: Side, canvas: Canvas }
data Band { top: Size, bottom: Size }

// Each line begins with a byte that names its filter.
fn Layout.line_size(self) -> Size { 1 + @canvas.width * 3 }

// How many lines above and below a band its matches can reach.
fn Layout.lines_above(self) -> Size { (@side * 3).ceil_div(@line_size()) }
fn Layout.lines_below(self) -> Size { zlib.longest_match.ceil_div(@line_size()) }

// Whether the canvas has all the lines that a band can reach.
fn Layout.is_inner(self, band: Band) -> Bool {
  band.top >= @lines_above() and band.bottom + @lines_below() <= @canvas.height
}

fn Layout.bands(self) -> List<Band> {
  var bands = List<Band>()
  for tile_top in 0..@canvas.height by @side {
    tile_bottom = min(tile_top + @side, @canvas.height)
    for top in tile_top..tile_bottom by band_lines {
      bands.push(Band { top, bottom: min(top + band_lines, tile_bottom) })
    }
  }

  bands
}

// The space that's needed to compress a band.
type Packer { layout: Layout, compressor: Compressor, row: List<u8>, lines: List<u8> = [] }

fn Packer.new(layout: Layout) -> Packer {
  one_pixel_or_tile_back: [zlib.Distance; 2] = [3, layout.side * 3]
  Packer {
    layout,
    compressor: Compressor.new(one_pixel_or_tile_back),
    row: List.filled(layout.side * 3, 0),
  }
}

fn Packer.part(edit self, band: Band, covered: Size, draw: fn(Int, edit [u8])) -> Part {
  (side, canvas, line_size) = (@layout.side, @layout.canvas, @layout.line_size())
  first = max(band.top - @layout.lines_above(), 0)
  end = min(band.bottom + @layout.lines_below(), canvas.height)

  @lines.clear()
  @lines.reserve((end - first) * line_size)
  for y in first..end {
    draw(y % side, edit @row)
    @lines.push(0)  // The line isn't filtered.
    for x in 0..canvas.width by side { @lines.extend(@row[..min(side, canvas.width - x) * 3]) }
  }

  (from, to) = ((band.top - first) * line_size, (band.bottom - first) * line_size)
  @compressor.part(@lines, from, to, covered)
}
