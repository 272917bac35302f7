import random
import ./inflate
import ./plain_zlib

fn file_of(side: Side, tile: [u8], canvas: Canvas, comment: Str) -> List<u8> {
  var file = List<u8>()
  plan = Plan.new(side, canvas)
  pieces = List.filled_by(plan.piece_count(), number => {
    plan.piece(number, (y, edit rgb) => rgb.copy_from(tile.chunk(y, side * 3)))
  })

  image = plan.image(pieces, comment, (y, edit rgb) => rgb.copy_from(tile.chunk(y, side * 3)))
  image.write(piece => file.extend(piece))
  file
}

// Takes a file apart, and checks each chunk's CRC.
fn chunks_of(file: [u8]) -> Map<Text, List<u8>> {
  expect file[..8] == [137, 80, 78, 71, 13, 10, 26, 10]
  var chunks = Map<Text, List<u8>>(), at = 8
  while at < file.size {
    end = at + 8 + Int(file.load_be32(at))
    expect file.load_be32(end) == crc.crc32(0, file[at + 4..end])
    chunks[file[at + 4..at + 8].utf8_lossy()] = file[at + 8..end]
    at = end + 4
  }

  chunks
}

test "the file gives its size, resolution and comment" {
  canvas = Canvas { width: 258, height: 3, dots_per_inch: 300 }
  chunks = chunks_of(file_of(1, [1, 2, 3], canvas, "for Ann"))
  expect chunks.keys() == ["IHDR", "pHYs", "tEXt", "IDAT", "IEND"]
  expect chunks["IHDR"] == [0, 0, 1, 2, 0, 0, 0, 3, 8, 2, 0, 0, 0]
  expect chunks["pHYs"] == [0, 0, 0x2e, 0x23, 0, 0, 0x2e, 0x23, 1]  // 11,811 dots a meter
  expect chunks["tEXt"] == "Comment\0for Ann".bytes
}

fn expect_repeats(side: Side, tile: [u8], width: Length, height: Length) {
  var expected = List<u8>()
  for y in 0..height {
    expected.push(0)
    for x in 0..width {
      for channel in 0..3 {
        expected.push(tile[((y % side) * side + x % side) * 3 + channel])
      }
    }
  }

  stream = chunks_of(file_of(side, tile, Canvas { width, height, dots_per_inch: 72 }, ""))["IDAT"]
  expect inflate.decompress(stream) == expected
  expect stream == plain_zlib.compress(expected, [3, side * 3])
}

type Small = Int where 1 <= it <= 20

test "the tile repeats across the canvas, and is cut off at its edges" (
  side: Small,
  width: Small,
  height: Small,
) {
  var rng = random.new(1)
  expect_repeats(side, rng.bytes(side * side * 3), width, height)
}

// Black matches the zero that begins each line, so matches run on from one band into the next.
test "a tall canvas that's mostly black has the plain bytes" (side: u8, width: Small, bright: u8) {
  var rng = random.new(bright)
  tile_side = 1 + Int(side) / 4
  tile = rng.bytes(tile_side * tile_side * 3).map(byte => if byte < bright / 4 { byte } else { 0 })
  expect_repeats(tile_side, tile, width * 2, 3 * tile_side + width)
}
