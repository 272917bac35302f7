import random
import ./inflate

// Takes a file apart, and checks each chunk's CRC.
fn chunks_of(file: [u8]) -> Map<Text, List<u8>> {
  expect file[..8] == [137, 80, 78, 71, 13, 10, 26, 10]
  var chunks = Map<Text, List<u8>>(), at = 8
  while at < file.size {
    end = at + 8 + Int(file.load_be32(at))
    expect file.load_be32(end) == crc.crc32(0, file[at + 4..end])
    chunks[file[at + 4..at + 8].utf8_lossy()] = file[at + 8..end]
    at = end + 4
  }

  chunks
}

test "the file gives its size, resolution and comment" {
  page = Page { width: 258, height: 3, dots_per_inch: 300 }
  chunks = chunks_of(encode(Tile { side: 1, rgb: [1, 2, 3] }, page, "for Ann"))
  expect chunks.keys() == ["IHDR", "pHYs", "tEXt", "IDAT", "IEND"]
  expect chunks["IHDR"] == [0, 0, 1, 2, 0, 0, 0, 3, 8, 2, 0, 0, 0]
  expect chunks["pHYs"] == [0, 0, 0x2e, 0x23, 0, 0, 0x2e, 0x23, 1]  // 11,811 dots a meter
  expect chunks["tEXt"] == "Comment\0for Ann".bytes
}

type Small = Int where 1 <= it <= 20

test "the tile repeats across the page, and is cut off at its edges" (
  side: Small,
  width: Small,
  height: Small,
) {
  var rng = random.new(1), expected = List<u8>()
  tile = Tile { side, rgb: rng.bytes(side * side * 3) }
  for y in 0..height {
    expected.push(0)
    for x in 0..width {
      for channel in 0..3 {
        expected.push(tile.rgb[((y % side) * side + x % side) * 3 + channel])
      }
    }
  }

  file = encode(tile, Page { width, height, dots_per_inch: 72 }, "")
  expect inflate.decompress(chunks_of(file)["IDAT"]) == expected
}
