import random
import ./inflate
import ./plain_zlib

// Compresses `data` in parts that end at `cuts`, and checks the result against the plain one.
fn compress(data: [u8], distances: [Distance], cuts: [u16] = []) -> List<u8> {
  var compressor = Compressor.new(distances), parts = List<Part>(), from: Size = 0
  for to in cuts.map(cut => Int(cut) % (data.size + 1)).sorted() + [data.size] {
    parts.push(compressor.part(data, from, to, parts.last()?.overrun else 0))
    from = to
  }

  stream = Stream { order: List.filled_by(parts.size, i => i), parts }
  var bytes = List<u8>()
  stream.write(piece => bytes.extend(piece))
  expect bytes.size == stream.size()
  expect bytes == plain_zlib.compress(data, distances)
  bytes
}

// These are the bytes that the zlib library writes at level 1.
expect compress([], []) == [0x78, 0x01, 0x03, 0x00, 0x00, 0x00, 0x00, 0x01]
expect compress("a", []) == [0x78, 0x01, 0x4b, 0x04, 0x00, 0x00, 0x62, 0x00, 0x62]

test "any data reads back" (data: List<u8>, distances: List<Distance>) {
  expect inflate.decompress(compress(data, distances)) == data
}

test "a repeat of every length reads back" {
  for length in 0..600 {
    data = List.filled(length, u8(200)) + "the end".bytes
    expect inflate.decompress(compress(data, [1])) == data
  }
}

test "a repeat at any distance is found, and reads back" {
  var rng = random.new(1)
  distance = (1 << each(1..16)) - each(0, 1)
  noise = rng.bytes(distance)
  data = noise + noise + noise
  stream = compress(data, [1, distance])
  expect inflate.decompress(stream) == data
  expect stream.size < distance * 5 / 4 + 16
}

test "runs and noise read back, wherever the parts are cut" (runs: [(u8, u8)], cuts: [u16]) {
  data =
    runs.first_items(30).flat_map(((byte, n)) => List.filled(1 + n * Int(n % 3), byte / 16 * 17))
  expect inflate.decompress(compress(data, [3, 1, 70], cuts.first_items(10))) == data
}

test "a stream that's handed over in several pieces is the same" {
  var rng = random.new(1)
  data = rng.bytes(2 * piece_size + 100).map(byte => byte | 0xc0)
  expect compress(data, [3], [7, 30_000, 65_535]).size > 2 * piece_size
}
