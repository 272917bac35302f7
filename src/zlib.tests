import random
import ./inflate

// These are the bytes that the zlib library writes at level 1.
expect compress([], []) == [0x78, 0x01, 0x03, 0x00, 0x00, 0x00, 0x00, 0x01]
expect compress("a", []) == [0x78, 0x01, 0x4b, 0x04, 0x00, 0x00, 0x62, 0x00, 0x62]

expect adler32("Wikipedia") == 0x11e6_0398

test "any data reads back" (data: List<u8>, distances: List<Distance>) {
  expect inflate.decompress(compress(data, distances)) == data
}

test "a repeat of every length reads back" {
  for length in 0..600 {
    data = List.filled(length, u8(200)) + "the end".bytes
    expect inflate.decompress(compress(data, [1])) == data
  }
}

test "a repeat at any distance is found, and reads back" {
  var rng = random.new(1)
  distance = (1 << each(1..16)) - each(0, 1)
  noise = rng.bytes(distance)
  data = noise + noise + noise
  stream = compress(data, [1, distance])
  expect inflate.decompress(stream) == data
  expect stream.size < distance * 5 / 4 + 16
}
