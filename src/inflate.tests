// A slow reader for one fixed-code DEFLATE block, written from the tables in RFC 1951.

const length_bases = [
  3, 4, 5, 6, 7, 8, 9, 10, 11, 13, 15, 17, 19, 23, 27, 31, 35, 43, 51, 59, 67, 83, 99, 115, 131,
  163, 195, 227, 258,
]

const length_bits = [
  0, 0, 0, 0, 0, 0, 0, 0, 1, 1, 1, 1, 2, 2, 2, 2, 3, 3, 3, 3, 4, 4, 4, 4, 5, 5, 5, 5, 0,
]

const distance_bases = [
  1, 2, 3, 4, 5, 7, 9, 13, 17, 25, 33, 49, 65, 97, 129, 193, 257, 385, 513, 769, 1025, 1537, 2049,
  3073, 4097, 6145, 8193, 12289, 16385, 24577,
]

type Reader { bytes: [u8], at: Int }

fn Reader.bit(edit self) -> Int {
  @at += 1
  (Int(@bytes[(@at - 1) / 8]) >> ((@at - 1) % 8)) & 1
}

fn Reader.number(edit self, count: Int) -> Int {
  var n = 0
  for position in 0..count { n += @bit() << position }
  n
}

fn Reader.code(edit self, so_far: Int, count: Int) -> Int {
  var code = so_far
  for _ in 0..count { code = code * 2 + @bit() }
  code
}

fn Reader.symbol(edit self) -> Int {
  seven = @code(0, 7)
  if seven <= 0b0010111 { return 256 + seven }
  eight = @code(seven, 1)
  if eight <= 0b10111111 { return eight - 0b00110000 }
  if eight <= 0b11000111 { return 280 + eight - 0b11000000 }
  144 + @code(eight, 1) - 0b110010000
}

pub fn decompress(stream: [u8]) -> List<u8> {
  var reader = Reader { bytes: stream, at: 16 }, out = List<u8>()
  expect reader.number(1) == 1 and reader.number(2) == 1
  loop {
    symbol = reader.symbol()
    if symbol == 256 { break }
    if symbol < 256 {
      out.push(u8(symbol))
      continue
    }

    length = length_bases[symbol - 257] + reader.number(length_bits[symbol - 257])
    code = reader.code(0, 5)
    distance = distance_bases[code] + reader.number(max(code / 2 - 1, 0))
    for _ in 0..length { out.push(out[out.size - distance]) }
  }

  expect reader.at.ceil_div(8) + 4 == stream.size  // Only the checksum follows.
  out
}
