// The plain compressor, which tries each byte in turn. The fast one has to write the same bytes.
import ./zlib { Distance }

const shortest_match = 3
const longest_match = 258
const end_of_block = 256

// Looks for repeats only at `distances`, and takes the first of the longest.
pub fn compress(data: [u8], distances: [Distance]) -> List<u8> {
  var out = Writer { bytes: [0x78, 0x01] }, at = 0
  out.put(Bits { value: 0b011, count: 3 })  // This is the last block, and its codes are fixed.
  while at < data.size {
    var length = 0, distance: Distance = 1
    for back in distances {
      matched = if back <= at { match_length(data, at - back, at) } else { 0 }
      if matched > length { (length, distance) = (matched, back) }
    }

    if length >= shortest_match {
      out.put_match(length, distance)
      at += length
    } else {
      out.put(symbol_codes[Int(data[at])])
      at += 1
    }
  }

  out.put(symbol_codes[end_of_block])
  out.put(Bits { value: 0, count: 7 })  // This pushes out the last partial byte, if there's one.
  out.bytes.put_be32(adler32(data))
  out.bytes
}

fn match_length(data: [u8], earlier: Int, at: Int) -> Int {
  limit = min(longest_match, data.size - at)
  var length = 0
  while length + 8 <= limit {
    difference = data.load_le64(earlier + length) ^ data.load_le64(at + length)
    if difference != 0 { return length + difference.trailing_zeros() / 8 }
    length += 8
  }

  while length < limit and data[earlier + length] == data[at + length] { length += 1 }
  length
}

// The lowest bit is written first.
data Bits { value: Int, count: Int }

type Writer { bytes: List<u8>, pending: Int = 0, pending_count: Int = 0 }

inline fn Writer.put(edit self, bits: Bits) {
  @pending |= bits.value << @pending_count
  @pending_count += bits.count
  while @pending_count >= 8 {
    @bytes.push(u8.wrap(@pending))
    @pending >>= 8
    @pending_count -= 8
  }
}

// A length or a distance is a symbol that gives its top bits, and then the rest of them. Lengths
// have four symbols for each power of two, and distances have two.
fn Writer.put_match(edit self, length: Int, distance: Distance) {
  if length == longest_match {
    @put(symbol_codes[285])
  } else {
    (symbol, rest) = split(length - shortest_match, 2)
    @put(symbol_codes[257 + symbol])
    @put(rest)
  }

  (symbol, rest) = split(distance - 1, 1)
  @put(huffman(symbol, 5))
  @put(rest)
}

fn split(n: Int, kept_bits: Int) -> (Int, Bits) {
  count = max(u32(n).bit_width() - 1 - kept_bits, 0)
  ((count << kept_bits) + (n >> count), Bits { value: n & ((1 << count) - 1), count })
}

const symbol_codes: List<Bits> = List.filled_by(286, symbol => match symbol {
  0..=143 => huffman(0x30 + symbol, 8)
  144..=255 => huffman(0x190 + symbol - 144, 9)
  256..=279 => huffman(symbol - 256, 7)
  else => huffman(0xc0 + symbol - 280, 8)
})

// A Huffman code is written with its highest bit first.
fn huffman(code: Int, count: Int) -> Bits {
  var value = 0
  for bit in 0..count { value = (value << 1) | ((code >> bit) & 1) }
  Bits { value, count }
}

pub fn adler32(data: [u8]) -> u32 {
  var low = 1, high = 0
  for chunk in data.chunks(1 << 16) {
    for byte in chunk {
      low += byte
      high += low
    }

    (low, high) = (low % 65_521, high % 65_521)
  }

  u32(high * 65_536 + low)
}
