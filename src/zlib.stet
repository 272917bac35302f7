// A zlib (RFC 1950) compressor for data whose repeats are at known distances, as a pattern's are.
// It writes one DEFLATE block with the fixed Huffman codes (RFC 1951, section 3.2.6).
//
// Data is compressed in parts, which are joined afterward, so a part that recurs is only done once.
import masks
import ./adler { Checksum }

pub type Distance = Int where 1 <= it <= 32_768

const shortest_match = 3
pub const longest_match = 258
const end_of_block = 256

// The codes for a part of the data. Its last match covers `overrun` bytes of what follows it.
// `bytes` is padded with zeros to a whole number of words.
pub type Part { bytes: List<u8>, bit_count: Size, checksum: Checksum, pub readonly overrun: Size }

// Looks for repeats only at `distances`, and takes the first of the longest.
//
// `repeats` has a row of bits for each distance, which say where a byte is the same as the one that
// far back. `starts` says where any of them has enough in a row for a match.
pub type Compressor {
  distances: List<Distance>,
  repeats: List<List<u64>>,
  starts: List<u64> = [],
  out: List<u8> = [],
}

pub fn Compressor.new(distances: [Distance]) -> Compressor {
  Compressor { distances, repeats: List.filled(distances.size, List<u64>()) }
}

// Compresses `data[from..to]`, apart from the `covered` bytes that the part before it overran. The
// rest of `data` is what's around it, and has to reach back by the longest distance and forward by
// the longest match, or else to the ends of the whole.
pub fn Compressor.part(edit self, data: [u8], from: Size, to: Size, covered: Size) -> Part {
  require from <= to <= data.size

  @find_repeats(data)
  @out.grow_to((to - from) * 9 / 8 + 32, 0)
  edit out = @out[..]
  var cursor = Cursor {}, at: Size = from + covered
  while at < to {
    start = next_set_bit(@starts, at, to)
    cursor.put_literals(edit out, data[at..start])
    at = start
    if at == to { break }

    var length = 0, distance: Distance = 1
    for i, repeats in @repeats {
      matched = set_bits_from(repeats, at)
      if matched > length { (length, distance) = (matched, @distances[i]) }
    }

    cursor.put(edit out, match_code(length, distance))
    at += length
  }

  out.store_le64(cursor.at, cursor.pending)
  out.store_le64(cursor.at + 8, 0)
  bit_count = cursor.at * 8 + cursor.pending_count
  Part {
    bytes: out[..bit_count.ceil_div(64) * 8],
    bit_count,
    checksum: Checksum.of(data[from..to]),
    overrun: at - to,
  }
}

fn Compressor.find_repeats(edit self, data: [u8]) {
  words = data.size / 64 + 1
  @starts.clear()
  @starts.grow_to(words, 0)
  for i, edit repeats in @repeats {
    repeats.grow_to(words + 1, 0)
    mark_repeats(data, @distances[i], edit repeats[..words + 1])
    mark_starts(repeats[..words + 1], edit @starts)
  }
}

simd fn mark_repeats(data: [u8], back: Distance, edit repeats: [u64]) {
  (first, end) = (back.ceil_div(64), data.size / 64)
  for word in first..end {
    (bytes, bytes_back) = (data[word * 64..][..64], data[word * 64 - back..][..64])
    var here = [u8(0); 64], earlier = [u8(0); 64]
    for k in 0..64 { (here[k], earlier[k]) = (bytes[k], bytes_back[k]) }
    repeats[word] = masks.bitmask_x64(k => here[k] == earlier[k])
  }

  // At each end there are words in which some bytes have nothing to be compared with.
  for (from, to) in [(0, min(first, end)), (end, repeats.size)] {
    repeats[from..to].fill(0)
    for at in max(from * 64, back)..min(to * 64, data.size) {
      repeats[at / 64] |= u64(data[at] == data[at - back]) << (at % 64)
    }
  }
}

simd fn mark_starts(repeats: [u64], edit starts: [u64]) {
  require repeats.size == starts.size + 1

  for word in 0..starts.size {
    (bits, next) = (repeats[word], repeats[word + 1])
    starts[word] |= bits & ((bits >> 1) | (next <<% 63)) & ((bits >> 2) | (next <<% 62))
  }
}

// Returns `end` if there's none before it.
inline fn next_set_bit(words: [u64], from: Size, end: Size) -> Size {
  var at = from
  while at < end {
    rest = words[at >> 6] >> (at & 63)
    if rest != 0 { return min(at + rest.trailing_zeros(), end) }
    at = (at | 63) + 1
  }

  end
}

// Counts the set bits in a row, up to the longest match.
inline fn set_bits_from(words: [u64], from: Size) -> Int {
  var at = from
  while at < from + longest_match {
    rest = ~words[at >> 6] >> (at & 63)
    if rest != 0 { return min(at + rest.trailing_zeros() - from, longest_match) }
    at = (at | 63) + 1
  }

  longest_match
}

// The lowest bit is written first.
data Bits { value: BitValue, count: BitCount }
type BitValue = u64 where it < 1 << 56
type BitCount = Int where 0 <= it <= 56

// `at` whole bytes have been written, and `pending` is the start of the next.
type Cursor { at: Size = 0, pending: u64 = 0, pending_count: BitInByte = 0 }
type BitInByte = Int where 0 <= it < 8

// `out` has to have a word to spare.
inline fn Cursor.put(edit self, edit out: [u8], bits: Bits) {
  (word, count) = (@pending | (bits.value << @pending_count), @pending_count + bits.count)
  out.store_le64(@at, word)
  @at += count >> 3
  @pending = word >> (count & 56)
  @pending_count = count & 7
}

// Six literals fit in one `put`.
inline fn Cursor.put_literals(edit self, edit out: [u8], bytes: [u8]) {
  var at: Size = 0
  while at + 6 <= bytes.size {
    var value: u64 = 0, count = 0
    for k in 0..6 {
      byte = Int(bytes[at + k])
      value |= u64(literal_values[byte]) << count
      count += literal_counts[byte]
    }

    @put(edit out, Bits { value, count })
    at += 6
  }

  for byte in bytes[at..] { @put(edit out, symbol_codes[Int(byte)]) }
}

type LiteralValue = u16 where it < 512
type LiteralCount = u8 where 8 <= it <= 9

const literal_values: List<LiteralValue> =
  List.filled_by(256, byte => u16(symbol_codes[byte].value))

const literal_counts: List<LiteralCount> = List.filled_by(256, byte => u8(symbol_codes[byte].count))

// A length or a distance is a symbol that gives its top bits, and then the rest of them. Lengths
// have four symbols for each power of two, and distances have two.
inline fn match_code(length: Int, distance: Distance) -> Bits {
  (symbol, rest) = split(distance - 1, 1)
  length_codes[length - shortest_match].then(distance_codes[symbol]).then(rest)
}

const distance_codes: List<Bits> = List.filled_by(30, symbol => huffman(symbol, 5))

const length_codes: List<Bits> = List.filled_by(longest_match - shortest_match + 1, extra => {
  if shortest_match + extra == longest_match { return symbol_codes[285] }
  (symbol, rest) = split(extra, 2)
  symbol_codes[257 + symbol].then(rest)
})

inline fn Bits.then(self, next: Bits) -> Bits {
  Bits { value: @value | (next.value << @count), count: @count + next.count }
}

inline fn split(n: Int, kept_bits: Int) -> (Int, Bits) {
  count = max(u32(n).bit_width() - 1 - kept_bits, 0)
  ((count << kept_bits) + (n >> count), Bits { value: u64(n & ((1 << count) - 1)), count })
}

const symbol_codes: List<Bits> = List.filled_by(286, symbol => match symbol {
  0..=143 => huffman(0x30 + symbol, 8)
  144..=255 => huffman(0x190 + symbol - 144, 9)
  256..=279 => huffman(symbol - 256, 7)
  else => huffman(0xc0 + symbol - 280, 8)
})

// A Huffman code is written with its highest bit first.
fn huffman(code: Int, count: Int) -> Bits {
  var value = 0
  for bit in 0..count { value = (value << 1) | ((code >> bit) & 1) }
  Bits { value: u64(value), count }
}

// Parts that make a whole, in which `order` lists them by their positions in `parts`.
pub data Stream { parts: List<Part>, order: List<Size> }

// It's the last block, and its codes are fixed.
const header = Bits { value: 0x01_78, count: 16 }.then(Bits { value: 0b011, count: 3 })

// How many bytes are handed over at a time, at least.
const piece_size = 1 << 17

pub fn Stream.size(self) -> Size {
  codes = @order.sum(i => @parts[i].bit_count)
  (header.count + codes + symbol_codes[end_of_block].count).ceil_div(8) + 4
}

// Passes the stream's bytes to `add`, a piece at a time.
pub fn Stream.write<E>(self, add: fn([u8]) fails E) fails E {
  largest = @parts.map(part => part.bytes.size).max() else 0
  var out = List.filled(min(piece_size, @size()) + largest + 16, u8(0))
  var cursor = Cursor {}, checksum = Checksum {}
  cursor.put(edit out, header)
  for i in @order {
    cursor.put_part(edit out, @parts[i])
    checksum = checksum.then(@parts[i].checksum)
    if cursor.at >= piece_size {
      add(out[..cursor.at])
      cursor.at = 0
    }
  }

  cursor.put(edit out, symbol_codes[end_of_block])
  cursor.put(edit out, Bits { value: 0, count: 7 })  // This pushes out any last partial byte.
  out.store_be32(cursor.at, checksum.value())
  add(out[..cursor.at + 4])
}

simd fn Cursor.put_part(edit self, edit out: [u8], part: Part) {
  if part.bit_count == 0 { return }
  (bytes, shift) = (part.bytes[..], @pending_count)
  edit to = out[@at..@at + bytes.size + 1]
  to.store_le64(0, @pending | (bytes.load_le64(0) <<% shift))
  for word in 1..bytes.size / 8 {
    carried = u64(bytes.load_le64(word * 8 - 8) >> 56) >> (8 - shift)
    to.store_le64(word * 8, carried | (bytes.load_le64(word * 8) <<% shift))
  }

  to[bytes.size] = u8(u16(bytes[bytes.size - 1]) >> (8 - shift))

  count = shift + part.bit_count
  (@pending, @pending_count) = (u64(to[count / 8]), count % 8)
  @at += count / 8
}
