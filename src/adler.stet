// The Adler-32 checksum (RFC 1950), of pieces that can be joined afterward.

const modulus = 65_521

// `low` is the sum of the bytes, and `high` is the sum of its values after each byte.
pub data Checksum { size: Size = 0, low: Int = 0, high: Int = 0 }

// Each lane sums every 32nd byte. A run's sums fit a u16, and a block's fit a u32.
const width = 32
const run_rows = 16
const run_size = run_rows * width
const block_runs = 256

pub fn Checksum.of(data: [u8]) -> Checksum {
  var total = Checksum {}
  for block in data.chunks(block_runs * run_size) { total = total.then(of_block(block)) }
  total
}

simd fn of_block(block: [u8]) -> Checksum {
  require block.size <= block_runs * run_size

  var lows = [u32(0); width], highs = [u32(0); width]
  runs = block.size / run_size
  for run in 0..runs {
    bytes = block[run * run_size..][..run_size]
    var run_lows = [u16(0); width], run_highs = [u16(0); width]
    for row in 0..run_rows {
      for k in 0..width {
        run_lows[k] += u16(bytes[row * width + k])
        run_highs[k] += run_lows[k]
      }
    }

    for k in 0..width {
      highs[k] += run_rows * lows[k] + u32(run_highs[k])
      lows[k] += u32(run_lows[k])
    }
  }

  var low = 0, high = 0
  for k in 0..width {
    low += lows[k]
    high += width * Int(highs[k]) - k * Int(lows[k])
  }

  for byte in block[runs * run_size..] {
    low += byte
    high += low
  }

  Checksum { size: block.size, low: low % modulus, high: high % modulus }
}

pub fn Checksum.then(self, next: Checksum) -> Checksum {
  Checksum {
    size: @size + next.size,
    low: (@low + next.low) % modulus,
    high: (@high + next.size % modulus * @low + next.high) % modulus,
  }
}

// The standard's sum starts at 1.
pub fn Checksum.value(self) -> u32 {
  u32((@high + @size) % modulus * 65_536 + (@low + 1) % modulus)
}
