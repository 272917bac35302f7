import ./plain_zlib

expect Checksum.of("Wikipedia").value() == 0x11e6_0398

test "two pieces join to give the plain checksum" (first: List<u8>, second: List<u8>, times: u8) {
  rest = second.repeat(times % 16)
  expect Checksum.of(first).then(Checksum.of(rest)).value() == plain_zlib.adler32(first + rest)
}

test "the largest bytes don't overflow a block's sums" {
  data = List.filled(2 * block_runs * run_size + 77, u8(255))
  expect Checksum.of(data).value() == plain_zlib.adler32(data)
}
