test "pieces of any size give the plain checksum" (bytes: List<u8>, size: u8) {
  expect in_pieces(bytes, 1 + size % 20, factor_for(1 + size % 20)) == crc.crc32c(0, bytes)
}

test "so do the real pieces" {
  bytes = List.filled_by(2 * piece_size + each(0, 77), i => u8.wrap(i * i / 7))
  expect of(bytes) == crc.crc32c(0, bytes)
}
