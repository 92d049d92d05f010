// The entries of a code that gives every symbol 8 bits.
fn entries<n>() -> [u32; n] {
  var found = [u32(0); n]
  for index in 0..n { found[index] = u32((index % 256) << 8 | 8) }
  found
}

const codes = entries<256>()
const table = entries<table_size>()

fn encode(symbols: [u8]) -> List<u8> {
  var output = List<u8>()
  put(symbols, codes, 8 * symbols.size, edit output)
  output
}

fn decode(stored: [u8], count: Size) -> List<u8>? {
  var input = cursor.new(stored), symbols = List.filled(count, u8(0))
  if read(edit input, table, edit symbols) and input.is_at_end() { symbols } else { none }
}

test "each number of lanes wastes at most two bytes for each" {
  (count, lane_count) = each((2048, 16), (4095, 16), (4096, 32), (16_001, 64))
  symbols = List.filled_by(count, i => u8(i * i % 251))
  stored = encode(symbols)
  expect decode(stored, count) == symbols and stored.size <= count + 2 * lane_count + 2
}

test "a round too many or too few is refused" {
  stored = encode(List.filled(2560, u8(7)))
  expect decode(stored, 2560 + width * each(-2, -1, 1, 2, 50)) is none
}
