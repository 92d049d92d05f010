import random

fn encode(symbols: [u8]) -> List<u8> {
  var output = List<u8>()
  put(symbols, edit output)
  output
}

fn decodes_as(stored: [u8], symbols: [u8]) -> Bool {
  var input = cursor.new(stored), found = List.filled(symbols.size, u8(0))
  read(edit input, edit found) and found == symbols and input.is_at_end()
}

// Symbols that are 9, apart from this share of them.
fn mostly_nines(count: Size, share: F64, seed: u32) -> List<u8> {
  var rng = random.new(seed)
  List.filled_by(count, _ => if rng.chance(share) { u8(rng.below(4)) } else { 9 })
}

test "decoding undoes encoding" (symbols: List<u8>) { expect decodes_as(encode(symbols), symbols) }

test "a list of any length and sparseness comes back" (count: u16, seed: u32) {
  symbols = mostly_nines(count % 6000, 0.5.powi(seed % 12), seed)
  expect decodes_as(encode(symbols), symbols)
}

test "each kind of list gets its form" {
  expect encode([]) == []
  expect encode([4, 5, 6]) == [0, 4, 5, 6]
  expect encode([7; 5000]) == [1, 7]
  expect encode(mostly_nines(500, 0.9, 1))[0] == 2
  expect encode(mostly_nines(500, 0.1, 1))[..2] == [3, 9]
}

test "a likely symbol takes far less than a bit" {
  // The entropy is 0.101 bits a symbol, or 882 bytes. There are also three codes to describe.
  symbols = mostly_nines(70_000, 0.01, 1)
  stored = encode(symbols)
  expect decodes_as(stored, symbols) and stored.size < 1050
}

test "noise takes just one byte more than its own size" {
  var rng = random.new(1)
  expect encode(List.filled_by(3000, _ => u8(rng.below(256)))).size == 3001
}

test "input that's cut short is refused" {
  symbols = mostly_nines(300, each(0.0, 0.05, 0.9), 1)
  stored = encode(symbols)
  for size in 0..stored.size { expect not decodes_as(stored[..size], symbols) }
}

test "an unknown form, a flag past the end and endless nesting are refused" {
  var found = [u8(0); 65]
  damaged: List<List<u8>> = [
    [4, 0],
    [3, 9, 0, 0, 0, 0, 0, 0, 0, 0, 0, 2, 0, 5],
    List.filled(100_000, u8(3)),
  ]
  var input = cursor.new(damaged[each(0..3)])
  expect not read(edit input, edit found)
}
