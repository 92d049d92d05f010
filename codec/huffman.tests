import random

fn encode(symbols: [u8]) -> List<u8> {
  var output = List<u8>()
  (Code.of(symbols) else panic("the symbols differ")).put(symbols, edit output)
  output
}

fn decodes_as(stored: [u8], symbols: [u8]) -> Bool {
  var input = cursor.new(stored), found = List.filled(symbols.size, u8(0))
  read(edit input, edit found) and found == symbols and input.is_at_end()
}

// The bits that Huffman's own algorithm takes, with no limit on a code's length.
fn fewest_bits(symbols: [u8]) -> Int {
  var weights = histogram(symbols).filter(count => count > 0).map(count => Int(count)), bits = 0
  while weights.size > 1 {
    weights.sort()
    joined = weights.remove(0) + weights.remove(0)
    weights.push(joined)
    bits += joined
  }

  bits
}

test "decoding undoes encoding" (rest: List<u8>, first: u8) {
  symbols = [first, first ^ 1].list() + rest
  expect decodes_as(encode(symbols), symbols)
}

test "every number of symbols that's left over from the rounds, with each number of lanes" {
  symbols = List.filled_by(each(2030, 4090, 15_990) + 7 * each(0..=10), i => u8(i * i % 251))
  expect decodes_as(encode(symbols), symbols)
}

test "symbols that are all the same have no code" { expect Code.of([7, 7, 7]) is none }

test "a code, worked by hand" {
  // Skip 1, five shorter, one longer, the same. Then come the codes 0, 10, 11 and 0.
  expect encode([1, 2, 3, 1]) == [0b0000_1_100, 0b1_0_10_1_100, 0b0_11_01_0]
}

test "rare symbols keep their codes beside a very common one" {
  symbols = List.filled_by(20_000, i => if i % 9 == 0 or i > 4000 { 9 } else { u8.wrap(i) })
  expect decodes_as(encode(symbols), symbols)
}

test "the longest codes can follow one another" {
  symbols =
    List.filled_by(9000, i => if i < 200 { u8(50 + i) } else { u8(u32(i).trailing_zeros()) })
  expect decodes_as(encode(symbols), symbols)
}

fn expect_near_huffman(seed: u32) {
  var rng = random.new(seed)
  spread = 1.5 + 60.0 * rng.float() * rng.float()
  symbols = List.filled_by(3000, _ => u8.wrap((spread * rng.normal()).to_int_clamped()))
  code = Code.of(symbols) else panic("the symbols differ")
  expect code.bit_count <= fewest_bits(symbols) * 102 / 100
  expect decodes_as(encode(symbols), symbols)
}

test "a code takes at most 2% more bits than Huffman's" (seed: u32) { expect_near_huffman(seed) }

test "that holds where the commonest symbol only just deserves one bit" {
  expect_near_huffman(3711909511)
}

test "and where the next commonest only just deserves two" {
  var symbols = List<u8>()
  for symbol, count in [1507, 551, 193, 52, 10, 1, 6, 49, 185, 446] {
    symbols.grow_by(count, u8(symbol))
  }

  code = Code.of(symbols) else panic("the symbols differ")
  expect code.bit_count <= fewest_bits(symbols) * 102 / 100
}

test "any counts get a code that's full" (powers: List<u8>) {
  var symbols: List<u8> = [0, 1]
  for symbol, power in powers.first_items(256) { symbols.grow_by(1 << (power % 9), u8(symbol)) }
  expect decodes_as(encode(symbols), symbols)
}

test "input that's cut short is refused" {
  symbols = List.filled_by(each(40, 2100), i => u8(i % 7))
  stored = encode(symbols)
  for size in 0..stored.size { expect not decodes_as(stored[..size], symbols) }
}

test "lengths that overfill the code, or never fill it, are refused" {
  expect read_lengths([]) is none
  expect read_lengths([0b1_100_0000, 0b1_10_0_10, 0xff]) is none
  expect read_lengths([u8(0b100_0000)].list() + List.filled(99, u8(0xff))) is none
}

test "no damage crashes the decoder" (at: u16, byte: u8) {
  symbols = List.filled_by(400 + at % 2 * 1700, i => u8(i * i % 37))
  var stored = encode(symbols)
  stored[at % stored.size] ^= byte
  expect byte != 0 or decodes_as(stored, symbols)
  _ = decodes_as(stored, symbols)
}
