// Codes bytes by a canonical Huffman code. What's stored is:
//
//   the lengths  bits, lowest first, and padded with zeros to a whole byte. Each symbol that has a
//                code gives the change from the length before it, which starts as 6, until the code
//                is full. A change is some zeros and then a one:
//                  none    the length is the same
//                  1       it differs by 1, and the next bit is set if it's shorter
//                  2       no change: the number of symbols to skip follows (an Elias gamma code)
//                  n > 2   it differs by n - 1, and the next bit is set if it's shorter
//   varints      the number of bits in each of the four parts, or in all if there are few symbols
//   the codes    bits, lowest first, and padded with zeros to a whole byte
//
// Each of the first three parts has a quarter of the symbols, rounded down. Knowing where they
// start lets a processor decode all four at once.

import cursor
import leb128
import masks
import cursor/low_bits

const max_length = 11
const table_size = 1 << max_length
const first_length = 6
const skip = 2

// Fewer symbols than this aren't split into parts.
const min_split = 256

// This many codes fit in the 56 bits that one load or store can be sure of.
const group = 5

// The most symbols that can be coded at once. It keeps the counts within a float's precision.
pub const max_symbols = 1 << 20

// A symbol that has no code has a length of 0.
type Length = u8 where it <= max_length

pub type Code { lengths: [Length; 256], bit_count: Size }

// Returns a code that suits the symbols, or none if they're all the same.
pub fn Code.of(symbols: [u8]) -> Code? {
  require 0 < symbols.size <= max_symbols

  counts = histogram(symbols)
  if counts[Int(symbols[0])] == symbols.size { return none }
  lengths = choose_lengths(counts, symbols.size)
  var bit_count = u32(0)
  for s in 0..256 { bit_count +%= counts[s] *% u32(lengths[s]) }
  Code { lengths, bit_count }
}

// Neighbors are counted in separate rows, so that in a run of one symbol, each addition doesn't
// have to wait for the last.
simd fn histogram(symbols: [u8]) -> [u32; 256] {
  var rows = [[u32(0); 256]; 4], at: Size = 0
  while at + 8 <= symbols.size {
    for k in 0..8 { rows[k % 4][Int(symbols[at + k])] +%= 1 }
    at += 8
  }

  for symbol in symbols[at..] { rows[0][Int(symbol)] +%= 1 }
  var counts = [u32(0); 256]
  for s in 0..256 {
    counts[s] = rows[0][s] +% rows[1][s] +% rows[2][s] +% rows[3][s]
  }

  counts
}

// A code of n bits takes a share of 2^(11 - n) in the decoder's table. For the space that they
// take, the best shares are the counts times one scale, rounded down to powers of two. Searching
// for the largest scale that fits needs no sorting, and can be done in vectors.
simd fn choose_lengths(counts: [u32; 256], total: Size) -> [Length; 256] {
  var weights = [F32(0); 256]
  for s in 0..256 { weights[s] = F32(i32.wrap(counts[s])) }

  // At the low end, the shares come to half of the table, and at most 1 more for each symbol.
  var scale = F32(table_size / 2) / F32(total), stride = 2.0 * scale
  for _ in 0..10 {
    var sum = u32(0)
    for s in 0..256 { sum +%= share_of(weights[s], scale + stride) }
    if sum <= table_size { scale += stride }
    stride *= 0.5
  }

  var shares = [u32(0); 256], used = u32(0)
  for s in 0..256 {
    shares[s] = share_of(weights[s], scale)
    used +%= shares[s]
  }

  // What's left goes to the symbols that gain the most from it. It's a multiple of the smallest
  // share, so one always fits.
  headroom = u32(total).leading_zeros() & 31
  while used < table_size {
    decreases table_size - Int(used)

    room = min(u32(table_size) - used, table_size / 4)
    var best = u32(0)
    for s in 0..256 {
      gain = ((counts[s] <<% headroom) >> ((shares[s] | 1).bit_width() & 31)) | 256
      best = max(best, if shares[s] -% 1 < room { (gain & ~u32(255)) | u32(s) } else { 0 })
    }

    used += shares[Int(best & 255)]
    shares[Int(best & 255)] *= 2
  }

  var lengths: [Length; 256] = [0; 256]
  for s in 0..256 {
    lengths[s] = if shares[s] == 0 { 0 } else { u8(max_length + 1 - shares[s].bit_width()) }
  }

  lengths
}

inline fn share_of(weight: F32, scale: F32) -> u32 {
  ideal = u32((weight * scale).to_int_clamped(1, table_size / 2))
  if weight > 0.0 { u32(0x8000_0000) >> (ideal.leading_zeros() & 31) } else { 0 }
}

// Appends the code and the symbols that it was made for.
pub fn Code.put(self, symbols: [u8], edit output: List<u8>) {
  put_lengths(@lengths, edit output)
  var table = [u64(0); 256]
  each_code(@lengths, (symbol, length, bits) => {
    table[symbol] = (u64(bits) <<% (64 - length)) | u64(length)
  })

  // The margin is for stores that are 8 bytes wide.
  size = @bit_count.ceil_div(8)
  var buffer = List.filled(size + 8, u8(0)), position: Size = 0
  quarter = quarter_of(symbols.size)
  for part in (if quarter == 0 { 3 } else { 0 })..4 {
    end = if part == 3 { symbols.size } else { (part + 1) * quarter }
    start =
      replace(edit position, put_codes(symbols[part * quarter..end], table, position, edit buffer))
    leb128.put(edit output, u64(position - start))
  }

  output.extend(buffer[..size])
}

fn quarter_of(count: Size) -> Size {
  if count < min_split { 0 } else { count / 4 }
}

fn put_lengths(lengths: [Length; 256], edit output: List<u8>) {
  var bytes = [u8(0); 1024], at = 0, word = u64(0), count = 0
  var previous = first_length, skipped = u64(0)
  for length in lengths {
    if length == 0 {
      skipped += 1
      continue
    }

    if skipped > 0 {
      width = skipped.bit_width() - 1
      low_bits.add_bits(edit word, edit count, 1 << skip, skip + 1)
      low_bits.add_bits(edit word, edit count, u64(1) << width, width + 1)
      low_bits.add_bits(edit word, edit count, skipped - (u64(1) << width), width)
      skipped = 0
    }

    change = Int(length) - previous
    zeros = change.abs() + Int(change.abs() >= skip)
    bits = u64(1 + 2 * Int(change < 0)) << zeros
    low_bits.add_bits(edit word, edit count, bits, zeros + 1 + Int(change != 0))
    low_bits.flush_bytes(edit bytes, edit at, edit word, edit count)
    previous = length
  }

  output.extend(bytes[..at + Int(count > 0)])
}

// Returns the lengths and the number of bytes that they took, or none unless they fill the code.
fn read_lengths(input: [u8]) -> ([Length; 256], Size)? {
  var lengths: [Length; 256] = [0; 256]
  var position: Size = 0, symbol = 0, length = first_length, room = table_size
  while room > 0 {
    decreases 256 - symbol

    var word = low_bits.peek_at(input, position)
    if word & 7 == 1 << skip {
      width = (word >> 3).trailing_zeros()
      if width > 7 { return none }
      symbol += (1 << width) + Int((word >> (4 + width)) & ((u64(1) << width) - 1))
      word >>= 4 + 2 * width
      position += 4 + 2 * width
    }

    zeros = word.trailing_zeros()
    if zeros == skip or zeros > max_length or symbol >= 256 { return none }
    length += (zeros - Int(zeros > skip)) * (1 - 2 * Int((word >> (zeros + 1)) & 1))
    position += zeros + 1 + Int(zeros != 0)
    if not (1 <= length <= max_length) { return none }
    lengths[symbol] = u8(length)
    room -= table_size >> length
    symbol += 1
  }

  if room == 0 and position <= 8 * input.size { (lengths, position.ceil_div(8)) } else { none }
}

// A code's first bit is stored lowest.
const reversed: List<u16> = List.filled_by(table_size, n => u16(n).reverse_bits() >> 5)

// Visits each symbol that has a code, from the shortest codes to the longest, with the code's
// length and its bits.
inline fn each_code(lengths: [Length; 256], visit: fn(Int, Int, Int)) {
  var start = 0
  for length in 1..=max_length {
    for first in 0..256 by 64 {
      var found = masks.bitmask_x64(k => lengths[first + k] == u8(length))
      while found != 0 {
        visit(first + masks.first_set_bit(found), length, reversed[start])
        start += table_size >> length
        found = masks.clear_first_set_bit(found)
      }
    }
  }
}

// An entry in the table has a code in its top bits, and the code's length in its lowest byte.
// Returns the position after the last bit.
simd fn put_codes(symbols: [u8], table: [u64; 256], start: Size, edit buffer: [u8]) -> Size {
  var at = start / 8, count = u64(start % 8)
  var word = (u64(buffer[at]) <<% 1) <<% (63 - start % 8)
  var done: Size = 0
  while done + group <= symbols.size {
    var bits = u64(0), sum = u64(0)
    for k in 0..group {
      entry = table[Int(symbols[done + k])]
      bits = (bits >> (entry & 63)) | entry
      sum +%= entry
    }

    word = (word >> (sum & 63)) | (bits & ~u64(255))
    count = (count +% sum) & 63
    buffer.store_le64(at, word >> ((0 -% count) & 63))
    at += Int(count >> 3)
    count &= 7
    done += group
  }

  for symbol in symbols[done..] {
    entry = table[Int(symbol)]
    word = (word >> (entry & 63)) | entry
    count = (count +% entry) & 63
    buffer.store_le64(at, word >> ((0 -% count) & 63))
    at += Int(count >> 3)
    count &= 7
  }

  8 * at + Int(count)
}

// Fills `symbols` from the input. Returns false if that's damaged, or has another number of them.
pub fn read(edit input: cursor.Cursor, edit symbols: [u8]) -> Bool {
  (lengths, size) = read_lengths(input.rest) else return false
  var ends: [Size; 4] = [0; 4], bit_count: Size = 0
  bits = {
    _ = input.bytes(size)
    for part in (if quarter_of(symbols.size) == 0 { 3 } else { 0 })..4 {
      bit_count += min(input.varint_size(), 1 << 50)
      ends[part] = bit_count
    }

    input.bytes(bit_count.ceil_div(8))
  } catch _ {
    return false
  }

  read_codes(bits, lengths, ends, edit symbols)
}

simd fn read_codes(
  bits: [u8],
  lengths: [Length; 256],
  ends: [Size; 4],
  edit symbols: [u8],
) -> Bool {
  // An entry has a symbol in its high byte, and the length of its code in the low one. The table
  // is doubled as the codes get longer, which repeats the shorter ones in all of their places.
  var table = [u16(0); table_size], filled = 2
  each_code(lengths, (symbol, length, code) => {
    while filled < 1 << length {
      table.copy_items(0, filled, filled)
      filled *= 2
    }

    table[code] = u16(symbol << 8 | length)
  })

  while filled < table_size {
    table.copy_items(0, filled, filled)
    filled *= 2
  }

  quarter = quarter_of(symbols.size)
  var a: Size = 0, b = ends[0], c = ends[1], d = ends[2], done: Size = 0
  while done + group <= quarter and max(max(a, b), max(c, d)) / 8 + 8 <= bits.size {
    var first = load(bits, a), second = load(bits, b), third = load(bits, c), fourth = load(bits, d)
    for k in 0..group {
      symbols[done + k] = take_code(table, edit first)
      symbols[quarter + done + k] = take_code(table, edit second)
      symbols[2 * quarter + done + k] = take_code(table, edit third)
      symbols[3 * quarter + done + k] = take_code(table, edit fourth)
    }

    a += first.leading_zeros()
    b += second.leading_zeros()
    c += third.leading_zeros()
    d += fourth.leading_zeros()
    done += group
  }

  for part, start in [a, b, c, d] {
    var position = start
    for at in part * quarter + done..(if part == 3 { symbols.size } else { (part + 1) * quarter }) {
      entry = table[Int(low_bits.peek_at(bits, position) % table_size)]
      symbols[at] = u8(entry >> 8)
      position += entry & 63
    }

    if position != ends[part] { return false }
  }

  true
}

// The top bit is set, so that the zeros above it count the bits that have been taken.
inline fn load(bits: [u8], position: Size) -> u64 {
  (bits.load_le64(position >> 3) >> (position & 7)) | (u64(1) << 63)
}

inline fn take_code(table: [u16; table_size], edit word: u64) -> u8 {
  entry = table[Int(word % table_size)]
  word >>= entry & 63
  u8(entry >> 8)
}
