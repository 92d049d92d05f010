// Codes bytes by a canonical Huffman code. What's stored is:
//
//   the lengths  bits, lowest first, and padded with zeros to a whole byte. Each symbol that has a
//                code gives the change from the length before it, which starts as 6, until the code
//                is full. A change is some zeros and then a one:
//                  none    the length is the same
//                  1       it differs by 1, and the next bit is set if it's shorter
//                  2       no change: the number of symbols to skip follows (an Elias gamma code)
//                  n > 2   it differs by n - 1, and the next bit is set if it's shorter
//   the codes    for 2,048 symbols or more, see huffman_lanes.stet. For fewer, they're bits,
//                lowest first, and padded with zeros to a whole byte

import cursor
import masks
import cpu/filters
import cursor/low_bits
import ./huffman_lanes { table_size }

const max_length = 11
const first_length = 6
const skip = 2

// The most symbols that can be coded at once. It keeps the counts within a float's precision.
pub const max_symbols = 1 << 20

// A symbol that has no code has a length of 0.
type Length = u8 where it <= max_length

pub type Code { lengths: [Length; 256], bit_count: Size }

// Returns a code that suits the symbols, or none if they're all the same.
pub fn Code.of(symbols: [u8]) -> Code? {
  require 0 < symbols.size <= max_symbols

  counts = histogram(symbols)
  if counts[Int(symbols[0])] == symbols.size { return none }
  lengths = choose_lengths(counts, symbols.size)
  var bit_count = u32(0)
  for s in 0..256 { bit_count +%= counts[s] *% u32(lengths[s]) }
  Code { lengths, bit_count }
}

// Neighbors are counted in separate rows, so that in a run of one symbol, each addition doesn't
// have to wait for the last.
simd fn histogram(symbols: [u8]) -> [u32; 256] {
  var rows = [[u32(0); 256]; 4], at: Size = 0
  while at + 8 <= symbols.size {
    for k in 0..8 { rows[k % 4][Int(symbols[at + k])] +%= 1 }
    at += 8
  }

  for symbol in symbols[at..] { rows[0][Int(symbol)] +%= 1 }
  var counts = [u32(0); 256]
  for s in 0..256 {
    counts[s] = rows[0][s] +% rows[1][s] +% rows[2][s] +% rows[3][s]
  }

  counts
}

// A code of n bits takes a share of 2^(11 - n) in the decoder's table.
simd fn choose_lengths(counts: [u32; 256], total: Size) -> [Length; 256] {
  // The search only looks at the symbols that occur, which may be few.
  var packed = [u32(0); 256 + 16], present = 0
  for at in 0..256 by 16 {
    var row = [u32(0); 16]
    for k in 0..16 { row[k] = counts[at + k] }
    present =
      filters.append_selected_u32(row, masks.bitmask_x16(k => row[k] != 0), edit packed, present)
  }

  size = present.round_up(16)
  packed[present..size].fill(0)

  // If a common symbol only just misses a larger share, it may be better for the rest to make room.
  var shares = [u32(0); 256], tried = [u32(0); 256], reserved = [u32(0); 256]
  var fewest = u32.max_value(), least_used = present
  for _ in 0..max_tries {
    passed_over = fit(packed[..size], total, reserved[..size], edit tried[..size])
    var bits = u32(0)
    for s in 0..size {
      bits +%= packed[s] *% u32(max_length + 1 - min(tried[s].bit_width(), max_length))
    }

    if bits < fewest {
      fewest = bits
      shares[..size].copy_from(tried[..size])
    }

    Claimant { symbol, share } = passed_over else break
    reserved[symbol] = share
    least_used += share
    if least_used > table_size { break }
  }

  var lengths: [Length; 256] = [0; 256], taken = 0
  for at in 0..256 by 16 {
    var row = [u32(0); 16]
    for k in 0..16 { row[k] = shares[taken + k] }
    occurs = masks.bitmask_x16(k => counts[at + k] != 0)
    spread = filters.expand_u32(row, occurs, [table_size; 16])
    for k in 0..16 { lengths[at + k] = u8(max_length + 1 - spread[k].bit_width()) }
    taken += occurs.count_ones()
  }

  lengths
}

data Claimant { symbol: Int, share: u32 }

// With less room than this to spare, it hardly matters who gets it.
const ample_room = table_size / 32
const max_tries = 3

// Shares out the table, apart from what's `reserved` for each symbol. Returns one that was the next
// to deserve a larger share, if it had to be passed over though there was ample room.
//
// For the space that they take, the best shares are the counts times one scale, rounded down to
// powers of two. Searching for the largest scale that fits needs no sorting, and can be done in
// vectors.
inline fn fit(counts: [u32], total: Size, reserved: [u32], edit shares: [u32]) -> Claimant? {
  require counts.size <= 256, reserved.size == counts.size, shares.size == counts.size

  var weights = [F32(0); 256], used = u32(0)
  for s in 0..counts.size {
    weights[s] = if reserved[s] == 0 { F32(i32.wrap(counts[s])) } else { 0.0 }
    used +%= reserved[s]
  }

  // At the low end, the shares come to half of the table, and at most 1 more for each symbol. That
  // may be too much beside what's reserved.
  var stride = F32(table_size) / F32(total), scale = if used == 0 { stride / 2.0 } else { 0.0 }
  for _ in 0..10 {
    var sum = used
    for s in 0..counts.size { sum +%= share_of(weights[s], scale + stride) }
    scale += if sum <= table_size { stride } else { 0.0 }
    stride *= 0.5
  }

  for s in 0..counts.size {
    share = share_of(weights[s], scale)
    shares[s] = share | reserved[s]
    used +%= share
  }

  // What's left goes to the symbols that gain the most from it. It's a multiple of the smallest
  // share, so one always fits.
  var passed_over: Claimant? = none
  while used < table_size {
    room = min(u32(table_size) - used, table_size / 4)
    if room >= ample_room and passed_over is none {
      symbol = neediest(counts, total, shares, table_size / 4)
      if shares[symbol] > room { passed_over = Claimant { symbol, share: 2 * shares[symbol] } }
    }

    best = neediest(counts, total, shares, room)
    used += shares[best]
    shares[best] *= 2
  }

  passed_over
}

// The symbol that gains the most from the space that doubling its share takes, if that's in `room`.
inline fn neediest(counts: [u32], total: Size, shares: [u32], room: u32) -> Int {
  require counts.size <= 256, shares.size == counts.size

  headroom = u32(total).leading_zeros() & 31
  var best = u32(0)
  for s in 0..counts.size {
    gain = ((counts[s] <<% headroom) >> ((shares[s] | 1).bit_width() & 31)) | 256
    best = max(best, if shares[s] -% 1 < room { (gain & ~u32(255)) | u32(s) } else { 0 })
  }

  Int(best & 255)
}

inline fn share_of(weight: F32, scale: F32) -> u32 {
  ideal = u32((weight * scale).to_int_clamped(1, table_size / 2))
  if weight > 0.0 { u32(0x8000_0000) >> (ideal.leading_zeros() & 31) } else { 0 }
}

// Appends the code and the symbols that it was made for.
pub fn Code.put(self, symbols: [u8], edit output: List<u8>) {
  put_lengths(@lengths, edit output)
  table = entries_for(@lengths)

  if symbols.size >= huffman_lanes.min_symbols {
    return huffman_lanes.put(symbols, table, @bit_count, edit output)
  }

  // The margin is for stores that are 8 bytes wide.
  var bytes = [u8(0); huffman_lanes.min_symbols * max_length / 8 + 8]
  var at = 0, word = u64(0), count = 0
  for symbol in symbols {
    entry = table[Int(symbol)]
    low_bits.add_bits(edit word, edit count, entry >> 8, entry & 15)
    low_bits.flush_bytes(edit bytes, edit at, edit word, edit count)
  }

  output.extend(bytes[..at + Int(count > 0)])
}

simd fn put_lengths(lengths: [Length; 256], edit output: List<u8>) {
  var bytes = [u8(0); 1024], at = 0, word = u64(0), count = 0
  var previous = first_length, expected = 0
  for first in 0..256 by 64 {
    var found = masks.bitmask_x64(k => lengths[first + k] != 0)
    while found != 0 {
      symbol = first + masks.first_set_bit(found)
      if symbol > expected {
        skipped = u64(symbol - expected)
        width = skipped.bit_width() - 1
        low_bits.add_bits(edit word, edit count, (1 << skip) | (u64(8) << width), skip + 2 + width)
        low_bits.add_bits(edit word, edit count, skipped, width)
      }

      change = changes[max_length + Int(lengths[symbol]) - previous]
      low_bits.add_bits(edit word, edit count, change.bits, change.width)
      low_bits.flush_bytes(edit bytes, edit at, edit word, edit count)
      (previous, expected) = (lengths[symbol], symbol + 1)
      found = masks.clear_first_set_bit(found)
    }
  }

  output.extend(bytes[..at + Int(count > 0)])
}

data Change { bits: u16, width: u8 where it <= 15 }

// Item `max_length + n` is how a change of n is stored.
const changes = List.filled_by(2 * max_length + 1, index => {
  change = index - max_length
  zeros = change.abs() + Int(change.abs() >= skip)
  Change { bits: u16((1 + 2 * Int(change < 0)) << zeros), width: u8(zeros + 1 + Int(change != 0)) }
})

// How much of the decoder's table some codes take.
spec fn total_share(lengths: [Length]) -> Int {
  claim result >= 0

  lengths.sum(length => if length == 0 { 0 } else { table_size >> length })
}

// Returns the lengths and the number of bytes that they took, or none unless they fill the code.
fn read_lengths(input: [u8]) -> ([Length; 256], Size)? {
  claim never panics
  claim if result is some((found, _)) { total_share(found) == table_size }

  var lengths: [Length; 256] = [0; 256]
  var position: Size = 0, symbol = 0, length = first_length, room = table_size
  while room > 0 {
    invariant 0 <= symbol <= 256 and every s in symbol..256 { lengths[s] == 0 }
    invariant room + total_share(lengths) == table_size
    decreases 256 - symbol

    var word = low_bits.peek_at(input, position)
    if word & 7 == 1 << skip {
      width = (word >> 3).trailing_zeros()
      if width > 7 { return none }
      symbol += (1 << width) + Int((word >> (4 + width)) & ((u64(1) << width) - 1))
      word >>= 4 + 2 * width
      position += 4 + 2 * width
    }

    zeros = word.trailing_zeros()
    if zeros == skip or zeros > max_length or symbol >= 256 { return none }
    length += (zeros - Int(zeros > skip)) * (1 - 2 * Int((word >> (zeros + 1)) & 1))
    position += zeros + 1 + Int(zeros != 0)
    if not (1 <= length <= max_length) { return none }
    lengths[symbol] = u8(length)
    room -= table_size >> length
    symbol += 1
  }

  if room == 0 and position <= 8 * input.size { (lengths, position.ceil_div(8)) } else { none }
}

// A code's first bit is stored lowest.
const reversed: List<u16> = List.filled_by(table_size, n => u16(n).reverse_bits() >> 5)

// Visits each symbol that has a code, from the shortest codes to the longest, with the code's
// length and its bits.
inline fn each_code(lengths: [Length; 256], visit: fn(Int, Int, Int)) {
  var start = 0

  // Each code takes its share once, so `start` never passes the total.
  spec var unvisited = lengths
  for length in 1..=max_length {
    invariant start >= 0 and start == total_share(lengths) - total_share(unvisited)

    for first in 0..256 by 64 {
      invariant every s in 0..256 {
        lengths[s] < length + Int(s < first) or unvisited[s] == lengths[s]
      }

      var found = masks.bitmask_x64(k => lengths[first + k] == u8(length))
      while found != 0 {
        invariant start >= 0 and start == total_share(lengths) - total_share(unvisited)

        invariant every k in 0..64 {
          if has_bit(found, k) {
            unvisited[first + k] == length and lengths[first + k] == length
          }
        }

        spec unvisited[first + masks.first_set_bit(found)] = 0
        prove start + (table_size >> length) == total_share(lengths) - total_share(unvisited)
        visit(first + masks.first_set_bit(found), length, reversed[start])
        start += table_size >> length
        found = masks.clear_first_set_bit(found)
      }
    }
  }
}

// An entry is a symbol's code times 256, plus the code's length.
simd fn entries_for(lengths: [Length; 256]) -> [u32; 256] {
  var table = [u32(0); 256]
  each_code(lengths, (symbol, length, bits) => { table[symbol] = u32(bits << 8 | length) })
  table
}

// Fills `symbols` from the input. Returns false if that's damaged.
pub fn read(edit input: cursor.Cursor, edit symbols: [u8]) -> Bool {
  claim never panics

  (lengths, size) = read_lengths(input.rest) else return false
  _ = input.bytes(size) catch _ { return false }
  var table = [u32(0); table_size]
  fill_table(lengths, edit table)
  if symbols.size >= huffman_lanes.min_symbols {
    return huffman_lanes.read(edit input, table, edit symbols)
  }

  bits = input.rest
  var position: Size = 0, word = u64(0)
  for n, edit symbol in symbols {
    if n % 4 == 0 { word = low_bits.peek_at(bits, position) }
    entry = table[Int(word % table_size)]
    symbol = u8.wrap(entry >> 8)
    word >>= entry & 63
    position += entry & 63
  }

  _ = input.bytes(position.ceil_div(8)) catch _ { return false }
  true
}

// An entry is the symbol whose code its index ends with, times 256, plus that code's length.
simd fn fill_table(lengths: [Length; 256], edit table: [u32; table_size]) {
  proved require total_share(lengths) == table_size

  claim never panics

  // The table is doubled as the codes get longer, which repeats the shorter ones in all of their
  // places.
  var filled = 2
  each_code(lengths, (symbol, length, code) => {
    invariant is_table_size(filled)

    while filled < 1 << length {
      invariant is_table_size(filled)

      table.copy_items(0, filled, filled)
      filled *= 2
    }

    table[code] = u32(symbol << 8 | length)
  })

  while filled < table_size {
    invariant is_table_size(filled)

    table.copy_items(0, filled, filled)
    filled *= 2
  }
}

spec fn is_table_size(size: Int) -> Bool {
  size is 2 | 4 | 8 | 16 | 32 | 64 | 128 | 256 | 512 | 1024 | 2048
}
