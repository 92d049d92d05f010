// Stores a list of byte-sized symbols, whose length the reader knows. An empty list takes nothing.
// Any other starts with a byte for its form, and then has:
//
//   0  raw      the symbols
//   1  same     the one symbol that they all are
//   2  huffman  see huffman.stet
//   3  sparse   a common symbol; a bit for each symbol, lowest first, which is set if it's another;
//               and then those others. The bits' bytes and the others are each stored as a list of
//               symbols, and the others aren't sparse
//
// A Huffman code spends at least a bit on a symbol. The sparse form can spend far less, and it's
// also quicker, since vectors pass over the common symbol.

import cursor
import masks
import cpu/filters
import cpu/simd
import ./huffman

type Form = raw | same | huffman | sparse

// Fewer symbols than this are never smaller in a Huffman code, or hardly so.
const min_coded = 8

// The sparse form has two codes to describe, so fewer symbols than this aren't worth it.
const min_sparse = 64

pub fn put(symbols: [u8], edit output: List<u8>, may_be_sparse: Bool = true) {
  require symbols.size <= huffman.max_symbols
  decreases 2 * symbols.size + Int(may_be_sparse)

  if symbols.is_empty() { return }
  common = guess_commonest(symbols)
  common_count = count_of(common, symbols)
  if common_count == symbols.size {
    output.extend([u8(Int(Form.same)), common])
  } else if may_be_sparse and is_sparse(common_count, symbols.size) {
    output.extend([u8(Int(Form.sparse)), common])
    var flags = List.filled(symbols.size.ceil_div(64) * 8, u8(0))
    var others = List.filled(symbols.size - common_count + 64, u8(0))
    separate(symbols, common, edit flags, edit others)

    // allow(deep-input): the flags are an eighth as long as the symbols
    put(flags[..symbols.size.ceil_div(8)], edit output)
    put(others[..symbols.size - common_count], edit output, may_be_sparse: false)
  } else {
    start = output.size
    if symbols.size >= min_coded and huffman.Code.of(symbols) is some(code) {
      output.push(u8(Int(Form.huffman)))
      code.put(symbols, edit output)
      if output.size <= start + symbols.size { return }
    }

    output.truncate(start)
    output.push(u8(Int(Form.raw)))
    output.extend(symbols)
  }
}

fn is_sparse(common_count: Size, count: Size) -> Bool {
  share = 100 * common_count / count
  (count >= min_sparse and share >= 70) or (count >= 4096 and share >= 40)
}

// Returns the commonest of up to 64 of the symbols.
fn guess_commonest(symbols: [u8]) -> u8 {
  require not symbols.is_empty()

  var counts = [u8(0); 256], best = u32(0)
  for at in 0..symbols.size by (symbols.size / 64 + 1) | 1 {
    symbol = symbols[at]
    counts[Int(symbol)] += 1
    best = max(best, u32(counts[Int(symbol)]) << 8 | u32(symbol))
  }

  u8.wrap(best)
}

simd fn count_of(symbol: u8, symbols: [u8]) -> Size {
  var count: Size = 0, at: Size = 0
  while at + 64 <= symbols.size {
    count += masks.bitmask_x64(k => symbols[at + k] == symbol).count_ones()
    at += 64
  }

  count + symbols[at..].count(other => other == symbol)
}

// `others` needs room for 64 more symbols than it gets.
simd fn separate(symbols: [u8], common: u8, edit flags: [u8], edit others: [u8]) {
  var end = 0
  for at in 0..symbols.size by 64 {
    var row = [common; 64]
    if at + 64 <= symbols.size {
      for k in 0..64 { row[k] = symbols[at + k] }
    } else {
      var last = [common; 64]
      last[..symbols.size - at].copy_from(symbols[at..])
      row = copy last
    }

    mask = masks.bitmask_x64(k => row[k] != common)
    flags.store_le64(at / 8, mask)
    end = filters.append_selected_u8(row, mask, edit others, end)
  }
}

// Fills `symbols` from the input. Returns false if that's damaged.
pub fn read(edit input: cursor.Cursor, edit symbols: [u8], may_be_sparse: Bool = true) -> Bool {
  decreases 3 * symbols.size + 2 * Int(may_be_sparse)

  claim never panics except ["deep recursion"]

  if symbols.is_empty() { return true }
  form = Form.all.get(input.u8() catch _ { return false }) else return false
  match form {
    :raw => symbols.copy_from(input.bytes(symbols.size) catch _ { return false })
    :same => symbols.fill(input.u8() catch _ { return false })
    :huffman => return huffman.read(edit input, edit symbols)
    // allow(deep-input): the flags are an eighth as long as the symbols
    :sparse => return may_be_sparse and read_sparse(edit input, edit symbols)
  }

  true
}

fn read_sparse(edit input: cursor.Cursor, edit symbols: [u8]) -> Bool {
  decreases 3 * symbols.size + 1

  claim never panics except ["deep recursion"]

  if symbols.size < min_sparse { return false }
  common = input.u8() catch _ { return false }
  var flags = List.filled(symbols.size.ceil_div(64) * 8, u8(0))
  if not read(edit input, edit flags[..symbols.size.ceil_div(8)]) { return false }
  count = count_flags(flags)
  if count > symbols.size { return false }
  var others = List.filled(count + 16, u8(0))
  read(edit input, edit others[..count], may_be_sparse: false)
    and merge(flags, common, others, edit symbols) == count
}

simd fn count_flags(flags: [u8]) -> Size {
  claim result == set_flags(flags, flags.size / 8 * 4)

  var count: Size = 0
  for word in 0..flags.size / 8 {
    proof word_is_four_groups(flags, word)
    count += flags.load_le64(8 * word).count_ones()
  }

  count
}

// How many flags are set in the first few groups of 16.
spec fn set_flags(flags: [u8], groups: Int) -> Int {
  claim 0 <= result <= 16 * max(groups, 0)

  if not (0 < 2 * groups <= flags.size <= 1 << 48) { return 0 }
  set_flags(flags, groups - 1) + flags.load_le16(2 * (groups - 1)).count_ones()
}

proof fn more_groups_more_flags(flags: [u8], fewer: Int, more: Int) {
  require 0 <= fewer <= more, 2 * more <= flags.size <= 1 << 48
  claim set_flags(flags, fewer) <= set_flags(flags, more)
  decreases more

  if fewer < more { more_groups_more_flags(flags, fewer, more - 1) }
}

proof fn word_is_four_groups(flags: [u8], word: Int) {
  require 0 <= word, 8 * word + 8 <= flags.size <= 1 << 48
  claim set_flags(flags, 4 * word + 4)
    == set_flags(flags, 4 * word) + flags.load_le64(8 * word).count_ones()

  spec bits = flags.load_le64(8 * word)
  ones_by_quarters(bits)
}

proof fn ones_by_quarters(bits: u64) {
  claim bits.count_ones()
    == u16.wrap(bits).count_ones()
      + u16.wrap(bits >> 16).count_ones()
      + (u16.wrap(bits >> 32).count_ones() + u16.wrap(bits >> 48).count_ones()) by bits
}

// Byte k of item n is how many bits of n are set below bit k, or 128 if that bit isn't set.
const ranks = List.filled_by(256, mask => {
  var bytes = u64(0)
  for k in 0..8 {
    rank = if (mask >> k) & 1 == 1 { u64(mask % (1 << k)).count_ones() } else { 128 }
    bytes |= u64(rank) << (8 * k)
  }

  bytes
})

// Returns how many of `others` it used. That list has 16 more than there are flags set.
simd fn merge(flags: [u8], common: u8, others: [u8], edit symbols: [u8]) -> Size {
  proved require symbols.size <= 8 * flags.size
  proved require others.size == set_flags(flags, flags.size / 2) + 16

  claim never panics

  var used: Size = 0
  for group in 0..symbols.size / 16 {
    invariant used == set_flags(flags, group) and used + 16 <= others.size

    proof more_groups_more_flags(flags, group + 1, flags.size / 2)
    mask = flags.load_le16(2 * group)
    next = others[used..used + 16]
    (low, high) = (mask & 255, mask >> 8)
    var packed = [u8(0); 16], order = [u8(0); 16]
    for k in 0..16 { packed[k] = next[k] ^ common }
    order.store_le64(0, ranks[Int(low)])
    order.store_le64(8, ranks[Int(high)] + u64(low.count_ones()) * 0x0101_0101_0101_0101)

    // A lane whose order is 128 or more gets 0, which is then turned into `common`.
    spread = simd.shuffle_u8x16(packed, order)
    edit row = symbols[16 * group..16 * group + 16]
    for k in 0..16 { row[k] = spread[k] ^ common }
    used += mask.count_ones()
  }

  for at in symbols.size / 16 * 16..symbols.size {
    is_other = (flags[at / 8] >> (at % 8)) & 1 == 1
    symbols[at] = if is_other { others[used] } else { common }
    used += Int(is_other)
  }

  used
}
