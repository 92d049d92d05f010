// Stores a long list's Huffman codes in 16, 32 or 64 lanes, so that vectors can write and read
// them. More lanes are quicker, and each wastes a byte or two, so a longer list gets more.
//
// The symbols are dealt out to the lanes in rounds. A lane has a *state*, which is a one and then
// from 16 to 31 bits, whose lowest are the next code. Whenever the reader has left fewer than 16,
// it shifts a 16-bit word in below them. The writer does the same backward. What's stored is:
//
//   bytes   the symbols that are left over from whole rounds
//   varint  the number of words
//   words   in the order that they were written. So the reader takes a row's words from the end,
//           where they're in the order of their lanes, and it starts with a round's last row
//   states  4 bytes for each lane, which the reader starts from
//
// The last two rounds have no codes. They're what is left in the states, below the one.

import cursor
import leb128
import masks
import cpu/filters
import cpu/simd

pub const table_size = 2048
pub const min_symbols = 2048

const width = 16
const lowest_state: u32 = 1 << 16

type Row = [u32; width]

fn rows_for(count: Size) -> Size {
  if count < 4096 { 1 } else if count < 16_000 { 2 } else { 4 }
}

// An item of `codes` is a symbol's code times 256, plus the code's length. `bit_count` is the sum
// of the symbols' lengths.
pub fn put(symbols: [u8], codes: [u32; 256], bit_count: Size, edit output: List<u8>) {
  require symbols.size >= min_symbols

  rows = rows_for(symbols.size)
  whole = symbols.size - symbols.size % (rows * width)
  var stored = List.filled(bit_count / 8 + 4 * rows * width, u8(0))
  words = match rows {
    1 => put_words<1>(symbols[..whole], codes, edit stored)
    2 => put_words<2>(symbols[..whole], codes, edit stored)
    else => put_words<4>(symbols[..whole], codes, edit stored)
  }

  output.extend(symbols[whole..])
  leb128.put(edit output, u64(words))
  output.extend(stored[..2 * words + 4 * rows * width])
}

// Writes the words and then the states. Returns the number of words.
simd fn put_words<rows>(symbols: [u8], codes: [u32; 256], edit stored: [u8]) -> Size {
  simd.enable_gathers()
  lane_count = rows * width
  rounds = symbols.size / lane_count - 2
  last = symbols[rounds * lane_count..][..2 * lane_count]
  var states = [[u32(0); width]; rows], end = 0
  for r in 0..rows {
    for k in 0..width {
      lane = r * width + k
      states[r][k] = lowest_state | u32(last[lane]) | (u32(last[lane_count + lane]) << 8)
    }
  }

  for round in reverse 0..rounds {
    next = symbols[round * lane_count..][..lane_count]
    for r in 0..rows {
      retreat(edit states[r], next[r * width..][..width], codes, edit stored, edit end)
    }
  }

  edit first = stored[end..end + 4 * lane_count]
  for r in 0..rows {
    for k in 0..width { first.store_le32(4 * (r * width + k), states[r][k]) }
  }

  end / 2
}

inline fn retreat(
  edit states: Row,
  symbols: [u8],
  codes: [u32; 256],
  edit stored: [u8],
  edit end: Int,
) {
  var entries = [u32(0); width], spilled = [u32(0); width]
  for k in 0..width { entries[k] = codes[Int(symbols[k])] }

  // These are the bits that adding the code would push out of the state.
  for k in 0..width { spilled[k] = states[k] >> ((0 -% entries[k]) & 31) }
  is_full = masks.bitmask_x16(k => spilled[k] != 0)
  packed = filters.compress_u32(states, is_full)
  edit room = stored[end..end + 2 * width]
  for k in 0..width { room.store_le16(2 * k, u16.wrap(packed[k])) }
  end += 2 * is_full.count_ones()
  for k in 0..width {
    kept = if spilled[k] != 0 { states[k] >> 16 } else { states[k] }
    states[k] = (kept <<% (entries[k] & 31)) | (entries[k] >> 8)
  }
}

// An item of `table` is the symbol whose code its index ends with, times 256, plus that code's
// length. Returns false if the input is damaged.
pub fn read(edit input: cursor.Cursor, table: [u32; table_size], edit symbols: [u8]) -> Bool {
  require symbols.size >= min_symbols

  claim never panics

  rows = rows_for(symbols.size)
  whole = symbols.size - symbols.size % (rows * width)
  stored = {
    symbols[whole..].copy_from(input.bytes(symbols.size - whole))
    input.bytes(2 * input.varint_size() + 4 * rows * width)
  } catch _ {
    return false
  }

  match rows {
    1 => read_words<1>(stored, table, edit symbols[..whole])
    2 => read_words<2>(stored, table, edit symbols[..whole])
    else => read_words<4>(stored, table, edit symbols[..whole])
  }
}

simd fn read_words<rows>(stored: [u8], table: [u32; table_size], edit symbols: [u8]) -> Bool {
  simd.enable_gathers()
  lane_count = rows * width
  var states = [[u32(0); width]; rows], end = stored.size - 4 * lane_count
  first = stored[end..][..4 * lane_count]
  for r in 0..rows {
    for k in 0..width { states[r][k] = first.load_le32(4 * (r * width + k)) }
  }

  rounds = symbols.size / lane_count - 2
  for round in 0..rounds {
    edit next = symbols[round * lane_count..][..lane_count]
    for n in 0..rows {
      r = rows - 1 - n
      if not advance(edit states[r], table, stored, edit end, edit next[r * width..][..width]) {
        return false
      }
    }
  }

  edit last = symbols[rounds * lane_count..][..2 * lane_count]
  var unread = u16(0)
  for r in 0..rows {
    for k in 0..width { last[r * width + k] = u8.wrap(states[r][k]) }
    for k in 0..width {
      last[lane_count + r * width + k] = u8.wrap(states[r][k] >> 8)
    }

    unread |= masks.bitmask_x16(k => states[r][k] >> 16 != 1)
  }

  end == 0 and unread == 0
}

// Returns false if the words have run out. The states come after them, so until then a whole row of
// words can be loaded.
inline fn advance(
  edit states: Row,
  table: [u32; table_size],
  stored: [u8],
  edit end: Int,
  edit symbols: [u8],
) -> Bool {
  var entries = [u32(0); width], words = [u32(0); width]
  for k in 0..width { entries[k] = table[Int(states[k] % table_size)] }
  for k in 0..width { symbols[k] = u8.wrap(entries[k] >> 8) }
  for k in 0..width { states[k] >>= entries[k] & 31 }
  is_low = masks.bitmask_x16(k => states[k] < lowest_state)
  end -= 2 * is_low.count_ones()
  next = stored.slice(end, end + 2 * width) else return false
  for k in 0..width { words[k] = next.load_le16(2 * k) }
  spread = filters.expand_u32(words, is_low, [0; width])
  for k in 0..width {
    states[k] = if states[k] < lowest_state { (states[k] <<% 16) | spread[k] } else { states[k] }
  }

  true
}
