// Packs a chunk of codes so that there are fewer symbols to entropy code than there are cells,
// since that's the one part of the work that vectors can't do.
//
// A code's *rank* is how far it is past `first_steps`, so the ranks are 0, -1, 1, -2, 2… steps. A
// layout says what becomes of the ranks:
//
//   quads     each is a digit of 2 bits, and four digits make a symbol
//   pairs(n)  its low n bits are stored raw. What's above them is a digit of 4 bits, and two digits
//             make a symbol
//   singles   they aren't packed, and each code is an escape
//
// A symbol's first digit is in its lowest bits. The largest digit means that the code is an
// *escape*, which is stored apart as `whole`, `repeat`, or `first_steps` plus what didn't fit.
//
// The raw bits are in 16 lanes. Rank i is in lane i % 16, and each lane is filled lowest bit first.
// They're stored 16 bits from each lane at a time, and padded with zeros.

import masks
import cpu/filters
import cpu/simd512
import ./codes { first_steps }
import ./vectors { lanes }

pub const chunk_size = 2048

// A chunk has room for a run of codes past its end.
pub const max_run = 1024
pub type Chunk = [u32; chunk_size + max_run]
pub type Count = Int where 0 <= it <= chunk_size

pub type Shift = Int where 0 <= it <= 16
pub type Layout = singles | quads | pairs(Shift)

pub fn Layout.shift(self) -> Shift {
  if self is :pairs(shift) { shift } else { 0 }
}

// The digit that marks an escape.
pub fn Layout.escape(self) -> u32 {
  match self {
    :singles => 0
    :quads => 3
    :pairs(_) => 15
  }
}

// How many symbols this many codes are packed into.
pub fn Layout.symbol_count(self, count: Size) -> Size {
  match self {
    :singles => 0
    :quads => count.ceil_div(4)
    :pairs(_) => count.ceil_div(2)
  }
}

// How many bytes of raw bits this many codes have.
pub fn Layout.raw_size(self, count: Size) -> Size {
  require count <= 1 << 32

  claim never panics

  prove 0 <= count.ceil_div(lanes) * @shift() <= 1 << 32
  (count.ceil_div(lanes) * @shift()).ceil_div(16) * 2 * lanes
}

// Packs the first `count` codes, which have to be followed by `first_steps` to the end of their
// row. Returns the number of escapes.
pub simd fn Layout.pack(
  self,
  codes: Chunk,
  count: Count,
  edit symbols: [u8],
  edit raw: [u8],
  edit escapes: [u32],
) -> Count {
  require symbols.size == @symbol_count(count), raw.size == @raw_size(count)
  require escapes.size >= count + lanes

  if self is :singles {
    escapes[..count].copy_from(codes[..count])
    return count
  }

  (shift, escape) = (@shift(), @escape())
  var digits = [u8(0); chunk_size], found = 0
  for at in 0..count by lanes {
    var row = [u32(0); lanes], high = [u32(0); lanes]
    for k in 0..lanes { row[k] = codes[at + k] }
    for k in 0..lanes { high[k] = min((row[k] -% first_steps) >> shift, escape) }
    for k in 0..lanes { digits[at + k] = u8.wrap(high[k]) }
    mask = masks.bitmask_x16(k => high[k] == escape)
    found = filters.append_selected_u32(row, mask, edit escapes, found)
  }

  for at in 0..found by lanes {
    edit row = escapes[at..at + lanes]
    for k in 0..lanes {
      excess = ((row[k] -% first_steps) >> shift) -% escape
      row[k] = if row[k] < first_steps { row[k] } else { excess +% first_steps }
    }
  }

  if self is :quads {
    for i in 0..min(symbols.size, chunk_size / 4) {
      four = digits.load_le32(4 * i)
      two = four | (four >> 6)
      symbols[i] = u8.wrap(two | (two >> 12))
    }
  } else {
    for i in 0..min(symbols.size, chunk_size / 2) {
      two = digits.load_le16(2 * i)
      symbols[i] = u8.wrap(two | (two >> 4))
    }
  }

  if shift > 0 { put_raw_bits(codes, count, shift, edit raw) }
  found
}

inline fn put_raw_bits(codes: Chunk, count: Count, shift: Shift, edit raw: [u8]) {
  low_mask = (u32(1) << shift) - 1
  var waiting = [u32(0); lanes], width = 0, written: Size = 0
  for at in 0..count by lanes {
    for k in 0..lanes {
      waiting[k] |= ((codes[at + k] -% first_steps) & low_mask) <<% (width & 15)
    }

    width += shift
    if width >= 16 {
      store_halves(waiting, edit raw[written..written + 2 * lanes])
      for k in 0..lanes { waiting[k] >>= 16 }
      (width, written) = (width - 16, written + 2 * lanes)
    }
  }

  if width > 0 {
    store_halves(waiting, edit raw[written..written + 2 * lanes])
  }
}

inline fn store_halves(row: [u32; lanes], edit bytes: [u8]) {
  for k in 0..lanes { bytes.store_le16(2 * k, u16.wrap(row[k])) }
}

// Undoes `pack`, and returns the number of escapes that it used. `escapes` has a row of padding at
// its end, and the result is none if there aren't enough before that.
pub simd fn Layout.unpack(
  self,
  symbols: [u8],
  raw: [u8],
  escapes: [u32],
  count: Count,
  edit codes: [u32],
) -> Size? {
  require symbols.size == @symbol_count(count), raw.size == @raw_size(count)
  require codes.size == chunk_size

  claim never panics
  claim if result is some(used) { used <= escapes.size }

  simd512.enable()
  if self is :singles {
    codes[..count].copy_from(try escapes.slice(0, count))
    return if count + lanes <= escapes.size { count } else { none }
  }

  var digits = [u8(0); chunk_size]
  if self is :quads {
    for i in 0..min(symbols.size, chunk_size / 4) {
      two = u32(symbols[i]) | (u32(symbols[i]) << 12)
      digits.store_le32(4 * i, (two | (two << 6)) & 0x0303_0303)
    }
  } else {
    for i in 0..min(symbols.size, chunk_size / 2) {
      digits.store_le16(2 * i, (u16(symbols[i]) | (u16(symbols[i]) << 4)) & 0x0f0f)
    }
  }

  if @shift() == 0 {
    for i in 0..count.round_up(lanes) { codes[i] = u32(digits[i]) + first_steps }
  } else {
    join_raw_bits(digits, @shift(), raw, count, edit codes)
  }

  // Escapes are few, so they're found first and then mended one by one.
  var places = [u16(0); chunk_size + 2 * lanes]
  found = find_all(u8(@escape()), digits, count, edit places)
  if found + lanes > escapes.size { return none }
  shift = @shift()
  for n, escape in escapes[..found] {
    at = Int(places[n])
    large = codes[at] +% ((escape -% first_steps) <<% shift)
    codes[at] = if escape < first_steps { escape } else { large }
  }

  found
}

inline fn join_raw_bits(
  digits: [u8; chunk_size],
  shift: Shift,
  raw: [u8],
  count: Count,
  edit codes: [u32],
) {
  proved require codes.size == chunk_size
  proved require 16 * (raw.size / (2 * lanes)) >= count.ceil_div(lanes) * shift

  claim never panics

  low_mask = (u32(1) << shift) - 1
  var waiting = [u32(0); lanes], width = 0, read: Size = 0
  for at in 0..count by lanes {
    invariant codes.size == chunk_size and at % lanes == 0
    invariant read % (2 * lanes) == 0 and read / 2 == at / lanes * shift + width

    if width < shift {
      bytes = raw[read..read + 2 * lanes]
      for k in 0..lanes { waiting[k] |= u32(bytes.load_le16(2 * k)) <<% (width & 15) }
      (width, read) = (width + 16, read + 2 * lanes)
    }

    edit row = codes[at..at + lanes]
    for k in 0..lanes {
      row[k] = ((u32(digits[at + k]) <<% shift) | (waiting[k] & low_mask)) +% first_steps
    }

    for k in 0..lanes { waiting[k] >>= shift }
    width -= shift
  }
}

// Lists where a digit is among the first `count`, and returns how many times it is.
inline fn find_all(digit: u8, digits: [u8; chunk_size], count: Count, edit places: [u16]) -> Size {
  proved require places.size >= chunk_size + 32

  claim result <= places.size
  claim every n in 0..result { places[n] < chunk_size }

  var row = [u16(0); 32], found = 0
  for k in 0..32 {
    invariant every i in 0..k { row[i] == i }

    row[k] = u16(k)
  }

  for at in 0..count by 32 {
    invariant every k in 0..32 { row[k] == at + k }

    mask = masks.bitmask_x32(k => digits[at + k] == digit)
    prove every place in row { place < chunk_size }
    found = filters.append_selected_u16(row, mask, edit places, found)
    for k in 0..32 { row[k] +%= 32 }
  }

  // The last symbol may have more digits than there are codes.
  while found > 0 and places[found - 1] >= count { found -= 1 }
  found
}
