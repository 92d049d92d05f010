// Stores the codes of a slab, which is some consecutive planes of one level. Slabs share nothing,
// so each can be written or read by its own thread.
//
// A slab is four streams, each after a varint with its size:
//
//   three token streams (ans.stet), for the cells that were predicted along x, y and z. Misses
//     are often much larger along one axis than another, so each has its own frequencies
//   the raw bits, lowest first, and padded with zeros to a whole byte. For each run, they have the
//     low bits of its large codes, and then the bit patterns of the cells that it stores whole
//
// A code under 64 is its own token. For a larger one, the token says how wide it is and gives its
// top three bits. The bits below those are close to random, and are stored raw.

import cursor
import cursor/low_bits
import ./ans
import ./cell { Cell }
import ./quantize { repeat, whole }

pub type Axis = x | y | z

const first_large = 64
const token_count = 168

pub type Writer {
  streams: [ans.Writer; 3],
  raw: low_bits.Writer,
  last_whole: u64? = none,
  tokens: List<u8> = [],  // Scratch space for one run.
}

pub fn Writer.new() -> Writer {
  Writer {
    streams: [ans.Writer.new(), ans.Writer.new(), ans.Writer.new()],
    raw: low_bits.Writer.new(),
  }
}

// Stores a run's codes. If any is `whole`, pass the run's cells too, and otherwise none of them.
pub fn Writer.put_run<C: Cell>(edit self, axis: Axis, codes: [u32], cells: [C]) {
  @tokens.grow_to(codes.size, 0)
  edit tokens = @tokens[..codes.size]
  split_codes(codes, edit tokens, edit @raw)
  for k, each_cell in cells {
    if codes[k] != whole { continue }
    pattern = each_cell.pattern()
    if @last_whole == pattern {
      tokens[k] = u8(repeat)
    } else {
      @raw.put(u32.wrap(pattern), 32)
      if cell.is_64_bit<C>() { @raw.put(u32(pattern >> 32), 32) }
      @last_whole = pattern
    }
  }

  @streams[Int(axis)].put(tokens)
}

pub fn Writer.finish(take self) -> List<u8> {
  Writer { streams, raw, .. } = take self
  var output = List<u8>()
  for stream in take streams { cursor.put_length_prefixed(edit output, stream.finish()) }
  cursor.put_length_prefixed(edit output, raw.finish())
  output
}

simd fn split_codes(codes: [u32], edit tokens: [u8], edit raw: low_bits.Writer) {
  require tokens.size == codes.size

  var all_bits = u32(0)
  for k in 0..codes.size {
    tokens[k] = u8.wrap(codes[k])
    all_bits |= codes[k]
  }

  if all_bits < first_large { return }
  for k, code in codes {
    (token, width) = split(code)
    tokens[k] = token
    raw.put(code, width)
  }
}

// Returns a code's token, and how many of its low bits are stored raw.
inline fn split(code: u32) -> (u8, Int) {
  is_large = Int(code >= first_large)
  width = is_large * (code.bit_width() - 3)
  (u8((code >> width) + 4 * width + 44 * is_large), width)
}

// The smallest code that has a token, and how many raw bits are added to that.
data Bucket { lowest: u32, width: RawWidth }
type RawWidth = u8 where it <= 29

const buckets = List.filled_by(token_count, token => {
  if token < first_large { return Bucket { lowest: u32(token), width: 0 } }
  width = token / 4 - 12
  Bucket { lowest: u32((4 + token % 4) << width), width: u8(width) }
})

// A reader's methods return false if the slab is damaged.
pub type Reader {
  streams: [ans.Reader; 3],
  raw: [u8],
  raw_position: Size = 0,
  last_whole: u64? = none,
}

pub fn Reader.new(stored: [u8]) -> Reader? {
  var input = cursor.new(stored)
  reader = Reader {
    streams: [
      ans.Reader.new(input.length_prefixed()),
      ans.Reader.new(input.length_prefixed()),
      ans.Reader.new(input.length_prefixed()),
    ],
    raw: input.length_prefixed(),
  } catch _ {
    return none
  }

  if input.is_at_end() { reader } else { none }
}

pub fn Reader.read_codes(edit self, axis: Axis, edit codes: [u32]) -> Bool {
  edit tokens = @streams[Int(axis)].next_run(codes.size) else return false
  @raw_position = join_codes(tokens, @raw, @raw_position, edit codes) else return false
  true
}

// Fills in those cells of the last run whose codes are `whole` or `repeat`.
pub fn Reader.read_whole_cells<C: Cell>(edit self, codes: [u32], edit cells: [C]) -> Bool {
  require cells.size == codes.size

  for k, code in codes {
    if code > repeat { continue }
    if code == whole {
      low = @read_word()
      @last_whole = if cell.is_64_bit<C>() { low | (@read_word() << 32) } else { low }
    }

    cells[k] = C.from_pattern(@last_whole else return false)
  }

  true
}

// Past the end of the raw bits this reads zeros, and `is_at_end` then reports the damage.
inline fn Reader.read_word(edit self) -> u64 {
  @raw_position += 32
  low_bits.peek_at(@raw, @raw_position - 32) & 0xffff_ffff
}

// Whether all of the slab has been read, and no more than that.
pub fn Reader.is_at_end(self) -> Bool {
  @streams.all(stream => stream.is_at_end()) and @raw_position.ceil_div(8) == @raw.size
}

// Returns the position after the raw bits that it used, or none if a token stands for no code.
simd fn join_codes(tokens: [u8], raw: [u8], start: Size, edit codes: [u32]) -> Size? {
  require codes.size == tokens.size

  var all_bits = u32(0)
  for k in 0..tokens.size {
    codes[k] = tokens[k]
    all_bits |= codes[k]
  }

  if all_bits < first_large { return start }
  var position = start
  for k, token in tokens {
    bucket = try buckets.get(token)
    low = low_bits.peek_at(raw, position) & ((u64(1) << bucket.width) - 1)
    codes[k] = bucket.lowest | u32(low)
    position += bucket.width
  }

  position
}

// The raw bits are exactly what a code has beyond its token's bucket.
pub proof fn tokens_lose_nothing(code: u32) {
  claim split(code).0 < token_count
  claim buckets[split(code).0].width == split(code).1
  claim buckets[split(code).0].lowest == code >> split(code).1 << split(code).1
}
