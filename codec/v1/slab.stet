// A slab in version 1 of the format, which has the codes of some consecutive planes of one level.
// The package only reads these, and only tests use the Writer. Today's slabs are in ../slab.stet.
//
// A slab is four streams, each after a varint with its size:
//
//   three token streams (ans.stet), for the cells that were predicted along x, y and z. Misses
//     are often much larger along one axis than another, so each has its own frequencies
//   the raw bits, lowest first, and padded with zeros to a whole byte. For each run, they have the
//     low bits of its large codes, and then the bit patterns of the cells that it stores whole

import cursor
import cursor/low_bits
import ./ans
import ../cell { Cell }
import ../codes { repeat, whole }
import ../tokens { join_codes, split_codes }

pub type Axis = x | y | z

pub type Writer {
  streams: [ans.Writer; 3],
  raw: low_bits.Writer,
  last_whole: u64? = none,
  scratch: List<u8> = [],  // The tokens of one run.
}

pub fn Writer.new() -> Writer {
  Writer {
    streams: [ans.Writer.new(), ans.Writer.new(), ans.Writer.new()],
    raw: low_bits.Writer.new(),
  }
}

// Stores a run's codes. If any is `whole`, pass the run's cells too, and otherwise none of them.
pub fn Writer.put_run<C: Cell>(edit self, axis: Axis, codes: [u32], cells: [C]) {
  @scratch.grow_to(codes.size, 0)
  edit run = @scratch[..codes.size]
  split_codes(codes, edit run, edit @raw)
  for k, each_cell in cells {
    if codes[k] != whole { continue }
    pattern = each_cell.pattern()
    if @last_whole == pattern {
      run[k] = u8(repeat)
    } else {
      @raw.put(u32.wrap(pattern), 32)
      if cell.is_64_bit<C>() { @raw.put(u32(pattern >> 32), 32) }
      @last_whole = pattern
    }
  }

  @streams[Int(axis)].put(run)
}

pub fn Writer.finish(take self) -> List<u8> {
  Writer { streams, raw, .. } = take self
  var output = List<u8>()
  for stream in take streams { cursor.put_length_prefixed(edit output, stream.finish()) }
  cursor.put_length_prefixed(edit output, raw.finish())
  output
}

// A reader's methods return false if the slab is damaged.
pub type Reader {
  streams: [ans.Reader; 3],
  raw: [u8],
  raw_position: Size = 0,
  last_whole: u64? = none,
}

pub fn Reader.new(stored: [u8]) -> Reader? {
  var input = cursor.new(stored)
  reader = Reader {
    streams: [
      ans.Reader.new(input.length_prefixed()),
      ans.Reader.new(input.length_prefixed()),
      ans.Reader.new(input.length_prefixed()),
    ],
    raw: input.length_prefixed(),
  } catch _ {
    return none
  }

  if input.is_at_end() { reader } else { none }
}

pub fn Reader.read_codes(edit self, axis: Axis, edit codes: [u32]) -> Bool {
  edit run = @streams[Int(axis)].next_run(codes.size) else return false
  @raw_position = join_codes(run, @raw, @raw_position, edit codes) else return false
  true
}

// Fills in those cells of the last run whose codes are `whole` or `repeat`.
pub fn Reader.read_whole_cells<C: Cell>(edit self, codes: [u32], edit cells: [C]) -> Bool {
  require cells.size == codes.size

  for k, code in codes {
    if code > repeat { continue }
    if code == whole {
      low = @read_word()
      @last_whole = if cell.is_64_bit<C>() { low | (@read_word() << 32) } else { low }
    }

    cells[k] = C.from_pattern(@last_whole else return false)
  }

  true
}

// Past the end of the raw bits this reads zeros, and `is_at_end` then reports the damage.
inline fn Reader.read_word(edit self) -> u64 {
  @raw_position += 32
  low_bits.peek_at(@raw, @raw_position - 32) & 0xffff_ffff
}

// Whether all of the slab has been read, and no more than that.
pub fn Reader.is_at_end(self) -> Bool {
  @streams.all(stream => stream.is_at_end()) and @raw_position.ceil_div(8) == @raw.size
}
