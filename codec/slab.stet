// Stores the cells of a slab, which is some consecutive planes of one level. Slabs share nothing,
// so each can be written or read by its own thread. A slab is:
//
//   3 streams  the codes (stream.stet) of the cells that were predicted along x, y and z, each
//              after a varint with its size. Misses are often much larger along one axis
//   varint     how many of its rows are in holes
//   symbols    for each of those, 0 if it's just as predicted and has no codes, or else 1. They're
//              stored (symbols.stet) 2^20 at a time
//   the rest   the bit patterns of the cells whose code is `whole`

import cursor
import leb128
import masks
import cpu/simd512
import ./cell { Cell }
import ./huffman { max_symbols }
import ./packing { lanes }
import ./quantize { Quantizer, first_steps, repeat, whole }
import ./refine { Axis, Predictions }
import ./stream { Damaged }
import ./symbols

pub type Writer {
  streams: [stream.Writer; 3],
  holes: List<u8> = [],
  whole_cells: WholeCells = WholeCells {},
  had_whole: Bool = false,  // Whether the last stretch did, and so the next probably will.
}

type WholeCells { patterns: List<u8> = [], last: u64? = none }

pub fn Writer.new() -> Writer {
  Writer { streams: [stream.Writer.new(), stream.Writer.new(), stream.Writer.new()] }
}

// Stores a run, and writes what the decoder will make of it to `rebuilt`. Meanwhile, some of
// `upcoming` may be loaded into the cache.
pub fn Writer.put_run<C: Cell>(
  edit self,
  axis: Axis,
  wanted: [C],
  predictions: Predictions<C>,
  quantizer: Quantizer<C>,
  edit rebuilt: [C],
  upcoming: [C] = [],
) {
  predicted = predictions.cells
  skipped = if predictions.holes == 0 { 0 } else { flag_holes(wanted, predictions, edit @holes) }
  each_stretch(predicted, skipped, edit rebuilt, (from, to, edit results) => {
    (given, guesses) = (wanted[from..to], predicted[from..to])
    @streams[Int(axis)].put(to - from, (edit codes) => {
      if @had_whole
          or not quantizer.attempt_run(given, guesses, edit codes, edit results, upcoming) {
        @had_whole = quantizer.quantize_run(given, guesses, edit codes, edit results)
        if @had_whole { @whole_cells.add(given, edit codes) }
      }
    })
  })
}

// Adds a flag for each row that's in a hole. Returns those that are just as predicted.
simd fn flag_holes<C: Cell>(wanted: [C], predictions: Predictions<C>, edit flags: List<u8>) -> u64 {
  simd512.enable()
  var holes = predictions.holes, skipped = u64(0)
  while holes != 0 {
    row = masks.first_set_bit(holes)
    (given, guesses) = (wanted.chunk(row, lanes), predictions.cells.chunk(row, lanes))
    differs = masks.bitmask_x16(k => not given[k].is_same(guesses[k])) != 0
    flags.push(u8(differs))
    skipped |= u64(not differs) << row
    holes = masks.clear_first_set_bit(holes)
  }

  skipped
}

// Copies the predictions of the rows that are skipped, and has `resolve` rebuild each stretch of
// cells between them.
inline fn each_stretch<C: Cell, E>(
  predicted: [C],
  skipped: u64,
  edit rebuilt: [C],
  resolve: fn(Size, Size, edit [C]) fails E,
) fails E {
  var row = 0
  while row * lanes < predicted.size {
    decreases 64 - row

    is_skipped = (skipped >> row) & 1 == 1
    end = row + ((if is_skipped { ~skipped } else { skipped }) >> row).trailing_zeros()
    (from, to) = (row * lanes, min(end * lanes, predicted.size))
    if is_skipped {
      rebuilt[from..to].copy_from(predicted[from..to])
    } else {
      resolve(from, to, edit rebuilt[from..to])
    }

    row = end
  }
}

// Stores the cells whose code is `whole`, or makes that `repeat`.
simd fn WholeCells.add<C: Cell>(edit self, cells: [C], edit codes: [u32]) {
  for at in 0..codes.size by lanes {
    var found = lanes_under(repeat, codes, at)
    while found != 0 {
      k = at + masks.first_set_bit(found)
      pattern = cells[k].pattern()
      if @last == pattern {
        codes[k] = repeat
      } else if cell.is_64_bit<C>() {
        @patterns.put_le64(pattern)
      } else {
        @patterns.put_le32(u32(pattern))
      }

      @last = pattern
      found = masks.clear_first_set_bit(found)
    }
  }
}

// Bit k is set if there's a code at `at + k`, and it's under the limit.
inline fn lanes_under(limit: u32, codes: [u32], at: Size) -> u64 {
  if at + lanes <= codes.size { return masks.bitmask_x16(k => codes[at + k] < limit) }
  var found = u64(0)
  for k, code in codes[at..] { found |= u64(code < limit) << k }
  found
}

pub fn Writer.finish(edit self) -> List<u8> {
  var flags = List<u8>()
  leb128.put(edit flags, u64(@holes.size))
  for part in @holes.chunks(max_symbols) { symbols.put(part, edit flags) }
  streams = [@streams[0].finish(), @streams[1].finish(), @streams[2].finish()]

  // All of a grid's slabs are held at once, so none should have much room to spare.
  var output = List<u8>()
  output.reserve_exact(
    streams.sum(stored => stored.size + 10) + flags.size + @whole_cells.patterns.size
  )
  for stored in streams { cursor.put_length_prefixed(edit output, stored) }
  output.extend(flags)
  output.extend(@whole_cells.patterns)
  output
}

pub type Reader {
  streams: [stream.Reader; 3],
  holes: List<u8>,
  holes_at: Size = 0,
  whole_cells: WholeReader,
}

type WholeReader { patterns: cursor.Cursor, last: u64? = none }

// A slab that says it has more rows than `cell_count` is refused before they take any memory.
pub fn Reader.new(stored: [u8], cell_count: Size) -> Reader fails Damaged {
  var input = cursor.new(stored)
  (x, y, z, hole_count) = (
    input.length_prefixed(),
    input.length_prefixed(),
    input.length_prefixed(),
    input.varint_size(),
  ) catch _ {
    fail Damaged {}
  }

  if hole_count > cell_count { fail Damaged {} }
  var holes = List.filled(hole_count, u8(0))
  for part in 0..hole_count.ceil_div(max_symbols) {
    if not symbols.read(edit input, edit holes.chunk_up_to(part, max_symbols)) { fail Damaged {} }
  }

  Reader {
    streams: [stream.Reader.new(x), stream.Reader.new(y), stream.Reader.new(z)],
    holes,
    whole_cells: WholeReader { patterns: input },
  }
}

pub fn Reader.next_run<C: Cell>(
  edit self,
  axis: Axis,
  predictions: Predictions<C>,
  step: C.Number,
  edit rebuilt: [C],
) fails Damaged {
  var holes = predictions.holes, skipped = u64(0)
  while holes != 0 {
    differs = @holes.get(@holes_at) else fail Damaged {}
    @holes_at += 1
    skipped |= u64(differs == 0) << masks.first_set_bit(holes)
    holes = masks.clear_first_set_bit(holes)
  }

  each_stretch(predictions.cells, skipped, edit rebuilt, (from, to, edit results) => {
    edit codes = @streams[Int(axis)].next(to - from)
    predicted = predictions.cells[from..to]
    if quantize.rebuild_run(step, predicted, codes, edit results, predictions.destination) {
      @whole_cells.fill_in(codes, edit results) catch _ { fail Damaged {} }
    }
  })
}

// Fills in the cells whose codes are `whole` or `repeat`.
simd fn WholeReader.fill_in<C: Cell>(edit self, codes: [u32], edit cells: [C]) {
  for at in 0..codes.size by lanes {
    var found = lanes_under(first_steps, codes, at)
    while found != 0 {
      k = at + masks.first_set_bit(found)
      if codes[k] == whole {
        @last = if cell.is_64_bit<C>() { @patterns.le64() } else { u64(@patterns.le32()) }
      }

      cells[k] = C.from_pattern(@last else fail Damaged {})
      found = masks.clear_first_set_bit(found)
    }
  }
}

// Whether all of the slab has been read, and no more than that.
pub fn Reader.is_at_end(self) -> Bool {
  @streams.all(each_stream => each_stream.is_at_end())
    and @holes_at == @holes.size
    and @whole_cells.patterns.is_at_end()
}
