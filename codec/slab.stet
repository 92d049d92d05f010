// Stores the cells of a slab, which is some consecutive planes of one level. Slabs share nothing,
// so each can be written or read by its own thread. A slab is:
//
//   3 streams  the codes (stream.stet) of the cells that were predicted along x, y and z, each
//              after a varint with its size. Misses are often much larger along one axis
//   varint     how many of its rows are in holes
//   symbols    for each of those, 0 if it's just as predicted and has no codes, or else 1. They're
//              stored (symbols.stet) 2^20 at a time
//   varint     only with a relative limit, how many bytes of flipped signs (signs.stet) it has
//   symbols    those bytes, 2^20 at a time
//   the rest   the bit patterns of the cells whose code is `whole`

import cursor
import leb128
import masks
import cpu/simd512
import ./cell { Cell }
import ./coder { Decoder, Encoder }
import ./codes { Steps }
import ./huffman { max_symbols }
import ./packing { max_run }
import ./quantize { Quantizer }
import ./refine { Axis, Predictions }
import ./signs
import ./stream { Damaged }
import ./symbols
import ./vectors { lanes }

pub type Writer {
  streams: [stream.Writer; 3],
  holes: List<u8> = [],
  is_relative: Bool,
  flips: List<u8> = [],
  coder: Encoder = Encoder.new(),
}

pub fn Writer.new(is_relative: Bool = false) -> Writer {
  Writer { streams: [stream.Writer.new(), stream.Writer.new(), stream.Writer.new()], is_relative }
}

// Stores a run, and writes what the decoder will make of it to `rebuilt`. Meanwhile, some of
// `upcoming` may be loaded into the cache.
pub inline fn Writer.put_run<C: Cell>(
  edit self,
  axis: Axis,
  wanted: [C],
  predictions: Predictions<C>,
  quantizer: Quantizer<C>,
  edit rebuilt: [C],
  upcoming: [C] = [],
) {
  require predictions.cells.size == wanted.size, rebuilt.size == wanted.size

  // Every cell keeps to the rules, whether it's skipped, passes either check, or is stored whole.
  claim every k in 0..wanted.size { quantizer.allows(wanted[k], rebuilt[k]) }

  if @is_relative {
    @put_signed(axis, wanted, predictions, quantizer, edit rebuilt)
  } else {
    @put_cells(axis, wanted, predictions, quantizer, edit rebuilt, upcoming)
  }
}

fn Writer.put_signed<C: Cell>(
  edit self,
  axis: Axis,
  wanted: [C],
  predictions: Predictions<C>,
  quantizer: Quantizer<C>,
  edit rebuilt: [C],
) {
  require predictions.cells.size == wanted.size, rebuilt.size == wanted.size

  claim every k in 0..wanted.size { quantizer.allows(wanted[k], rebuilt[k]) }

  start = @flips.size
  @flips.grow_by(wanted.size.ceil_div(8), 0)
  signs.find_flips(wanted, predictions.cells, quantizer, edit @flips[start..])
  var room = [cell.zero<C>(); max_run]
  edit signed = room[..wanted.size]
  signs.flip(@flips[start..], predictions.cells, edit signed)
  @put_cells(
    axis,
    wanted,
    Predictions { ..predictions, cells: signed },
    quantizer,
    edit rebuilt,
    [],
  )
}

fn Writer.put_cells<C: Cell>(
  edit self,
  axis: Axis,
  wanted: [C],
  predictions: Predictions<C>,
  quantizer: Quantizer<C>,
  edit rebuilt: [C],
  upcoming: [C],
) {
  require predictions.cells.size == wanted.size, rebuilt.size == wanted.size

  claim every k in 0..wanted.size { quantizer.allows(wanted[k], rebuilt[k]) }

  predicted = predictions.cells
  skipped = if predictions.holes == 0 { 0 } else { flag_holes(wanted, predictions, edit @holes) }
  var from: Size = 0
  while from < wanted.size {
    decreases wanted.size - from

    Stretch { to, is_skipped } = Stretch.at(from, skipped, wanted.size)
    (given, guesses) = (wanted[from..to], predicted[from..to])
    if is_skipped {
      // A row is only skipped if its predictions are the caller's cells, bit for bit.
      prove every k in from..to { is_row_same(wanted, predicted, k / lanes) }
      rebuilt[from..to].copy_from(guesses)
    } else {
      @streams[Int(axis)].put(to - from, (edit codes) => {
        @coder.encode(given, guesses, quantizer, edit codes, edit rebuilt[from..to], upcoming)
      })
    }

    from = to
  }
}

// Adds a flag for each row that's in a hole. Returns those that are just as predicted.
simd fn flag_holes<C: Cell>(wanted: [C], predictions: Predictions<C>, edit flags: List<u8>) -> u64 {
  claim every row in 0..64 {
    if has_bit(result, row) { is_row_same(wanted, predictions.cells, row) }
  }

  simd512.enable()
  var holes = predictions.holes, skipped = u64(0)
  while holes != 0 {
    row = masks.first_set_bit(holes)
    (given, guesses) = (wanted.chunk(row, lanes), predictions.cells.chunk(row, lanes))
    differs = masks.bitmask_x16(k => not given[k].is_same(guesses[k])) != 0
    flags.push(u8(differs))
    prove differs or every k in 0..lanes { identical(given[k], guesses[k]) }

    skipped |= u64(not differs) << row
    holes = masks.clear_first_set_bit(holes)
  }

  skipped
}

spec fn is_row_same<C: Cell>(wanted: [C], predicted: [C], row: Int) -> Bool {
  0 <= row
    and (row + 1) * lanes <= min(wanted.size, predicted.size)
    and every k in row * lanes..(row + 1) * lanes { identical(wanted[k], predicted[k]) }
}

// Some consecutive rows of a run, which are all skipped or all coded. They end at the cell `to`.
data Stretch { to: Size, is_skipped: Bool }

// The stretch that starts at a cell, in a run of `size`.
inline fn Stretch.at(from: Size, skipped: u64, size: Size) -> Stretch {
  require from < size <= max_run

  claim from < result.to <= size
  claim if result.is_skipped {
    every k in from..result.to { has_bit(skipped, k / lanes) }
  }

  row = from / lanes
  is_skipped = (skipped >> row) & 1 == 1
  end = row + ((if is_skipped { ~skipped } else { skipped }) >> row).trailing_zeros()

  Stretch { to: min(end * lanes, size), is_skipped }
}

pub fn Writer.finish(edit self) -> List<u8> {
  var flags = List<u8>()
  put_flags(@holes, edit flags)
  if @is_relative { put_flags(@flips, edit flags) }
  streams = [@streams[0].finish(), @streams[1].finish(), @streams[2].finish()]

  // All of a grid's slabs are held at once, so none should have much room to spare.
  var output = List<u8>()
  output.reserve_exact(streams.sum(stored => stored.size + 10) + flags.size + @coder.patterns.size)
  for stored in streams { cursor.put_length_prefixed(edit output, stored) }
  output.extend(flags)
  output.extend(@coder.patterns)
  output
}

fn put_flags(flags: [u8], edit output: List<u8>) {
  leb128.put(edit output, u64(flags.size))
  for part in flags.chunks(max_symbols) { symbols.put(part, edit output) }
}

pub type Reader {
  streams: [stream.Reader; 3],
  holes: List<u8>,
  holes_at: Size = 0,
  is_relative: Bool,
  flips: List<u8>,
  flips_at: Size = 0,
  coder: Decoder,
}

pub fn Reader.new(stored: [u8], cell_count: Size, is_relative: Bool = false) -> Reader
    fails Damaged {
  claim never panics except ["deep recursion"]

  // It starts as `next_run` requires, even for the narrowest cells.
  claim if succeeds { result.coder.suits<u32>() }

  var input = cursor.new(stored)
  (x, y, z) = (input.length_prefixed(), input.length_prefixed(), input.length_prefixed()) catch _ {
    fail Damaged {}
  }

  holes = read_flags(edit input, cell_count)
  flips = if is_relative { read_flags(edit input, cell_count) } else { List<u8>() }
  Reader {
    streams: [stream.Reader.new(x), stream.Reader.new(y), stream.Reader.new(z)],
    holes,
    is_relative,
    flips,
    coder: Decoder.new(input.rest),
  }
}

// A slab that says it has more flags than `cell_count` is refused before they take any memory.
fn read_flags(edit input: cursor.Cursor, cell_count: Size) -> List<u8> fails Damaged {
  count = input.varint_size() catch _ { fail Damaged {} }
  if count > cell_count { fail Damaged {} }
  var flags = List.filled(count, u8(0))
  for part in 0..count.ceil_div(max_symbols) {
    if not symbols.read(edit input, edit flags.chunk_up_to(part, max_symbols)) { fail Damaged {} }
  }

  flags
}

pub inline fn Reader.next_run<C: Cell>(
  edit self,
  axis: Axis,
  predictions: Predictions<C>,
  steps: Steps<C.Number>,
  edit rebuilt: [C],
) fails Damaged {
  require predictions.cells.size == rebuilt.size, rebuilt.size <= max_run, @coder.suits<C>()

  claim never panics except ["deep recursion"]
  claim @coder.suits<C>()

  if @is_relative {
    @next_signed(axis, predictions, steps, edit rebuilt)
  } else {
    @next_cells(axis, predictions, steps, edit rebuilt)
  }
}

fn Reader.next_signed<C: Cell>(
  edit self,
  axis: Axis,
  predictions: Predictions<C>,
  steps: Steps<C.Number>,
  edit rebuilt: [C],
) fails Damaged {
  flips = @flips.slice(@flips_at, @flips_at + rebuilt.size.ceil_div(8)) else fail Damaged {}
  @flips_at += flips.size
  var room = [cell.zero<C>(); max_run]
  edit signed = room[..rebuilt.size]
  signs.flip(flips, predictions.cells, edit signed)
  @next_cells(axis, Predictions { ..predictions, cells: signed }, steps, edit rebuilt)
}

fn Reader.next_cells<C: Cell>(
  edit self,
  axis: Axis,
  predictions: Predictions<C>,
  steps: Steps<C.Number>,
  edit rebuilt: [C],
) fails Damaged {
  require predictions.cells.size == rebuilt.size, rebuilt.size <= max_run, @coder.suits<C>()

  claim never panics except ["deep recursion"]
  claim @coder.suits<C>()

  var holes = predictions.holes, skipped = u64(0)
  while holes != 0 {
    differs = @holes.get(@holes_at) else fail Damaged {}
    @holes_at += 1
    skipped |= u64(differs == 0) << masks.first_set_bit(holes)
    holes = masks.clear_first_set_bit(holes)
  }

  var from: Size = 0
  while from < rebuilt.size {
    decreases rebuilt.size - from

    Stretch { to, is_skipped } = Stretch.at(from, skipped, rebuilt.size)
    predicted = predictions.cells[from..to]
    if is_skipped {
      rebuilt[from..to].copy_from(predicted)
    } else {
      edit codes = @streams[Int(axis)].next(to - from)
      @coder.decode(predicted, codes, steps, edit rebuilt[from..to], predictions.destination)
    }

    from = to
  }
}

// Whether all of the slab has been read, and no more than that.
pub fn Reader.is_at_end(self) -> Bool {
  @streams.all(each_stream => each_stream.is_at_end())
    and @holes_at == @holes.size
    and @flips_at == @flips.size
    and @coder.is_at_end()
}
