// Stores the cells of a slab, which is some consecutive planes of one level. Slabs share nothing,
// so each can be written or read by its own thread. A slab is:
//
//   3 streams  the codes (stream.stet) of the cells that were predicted along x, y and z, each
//              after a varint with its size. Misses are often much larger along one axis
//   varint     how many of its rows are in holes
//   symbols    for each of those, 0 if it's just as predicted and has no codes, or else 1. They're
//              stored (symbols.stet) 2^20 at a time
//   the rest   the bit patterns of the cells whose code is `whole`

import cursor
import hint
import leb128
import masks
import ./cell { Cell }
import ./huffman { max_symbols }
import ./packing { lanes }
import ./quantize { Quantizer, first_steps, repeat, whole }
import ./refine { Place }
import ./rows { Prediction, Row, first_lanes }
import ./stream { Codes, Damaged }
import ./symbols

pub type Writer {
  streams: [stream.Writer; 3],
  holes: List<u8> = [],
  whole_cells: List<u8> = [],
  last_whole: u64? = none,
}

pub fn Writer.new() -> Writer {
  Writer { streams: [stream.Writer.new(), stream.Writer.new(), stream.Writer.new()] }
}

// Stores a row, and returns what the decoder will make of it.
pub inline fn Writer.put_row<C: Cell>(
  edit self,
  place: Place,
  wanted: Row<C>,
  prediction: Prediction<C>,
  quantizer: Quantizer<C>,
) -> Row<C> {
  in_use = first_lanes(place.count)
  if prediction.is_in_hole {
    differs = masks.bitmask_x16(k => not wanted[k].is_same(prediction.cells[k])) & in_use != 0
    @holes.push(u8(differs))
    if not differs { return prediction.cells }
  }

  attempt = quantizer.attempt_row(wanted, prediction.cells)
  if attempt.failed & in_use != 0 {
    hint.cold_path()
    return @put_slowly(place, copy wanted, copy prediction.cells, quantizer)
  }

  @streams[Int(place.axis)].put(attempt.codes, place.count)
  attempt.rebuilt
}

simd fn Writer.put_slowly<C: Cell>(
  edit self,
  place: Place,
  wanted: Row<C>,
  predicted: Row<C>,
  quantizer: Quantizer<C>,
) -> Row<C> {
  hint.no_inline()
  var codes = [u32(0); lanes], rebuilt = copy predicted
  _ = quantizer.quantize_run(wanted, predicted, edit codes, edit rebuilt)
  var found = masks.bitmask_x16(k => codes[k] == whole) & first_lanes(place.count)
  while found != 0 {
    k = masks.first_set_bit(found)
    pattern = wanted[k].pattern()
    if @last_whole == pattern {
      codes[k] = repeat
    } else {
      if cell.is_64_bit<C>() {
        @whole_cells.put_le64(pattern)
      } else {
        @whole_cells.put_le32(u32(pattern))
      }

      @last_whole = pattern
    }

    found &= found - 1
  }

  @streams[Int(place.axis)].put(codes, place.count)
  rebuilt
}

pub fn Writer.finish(edit self) -> List<u8> {
  var output = List<u8>()
  for edit each_stream in @streams { each_stream.finish(edit output) }
  leb128.put(edit output, u64(@holes.size))
  for part in @holes.chunks(max_symbols) { symbols.put(part, edit output) }
  output.extend(@whole_cells)
  output
}

pub type Reader {
  streams: [stream.Reader; 3],
  holes: List<u8>,
  holes_at: Size = 0,
  whole_cells: cursor.Cursor,
  last_whole: u64? = none,
}

// A slab that says it has more rows than `cell_count` is refused before they take any memory.
pub fn Reader.new(stored: [u8], cell_count: Size) -> Reader fails Damaged {
  var input = cursor.new(stored)
  (x, y, z, hole_count) = (
    input.length_prefixed(),
    input.length_prefixed(),
    input.length_prefixed(),
    input.varint_size(),
  ) catch _ {
    fail Damaged {}
  }

  if hole_count > cell_count { fail Damaged {} }
  var holes = List.filled(hole_count, u8(0))
  for part in 0..hole_count.ceil_div(max_symbols) {
    if not symbols.read(edit input, edit holes.chunk_up_to(part, max_symbols)) { fail Damaged {} }
  }

  Reader {
    streams: [stream.Reader.new(x), stream.Reader.new(y), stream.Reader.new(z)],
    holes,
    whole_cells: input,
  }
}

pub inline fn Reader.next_row<C: Cell>(
  edit self,
  place: Place,
  prediction: Prediction<C>,
  step: C.Number,
) -> Row<C> fails Damaged {
  if prediction.is_in_hole {
    differs = @holes.get(@holes_at) else fail Damaged {}
    @holes_at += 1
    if differs == 0 { return prediction.cells }
  }

  codes = @streams[Int(place.axis)].next(place.count)
  rebuilt = quantize.rebuild_row(step, prediction.cells, codes)
  found = masks.bitmask_x16(k => codes[k] < first_steps) & first_lanes(place.count)
  if found == 0 { return rebuilt }
  hint.cold_path()
  @with_whole_cells(found, copy codes, copy rebuilt)
}

// Fills in the lanes that are set in the mask, whose codes are `whole` or `repeat`.
simd fn Reader.with_whole_cells<C: Cell>(edit self, mask: u16, codes: Codes, row: Row<C>) -> Row<C>
    fails Damaged {
  hint.no_inline()
  var found = mask, cells = copy row
  while found != 0 {
    k = masks.first_set_bit(found)
    if codes[k] == whole {
      @last_whole = (if cell.is_64_bit<C>() {
        @whole_cells.le64()
      } else {
        u64(@whole_cells.le32())
      }) catch _ {
        fail Damaged {}
      }
    }

    cells[k] = C.from_pattern(@last_whole else fail Damaged {})
    found &= found - 1
  }

  cells
}

// Whether all of the slab has been read, and no more than that.
pub fn Reader.is_at_end(self) -> Bool {
  @streams.all(each_stream => each_stream.is_at_end())
    and @holes_at == @holes.size
    and @whole_cells.is_at_end()
}
