// Turns a stretch of predicted cells into codes and back. The cells that no code can stand for are
// kept apart, as their bit patterns.

import cursor
import masks
import ./cell { Cell }
import ./packing { lanes }
import ./quantize { Quantizer, first_steps, repeat, whole }
import ./stream { Damaged }

pub type Encoder {
  pub readonly patterns: List<u8> = [],
  last: u64? = none,
  had_whole: Bool = false,  // Whether the last stretch did, and so the next probably will.
}

pub fn Encoder.new() -> Encoder { Encoder {} }

// Gives each cell its code, and the value that the decoder will have for it. Meanwhile, some of
// `upcoming` may be loaded into the cache.
pub inline fn Encoder.encode<C: Cell>(
  edit self,
  wanted: [C],
  predicted: [C],
  quantizer: Quantizer<C>,
  edit codes: [u32],
  edit rebuilt: [C],
  upcoming: [C],
) {
  require predicted.size == wanted.size, codes.size == wanted.size, rebuilt.size == wanted.size

  claim every k in 0..wanted.size { quantizer.allows(wanted[k], rebuilt[k]) }

  if @had_whole
      or not quantizer.attempt_run(wanted, predicted, edit codes, edit rebuilt, upcoming) {
    @had_whole = quantizer.quantize_run(wanted, predicted, edit codes, edit rebuilt)
    if @had_whole { @add_whole(wanted, edit codes) }
  }
}

// Stores the cells whose code is `whole`, or makes that `repeat`.
simd fn Encoder.add_whole<C: Cell>(edit self, cells: [C], edit codes: [u32]) {
  for at in 0..codes.size by lanes {
    var found = lanes_under(repeat, codes, at)
    while found != 0 {
      k = at + masks.first_set_bit(found)
      pattern = cells[k].pattern()
      if @last == pattern {
        codes[k] = repeat
      } else if cell.is_64_bit<C>() {
        @patterns.put_le64(pattern)
      } else {
        @patterns.put_le32(u32(pattern))
      }

      @last = pattern
      found = masks.clear_first_set_bit(found)
    }
  }
}

// Bit k is set if there's a code at `at + k`, and it's under the limit.
inline fn lanes_under(limit: u32, codes: [u32], at: Size) -> u64 {
  if at + lanes <= codes.size { return masks.bitmask_x16(k => codes[at + k] < limit) }
  var found = u64(0)
  for k, code in codes[at..] { found |= u64(code < limit) << k }
  found
}

pub type Decoder { patterns: cursor.Cursor, last: u64? = none }

pub fn Decoder.new(patterns: [u8]) -> Decoder { Decoder { patterns: cursor.new(patterns) } }

// Undoes `encode`. Meanwhile, it starts loading `upcoming`.
pub inline fn Decoder.decode<C: Cell>(
  edit self,
  predicted: [C],
  codes: [u32],
  step: C.Number,
  edit rebuilt: [C],
  upcoming: [C],
) fails Damaged {
  if quantize.rebuild_run(step, predicted, codes, edit rebuilt, upcoming) {
    @fill_in(codes, edit rebuilt) catch _ { fail Damaged {} }
  }
}

// Fills in the cells whose codes are `whole` or `repeat`.
simd fn Decoder.fill_in<C: Cell>(edit self, codes: [u32], edit cells: [C]) {
  for at in 0..codes.size by lanes {
    var found = lanes_under(first_steps, codes, at)
    while found != 0 {
      k = at + masks.first_set_bit(found)
      if codes[k] == whole {
        @last = if cell.is_64_bit<C>() { @patterns.le64() } else { u64(@patterns.le32()) }
      }

      cells[k] = C.from_pattern(@last else fail Damaged {})
      found = masks.clear_first_set_bit(found)
    }
  }
}

pub fn Decoder.is_at_end(self) -> Bool { @patterns.is_at_end() }
