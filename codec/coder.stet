// Turns a stretch of predicted cells into codes and back. The cells that no code can stand for are
// kept apart, as their bit patterns.

part proofs/coder

import masks
import ./cell { Cell }
import ./codes { Steps, first_steps, is_stepped, rebuild, repeat, whole }
import ./quantize { Quantizer }
import ./stream { Damaged }
import ./vectors { lanes }

pub type Encoder {
  pub readonly patterns: List<u8> = [],
  last: u64? = none,
  had_whole: Bool = false,  // Whether the last stretch did, and so the next probably will.
}

pub fn Encoder.new() -> Encoder { Encoder {} }

// Gives each cell its code, and the value that the decoder will have for it. Meanwhile, some of
// `upcoming` may be loaded into the cache.
pub inline fn Encoder.encode<C: Cell>(
  edit self,
  wanted: [C],
  predicted: [C],
  quantizer: Quantizer<C>,
  edit codes: [u32],
  edit rebuilt: [C],
  upcoming: [C],
) {
  require predicted.size == wanted.size, codes.size == wanted.size, rebuilt.size == wanted.size

  claim every k in 0..wanted.size { quantizer.allows(wanted[k], rebuilt[k]) }
  claim every k in 0..wanted.size {
    if codes[k] < first_steps {
      @pattern_for<C>(old self, codes, k + 1) == rebuilt[k].pattern()
    } else {
      is_stepped(predicted[k], codes[k], rebuilt[k], quantizer.steps())
    }
  }

  claim @patterns.size == old @patterns.size + wholes(codes, codes.size) * width<C>()
  claim @last == @pattern_for<C>(old self, codes, codes.size)

  if @had_whole
      or not quantizer.attempt_run(wanted, predicted, edit codes, edit rebuilt, upcoming) {
    @had_whole = quantizer.quantize_run(wanted, predicted, edit codes, edit rebuilt)
    if @had_whole { @add_whole(wanted, edit codes) }
  }
}

// Stores the cells whose code is `whole`, or makes that `repeat`.
simd fn Encoder.add_whole<C: Cell>(edit self, cells: [C], edit codes: [u32]) {
  require codes.size == cells.size

  claim @has_added(old self, cells, old codes, codes, codes.size)

  for at in 0..codes.size by lanes {
    invariant @has_added(old self, cells, old codes, codes, at)

    var found = lanes_under(repeat, codes, at)
    spec var done = at
    while found != 0 {
      invariant @has_added(old self, cells, old codes, codes, done)
      invariant marks(found, repeat, old codes, at, done)

      k = at + masks.first_set_bit(found)
      proof none_whole(codes, done, k)
      spec earlier = self
      spec earlier_codes = codes
      codes[k] = @add_one(cells[k])
      proof one_more(old self, earlier, self, cells, old codes, earlier_codes, codes, k)
      found = masks.clear_first_set_bit(found)
      spec done = k + 1
    }

    proof none_whole(codes, done, min(at + lanes, codes.size))
  }
}

// Returns the cell's code.
inline fn Encoder.add_one<C: Cell>(edit self, added: C) -> u32 {
  claim @has_added_one(old self, added, result)

  pattern = added.pattern()
  if @last == pattern { return repeat }
  if cell.is_64_bit<C>() { @patterns.put_le64(pattern) } else { @patterns.put_le32(u32(pattern)) }
  @last = pattern
  whole
}

// Bit k is set if there's a code at `at + k`, and it's under the limit.
inline fn lanes_under(limit: u32, codes: [u32], at: Size) -> u64 {
  require at <= codes.size

  claim every k in 0..64 {
    has_bit(result, k) == (k < lanes and at + k < codes.size and codes[at + k] < limit)
  }

  claim marks(result, limit, codes, at, at)

  if at + lanes <= codes.size { return masks.bitmask_x16(k => codes[at + k] < limit) }
  var found = u64(0)
  for k, code in codes[at..] { found |= u64(code < limit) << k }

  found
}

pub type Decoder { patterns: [u8], at: Size = 0, last: u64? = none }

pub fn Decoder.new(patterns: [u8]) -> Decoder { Decoder { patterns } }

// Whether the last pattern that it read is as narrow as C.
pub inline fn Decoder.suits<C: Cell>(self) -> Bool {
  cell.is_64_bit<C>() or (@last else 0) <= u32.max_value()
}

// Undoes `encode`. Meanwhile, it starts loading `upcoming`.
pub inline fn Decoder.decode<C: Cell>(
  edit self,
  predicted: [C],
  codes: [u32],
  steps: Steps<C.Number>,
  edit rebuilt: [C],
  upcoming: [C],
) fails Damaged {
  require codes.size == predicted.size, rebuilt.size == predicted.size, @suits<C>()

  claim never panics
  claim @suits<C>()
  claim if (old self).has_enough<C>(codes) { succeeds }
  claim if succeeds {
    every k in 0..codes.size {
      if codes[k] < first_steps {
        (old self).pattern_for<C>(codes, k + 1) is some(pattern) and is_cell_of(rebuilt[k], pattern)
      } else {
        is_stepped(predicted[k], codes[k], rebuilt[k], steps)
      }
    }
  }

  claim if succeeds {
    @at == old @at + wholes(codes, codes.size) * width<C>()
      and @last == (old self).pattern_for<C>(codes, codes.size)
  }

  if rebuild(steps, predicted, codes, edit rebuilt, upcoming) { @fill_in(codes, edit rebuilt) }
}

// Fills in the cells whose codes are `whole` or `repeat`.
simd fn Decoder.fill_in<C: Cell>(edit self, codes: [u32], edit cells: [C]) fails Damaged {
  require cells.size == codes.size, @suits<C>()

  claim never panics
  claim @suits<C>()
  claim if succeeds { @has_filled(old self, codes, old cells, cells, codes.size) }
  claim if (old self).has_enough<C>(codes) { succeeds }

  for at in 0..codes.size by lanes {
    var found = lanes_under(first_steps, codes, at)
    spec var done = at
    while found != 0 {
      invariant @has_filled(old self, codes, old cells, cells, done) and @suits<C>()
      invariant marks(found, first_steps, codes, at, done)

      k = at + masks.first_set_bit(found)
      proof next_mark(found, first_steps, codes, at, done)
      proof none_whole(codes, done, k)
      proof next_whole(codes, k)
      if codes[k] == whole {
        prove pattern_at<C>(@patterns, @at) == (old self).pattern_for<C>(codes, k + 1)
        pattern = pattern_at<C>(@patterns, @at) else fail Damaged {}
        @last = pattern
        @at += width<C>()
      }

      cells[k] = C.from_pattern(@last else fail Damaged {})
      found = masks.clear_first_set_bit(found)
      spec done = k + 1
    }

    proof none_whole(codes, done, min(at + lanes, codes.size))
  }
}

inline fn width<C: Cell>() -> Int {
  if cell.is_64_bit<C>() { 8 } else { 4 }
}

inline fn pattern_at<C: Cell>(patterns: [u8], at: Int) -> u64? {
  if cell.is_64_bit<C>() { patterns.le64(at) } else { u64(try patterns.le32(at)) }
}

pub fn Decoder.is_at_end(self) -> Bool { @at == @patterns.size }

// Whether it has read just the patterns that the encoder has written.
spec fn Decoder.is_in_step(self, encoder: Encoder) -> Bool {
  @at == encoder.patterns.size and @last == encoder.last
}

// Whether it's in step with an encoder, and has the patterns that that goes on to write.
spec fn Decoder.can_follow(self, start: Encoder, end: Encoder) -> Bool {
  @is_in_step(start) and end.patterns.is_prefix_of(@patterns)
}

// Nothing calls this, which is here for its claim. Given the same predictions and codes, the
// decoder accepts a stretch, gives just the cells that were checked, and is in step for the next.
pub fn stretch_comes_back<C: Cell>(
  edit encoder: Encoder,
  edit decoder: Decoder,
  wanted: [C],
  predicted: [C],
  quantizer: Quantizer<C>,
  edit codes: [u32],
  edit checked: [C],
  edit decoded: [C],
) fails Damaged {
  claim if (old decoder).can_follow(old encoder, encoder) {
    succeeds and decoder.is_in_step(encoder)
  }

  claim if (old decoder).can_follow(old encoder, encoder) {
    every k in 0..wanted.size {
      identical(decoded[k], checked[k]) and quantizer.allows(wanted[k], decoded[k])
    }
  }

  encoder.encode(wanted, predicted, quantizer, edit codes, edit checked, [])
  proof if decoder.can_follow(old encoder, encoder) {
    same_patterns<C>(old encoder, encoder, decoder, codes)
  }

  decoder.decode(predicted, codes, quantizer.steps(), edit decoded, [])
}
