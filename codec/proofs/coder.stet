// Why the cells that are stored whole come back.

part of coder

// How many of the codes before `end` are `whole`.
spec fn wholes(codes: [u32], end: Int) -> Int {
  opaque

  claim 0 <= result <= codes.size

  if 0 <= end <= codes.size { codes[..end].count(code => code == whole) } else { 0 }
}

// The pattern that a decoder has, if it had `first` and has since read `count` from `start` on.
spec fn held<C: Cell>(patterns: [u8], start: Int, first: u64?, count: Int) -> u64? {
  at = start + (count - 1) * width<C>()
  if count <= 0 { return first }
  if 0 <= at <= patterns.size <= 1 << 48 { pattern_at<C>(patterns, at) } else { none }
}

// The pattern that it will have after the codes before `end`.
spec fn Decoder.pattern_for<C: Cell>(self, codes: [u32], end: Int) -> u64? {
  held<C>(@patterns, @at, @last, wholes(codes, end))
}

// The same, for a decoder that was in step with `start`.
spec fn Encoder.pattern_for<C: Cell>(self, start: Encoder, codes: [u32], end: Int) -> u64? {
  held<C>(@patterns, start.patterns.size, start.last, wholes(codes, end))
}

spec fn Decoder.has_enough<C: Cell>(self, codes: [u32]) -> Bool {
  every k in 0..codes.size {
    codes[k] >= first_steps or @pattern_for<C>(codes, k + 1) is not none
  }
}

// The cells before `done` are filled in, and the rest are still as they were `given`.
spec fn Decoder.has_filled<C: Cell>(
  self,
  start: Decoder,
  codes: [u32],
  given: [C],
  cells: [C],
  done: Int,
) -> Bool {
  0 <= done <= codes.size
    and cells.size == codes.size
    and given.size == codes.size
    and @patterns == start.patterns
    and @at == start.at + wholes(codes, done) * width<C>()
    and @last == start.pattern_for<C>(codes, done)
    and every k in 0..codes.size {
      if k < done and codes[k] < first_steps {
        start.pattern_for<C>(codes, k + 1) is some(pattern) and is_cell_of(cells[k], pattern)
      } else {
        identical(cells[k], given[k])
      }
    }
}

// No other cell has this pattern.
spec fn is_cell_of<C: Cell>(found: C, pattern: u64) -> Bool {
  every other: C {
    if other.pattern() == pattern { identical(found, other) }
  }
}

// The cells before `done` that were `marked` as whole are where a decoder will look for them.
spec fn Encoder.has_added<C: Cell>(
  self,
  start: Encoder,
  cells: [C],
  marked: [u32],
  codes: [u32],
  done: Int,
) -> Bool {
  0 <= done <= codes.size
    and cells.size == codes.size
    and marked.size == codes.size
    and start.patterns.is_prefix_of(@patterns)
    and @patterns.size == start.patterns.size + wholes(codes, done) * width<C>()
    and @last == @pattern_for<C>(start, codes, done)
    and every k in 0..codes.size {
      if k < done and marked[k] == whole {
        codes[k] < first_steps and @pattern_for<C>(start, codes, k + 1) == cells[k].pattern()
      } else {
        codes[k] == marked[k]
      }
    }
}

spec fn Encoder.has_added_one<C: Cell>(self, earlier: Encoder, added: C, code: u32) -> Bool {
  @last == added.pattern()
    and if code == whole {
      earlier.patterns.is_prefix_of(@patterns)
        and @patterns.size == earlier.patterns.size + width<C>()
        and pattern_at<C>(@patterns, earlier.patterns.size) == @last
    } else {
      code == repeat and @last == earlier.last and @patterns == earlier.patterns
    }
}

// The mask has the codes of the row at `at` that are under the limit, and aren't before `done`.
spec fn marks(mask: u64, limit: u32, codes: [u32], at: Int, done: Int) -> Bool {
  end = min(at + lanes, codes.size)
  0 <= at <= done <= end
    and (every bit in 0..64 {
      if has_bit(mask, bit) { done <= at + bit < end }
    })
    and every k in done..end { has_bit(mask, k - at) == (codes[k] < limit) }
}

proof fn next_mark(mask: u64, limit: u32, codes: [u32], at: Int, done: Int) {
  require mask != 0, marks(mask, limit, codes, at, done)

  spec next = at + masks.first_set_bit(mask)
  claim done <= next < codes.size and codes[next] < limit
  claim every k in done..next { codes[k] >= limit }
  claim marks(masks.clear_first_set_bit(mask), limit, codes, at, next + 1)
}

proof fn next_whole(codes: [u32], at: Int) {
  require 0 <= at < codes.size
  claim wholes(codes, at + 1) == wholes(codes, at) + Int(codes[at] == whole)
}

proof fn none_whole(codes: [u32], from: Int, to: Int) {
  require 0 <= from <= to <= codes.size
  claim wholes(codes, from) <= wholes(codes, to)
  claim if every k in from..to { codes[k] != whole } { wholes(codes, from) == wholes(codes, to) }
  decreases to - from

  if from < to { none_whole(codes, from, to - 1) }
}

proof fn one_more<C: Cell>(
  start: Encoder,
  earlier: Encoder,
  now: Encoder,
  cells: [C],
  marked: [u32],
  before: [u32],
  codes: [u32],
  at: Int,
) {
  require 0 <= at < before.size,
    earlier.has_added(start, cells, marked, before, at),
    marked[at] == whole
  require codes.size == before.size, codes == before.with_item_at(at, codes[at])
  require now.has_added_one(earlier, cells[at], codes[at])
  claim now.has_added(start, cells, marked, codes, at + 1)

  next_whole(codes, at)
  prove every k in 0..at + 1 { wholes(codes, k) == wholes(before, k) }
}

proof fn same_patterns<C: Cell>(start: Encoder, encoder: Encoder, decoder: Decoder, codes: [u32]) {
  require decoder.is_in_step(start), encoder.patterns.is_prefix_of(decoder.patterns)
  require encoder.patterns.size == start.patterns.size + wholes(codes, codes.size) * width<C>()
  claim every end in 0..codes.size + 1 {
    decoder.pattern_for<C>(codes, end) == encoder.pattern_for<C>(start, codes, end)
  }
}
