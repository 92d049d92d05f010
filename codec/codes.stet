// What a cell's code stands for, and how the decoder rebuilds the cell from it. The encoder checks
// each cell by the same arithmetic (quantize.stet), and every rounding in it is part of the format.

import masks
import cpu/simd512
import ./cell { Cell, has_minus }
import ./ladder { Ladder }
import ./vectors { load_ahead }

// What's stored for a cell. The codes from `first_steps` up stand for 0, -1, 1, -2, 2… steps.
pub const whole: u32 = 0   // The cell's bit pattern is stored apart from the codes.
pub const repeat: u32 = 1  // The cell is the same as the last one that was stored whole.
pub const first_steps: u32 = 2

// Under a relative limit, the zeros have codes of their own, and the codes for steps skip these.
// They're the last two that are their own tokens (tokens.stet), so they're cheap, and out of the
// way of small misses.
pub const plus_zero: u32 = 62
pub const minus_zero: u32 = 63

// A code has to fit in 32 bits, so a larger miss than this is stored whole.
pub const max_steps = 1 << 30

// What the decoder has to know about the steps. They grow if the limit is relative.
pub type Steps<N: Float + Ordered + Plain> = even(N) | growing(Ladder<N>)

// Whether a code is a number of steps, or a zero, and stands for `rebuilt`.
pub spec fn is_stepped<C: Cell>(
  predicted: C,
  code: u32,
  rebuilt: C,
  steps: Steps<C.Number>,
) -> Bool {
  code >= first_steps and match steps {
    :even(step) => identical(rebuilt, add_steps(predicted, from_code(code), step))
    :growing(ladder) => identical(rebuilt, climb(predicted, code, ladder))
  }
}

// Rebuilds the cells from their codes. Returns whether any of the codes is `whole` or `repeat`,
// since the caller has to fill in those cells. Meanwhile, it may start loading `upcoming`.
pub inline fn rebuild<C: Cell>(
  steps: Steps<C.Number>,
  predicted: [C],
  codes: [u32],
  edit rebuilt: [C],
  upcoming: [C] = [],
) -> Bool {
  match steps {
    :even(step) => rebuild_run(step, predicted, codes, edit rebuilt, upcoming)
    :growing(ladder) => rebuild_climbed(ladder, predicted, codes, edit rebuilt)
  }
}

// What `rebuild` does, for even steps.
pub simd fn rebuild_run<C: Cell>(
  step: C.Number,
  predicted: [C],
  codes: [u32],
  edit rebuilt: [C],
  upcoming: [C] = [],
) -> Bool {
  require codes.size == predicted.size, rebuilt.size == predicted.size

  claim every k in 0..codes.size {
    identical(rebuilt[k], add_steps(predicted[k], from_code(codes[k]), step))
  }

  claim result or every code in codes { code >= first_steps }

  simd512.enable()
  var least = [first_steps; 16], at: Size = 0
  while at + 16 <= predicted.size {
    invariant at % 16 == 0
    invariant every i in 0..at { least[i % 16] <= codes[i] }

    load_ahead(upcoming, at)
    for k in 0..16 {
      rebuilt[at + k] = add_steps(predicted[at + k], from_code(codes[at + k]), step)
      least[k] = min(least[k], codes[at + k])
    }

    at += 16
  }

  var has_whole = masks.bitmask_x16(k => least[k] < first_steps) != 0
  for k in at..predicted.size {
    rebuilt[k] = add_steps(predicted[k], from_code(codes[k]), step)
    has_whole |= codes[k] < first_steps
  }

  has_whole
}

// What `rebuild` does, for steps that grow.
simd fn rebuild_climbed<C: Cell>(
  ladder: Ladder<C.Number>,
  predicted: [C],
  codes: [u32],
  edit rebuilt: [C],
) -> Bool {
  require codes.size == predicted.size, rebuilt.size == predicted.size

  claim every k in 0..codes.size { identical(rebuilt[k], climb(predicted[k], codes[k], ladder)) }
  claim result or every code in codes { code >= first_steps }

  simd512.enable()
  var has_whole = false, at: Size = 0
  while at + 16 <= codes.size {
    // Climbing is slow, and in a smooth field most rows take no steps.
    if masks.bitmask_x16(k => codes[at + k] != first_steps) == 0 {
      for k in 0..16 { rebuilt[at + k] = predicted[at + k] }
    } else {
      for k in 0..16 {
        rebuilt[at + k] = climb(predicted[at + k], codes[at + k], ladder)
      }

      has_whole |= masks.bitmask_x16(k => codes[at + k] < first_steps) != 0
    }

    at += 16
  }

  for k in at..codes.size {
    rebuilt[k] = climb(predicted[k], codes[k], ladder)
    has_whole |= codes[k] < first_steps
  }

  has_whole
}

// With no steps the prediction is kept bit for bit, which is how a marker can be predicted.
pub inline fn add_steps<C: Cell>(predicted: C, steps: i32, step: C.Number) -> C {
  moved = C.from_number(predicted.number() + C.Number(steps) * step)
  if steps == 0 { predicted } else { moved }
}

// The cell that a code stands for if steps grow. With none, that's the prediction bit for bit.
pub inline fn climb<C: Cell>(predicted: C, code: u32, ladder: Ladder<C.Number>) -> C {
  steps = from_code(if code > minus_zero { code -% 2 } else { code })
  size = ladder.climb(predicted.number().abs(), C.Number(steps))
  moved = if has_minus(predicted.number()) { -size } else { size }
  number: C.Number = if code == plus_zero { 0.0 } else if code == minus_zero { -0.0 } else { moved }
  if code == first_steps { predicted } else { C.from_number(number) }
}

pub inline fn to_code(steps: i32) -> u32 {
  claim from_code(result) == steps by bits
  claim if -max_steps <= steps <= max_steps { result >= first_steps } by bits

  ((u32.wrap(steps) <<% 1) ^ u32.wrap(steps >> 31)) +% first_steps
}

inline fn from_code(code: u32) -> i32 {
  zigzag = code -% first_steps
  i32.wrap((zigzag >> 1) ^ (u32(0) -% (zigzag & 1)))
}
