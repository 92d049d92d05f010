// Quantizes cells under a relative limit. A cell's size is counted in steps (ladder.stet) from its
// prediction's, and it takes the prediction's sign, which has been put right by then (signs.stet).

part of quantize

// What a relative limit needs beyond its floor, which is the quantizer's `limit`.
data Relative<C: Cell> {
  fraction: C.Number,
  negligible: C.Number,
  ladder: Ladder<C.Number>,
  unknown: Markers<C>,
}

fn Quantizer.relative(fraction: F64, floor: F64, markers: [C], cells: [C]) -> Quantizer<C> {
  require 0.0 <= fraction < 1.0, floor >= 0.0

  (share, limit) = (at_most<C.Number>(fraction), at_most<C.Number>(floor))
  lookup = Markers<C>.new(markers)

  // Only the cells up to the knee take even steps, so only their gaps matter.
  knee = if share > 0.0 { limit / share } else { C.Number.infinity() }
  step = step_for(limit, some_magnitudes(cells, lookup).map(magnitude => min(magnitude, knee)))
  relative = Relative {
    fraction: share,
    negligible: if lookup.has(0.0) { 0.0 } else { limit },
    ladder: Ladder.new(step, growth_for(share)),
    unknown: Markers.with_zero(markers),
  }

  Quantizer { limit, step, steps_per_unit: 1.0 / step, markers, lookup, relative }
}

// The same fraction and markers with no floor. It's none unless there's both a fraction and a
// floor.
pub fn Quantizer.without_floor(self) -> Quantizer<C>? {
  claim if result is some(stricter) { stricter.is_as_strict_as(self) and stricter.is_relative() }

  relative = try @relative
  if not (relative.fraction > 0.0 and @limit > 0.0) { return none }
  ladder = Ladder.new(0.0, relative.ladder.growth)
  Quantizer {
    ..self,
    limit: 0.0,
    step: 0.0,
    steps_per_unit: C.Number.infinity(),
    relative: Relative { ..relative, negligible: 0.0, ladder },
  }
}

pub fn Quantizer.is_relative(self) -> Bool { @relative is not none }

// The finite cells that aren't interpolated.
pub fn Quantizer.unknown(self) -> read Markers<C> {
  if @relative is some(relative) { relative.unknown } else { @lookup }
}

// A cell that's smaller than this is stored as a zero.
pub fn Quantizer.negligible(self) -> C.Number { @relative?.negligible else 0.0 }

// The first part of `quantize_run`, for a relative limit.
simd fn Quantizer.climb_run(
  self,
  relative: Relative<C>,
  wanted: [C],
  predicted: [C],
  edit codes: [u32],
  edit rebuilt: [C],
) -> Bool {
  require predicted.size == wanted.size, codes.size == wanted.size, rebuilt.size == wanted.size

  claim every k in 0..wanted.size {
    is_relatively_faithful(wanted[k], rebuilt[k], relative.fraction, @limit, [])
  }

  claim every k in 0..wanted.size {
    is_decoded(wanted[k], predicted[k], codes[k], rebuilt[k], :growing(relative.ladder))
  }

  claim if not result {
    every code in codes { code != whole }
  }

  simd512.enable()
  Relative { fraction, negligible, ladder, .. } = relative
  floor = @limit

  // The loops are apart since each is a long chain of operations, and short loops overlap more.
  for k in 0..wanted.size {
    invariant every i in 0..k { codes[i] >= first_steps }

    codes[k] = code_for(wanted[k].number(), predicted[k].number(), negligible, ladder)
  }

  var has_whole = false
  for k in 0..wanted.size {
    invariant every i in k..wanted.size { codes[i] >= first_steps }
    invariant every i in 0..k {
      is_relatively_faithful(wanted[i], rebuilt[i], fraction, floor, [])
    }

    invariant every i in 0..k {
      is_decoded(wanted[i], predicted[i], codes[i], rebuilt[i], :growing(ladder))
    }

    candidate = climb(predicted[k], codes[k], ladder)
    passes = candidate.is_same(wanted[k])
      | is_relatively_near(candidate.number(), wanted[k].number(), fraction, floor)
    codes[k] = if passes { codes[k] } else { whole }
    rebuilt[k] = if passes { candidate } else { wanted[k] }
    has_whole |= not passes
  }

  has_whole
}

// Whether a cell may come back as `rebuilt`. A zero may not change, and no sign may.
spec fn is_relatively_faithful<C: Cell>(
  wanted: C,
  rebuilt: C,
  fraction: C.Number,
  floor: C.Number,
  markers: [C],
) -> Bool {
  (a, b) = (wanted.number(), rebuilt.number())
  (is_faithful(wanted, rebuilt, fraction * a.abs(), markers)
      or is_faithful(wanted, rebuilt, floor, markers))
    and (a != 0.0 or identical(rebuilt, wanted))
    and not (a > 0.0 and b < 0.0)
    and not (a < 0.0 and b > 0.0)
}

// No product or difference can round past another, so `is_near` is exact for this limit too.
inline fn is_relatively_near<N: Float + Ordered>(
  found: N,
  wanted: N,
  fraction: N,
  floor: N,
) -> Bool {
  keeps_sign = ((wanted > 0.0) & (found >= 0.0)) | ((wanted < 0.0) & (found <= 0.0))
  keeps_sign & (is_near(found, wanted, fraction * wanted.abs()) | is_near(found, wanted, floor))
}

inline fn code_for<N: Float + Ordered + Plain>(
  wanted: N,
  predicted: N,
  negligible: N,
  ladder: Ladder<N>,
) -> u32 {
  claim result >= first_steps

  stepped = to_code(nearest_steps(ladder.steps_between(predicted.abs(), wanted.abs())))
  if wanted == 0.0 {
    is_hit = (predicted == 0.0) & (has_minus(predicted) == has_minus(wanted))
    if is_hit { first_steps } else if has_minus(wanted) { minus_zero } else { plus_zero }
  } else if wanted.abs() < negligible {
    if predicted == 0.0 { first_steps } else { plus_zero }
  } else if stepped < plus_zero {
    stepped
  } else {
    stepped +% 2
  }
}
