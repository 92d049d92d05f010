// Quantizes cells under a relative limit. A cell's size is counted in steps (ladder.stet) from its
// prediction's, and it takes the prediction's sign, which has been put right by then (signs.stet).

part of quantize

data Relative<N: Float + Ordered + Plain> {
  fraction: N,
  floor: N,
  negligible: N,  // A cell that's smaller than this is stored as a zero.
  ladder: Ladder<N>,
}

// The steps suit cells of these magnitudes. Those, and whether zero is a marker, only matter if
// there's a floor.
fn Relative.new(
  fraction: N,
  floor: N,
  magnitudes: [N] = [],
  is_zero_listed: Bool = false,
) -> Relative<N> {
  // Only the cells up to the knee take even steps, so only their gaps matter.
  knee = if fraction > 0.0 { floor / fraction } else { N.infinity() }
  step = step_for(floor, magnitudes.map(magnitude => min(magnitude, knee)))
  Relative {
    fraction,
    floor,
    negligible: if is_zero_listed { 0.0 } else { floor },
    ladder: Ladder.new(step, growth_for(fraction)),
  }
}

// The first part of `quantize_run`, for a relative limit.
simd fn climb_run<C: Cell>(
  rule: Relative<C.Number>,
  wanted: [C],
  predicted: [C],
  edit codes: [u32],
  edit rebuilt: [C],
) -> Bool {
  require predicted.size == wanted.size, codes.size == wanted.size, rebuilt.size == wanted.size

  claim every k in 0..wanted.size {
    is_relatively_faithful(wanted[k], rebuilt[k], rule.fraction, rule.floor, [])
  }

  claim every k in 0..wanted.size {
    is_decoded(wanted[k], predicted[k], codes[k], rebuilt[k], :growing(rule.ladder))
  }

  claim if not result {
    every code in codes { code != whole }
  }

  simd512.enable()
  Relative { fraction, floor, negligible, ladder } = rule

  // The loops are apart since each is a long chain of operations, and short loops overlap more.
  for k in 0..wanted.size {
    invariant every i in 0..k { codes[i] >= first_steps }

    codes[k] = code_for(wanted[k].number(), predicted[k].number(), negligible, ladder)
  }

  var has_whole = false
  for k in 0..wanted.size {
    invariant every i in k..wanted.size { codes[i] >= first_steps }
    invariant every i in 0..k {
      is_relatively_faithful(wanted[i], rebuilt[i], fraction, floor, [])
    }

    invariant every i in 0..k {
      is_decoded(wanted[i], predicted[i], codes[i], rebuilt[i], :growing(ladder))
    }

    candidate = climb(predicted[k], codes[k], ladder)
    passes = candidate.is_same(wanted[k])
      | is_relatively_near(candidate.number(), wanted[k].number(), fraction, floor)
    codes[k] = if passes { codes[k] } else { whole }
    rebuilt[k] = if passes { candidate } else { wanted[k] }
    has_whole |= not passes
  }

  has_whole
}

// Whether a cell may come back as `rebuilt`. A zero may not change, and no sign may.
spec fn is_relatively_faithful<C: Cell>(
  wanted: C,
  rebuilt: C,
  fraction: C.Number,
  floor: C.Number,
  markers: [C],
) -> Bool {
  (a, b) = (wanted.number(), rebuilt.number())
  (is_faithful(wanted, rebuilt, fraction * a.abs(), markers)
      or is_faithful(wanted, rebuilt, floor, markers))
    and (a != 0.0 or identical(rebuilt, wanted))
    and not (a > 0.0 and b < 0.0)
    and not (a < 0.0 and b > 0.0)
}

// No product or difference can round past another, so `is_near` is exact for this limit too.
inline fn is_relatively_near<N: Float + Ordered>(
  found: N,
  wanted: N,
  fraction: N,
  floor: N,
) -> Bool {
  keeps_sign = ((wanted > 0.0) & (found >= 0.0)) | ((wanted < 0.0) & (found <= 0.0))
  keeps_sign & (is_near(found, wanted, fraction * wanted.abs()) | is_near(found, wanted, floor))
}

inline fn code_for<N: Float + Ordered + Plain>(
  wanted: N,
  predicted: N,
  negligible: N,
  ladder: Ladder<N>,
) -> u32 {
  claim result >= first_steps

  stepped = to_code(nearest_steps(ladder.steps_between(predicted.abs(), wanted.abs())))
  if wanted == 0.0 {
    is_hit = (predicted == 0.0) & (has_minus(predicted) == has_minus(wanted))
    if is_hit { first_steps } else if has_minus(wanted) { minus_zero } else { plus_zero }
  } else if wanted.abs() < negligible {
    if predicted == 0.0 { first_steps } else { plus_zero }
  } else if stepped < plus_zero {
    stepped
  } else {
    stepped +% 2
  }
}
