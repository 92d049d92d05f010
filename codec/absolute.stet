// Quantizes cells under an absolute limit, whose steps are all the same.

part of quantize

// A miss that was clamped has a code of at least this.
const too_large: u32 = 2 * max_steps

data Absolute<N: Float + Ordered + Plain> {
  max_error: N,
  step: N,
  steps_per_unit: N,  // For a tiny step, this is infinite.
}

// The step suits cells of these magnitudes.
fn Absolute.new(max_error: N, take magnitudes: List<N>) -> Absolute<N> {
  step = step_for(max_error, magnitudes)
  Absolute { max_error, step, steps_per_unit: 1.0 / step }
}

// The first part of `quantize_run`, for an absolute limit.
inline fn step_run<C: Cell>(
  rule: Absolute<C.Number>,
  wanted: [C],
  predicted: [C],
  edit codes: [u32],
  edit rebuilt: [C],
) -> Bool {
  require predicted.size == wanted.size, codes.size == wanted.size, rebuilt.size == wanted.size

  Absolute { max_error, step, steps_per_unit } = rule
  is_step_tiny = not steps_per_unit.is_finite()
  var has_whole = false
  for k in 0..wanted.size {
    invariant every i in 0..k { is_faithful(wanted[i], rebuilt[i], max_error, []) }
    invariant every i in 0..k {
      is_decoded(wanted[i], predicted[i], codes[i], rebuilt[i], :even(step))
    }

    miss = wanted[k].number() - predicted[k].number()
    steps = nearest_steps(if is_step_tiny { miss / step } else { miss * steps_per_unit })
    candidate = add_steps(predicted[k], steps, step)
    passes =
      candidate.is_same(wanted[k]) | is_near(candidate.number(), wanted[k].number(), max_error)
    codes[k] = if passes { to_code(steps) } else { whole }
    rebuilt[k] = if passes { candidate } else { wanted[k] }
    has_whole |= not passes
  }

  has_whole
}

// A quicker `quantize_run`, for cells that all come out near what's wanted and aren't markers.
// Returns false if they don't, and then what it wrote means nothing. It also gives up on a
// relative limit, a long list of markers, or a miss that's counted in tiny steps.
//
// This loop takes the longest of any, so it also starts loading `upcoming` into the cache.
pub simd fn Quantizer.attempt_run(
  self,
  wanted: [C],
  predicted: [C],
  edit codes: [u32],
  edit rebuilt: [C],
  upcoming: [C] = [],
) -> Bool {
  require predicted.size == wanted.size, codes.size == wanted.size, rebuilt.size == wanted.size

  claim if result {
    every k in 0..wanted.size { @allows(wanted[k], rebuilt[k]) }
  }

  claim if result {
    every k in 0..wanted.size { is_stepped(predicted[k], codes[k], rebuilt[k], @steps()) }
  }

  simd512.enable()
  :absolute(Absolute { max_error, step, steps_per_unit }) = @rule else return false
  if @listed_markers.size > max_few { return false }

  // A cell that isn't near counts as having the largest code.
  var largest = [u32(0); 16], at: Size = 0
  while at + 16 <= wanted.size {
    invariant every i in 0..at { is_stepped(predicted[i], codes[i], rebuilt[i], :even(step)) }
    invariant every i in 0..at {
      largest[i % 16] >= too_large or is_faithful(wanted[i], rebuilt[i], max_error, [])
    }

    invariant at % 16 == 0

    load_ahead(upcoming, at)
    for k in 0..16 {
      (code, candidate, passes) =
        attempt(wanted[at + k], predicted[at + k], max_error, step, steps_per_unit)
      (codes[at + k], rebuilt[at + k]) = (code, candidate)
      largest[k] = if passes { max(largest[k], code) } else { u32.max_value() }
    }

    at += 16
  }

  var has_failed = masks.bitmask_x16(k => largest[k] >= too_large) != 0
  for k in at..wanted.size {
    invariant has_failed or every i in 0..k { is_faithful(wanted[i], rebuilt[i], max_error, []) }

    (code, candidate, passes) = attempt(wanted[k], predicted[k], max_error, step, steps_per_unit)
    (codes[k], rebuilt[k]) = (code, candidate)
    has_failed |= (not passes) | (code >= too_large)
  }

  not has_failed and not has_any(@listed_markers, wanted, rebuilt)
}

// Whether any cell is a marker, either as it's wanted or as it's rebuilt.
inline fn has_any<C: Cell>(markers: [C], wanted: [C], rebuilt: [C]) -> Bool {
  require rebuilt.size == wanted.size

  claim result or every k in 0..wanted.size {
    every marker in markers {
      wanted[k].number() != marker.number() and rebuilt[k].number() != marker.number()
    }
  }

  var is_found = false
  for marker in markers {
    missing = marker.number()
    for k in 0..wanted.size {
      is_found |= (wanted[k].number() == missing) | (rebuilt[k].number() == missing)
    }
  }

  is_found
}

// Returns a cell's code, the value that it rebuilds, and whether that's near.
inline fn attempt<C: Cell>(
  wanted: C,
  predicted: C,
  max_error: C.Number,
  step: C.Number,
  steps_per_unit: C.Number,
) -> (u32, C, Bool) {
  claim is_stepped(predicted, result.0, result.1, :even(step))
  claim if result.2 { is_faithful(wanted, result.1, max_error, []) }

  miss = (wanted.number() - predicted.number()) * steps_per_unit
  steps = i32(miss.round_half_even().to_int_clamped(-max_steps, max_steps))
  candidate = add_steps(predicted, steps, step)
  (to_code(steps), candidate, is_near(candidate.number(), wanted.number(), max_error))
}
