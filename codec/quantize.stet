// Rounds each prediction's miss to a whole number of steps, and checks what that rebuilds.
//
// The error limit rests on that check alone. The predictions and the size of a step only decide
// how many cells pass it, and a cell that doesn't is stored whole.

part relative

import masks
import cpu/simd512
import ./cell { Cell, has_minus }
import ./codes {
  Steps, add_steps, climb, first_steps, is_stepped, max_steps, minus_zero, plus_zero, to_code,
  whole,
}
import ./ladder { Ladder }
import ./limit { Limit }
import ./markers { Markers, max_few }
import ./step_size { growth_for, some_magnitudes, step_for }
import ./vectors { load_ahead }

// A miss that was clamped has a code of at least this.
const too_large: u32 = 2 * max_steps

pub type Quantizer<C: Cell> {
  limit: C.Number,
  pub readonly step: C.Number,
  steps_per_unit: C.Number,  // For a tiny step, this is infinite.
  pub readonly markers: List<C>,
  pub readonly lookup: Markers<C>,  // The same markers, in order.
  relative: Relative<C>? = none,
}
  claim @lookup.has_all(@markers)

pub inline fn Quantizer.steps(self) -> Steps<C.Number> {
  if @relative is some(relative) { :growing(relative.ladder) } else { :even(@step) }
}

// The step is chosen to suit `cells`, if they're given.
pub fn Quantizer.new(limit: Limit, markers: [C], cells: [C] = []) -> Quantizer<C> {
  require limit.is_valid()

  // The checks are given the caller's markers, and never a larger limit than the caller's.
  claim result.is_for(limit, markers)

  // So a relative limit's levels are tried on both scales.
  claim result.is_relative() == (limit is :relative(_, _))

  match limit {
    :absolute(max_error) => Quantizer.absolute(max_error, markers, cells)
    :relative(fraction, floor) => Quantizer.relative(fraction, floor, markers, cells)
  }
}

fn Quantizer.absolute(max_error: F64, markers: [C], cells: [C]) -> Quantizer<C> {
  require max_error >= 0.0

  limit = at_most<C.Number>(max_error)
  lookup = Markers<C>.new(markers)
  step = step_for(limit, some_magnitudes(cells, lookup))
  Quantizer { limit, step, steps_per_unit: 1.0 / step, markers, lookup }
}

// Rounds a number down to a cell's precision.
fn at_most<N: Float + Ordered + Plain>(number: F64) -> N {
  require number >= 0.0

  claim F64(result) <= number

  var rounded = N(number)
  while not (F64(rounded) <= number) { rounded = rounded.nextafter(0.0) }
  rounded
}

// Gives each cell its code, and the value that the decoder will have for it. Returns whether any of
// the codes is `whole`.
pub simd fn Quantizer.quantize_run(
  self,
  wanted: [C],
  predicted: [C],
  edit codes: [u32],
  edit rebuilt: [C],
) -> Bool {
  require predicted.size == wanted.size, codes.size == wanted.size, rebuilt.size == wanted.size

  claim every k in 0..wanted.size { @allows(wanted[k], rebuilt[k]) }

  // What was checked is what the decoder makes of the code, or else the cell that's stored whole.
  claim every k in 0..wanted.size {
    is_decoded(wanted[k], predicted[k], codes[k], rebuilt[k], @steps())
  }

  claim if not result {
    every code in codes { code != whole }
  }

  simd512.enable()
  var has_whole = if @relative is some(relative) {
    @climb_run(relative, wanted, predicted, edit codes, edit rebuilt)
  } else {
    @step_run(wanted, predicted, edit codes, edit rebuilt)
  }

  // Being near isn't enough for a marker, or for a real value that would turn into one.
  if @markers.size > max_few {
    for k in 0..wanted.size {
      invariant every i in 0..wanted.size { @allows_among([], wanted[i], rebuilt[i]) }
      invariant every i in 0..k { @allows(wanted[i], rebuilt[i]) }

      if rebuilt[k].is_same(wanted[k]) { continue }
      if @lookup.has(wanted[k].number()) or @lookup.has(rebuilt[k].number()) {
        (codes[k], rebuilt[k], has_whole) = (whole, wanted[k], true)
      }
    }

    return has_whole
  }

  for m, marker in @markers {
    invariant every i in 0..wanted.size { @allows_among(@markers[..m], wanted[i], rebuilt[i]) }

    missing = marker.number()
    for k in 0..wanted.size {
      invariant every i in 0..wanted.size {
        @allows_among(@markers[..if i < k { m + 1 } else { m }], wanted[i], rebuilt[i])
      }

      is_involved = (wanted[k].number() == missing) | (rebuilt[k].number() == missing)
      is_spoiled = is_involved & (not rebuilt[k].is_same(wanted[k]))
      codes[k] = if is_spoiled { whole } else { codes[k] }
      rebuilt[k] = if is_spoiled { wanted[k] } else { rebuilt[k] }
      has_whole |= is_spoiled
    }
  }

  has_whole
}

// The first part of `quantize_run`, for an absolute limit.
inline fn Quantizer.step_run(
  self,
  wanted: [C],
  predicted: [C],
  edit codes: [u32],
  edit rebuilt: [C],
) -> Bool {
  require predicted.size == wanted.size, codes.size == wanted.size, rebuilt.size == wanted.size

  (limit, step, steps_per_unit) = (@limit, @step, @steps_per_unit)
  is_step_tiny = not steps_per_unit.is_finite()
  var has_whole = false
  for k in 0..wanted.size {
    invariant every i in 0..k { is_faithful(wanted[i], rebuilt[i], limit, []) }
    invariant every i in 0..k {
      is_decoded(wanted[i], predicted[i], codes[i], rebuilt[i], :even(step))
    }

    miss = wanted[k].number() - predicted[k].number()
    steps = nearest_steps(if is_step_tiny { miss / step } else { miss * steps_per_unit })
    candidate = add_steps(predicted[k], steps, step)
    passes = candidate.is_same(wanted[k]) | is_near(candidate.number(), wanted[k].number(), limit)
    codes[k] = if passes { to_code(steps) } else { whole }
    rebuilt[k] = if passes { candidate } else { wanted[k] }
    has_whole |= not passes
  }

  has_whole
}

// A quicker `quantize_run`, for cells that all come out near what's wanted and aren't markers.
// Returns false if they don't, and then what it wrote means nothing. It also gives up on a
// relative limit, a long list of markers, or a miss that's counted in tiny steps.
//
// This loop takes the longest of any, so it also starts loading `upcoming` into the cache.
pub simd fn Quantizer.attempt_run(
  self,
  wanted: [C],
  predicted: [C],
  edit codes: [u32],
  edit rebuilt: [C],
  upcoming: [C] = [],
) -> Bool {
  require predicted.size == wanted.size, codes.size == wanted.size, rebuilt.size == wanted.size

  claim if result {
    every k in 0..wanted.size { @allows(wanted[k], rebuilt[k]) }
  }

  claim if result {
    every k in 0..wanted.size { is_stepped(predicted[k], codes[k], rebuilt[k], @steps()) }
  }

  simd512.enable()
  if @relative is not none or @markers.size > max_few { return false }
  (limit, step, steps_per_unit) = (@limit, @step, @steps_per_unit)

  // A miss that was clamped has one of the largest codes, and a cell that isn't near counts as one.
  var largest = [u32(0); 16], at: Size = 0
  while at + 16 <= wanted.size {
    invariant every i in 0..at { is_stepped(predicted[i], codes[i], rebuilt[i], :even(step)) }
    invariant every i in 0..at {
      largest[i % 16] >= too_large or is_faithful(wanted[i], rebuilt[i], limit, [])
    }

    invariant at % 16 == 0

    load_ahead(upcoming, at)
    for k in 0..16 {
      (code, candidate, passes) =
        attempt(wanted[at + k], predicted[at + k], limit, step, steps_per_unit)
      (codes[at + k], rebuilt[at + k]) = (code, candidate)
      largest[k] = if passes { max(largest[k], code) } else { u32.max_value() }
    }

    at += 16
  }

  var has_failed = masks.bitmask_x16(k => largest[k] >= too_large) != 0
  for k in at..wanted.size {
    invariant has_failed or every i in 0..k { is_faithful(wanted[i], rebuilt[i], limit, []) }

    (code, candidate, passes) = attempt(wanted[k], predicted[k], limit, step, steps_per_unit)
    (codes[k], rebuilt[k]) = (code, candidate)
    has_failed |= (not passes) | (code >= too_large)
  }

  not has_failed and not has_any(@markers, wanted, rebuilt)
}

// Whether any cell is a marker, either as it's wanted or as it's rebuilt.
inline fn has_any<C: Cell>(markers: [C], wanted: [C], rebuilt: [C]) -> Bool {
  require rebuilt.size == wanted.size

  claim result or every k in 0..wanted.size {
    every marker in markers {
      wanted[k].number() != marker.number() and rebuilt[k].number() != marker.number()
    }
  }

  var is_found = false
  for marker in markers {
    missing = marker.number()
    for k in 0..wanted.size {
      is_found |= (wanted[k].number() == missing) | (rebuilt[k].number() == missing)
    }
  }

  is_found
}

// Returns a cell's code, the value that it rebuilds, and whether that's near.
inline fn attempt<C: Cell>(
  wanted: C,
  predicted: C,
  limit: C.Number,
  step: C.Number,
  steps_per_unit: C.Number,
) -> (u32, C, Bool) {
  claim is_stepped(predicted, result.0, result.1, :even(step))
  claim if result.2 { is_faithful(wanted, result.1, limit, []) }

  miss = (wanted.number() - predicted.number()) * steps_per_unit
  steps = i32(miss.round_half_even().to_int_clamped(-max_steps, max_steps))
  candidate = add_steps(predicted, steps, step)
  (to_code(steps), candidate, is_near(candidate.number(), wanted.number(), limit))
}

// Whether the limit lets a value come back as another one.
pub inline fn Quantizer.is_within_limit(self, found: C.Number, wanted: C.Number) -> Bool {
  if @relative is some(relative) {
    is_relatively_near(found, wanted, relative.fraction, @limit)
  } else {
    is_near(found, wanted, @limit)
  }
}

// Whether it has these markers, and a limit of this kind whose numbers are no larger.
pub spec fn Quantizer.is_for(self, given: Limit, markers: [C]) -> Bool {
  identical(@markers[..], markers) and match given {
    :absolute(max_error) => @relative is none and F64(@limit) <= max_error
    :relative(fraction, floor) =>
      @relative is some(relative) and F64(relative.fraction) <= fraction and F64(@limit) <= floor
  }
}

pub spec fn Quantizer.allows(self, wanted: C, rebuilt: C) -> Bool {
  @allows_among(@markers, wanted, rebuilt)
}

pub spec fn Quantizer.is_as_strict_as(self, other: Quantizer<C>) -> Bool {
  every wanted: C {
    every rebuilt: C {
      if @allows(wanted, rebuilt) { other.allows(wanted, rebuilt) }
    }
  }
}

spec fn Quantizer.allows_among(self, markers: [C], wanted: C, rebuilt: C) -> Bool {
  if @relative is some(relative) {
    is_relatively_faithful(wanted, rebuilt, relative.fraction, @limit, markers)
  } else {
    is_faithful(wanted, rebuilt, @limit, markers)
  }
}

// Whether a cell may come back as `rebuilt`. Only an ordinary value may change, and only into
// another that's near it.
spec fn is_faithful<C: Cell>(wanted: C, rebuilt: C, limit: C.Number, markers: [C]) -> Bool {
  (a, b) = (wanted.number(), rebuilt.number())
  identical(rebuilt, wanted)
    or (a.is_finite()
      and b.is_finite()
      and (b - a).abs() < limit
      and every marker in markers { a != marker.number() and b != marker.number() })
}

spec fn is_decoded<C: Cell>(
  wanted: C,
  predicted: C,
  code: u32,
  rebuilt: C,
  steps: Steps<C.Number>,
) -> Bool {
  if code == whole {
    identical(rebuilt, wanted)
  } else {
    is_stepped(predicted, code, rebuilt, steps)
  }
}

// Whether two floats are finite and within the limit of each other. The subtraction rounds, and
// can round a distance that's just too large down to the limit, but never below it. So this has to
// be `<` and not `<=`.
inline fn is_near<N: Float + Ordered>(a: N, b: N, limit: N) -> Bool { (a - b).abs() < limit }

// A miss that's too large, or isn't a number, gets no steps, and the check then decides its fate.
inline fn nearest_steps<N: Float + Ordered>(miss: N) -> i32 {
  steps = if miss.abs() <= N(max_steps) { miss.round_half_even() } else { 0.0 }
  i32(steps.to_int_clamped(-max_steps, max_steps))
}
