// Rounds each prediction's miss to a whole number of steps, and checks what that rebuilds.
//
// The error limit rests on that check alone. The predictions and the size of a step
// (step_size.stet) only decide how many cells pass it, and a cell that doesn't is stored whole.
//
// This file has what both kinds of limit share, and each kind has a part of its own.

part absolute, relative

import masks
import cpu/simd512
import ./cell { Cell, has_minus }
import ./codes {
  Steps, add_steps, climb, first_steps, is_stepped, max_steps, minus_zero, plus_zero, to_code,
  whole,
}
import ./ladder { Ladder }
import ./limit { Limit }
import ./markers { Markers, max_few }
import ./step_size { growth_for, some_magnitudes, step_for }
import ./vectors { load_ahead }

pub type Quantizer<C: Cell> {
  rule: Rule<C.Number>,
  pub readonly listed_markers: List<C>,     // Just as the caller gave them.
  pub readonly sorted_markers: Markers<C>,  // The same ones, for looking cells up.
  pub readonly uninterpolated: Markers<C>,  // Those, and zero too if the limit is relative.
}
  claim @sorted_markers.has_all(@listed_markers)

// The limit, at a cell's precision, and the steps that suit it.
type Rule<N: Float + Ordered + Plain> = absolute(Absolute<N>) | relative(Relative<N>)

// The step is chosen to suit `cells`, if they're given.
pub fn Quantizer.new(limit: Limit, markers: [C], cells: [C] = []) -> Quantizer<C> {
  require limit.is_valid()

  // The checks are given the caller's markers, and never a larger limit than the caller's.
  claim result.is_for(limit, markers)

  // So a relative limit's levels are tried on both scales.
  claim result.is_relative() == (limit is :relative(_, _))

  sorted = Markers<C>.new(markers)
  magnitudes = some_magnitudes(cells, sorted)
  rule: Rule<C.Number> = match limit {
    :absolute(max_error) => :absolute(Absolute.new(at_most<C.Number>(max_error), magnitudes))
    :relative(fraction, floor) => :relative(
      Relative.new(
        at_most<C.Number>(fraction),
        at_most<C.Number>(floor),
        magnitudes,
        is_zero_listed: sorted.has(0.0),
      )
    )
  }

  uninterpolated = if limit is :relative(_, _) { Markers.with_zero(markers) } else { sorted }
  Quantizer { rule, listed_markers: markers, sorted_markers: sorted, uninterpolated }
}

// Rounds a number down to a cell's precision.
fn at_most<N: Float + Ordered + Plain>(number: F64) -> N {
  require number >= 0.0

  claim F64(result) <= number

  var rounded = N(number)
  while not (F64(rounded) <= number) { rounded = rounded.nextafter(0.0) }
  rounded
}

// The same fraction and markers with no floor. It's none unless there's both a fraction and a
// floor.
pub fn Quantizer.without_floor(self) -> Quantizer<C>? {
  claim if result is some(stricter) { stricter.is_as_strict_as(self) and stricter.is_relative() }

  :relative(Relative { fraction, floor, .. }) = @rule else return none
  if not (fraction > 0.0 and floor > 0.0) { return none }
  Quantizer { ..self, rule: :relative(Relative.new(fraction, floor: 0.0)) }
}

pub fn Quantizer.is_relative(self) -> Bool { @rule is :relative(_) }

pub inline fn Quantizer.steps(self) -> Steps<C.Number> {
  match @rule {
    :absolute(rule) => :even(rule.step)
    :relative(rule) => :growing(rule.ladder)
  }
}

// What a step adds to a cell. If the steps grow, that only goes for small cells.
pub fn Quantizer.step(self) -> C.Number {
  match @rule {
    :absolute(rule) => rule.step
    :relative(rule) => rule.ladder.step
  }
}

// A cell that's smaller than this is stored as a zero.
pub fn Quantizer.negligible(self) -> C.Number {
  if @rule is :relative(rule) { rule.negligible } else { 0.0 }
}

// Gives each cell its code, and the value that the decoder will have for it. Returns whether any of
// the codes is `whole`.
pub simd fn Quantizer.quantize_run(
  self,
  wanted: [C],
  predicted: [C],
  edit codes: [u32],
  edit rebuilt: [C],
) -> Bool {
  require predicted.size == wanted.size, codes.size == wanted.size, rebuilt.size == wanted.size

  claim every k in 0..wanted.size { @allows(wanted[k], rebuilt[k]) }

  // What was checked is what the decoder makes of the code, or else the cell that's stored whole.
  claim every k in 0..wanted.size {
    is_decoded(wanted[k], predicted[k], codes[k], rebuilt[k], @steps())
  }

  claim if not result {
    every code in codes { code != whole }
  }

  simd512.enable()
  var has_whole = match @rule {
    :absolute(rule) => step_run(rule, wanted, predicted, edit codes, edit rebuilt)
    :relative(rule) => climb_run(rule, wanted, predicted, edit codes, edit rebuilt)
  }

  // Being near isn't enough for a marker, or for a real value that would turn into one.
  if @listed_markers.size > max_few {
    for k in 0..wanted.size {
      invariant every i in 0..wanted.size { @allows_among([], wanted[i], rebuilt[i]) }
      invariant every i in 0..k { @allows(wanted[i], rebuilt[i]) }

      if rebuilt[k].is_same(wanted[k]) { continue }
      if @sorted_markers.has(wanted[k].number()) or @sorted_markers.has(rebuilt[k].number()) {
        (codes[k], rebuilt[k], has_whole) = (whole, wanted[k], true)
      }
    }

    return has_whole
  }

  for m, marker in @listed_markers {
    invariant every i in 0..wanted.size {
      @allows_among(@listed_markers[..m], wanted[i], rebuilt[i])
    }

    missing = marker.number()
    for k in 0..wanted.size {
      invariant every i in 0..wanted.size {
        @allows_among(@listed_markers[..if i < k { m + 1 } else { m }], wanted[i], rebuilt[i])
      }

      is_involved = (wanted[k].number() == missing) | (rebuilt[k].number() == missing)
      is_spoiled = is_involved & (not rebuilt[k].is_same(wanted[k]))
      codes[k] = if is_spoiled { whole } else { codes[k] }
      rebuilt[k] = if is_spoiled { wanted[k] } else { rebuilt[k] }
      has_whole |= is_spoiled
    }
  }

  has_whole
}

// Whether the limit lets a value come back as another one.
pub inline fn Quantizer.is_within_limit(self, found: C.Number, wanted: C.Number) -> Bool {
  match @rule {
    :absolute(rule) => is_near(found, wanted, rule.max_error)
    :relative(rule) => is_relatively_near(found, wanted, rule.fraction, rule.floor)
  }
}

// Whether it has these markers, and a limit of this kind whose numbers are no larger.
pub spec fn Quantizer.is_for(self, given: Limit, markers: [C]) -> Bool {
  identical(@listed_markers[..], markers) and match given {
    :absolute(max_error) => @rule is :absolute(rule) and F64(rule.max_error) <= max_error
    :relative(fraction, floor) =>
      @rule is :relative(rule) and F64(rule.fraction) <= fraction and F64(rule.floor) <= floor
  }
}

pub spec fn Quantizer.allows(self, wanted: C, rebuilt: C) -> Bool {
  @allows_among(@listed_markers, wanted, rebuilt)
}

pub spec fn Quantizer.is_as_strict_as(self, other: Quantizer<C>) -> Bool {
  every wanted: C {
    every rebuilt: C {
      if @allows(wanted, rebuilt) { other.allows(wanted, rebuilt) }
    }
  }
}

spec fn Quantizer.allows_among(self, markers: [C], wanted: C, rebuilt: C) -> Bool {
  match @rule {
    :absolute(rule) => is_faithful(wanted, rebuilt, rule.max_error, markers)
    :relative(rule) => is_relatively_faithful(wanted, rebuilt, rule.fraction, rule.floor, markers)
  }
}

// Whether a cell may come back as `rebuilt`. Only an ordinary value may change, and only into
// another that's near it.
spec fn is_faithful<C: Cell>(wanted: C, rebuilt: C, limit: C.Number, markers: [C]) -> Bool {
  (a, b) = (wanted.number(), rebuilt.number())
  identical(rebuilt, wanted)
    or (a.is_finite()
      and b.is_finite()
      and (b - a).abs() < limit
      and every marker in markers { a != marker.number() and b != marker.number() })
}

spec fn is_decoded<C: Cell>(
  wanted: C,
  predicted: C,
  code: u32,
  rebuilt: C,
  steps: Steps<C.Number>,
) -> Bool {
  if code == whole {
    identical(rebuilt, wanted)
  } else {
    is_stepped(predicted, code, rebuilt, steps)
  }
}

// Whether two floats are finite and within the limit of each other. The subtraction rounds, and
// can round a distance that's just too large down to the limit, but never below it. So this has to
// be `<` and not `<=`.
inline fn is_near<N: Float + Ordered>(a: N, b: N, limit: N) -> Bool { (a - b).abs() < limit }

// A miss that's too large, or isn't a number, gets no steps, and the check then decides its fate.
inline fn nearest_steps<N: Float + Ordered>(miss: N) -> i32 {
  steps = if miss.abs() <= N(max_steps) { miss.round_half_even() } else { 0.0 }
  i32(steps.to_int_clamped(-max_steps, max_steps))
}
