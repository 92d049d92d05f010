// What a caller is promised of each cell, by exact arithmetic that shares nothing with the package.

import gridpress { Cell, Limit }
import math
import parallel

pub fn are_kept<C: Cell>(given: [C], returned: [C], limit: Limit, missing: [C]) -> Bool {
  returned.size == given.size
    and parallel
      .filled_by(given.size.ceil_div(4096), part => {
        (before, after) = (given.chunk_up_to(part, 4096), returned.chunk_up_to(part, 4096))
        for k, each_cell in before {
          if not is_kept(each_cell, after[k], limit, missing) { return false }
        }

        true
      })
      .all(is_right => is_right)
}

pub fn is_kept<C: Cell>(given: C, returned: C, limit: Limit, missing: [C] = []) -> Bool {
  if returned.pattern() == given.pattern() { return true }
  (a, b) = (F64(given.number()), F64(returned.number()))
  is_value(given, missing) and is_value(returned, missing) and match limit {
    :absolute(max_error) => max_error > 0.0 and is_within(a, b, max_error)
    :relative(fraction, floor) => (if a > 0.0 { b >= 0.0 } else { a < 0.0 and b <= 0.0 })
      and (is_within(a, b, floor) or is_within_fraction(a.abs(), b.abs(), fraction))
  }
}

pub fn is_value<C: Cell>(found: C, missing: [C]) -> Bool {
  found.number().is_finite() and not missing.any(marker => marker.number() == found.number())
}

// Only a value can be outside the bounds.
pub fn is_outside<C: Cell>(found: C, lowest: F64?, highest: F64?, missing: [C] = []) -> Bool {
  number = F64(found.number())
  ((lowest is some(bound) and number < bound) or (highest is some(bound) and number > bound))
    and is_value(found, missing)
}

fn is_within(a: F64, b: F64, max_error: F64) -> Bool {
  math.exact_sum([max(a, b), -min(a, b), -max_error]) <= 0.0
}

// Both are scaled by the same power of two, so that no product is too small for a float to hold.
fn is_within_fraction(given: F64, returned: F64, fraction: F64) -> Bool {
  (a, exponent) = given.frexp()
  b = returned.ldexp(-exponent)
  math.exact_dot([max(a, b), min(a, b), a], [1.0, -1.0, -fraction]) <= 0.0
}

test "the measure is exact, from the tiniest floats to the largest" {
  unit = each(5e-324, 1.0, (-1.0).ldexp(1021))
  limit = Limit.relative(0.25, 0.0)
  expect [2.0, 3.0, 5.0, 6.0].map(n => is_kept(4.0 * unit, n * unit, limit))
    == [false, true, true, false]
  expect not is_kept(3.0 * unit, 4.0 * unit, limit)
}

test "a zero and a sign are kept whatever the floor" {
  limit = Limit.relative(0.25, 9.0)
  expect is_kept(1.0, -0.0, limit) and not is_kept(1.0, 0.0, limit, [0.0])
  expect not is_kept(0.0, each(-0.0, 1.0), limit) and not is_kept(1.0, -1.0, limit)
}
