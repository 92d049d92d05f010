// Chooses how long a step is. A longer one makes for smaller codes, but takes more cells past the
// limit, and those are stored whole. So this only decides a file's size, and never its errors.

import ./cell { Cell }
import ./markers { Markers }

// The step for cells of these magnitudes.
pub fn step_for<N: Float + Ordered + Plain>(limit: N, take magnitudes: List<N>) -> N {
  // Usually even the widest gap is too narrow to matter, and that saves sorting them.
  (usual, widest) = (choose_step(limit, 0.0, 0.0), gap_below(magnitudes.max() else 0.0))
  if widest < limit and choose_step(limit, 0.0, widest) == usual { return usual }
  (narrow_gap, wide_gap) = float_gaps(magnitudes)
  choose_step(limit, narrow_gap, wide_gap)
}

// How fast steps grow under a relative limit (ladder.stet). That's a step in logarithms, where the
// gaps between floats are from half an epsilon to a whole one.
pub fn growth_for<N: Float + Ordered + Plain>(fraction: N) -> N {
  if fraction == 0.0 { return 0.0 }
  choose_step(fraction.log1p(), N.epsilon() / 2.0, N.epsilon())
}

// The gaps are the distances between neighboring floats, at the grid's small and large values.
fn choose_step<N: Float + Ordered>(limit: N, narrow_gap: N, wide_gap: N) -> N {
  // A step is a little under twice the limit, so that a miss of exactly half a step still passes.
  // Those are common in a grid of whole numbers.
  longest = min(limit * (2.0 - 1.0 / 512.0), N.max_value())

  // The final rounding can move a cell by half a gap, so leave room for that. But it can't do worse
  // than double the error, so a step as short as the limit is always enough.
  with_room = max(min(longest, limit + (limit - wide_gap)), limit)

  // A limit that's under the gap calls for the exact cell, and steps of one gap can reach that.
  max(with_room, narrow_gap)
}

// The magnitudes of a few of the ordinary cells that aren't 0.
pub fn some_magnitudes<C: Cell>(cells: [C], markers: Markers<C>) -> List<C.Number> {
  // Multiples of the golden ratio don't line up with the grid's rows, as every n-th cell could.
  // The cells are all fetched first, so that their cache misses overlap.
  var magnitudes = List.filled_by(min(cells.size, 1000), n => {
    cells[Int((i128(cells.size) * (u32(n) *% 0x9e37_79b9)) >> 32)].number()
  })

  magnitudes.retain(number => number.is_finite() and number != 0.0 and not markers.has(number))
  for edit magnitude in magnitudes { magnitude = magnitude.abs() }
  magnitudes
}

// Estimates the gaps, and disregards the smallest and largest twentieth of the magnitudes. It
// returns zeros if there are none.
fn float_gaps<N: Float + Ordered + Plain>(take magnitudes: List<N>) -> (N, N) {
  if magnitudes.is_empty() { return (0.0, 0.0) }
  sorted = magnitudes.sorted()
  (gap_below(sorted[sorted.size / 20]), gap_below(sorted[sorted.size - 1 - sorted.size / 20]))
}

fn gap_below<N: Float + Ordered>(magnitude: N) -> N { magnitude - magnitude.nextafter(0.0) }
