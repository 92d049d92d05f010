// Predicts a cell from the two cells on either side of it along one axis:
//
//     far_before     before  cell  after     far_after
//         -3           -1     0     +1          +3
//
// A neighbor is *known* if it's finite and isn't a missing-value marker. Only known neighbors are
// interpolated, so a marker such as -9999 doesn't spoil the cells around it. A neighbor that's
// outside the grid is passed as a NaN, so a grid's edge is handled as a hole in it would be.

import ./cell { Cell }
import ./markers { Markers }

const block_size = 16

pub type Predictor = linear | cubic

// What's interpolated: the cells, or the logarithms of their sizes (geometric.stet).
pub type Scale = plain | logarithmic

// The neighbors of a run of cells. Item k of each slice belongs to the run's cell k.
pub data Neighbors<C: Cell> { far_before: [C], before: [C], after: [C], far_after: [C] }

pub simd fn predict_run<C: Cell>(
  predictor: Predictor,
  neighbors: Neighbors<C>,
  markers: Markers<C>,
  edit predicted: [C],
) {
  size = predicted.size
  if size < block_size {
    for at in 0..size {
      predict_block<C, 1>(predictor, neighbors, at, markers, edit predicted)
    }

    return
  }

  // The last block overlaps the one before, so that no cells are left over.
  for start in 0..size by block_size {
    at = min(start, size - block_size)
    predict_block<C, block_size>(predictor, neighbors, at, markers, edit predicted)
  }
}

// Predicts the n cells from `at` on.
inline fn predict_block<C: Cell, n>(
  predictor: Predictor,
  neighbors: Neighbors<C>,
  at: Size,
  markers: Markers<C>,
  edit predicted: [C],
) {
  before = neighbors.before[at..at + n]
  var rows = [
    numbers<C, n>(neighbors.far_before[at..at + n]),
    numbers<C, n>(before),
    numbers<C, n>(neighbors.after[at..at + n]),
    numbers<C, n>(neighbors.far_after[at..at + n]),
  ]
  markers.hide(edit rows)
  [a, b, c, d] = rows

  // Most cells are far from any edge or hole, and this short form of `interpolate` does for them.
  // The curve is only finite if all four neighbors are.
  edit results = predicted[at..at + n]
  var has_unknown = false
  for k in 0..n {
    middle = b[k] * 0.5 + c[k] * 0.5
    curve = middle + ((b[k] - a[k]) + (c[k] - d[k])) * 0.0625
    results[k] = C.from_number(if predictor is :cubic { curve } else { middle })
    has_unknown |= not curve.is_finite()
  }

  if not has_unknown { return }
  for k in 0..n {
    // A cell between two unknown ones is probably the same marker, so the inside of a hole is free.
    interpolated = C.from_number(interpolate(predictor, a[k], b[k], c[k], d[k]))
    results[k] = if b[k].is_finite() | c[k].is_finite() { interpolated } else { before[k] }
  }
}

inline fn numbers<C: Cell, n>(cells: [C]) -> [C.Number; n] {
  var row = [C.Number(0); n]
  for k in 0..n { row[k] = cells[k].number() }
  row
}

// Takes the four neighbors in order, and uses those that are finite.
pub inline fn interpolate<N: Float + Ordered>(predictor: Predictor, a: N, b: N, c: N, d: N) -> N {
  // How much the line through each pair of neighbors rises as it comes toward the cell.
  (has_a, has_d) = (a.is_finite(), d.is_finite())
  rise_before = if has_a { b - a } else { 0.0 }
  rise_after = if has_d { c - d } else { 0.0 }

  // With a far neighbor on just one side, the curve is the parabola through the three.
  bend = if has_a & has_d {
    (rise_before + rise_after) * 0.0625
  } else if has_a {
    (rise_before + (b - c)) * 0.125
  } else if has_d {
    (rise_after + (c - b)) * 0.125
  } else {
    0.0
  }

  middle = b * 0.5 + c * 0.5
  between = if predictor is :cubic { middle + bend } else { middle }
  one_sided = if b.is_finite() { b + rise_before * 0.5 } else { c + rise_after * 0.5 }
  if b.is_finite() & c.is_finite() { between } else { one_sided }
}
