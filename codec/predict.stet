// Predicts a cell from the two cells on either side of it along one axis:
//
//     far_before     before  cell  after     far_after
//         -3           -1     0     +1          +3
//
// A neighbor is *known* if it's finite and isn't a missing-value marker. Only known neighbors are
// interpolated, so a marker such as -9999 doesn't spoil the cells around it. A neighbor that's
// outside the grid is passed as a NaN, so a grid's edge is handled as a hole in it would be.

import ./cell { Cell }

pub type Predictor = linear | cubic

// The neighbors of a run of cells. Item k of each slice belongs to the run's cell k.
pub data Neighbors<C: Cell> { far_before: [C], before: [C], after: [C], far_after: [C] }

pub simd fn predict_run<C: Cell>(
  predictor: Predictor,
  neighbors: Neighbors<C>,
  markers: [C],
  edit predicted: [C],
) {
  // A loop over the markers can't be vectorized, so the usual counts have loops of their own.
  match markers {
    [] => predict_each(predictor, neighbors, edit predicted, n => n.is_finite())
    [marker] => {
      missing = marker.number()
      predict_each(predictor, neighbors, edit predicted, n => n.is_finite() & (n != missing))
    }
    else => predict_each(predictor, neighbors, edit predicted, n => {
      n.is_finite() and markers.all(marker => n != marker.number())
    })
  }
}

inline fn predict_each<C: Cell>(
  predictor: Predictor,
  neighbors: Neighbors<C>,
  edit predicted: [C],
  is_known: fn(C.Number) -> Bool,
) {
  size = predicted.size
  far_before = neighbors.far_before[..size]
  before = neighbors.before[..size]
  after = neighbors.after[..size]
  far_after = neighbors.far_after[..size]
  is_cubic = predictor is :cubic
  for k in 0..size {
    (a, b) = (far_before[k].number(), before[k].number())
    (c, d) = (after[k].number(), far_after[k].number())
    (has_a, has_b, has_c, has_d) = (is_known(a), is_known(b), is_known(c), is_known(d))

    // How much the line through each pair of neighbors rises as it comes toward the cell.
    rise_before = if has_a { b - a } else { 0.0 }
    rise_after = if has_d { c - d } else { 0.0 }

    // With a far neighbor on just one side, the curve is the parabola through the three.
    bend = if has_a & has_d {
      (rise_before + rise_after) * 0.0625
    } else if has_a {
      (rise_before + (b - c)) * 0.125
    } else if has_d {
      (rise_after + (c - b)) * 0.125
    } else {
      0.0
    }

    middle = b * 0.5 + c * 0.5
    between = if is_cubic { middle + bend } else { middle }
    number = if has_b & has_c {
      between
    } else if has_b {
      b + rise_before * 0.5
    } else {
      c + rise_after * 0.5
    }

    // A cell between two unknown ones is probably the same marker, so the inside of a hole is free.
    predicted[k] = if has_b | has_c { C.from_number(number) } else { before[k] }
  }
}
