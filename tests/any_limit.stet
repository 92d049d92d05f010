// Compresses with either kind of limit, and any bounds.

import gridpress { Cell, Limit, Shape }

pub fn compress<C: Cell>(
  cells: [C],
  shape: Shape,
  limit: Limit,
  missing: [C],
  lowest: F64? = none,
  highest: F64? = none,
) -> List<u8> {
  if lowest is not none or highest is not none {
    return gridpress.compress_bounded(cells, shape, limit, lowest, highest, missing)
  }

  match limit {
    :absolute(max_error) => gridpress.compress(cells, shape, max_error, missing)
    :relative(fraction, floor) =>
      gridpress.compress_relative(cells, shape, fraction, floor, missing)
  }
}
