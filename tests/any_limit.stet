// Compresses with either kind of limit.

import gridpress { Cell, Limit, Shape }

pub fn compress<C: Cell>(cells: [C], shape: Shape, limit: Limit, missing: [C]) -> List<u8> {
  match limit {
    :absolute(max_error) => gridpress.compress(cells, shape, max_error, missing)
    :relative(fraction, floor) =>
      gridpress.compress_relative(cells, shape, fraction, floor, missing)
  }
}
