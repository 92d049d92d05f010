// If several things are wrong with a call, the first is the one that's reported.

import gridpress { Cell, Limit, Shape }

const cells = [F32(2); 8]
const right = Shape { x: 2, y: 2, z: 2 }
const wrong = Shape { x: 2, y: 2, z: 3 }

fn bounded_refusal(shape: Shape, limit: Limit) -> Text {
  _ = gridpress.compress_bounded(cells, shape, limit, lowest: 1.0, highest: 0.0) catch e {
    return "{e}"
  }

  "accepted"
}

test "the shape is checked first, then the limit, and then the bounds" {
  expect bounded_refusal(wrong, :relative(1.0, -1.0))
    == "the number of cells doesn't match the shape"
  expect bounded_refusal(right, :relative(1.0, -1.0))
    == "fraction has to be at least 0 and less than 1"
  expect bounded_refusal(right, :relative(0.01, -1.0))
    == "floor has to be a finite number that's 0 or more"
  expect bounded_refusal(right, :absolute(-1.0))
    == "max_error has to be a finite number that's 0 or more"
  expect bounded_refusal(right, :relative(0.01, 0.0))
    == "the bounds have to be finite, and lowest can't be more than highest"
}

test "the order is the same without bounds" {
  expect gridpress.compress(cells, wrong, -1.0) fails e
    and "{e}" == "the number of cells doesn't match the shape"
  expect gridpress.compress_relative(cells, wrong, 1.0, -1.0) fails e
    and "{e}" == "the number of cells doesn't match the shape"
  expect gridpress.compress_relative(cells, right, 1.0, -1.0) fails e
    and "{e}" == "fraction has to be at least 0 and less than 1"
}

fn opening_refusal<C: Cell>(stored: [u8]) -> Text {
  _ = gridpress.decompress<C>(stored, max_bytes: 1) catch e { return "{e}" }
  "accepted"
}

test "a file is checked for its kind, version, checksum, width and size, in that order" {
  stored = gridpress.compress(cells, right, 0.01)
  var newer = copy stored, damaged = copy stored
  newer[4] = 6
  damaged[stored.size - 1] ^= 1
  expect opening_refusal<F64>([]) == "this isn't a compressed grid"
  expect opening_refusal<F64>(newer) == "the grid is in version 6 of the format, and not 5"
  expect opening_refusal<F64>(damaged) == "the compressed grid is damaged"
  expect opening_refusal<F64>(stored) == "the grid has 32-bit cells, and has to be read as those"
  expect opening_refusal<F32>(stored) == "a grid of 2 by 2 by 2 cells is more than max_bytes"
}
