// Compares the package with its first release, which is the plain version of the same method. A
// file that the first release would have written still opens, and has the very same cells as a new
// one that has the same predictors.

import gridpress { Cell, Predictor, Shape }
import random
import ./version_1_writer

type Width = Int where 1 <= it <= 70
type Side = Int where 1 <= it <= 10

// Returns the sizes of the first release's file and of the new one.
fn expect_same_cells<C: Cell + Equal>(
  cells: [C],
  shape: Shape,
  max_error: F64,
  missing: [C],
) -> (Size, Size) {
  stored = gridpress.compress(cells, shape, max_error, missing)
  first = version_1_writer.compress(
    cells,
    shape,
    max_error,
    missing,
    gridpress.describe(stored).predictors,
  )
  expect gridpress.decompress<C>(first) == gridpress.decompress<C>(stored)
  expect gridpress.describe(first) == gridpress.describe(stored)
  (first.size, stored.size)
}

// Waves that get rougher along z, with land wherever they're above `shore`.
fn sea(shape: Shape, shore: F64, edit rng: random.Rng) -> List<F64> {
  List.filled_by(shape.x * shape.y * shape.z, i => {
    (x, y, z) = (F64(i % shape.x), F64(i / shape.x % shape.y), F64(i / shape.x / shape.y))
    wave = (x * 0.07).sin() * (y * 0.11 + 1.0).cos() + 0.3 * (z * 0.2 + x * 0.3).sin()
    if wave > shore { -9999.0 } else { wave + 1e-4 * z * rng.normal() }
  })
}

test "generated grids come back as they did" (x: Width, y: Side, z: Side, seed: u32) {
  var rng = random.new(seed)
  shape = Shape { x, y, z }
  var cells = sea(shape, 2.0 * rng.normal(), edit rng)
  for _ in 0..rng.below(8) {
    cells[rng.below(cells.size)] = [F64.nan(), F64.infinity(), -0.0, 1e30, 5e-324][rng.below(5)]
  }

  max_error = [0.0, 1e-44, 1e-12, 1e-7, 1e-5, 1e-3, 0.1, 1e4][rng.below(8)]
  missing = [-9999.0, 0.0][..rng.below(3)]
  _ = expect_same_cells(cells.map(n => n.bits()), shape, max_error, missing.map(n => n.bits()))
  _ = expect_same_cells(
    cells.map(n => F32(n).bits()),
    shape,
    max_error,
    missing.map(n => F32(n).bits()),
  )
}

test "a grid with several slabs and blocks comes back as it did, and is about as small" {
  set_time_limit(120s)
  var rng = random.new(1)
  shape = Shape { x: 150, y: 61, z: 20 }
  cells = sea(shape, each(0.4, 9.0), edit rng).map(n => F32(n))
  (before, now) = expect_same_cells(cells, shape, each(1e-3, 1e-5), [-9999.0])
  expect now <= before * 103 / 100
}
