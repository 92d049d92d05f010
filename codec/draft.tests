import gridpress
import random
import ../tests/promise
import ./shape { Shape }

const cube = Shape { x: 30, y: 30, z: 30 }

// It falls from 1 to about 1e-29, and has noise of up to this size.
fn plume(noise: F64) -> List<F32> {
  var rng = random.new(1)
  List.filled_by(cube.count(), at => {
    (i, j, k) = (at % 30 - 15, at / 30 % 30 - 15, at / 900 - 15)
    F32((F64(i * i + j * j + k * k) / -10.0).exp() + noise * rng.float())
  })
}

fn round_trip(cells: [F32], shape: Shape, floor: F64) -> List<F32> {
  stored = gridpress.compress_relative(cells, shape, 0.01, floor)
  expect gridpress.describe(stored).limit == :relative(0.01, floor)
  gridpress.decompress<F32>(stored).cells
}

test "a floor that would cost more than it saves goes unused" {
  cells = plume(0.0)
  expect round_trip(cells, cube, 1e-12) == round_trip(cells, cube, 0.0)
}

test "a floor that hides noise is used" { expect round_trip(plume(1e-13), cube, 1e-12)[1] == 0.0 }

test "one long row is only drafted with its floor" {
  row = Shape { x: cube.count(), y: 1, z: 1 }
  expect round_trip(plume(0.0), row, 1e-12)[1] == 0.0
}

test "a floor that goes unused still lets a cell stray outside the bounds" {
  cells = plume(0.0)
  stored = gridpress.compress_bounded(cells, cube, :relative(0.01, 1e-12), lowest: 1e-13)
  expect container.parse(stored).header.step == 0.0
  returned = gridpress.decompress<F32>(stored).cells
  expect promise.are_kept(cells, returned, :relative(0.01, 1e-12), [])
  expect returned.all(found => found >= 1e-13)
}
