import random
import ./codec/refine
import ./codec/regions { Region }
import ./codec/sample
import ./tests/forgery
import ./tests/promise

fn cube(side: Size) -> Shape { Shape { x: side, y: side, z: side } }

fn waves(shape: Shape) -> List<F32> {
  List.filled_by(shape.count(), i => {
    (x, y, z) = (i % shape.x, i / shape.x % shape.y, i / shape.x / shape.y)
    (F32(x) * 0.11).sin() * (F32(y) * 0.07).cos() + (F32(z) * 0.09).sin()
  })
}

test "a smooth grid shrinks, and comes back within the limit" {
  cells = waves(cube(40))
  stored = compress(cells, cube(40), max_error: 1e-3)
  expect stored.size < cells.size * 4 / 20

  grid = decompress<F32>(stored)
  expect grid.shape == cube(40) and promise.are_kept(cells, grid.cells, :absolute(1e-3), [])
}

test "a grid describes itself" {
  shape = Shape { x: 1, y: 30, z: 20 }
  found = describe(compress(waves(shape), shape, 1e-5, missing: [-9999.0]))
  expect found.shape == shape and found.float_bits == 32 and found.max_error == 1e-5
  expect found.limit == :absolute(1e-5) and found.missing == [-9999.0]
  expect found.predictors.size == 4 and found.predictors.last() == :cubic

  level_grid = describe(compress([7.0; 125], cube(5), 0.1, missing: [1e300]))
  expect level_grid.float_bits == 64 and level_grid.missing == [1e300]
  expect level_grid.predictors == [:linear, :linear]
}

test "a relative limit doesn't pass for an absolute one" {
  found = describe(compress_relative(waves(cube(5)), cube(5), each(0.0, 0.1), floor: 0.3))
  expect found.limit is :relative(_, floor) and floor == 0.3
  expect found.max_error == F64.infinity()
}

test "an empty grid keeps its shape" {
  shape =
    each(cube(0), Shape { x: 0, y: 1 << 50, z: 1 << 50 }, Shape { x: 1 << 50, y: 1 << 50, z: 0 })
  expect decompress<F64>(compress<F64>([], shape, 1.0)) == Grid<F64> { shape, cells: [] }
}

test "a wrong shape or an impossible limit is refused" {
  cells = [1.0; 8]
  expect compress(
    cells,
    each(cube(0), cube(1), cube(3), cube(1 << 40)),
    0.1,
  ) fails :wrong_cell_count
  expect compress(cells, cube(2), each(-0.1, F64.nan(), F64.infinity())) fails :invalid_max_error
}

test "cells have to be read at their own width, as floats or as bit patterns" {
  stored = compress(waves(cube(6)), cube(6), 0.01)
  expect decompress<F64>(stored) fails :wrong_precision(32)
  expect decompress<u64>(stored) fails :wrong_precision(32)
  expect decompress<u32>(stored).cells == decompress<F32>(stored).cells.map(x => x.bits())
  expect compress(waves(cube(6)).map(x => x.bits()), cube(6), 0.01) == stored
}

test "a grid over the caller's limit is refused" {
  stored = compress([0.0; 27], cube(3), 0.1)
  expect decompress<F64>(stored, max_bytes: 27 * 8).cells.size == 27
  expect decompress<F64>(stored, max_bytes: 27 * 8 - 1) fails :too_large(Shape { x: 3, .. })
}

// Writes bounds into a file that had none.
fn with_bounds(stored: [u8], lowest: F64, highest: F64) -> List<u8> {
  (header, levels) = forgery.take_apart(stored)
  bounded = Header { ..header, version: header.version + 2, bounds: Bounds { lowest, highest } }
  container.assemble(bounded, levels)
}

test "a file's values are trimmed to its bounds, and it's damaged if they can't be" {
  shape = cube(each(2, 9))  // The first is all lattice.
  stored = compress(waves(shape), shape, 0.001)
  expect decompress<F32>(with_bounds(stored, 0.0625, 0.125)).cells
    == decompress<F32>(stored).cells.map(found => found.clamp(0.0625, 0.125))
  expect decompress<F32>(with_bounds(stored, 0.1, 0.1)) fails :damaged
}

test "a limit near a float's own precision still shrinks the grid" {
  // Floats are 3e-5 apart here. If the step ignored that, many cells would be stored whole.
  cells = waves(cube(40)).map(wave => 290.0 + wave)
  expect compress(cells, cube(40), max_error: each(0.0, 1e-6, 2.9e-5, 6e-5)).size
    < cells.size * 4 / 9
}

test "a smooth grid of tiny values shrinks too" {
  cells = waves(cube(40)).map(wave => (3.0 + wave) * 1e-35)
  expect compress(cells, cube(40), max_error: each(0.0, 1e-40)).size < cells.size * 4 / 3
}

// The cells, which are from 1 to 5, and the limit are all multiplied by 2^power.
fn size_in_units<C: Cell>(power: Int, max_error: F64) -> Size {
  cells = waves(cube(16)).map(wave => C.from_number(C.Number((3.0 + F64(wave)).ldexp(power))))
  compress(cells, cube(16), max_error.ldexp(power)).size
}

type Power = Int where -1022 <= it <= 1021

test "a grid shrinks as well in any units that its floats can hold" (power: Power) {
  max_error = each(0.0, 1e-6, 1e-3)
  expect size_in_units<F64>(power, max_error) <= size_in_units<F64>(0, max_error) * 105 / 100
  expect size_in_units<F32>(power * 126 / 1022, max_error)
    <= size_in_units<F32>(0, max_error) * 105 / 100
}

test "each level is stored with the predictor that was cheaper for it" (seed: u32) {
  // Waves that are smooth at the fine levels are noise at the coarse ones, so both predictors win.
  var rng = random.new(seed)
  (shape, noise) = (Shape { x: 33, y: 12, z: 9 }, F32(10.0.powi(-rng.below(7))))
  cells = waves(shape).map(wave => (4.0 * wave).sin() + noise * F32(rng.normal()))
  stored = compress(cells, shape, max_error: 1e-4)
  (returned, levels) = (decompress<F32>(stored).cells, container.parse(stored).levels)
  for depth, found in levels.reversed() {
    view = View.of(shape).halvings()[depth]
    source = sample.Source {
      cells,
      view,
      coarse: refine.with_margins(view.halved().gather(returned)),
      quantizer: Quantizer.new(:absolute(1e-4), [], cells),
    }

    costs = source.costs([Region { x: 0, y: 0, z: 0, shape: view.shape }], :plain)
    expect 8 * found.slabs[0].size == min(costs.linear, costs.cubic)
    expect (found.predictor == :linear) == (costs.linear <= costs.cubic)
  }
}

test "a failure says what to change" {
  expect "{InvalidInput.invalid_max_error}"
    == "max_error has to be a finite number that's 0 or more"
  expect "{InvalidRelativeInput.invalid_fraction}"
    == "fraction has to be at least 0 and less than 1"
  expect "{InvalidRelativeInput.invalid_floor}"
    == "floor has to be a finite number that's 0 or more"
  expect "{InvalidBoundedInput.invalid_bounds}"
    == "the bounds have to be finite, and lowest can't be more than highest"
  expect "{InvalidBoundedInput.cell_out_of_bounds(7)}"
    == "cell 7 can't be brought inside the bounds within the limit; if it seems to be on "
      + "a bound, the rounding of 32-bit cells may have put it just outside"
  expect "{Unreadable.too_large(cube(3))}" == "a grid of 3 by 3 by 3 cells is more than max_bytes"
  expect "{Unreadable.wrong_precision(64)}"
    == "the grid has 64-bit cells, and has to be read as those"
}
