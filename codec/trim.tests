// The cells are repeated, so that each is in a whole row and in what's left over after the rows.
fn trimmed<C: Cell>(cells: [C], bounds: Bounds, listed: [C] = []) -> List<C> {
  var repeated = List.filled_by(3 * lanes - 1, at => cells[at % cells.size])
  expect Trimmer<C>.new(bounds, listed).trim(edit repeated)
  for at, found in repeated { expect found.is_same(repeated[at % cells.size]) }
  copy repeated[..cells.size]
}

const unit = Bounds { lowest: 0.0, highest: 1.0 }

test "a value is moved to the bound that it's past" {
  cells = [-1e300, -0.1, 0.0, 0.5, 1.0, 1.1]
  expect trimmed(cells, unit) == [0.0, 0.0, 0.0, 0.5, 1.0, 1.0]
  expect trimmed(cells, Bounds { lowest: 0.5 }) == [0.5, 0.5, 0.5, 0.5, 1.0, 1.1]
  expect trimmed(cells, Bounds { highest: 0.5 }) == [-1e300, -0.1, 0.0, 0.5, 0.5, 0.5]
  expect trimmed(cells, Bounds { lowest: 0.5, highest: 0.5 }) == [0.5; 6]
}

test "a zero of either sign is inside a bound of zero" {
  (zeros, bound) = ([0.0.bits(), (-0.0).bits()], each(0.0, -0.0))
  expect trimmed(zeros, Bounds { lowest: bound, highest: bound }) == zeros
}

test "infinities, NaNs and markers keep their bits" {
  land = F32(-9999.0).bits()
  kept: List<u32> = [0x7f80_0000, 0xff80_0000, 0x7f80_0001, 0xffc0_1234, land]
  listed = List.filled_by(each(0, 100), n => F32(n + 3).bits()) + [land]
  expect trimmed(kept + [F32(2.0).bits()], unit, listed) == kept + [F32(1.0).bits()]
}

test "a value stops short of a bound that's a marker, and of any markers just inside it" {
  under_one = 1.0.nextafter(0.0)
  expect trimmed([-0.1, -0.0, 1.0, 1.1], unit, [0.0, 1.0, under_one])
    == [5e-324, 0.0, 1.0, under_one.nextafter(0.0)]
}

test "a bound that a cell can't hold is rounded inward" {
  (cells, tenth) = ([F32(-1.0), 1.0], F32(0.1).nextafter(0.0))
  expect trimmed(cells, Bounds { lowest: -0.1, highest: 0.1 }) == [-tenth, tenth]
  expect trimmed(cells, Bounds { lowest: 1e-300, highest: 1e300 }) == [1e-45, 1.0]
  expect trimmed(cells, Bounds { lowest: -1e300, highest: -1e-300 }) == [-1.0, -1e-45]
}

test "bounds with no value inside them only suit a grid that has no values" {
  bounds = each(
    Bounds { lowest: 0.1, highest: 0.1 },
    Bounds { lowest: 1e300 },
    Bounds { highest: -1e300 },
    Bounds { lowest: 5.0, highest: 5.0 },
  )

  trimmer = Trimmer<F32>.new(bounds, [5.0])
  var cells: List<F32> = [5.0, F32.infinity()]
  expect trimmer.trim(edit cells) and cells == [5.0, F32.infinity()]
  cells.push(0.1)
  expect not trimmer.trim(edit cells)
}

test "each thread's part is trimmed" {
  var cells = List.filled(2 * part_size + 3, 2.0)
  expect Trimmer<F64>.new(unit, []).trim(edit cells) and cells.all(found => found == 1.0)
}

test "the first cell that's refused is found, in any row of any part" {
  (trimmer, quantizer) =
    (Trimmer<F64>.new(unit, [-9999.0]), Quantizer<F64>.new(:absolute(0.1), [-9999.0]))
  var cells = List.filled_by(2 * part_size + 3, at => [0.5, -9999.0, 1.05, 0.0][at / 9 % 4])
  expect trimmer.find_refused(cells, quantizer) is none
  for at in [2 * part_size + 2, 2 * part_size, part_size + 33, part_size - 1, 1, 0] {
    cells[at] = 1.2
    expect trimmer.find_refused(cells, quantizer) == at
  }
}
