// Tests bounds as a caller would: on fields that sit on them, with bounds or cells that are
// refused, and where they meet markers, zeros and 32-bit rounding.

import crc
import gridpress { Cell, Limit, Shape }
import ./grids
import ./promise

const large = Shape { x: 96, y: 96, z: 96 }
const small = Shape { x: 8, y: 8, z: 8 }
const either_limit = [Limit.absolute(0.01), :relative(0.01, 0.0)]

fn volume_fraction<C: Cell>() -> List<C> {
  grids.cells<C>(large, place => min(1.0, max(0.0, 0.5 + 8.0 * place.wave())))
}

fn seawater<C: Cell>() -> List<C> {
  grids.cells<C>(large, place => max(-1.8, 10.0 * place.wave()))
}

test "a volume fraction, with either kind of limit" {
  set_time_limit(120s)
  (limit, max_size) = each((either_limit[0], 120_000), (either_limit[1], 150_000))
  cells = volume_fraction<F32>()
  stored = gridpress.compress_bounded(cells, large, limit, lowest: 0.0, highest: 1.0)
  returned = gridpress.decompress<F32>(stored).cells
  expect stored.size <= max_size and promise.are_kept(cells, returned, limit, [])
  expect returned.all(found => 0.0 <= found <= 1.0)
  if limit is :relative(_, _) {
    for at, given in cells { expect (returned[at] > 0.0) == (given > 0.0) }
  }
}

test "seawater, as floats and as bit patterns" {
  set_time_limit(120s)
  (cells, limit) = (seawater<F64>(), Limit.absolute(0.05))
  stored = gridpress.compress_bounded(cells, large, limit, lowest: -1.8)
  returned = gridpress.decompress<F64>(stored).cells
  expect stored.size <= 64_000 and promise.are_kept(cells, returned, limit, [])
  expect returned.all(found => found >= -1.8)

  expect gridpress.compress_bounded(seawater<u64>(), large, limit, lowest: -1.8) == stored
  expect gridpress.decompress<u64>(stored).cells == returned.map(found => found.bits())
}

test "with no error allowed, every bit comes back" {
  set_time_limit(120s)
  cells = volume_fraction<u32>()
  stored = gridpress.compress_bounded(cells, large, :absolute(0.0), 0.0, 1.0)
  expect gridpress.decompress<u32>(stored).cells == cells
}

test "the bounds may be equal" {
  stored = gridpress.compress_bounded([5.0; 512], small, :absolute(1.0), 5.0, 5.0)
  expect gridpress.decompress<F64>(stored).cells == [5.0; 512]

  shape = Shape { x: 8, y: 0, z: 8 }
  empty = gridpress.compress_bounded<F64>([], shape, :absolute(1.0), 5.0, 5.0)
  expect gridpress.decompress<F64>(empty) == gridpress.Grid<F64> { shape, cells: [] }
}

test "bad bounds are refused as that" {
  (cells, limit) = ([0.5; 512], each(either_limit))
  bad = each(F64.nan(), F64.infinity(), -F64.infinity())
  expect gridpress.compress_bounded(cells, small, limit, 1.0, 0.0) fails :invalid_bounds
  expect gridpress.compress_bounded(cells, small, limit, lowest: bad) fails :invalid_bounds
  expect gridpress.compress_bounded(cells, small, limit, highest: bad) fails :invalid_bounds
  expect gridpress.compress_bounded(cells, small, limit, bad, 1.0) fails :invalid_bounds
  expect gridpress.compress_bounded(cells, small, limit, 0.0, bad) fails :invalid_bounds
}

test "a bad shape or limit is refused as it is without bounds" {
  (cells, bad) = ([0.5; 512], each(-0.01, F64.infinity(), F64.nan()))
  expect gridpress.compress_bounded(cells, large, :absolute(0.1), 0.0) fails :wrong_cell_count
  expect gridpress.compress_bounded(cells, small, :absolute(bad), 0.0) fails :invalid_max_error
  expect gridpress.compress_bounded(cells, small, :relative(bad, 0.0), 0.0) fails :invalid_fraction
  expect gridpress.compress_bounded(cells, small, :relative(0.1, bad), 0.0) fails :invalid_floor
}

test "without bounds, the bytes are what they always were" {
  set_time_limit(120s)
  files = [
    gridpress.compress(volume_fraction<F32>(), large, 0.01),
    gridpress.compress_relative(volume_fraction<F32>(), large, 0.01),
    gridpress.compress(seawater<F64>(), large, 0.05),
  ]

  expect files.map(stored => (stored.size, crc.crc32(0, stored)))
    == [(104_901, 1739746032), (129_804, 856473894), (55_662, 1733990693)]
}

// They're from 0 to 1, and many are on each bound.
fn shares() -> List<F32> {
  List.filled_by(512, at => (0.5 + (F32(at) * 0.3).sin()).clamp(0.0, 1.0))
}

test "with neither bound, it's the same as the other calls" {
  expect gridpress.compress_bounded(shares(), small, :absolute(0.01))
    == gridpress.compress(shares(), small, 0.01)
  expect gridpress.compress_bounded(shares(), small, :relative(0.01, 0.1))
    == gridpress.compress_relative(shares(), small, 0.01, 0.1)
}

test "a file gives the caller's own bounds, and has a version that earlier releases refuse" {
  limit = each(either_limit)
  stored = gridpress.compress_bounded(shares(), small, limit, highest: 1.1)
  found = gridpress.describe(stored)
  expect found.limit == limit and found.lowest is none and found.highest == 1.1
  expect gridpress.describe(gridpress.compress_bounded(shares(), small, limit, -0.1)).lowest == -0.1
  expect stored[4] > 3
}

test "markers and infinities outside the bounds come back bit for bit" {
  (land, limit) = (F32(-9999.0).bits(), each(either_limit))
  holes: List<u32> = [land, 0x7f80_0000, 0xff80_0000, 0xffc0_1234]
  var cells = shares().map(share => share.bits())
  for at in 0..512 by 7 { cells[at] = holes[at % 4] }
  stored = gridpress.compress_bounded(cells, small, limit, 0.0, 1.0, missing: [land])
  returned = gridpress.decompress<u32>(stored).cells
  expect promise.are_kept(cells, returned, limit, [land])
  expect returned.all(bits => holes.has(bits) or 0.0 <= F32.from_bits(bits) <= 1.0)
}

test "a value doesn't come back as a bound that's a marker" {
  (cells, limit) = (shares().map(share => share.clamp(0.0001, 0.9999)), Limit.absolute(0.01))
  unbounded = gridpress.decompress<F32>(gridpress.compress(cells, small, 0.01, [0.0, 1.0])).cells
  expect unbounded.any(found => found < 0.0) and unbounded.any(found => found > 1.0)

  stored = gridpress.compress_bounded(cells, small, limit, 0.0, 1.0, missing: [0.0, 1.0])
  returned = gridpress.decompress<F32>(stored).cells
  expect promise.are_kept(cells, returned, limit, []) and returned.all(found => 0.0 < found < 1.0)
}

test "the first cell that's too far outside the bounds is refused" {
  var cells = shares()
  at = each(0, 1, 510)  // The first is in the lattice.
  (cells[at], cells[511]) = (each(-0.02, 1.02, -9999.0), 2.0)
  expect gridpress.compress_bounded(
    cells,
    small,
    each(either_limit),
    0.0,
    1.0,
  ) fails :cell_out_of_bounds(index) and index == at
}

test "a cell that has strayed by less than its allowed error comes back inside the bounds" {
  (cells, limit) = (shares().map(share => share * 1.005), each(either_limit))
  returned =
    gridpress.decompress<F32>(gridpress.compress_bounded(cells, small, limit, 0.0, 1.0)).cells
  expect promise.are_kept(cells, returned, limit, []) and returned.all(found => 0.0 <= found <= 1.0)
}

test "a relative limit won't move a zero, or take a cell across zero, to meet a bound" {
  (cells, limit) = (List.filled(512, each(0.0, -1e-9)), Limit.relative(0.01, 1.0))
  expect gridpress.compress_bounded(cells, small, limit, lowest: 1e-9) fails :cell_out_of_bounds(0)

  stored = gridpress.compress_bounded(cells, small, limit, lowest: 0.0)
  expect gridpress.decompress<F64>(stored).cells == [0.0; 512]
}

test "32-bit cells are compared exactly with a bound that they can't hold" {
  // The nearest 32-bit float is a little over 0.1.
  (cells, limit) = (shares().map(share => min(share, 0.1)), Limit.absolute(0.01))
  stored = gridpress.compress_bounded(cells, small, limit, highest: 0.1)
  expect gridpress.decompress<F32>(stored).cells.all(found => F64(found) <= 0.1)
  expect gridpress.compress_bounded(
    cells,
    small,
    :absolute(0.0),
    highest: 0.1,
  ) fails :cell_out_of_bounds(0)
  expect gridpress.compress_bounded(
    [F32(0.1); 512],
    small,
    limit,
    0.1,
    0.1,
  ) fails :cell_out_of_bounds(0)

  exact = gridpress.compress_bounded(cells, small, :absolute(0.0), highest: F64(F32(0.1)))
  expect gridpress.decompress<F32>(exact).cells == cells
}

test "a 32-bit cell that seems to be on its bound is refused with a word about rounding" {
  cells = [F32(0.7); 512]
  var message = ""
  _ = gridpress.compress_bounded(cells, small, :absolute(0.0), lowest: 0.7) catch e {
    expect e == :cell_out_of_bounds(0)
    message = "{e}"
  }

  expect message.starts_with("cell 0 ") and message.contains("rounding of 32-bit cells")

  stored = gridpress.compress_bounded(cells, small, :absolute(0.0), lowest: F64(F32(0.7)))
  expect gridpress.decompress<F32>(stored).cells == cells[..]
}
