// Pins the files that a few bell-shaped grids give, so that a change to the encoder's choices is
// noticed. A bell takes only arithmetic that rounds in the same way everywhere.

import gridpress { Cell, Limit, Shape }
import ./any_limit
import ./grids { Place }
import ./promise

fn bell(place: Place, center: Place, spread: F64) -> F64 {
  var height = spread / (spread + place.distance_squared(center))
  for _ in 0..4 { height *= height }
  height
}

// Returns the file and its cells, having checked every one.
fn round_trip<C: Cell>(
  cells: [C],
  shape: Shape,
  limit: Limit,
  missing: [C] = [],
  lowest: F64? = none,
  highest: F64? = none,
) -> (List<u8>, List<C>) {
  stored = any_limit.compress(cells, shape, limit, missing, lowest, highest)
  returned = gridpress.decompress<C>(stored).cells
  expect promise.are_kept(cells, returned, limit, missing)
  expect not returned.any(found => promise.is_outside(found, lowest, highest, missing))
  (stored, returned)
}

// A file's size, and its last four bytes, which are the checksum of the rest.
fn fingerprint(stored: [u8]) -> (Size, u32) { (stored.size, stored.load_be32(stored.size - 4)) }

const plane = Shape { x: 300, y: 300, z: 1 }

fn flat_bell() -> List<F32> {
  grids.cells<F32>(plane, place => bell(place, Place { i: 150.0, j: 150.0, k: 0.0 }, 2000.0))
}

test "a plane's floor can go unused, whichever way it lies" {
  shape = each(plane, Shape { x: 300, y: 1, z: 300 }, Shape { x: 1, y: 300, z: 300 })
  (stored, returned) = round_trip(flat_bell(), shape, :relative(0.01, 1e-12))
  expect stored.size == 1419 and not returned.has(0.0)
  expect returned == round_trip(flat_bell(), shape, :relative(0.01, 0.0)).1
}

test "the same cells in one long row use their floor" {
  row = Shape { x: 90_000, y: 1, z: 1 }
  (stored, returned) = round_trip(flat_bell(), row, :relative(0.01, 1e-12))
  expect stored.size == 5287 and returned.count(found => found == 0.0) == 60_967
}

const block = Shape { x: 100, y: 90, z: 80 }

fn solid_bell(place: Place) -> F64 { bell(place, Place { i: 30.0, j: 40.0, k: 50.0 }, 400.0) }

fn coast<C: Cell>(limit: Limit) -> (Size, u32) {
  cells = grids.cells<C>(block, place => if place.i < 8.0 { -9999.0 } else { solid_bell(place) })
  fingerprint(round_trip(cells, block, limit, [C.from_number(-9999.0)], 0.0, 1.0).0)
}

test "a coast, with a marker and bounds" {
  set_time_limit(120s)
  (limit, narrow, wide) = each(
    (Limit.absolute(1e-5), (57_792, u32(0x3863_62ae)), (26_034, u32(0xfa34_b0f8))),
    (Limit.relative(0.001, 0.0), (35_203, u32(0xd710_0afa)), (35_254, u32(0x2e56_611e))),
    (Limit.relative(0.001, 1e-12), (30_160, u32(0xc313_1955)), (30_217, u32(0xdb76_c42e))),
  )

  expect coast<F32>(limit) == narrow
  expect coast<F64>(limit) == wide
}

fn mostly_zeros<C: Cell>() -> (Size, u32) {
  cells = grids.cells<C>(block, place => {
    height = solid_bell(place)
    if height > 1e-6 { height } else { 0.0 }
  })

  (stored, returned) = round_trip(cells, block, :relative(0.001, 0.0))
  expect returned.count(found => found.number() == 0.0) == 666_189
  fingerprint(stored)
}

test "a grid that's mostly zeros" {
  set_time_limit(120s)
  expect mostly_zeros<F32>() == (16_498, 0x45d4_1ed3)
  expect mostly_zeros<F64>() == (16_554, 0x9c27_6222)
}
