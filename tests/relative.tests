// Tests a relative limit as a caller would: on typical fields, at the edges of both widths, and
// with numbers that are refused.

import crc
import gridpress { Cell, Limit, Shape }
import ./any_limit
import ./grids
import ./promise

const large = Shape { x: 96, y: 96, z: 96 }
const small = Shape { x: 16, y: 16, z: 16 }

fn density() -> List<F32> {
  grids.cells<F32>(large, place => (14.0 * place.wave()).exp())
}

fn cloud() -> List<F32> {
  grids.cells<F32>(large, place => 0.001 * max(0.0, place.wave() - 0.2))
}

fn wind() -> List<F32> { grids.cells<F32>(large, place => 30.0 * place.wave()) }

// Returns the file's size and its cells, having checked every one.
fn round_trip(cells: [F32], limit: Limit) -> (Size, List<F32>) {
  stored = any_limit.compress(cells, large, limit, [])
  returned = gridpress.decompress<F32>(stored).cells
  for at, given in cells { expect promise.is_kept(given, returned[at], limit) }
  (stored.size, returned)
}

test "a density" {
  set_time_limit(120s)
  (size, returned) = round_trip(density(), :relative(0.01, 0.0))
  expect size <= 55_000 and returned.all(found => found > 0.0)
}

test "cloud water" {
  set_time_limit(120s)
  (limit, max_size) =
    each((Limit.relative(0.01, 0.0), 160_000), (Limit.relative(0.0, 1e-6), 100_000))
  expect round_trip(cloud(), limit).0 <= max_size
}

test "a wind" {
  set_time_limit(120s)
  (size, returned) = round_trip(wind(), :relative(0.01, 0.01))
  expect size <= 230_000

  at_zero = returned.chunks(96).map(line => line[0].bits())
  expect at_zero == wind().chunks(96).map(line => line[0].bits())
  expect Set.of(at_zero) == Set.of([u32(0), 0x8000_0000])
}

test "a wind's file is described and opened as any other is" {
  set_time_limit(120s)
  stored = gridpress.compress_relative(wind(), large, 0.01, floor: 0.01)
  expect gridpress.describe(stored).limit == :relative(0.01, 0.01)
  expect gridpress.decompress<F32>(stored, max_bytes: 3_538_944).shape == large
  expect gridpress.decompress<F32>(stored, max_bytes: 3_538_943) fails :too_large(_)

  // Earlier releases refuse any version but 1 and 2.
  expect stored[4] == 3

  var changed = copy stored
  for at, byte in stored {
    changed[at] ^= u8(1) << (at % 8)
    expect gridpress.decompress<F32>(changed) fails _
    changed[at] = byte
  }

  // The fraction is at byte 9, and the floor follows it.
  for (at, number) in [(9, 1.0), (9, F64.nan()), (17, -1.0), (17, F64.infinity())] {
    var forged = copy stored[..stored.size - 4]
    expect forged.load_le64(at) == 0.01.bits()
    forged.store_le64(at, number.bits())
    forged.put_le32(crc.crc32c(0, forged))
    expect gridpress.decompress<F32>(forged) fails :damaged
    expect gridpress.describe(forged) fails :damaged
  }
}

fn repeating<C: Cell>(cells: [C]) -> List<C> {
  List.filled_by(16 * 16 * 16, at => cells[at % cells.size])
}

fn cell_of<C: Cell>(number: F64) -> C { C.from_number(C.Number(number)) }

fn expect_edges<C: Cell + Equal>(nan: C) {
  (largest, land) = (F64(C.Number.max_value()), cell_of<C>(-9999.0))
  edges = [cell_of<C>(0.0), cell_of<C>(-0.0), C.from_pattern(1), C.from_pattern(3)].list()
    + [cell_of<C>(F64.infinity()), nan, land]
    + [-9998.5, 1.0, largest, -largest].map(number => cell_of<C>(number))
  cells = repeating(edges)
  stored = gridpress.compress_relative(cells, small, 0.25, missing: [land])
  for at, found in gridpress.decompress<C>(stored).cells {
    number = F64(found.number())
    expect match at % 11 {
      7 => -12498.125 <= number <= -7498.875 and number != -9999.0
      8 => 0.75 <= number <= 1.25
      9 => 0.75 * largest <= number <= largest
      10 => 0.75 * largest <= -number <= largest
      else => found == cells[at]
    }
  }

  exact = gridpress.compress_relative(cells, small, 0.0, missing: [land])
  expect gridpress.decompress<C>(exact).cells == cells
}

test "the edges of both widths" {
  expect_edges<u32>(0x7fc0_1234)
  expect_edges<u64>(0x7ff8_0000_0000_07a2)
}

test "cells under the floor keep to their side of zero" {
  (cells, missing) = (repeating<F32>([1e-9, -1e-9, 0.0]), [F32(0)][..each(0, 1)])
  stored = gridpress.compress_relative(cells, small, 0.01, 1e-6, missing)
  for at, found in gridpress.decompress<F32>(stored).cells {
    expect promise.is_kept(cells[at], found, :relative(0.01, 1e-6), missing)
    expect [found >= 0.0, found <= 0.0, found.bits() == 0][at % 3]
    expect missing.is_empty() or at % 3 == 2 or found != 0.0
  }
}

test "a bad fraction, floor or shape is refused as that" {
  (cells, bad) = (repeating<F32>([1.0, -2.0, 0.0]), each(-0.01, -1.0, F64.infinity(), F64.nan()))
  expect gridpress.compress_relative(cells, small, each(1.0, bad)) fails :invalid_fraction
  expect gridpress.compress_relative(cells, small, 0.01, floor: bad) fails :invalid_floor
  expect gridpress.compress_relative(cells, large, 0.01) fails :wrong_cell_count
}

test "the loosest limits are accepted, and so is an empty grid" {
  cells = repeating<F32>([1.0, -2.0, 0.0])
  stored = gridpress.compress_relative(cells, small, 0.999, floor: 1e300)
  expect gridpress.describe(stored).limit == :relative(0.999, 1e300)
  for at, found in gridpress.decompress<F32>(stored).cells {
    expect promise.is_kept(cells[at], found, :relative(0.999, 1e300))
  }

  shape = Shape { x: 5, y: 0, z: 1 << 50 }
  empty = gridpress.decompress<F32>(gridpress.compress_relative<F32>([], shape, 0.999, 1e300))
  expect empty.shape == shape and empty.cells.is_empty()
}

test "an absolute limit gives the bytes that it always did" {
  set_time_limit(120s)
  stored = gridpress.compress(density(), large, 0.01)
  expect (stored.size, crc.crc32(0, stored)) == (558832, 3859579285)
  found = gridpress.describe(stored)
  expect found.limit == :absolute(0.01) and found.max_error == 0.01
}
