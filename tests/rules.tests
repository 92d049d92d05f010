// Tests the promises in NOTES.md as a caller would, on grids that are meant to break them.

import crc
import gridpress { Cell, Limit, Shape }
import random
import ./any_limit
import ./promise
import ./version_1_writer

type Side = Int where 1 <= it <= 12

type Field = waves | noise | whole_numbers | any_bits | near_markers | extremes | islands

const markers = [-9999.0, 0.0, 1e20]

// A quiet NaN with a payload, a signaling one, a negative one, and the infinities.
const odd_32: [u32; 5] = [0x7fc0_1234, 0x7f80_0001, 0xffc0_0000, 0x7f80_0000, 0xff80_0000]

const odd_64: [u64; 5] = [
  0x7ff8_0000_0000_07a2,
  0x7ff0_0000_0000_0001,
  0xfff8_0000_0000_0000,
  0x7ff0_0000_0000_0000,
  0xfff0_0000_0000_0000,
]

// Makes a cell from its position, for floats whose largest value is `largest`.
fn draw(field: Field, at: Size, largest: F64, edit rng: random.Rng) -> F64 {
  wave = 20.0 * (F64(at) * 0.05).sin()
  match field {
    :waves => wave
    :noise => 1000.0 + rng.normal()
    :whole_numbers => F64(rng.below(7))
    :any_bits => rng.normal().ldexp(rng.between(-150, 120))
    :near_markers => markers[at / 40 % 3] + F64(rng.below(3) - 1) * rng.float() * 0.01
    :extremes => [largest, -largest, largest * 0.9, 1e-45, 5e-324, -0.0][rng.below(6)]
    :islands => if wave > 5.0 { markers[0] } else if wave < -15.0 { F64.nan() } else { wave }
  }
}

// Checks every cell of a round trip, and returns the compressed bytes.
fn expect_rules<C: Cell>(cells: [C], shape: Shape, limit: Limit, listed: [F64]) -> List<u8> {
  missing = listed.map(marker => C.from_number(C.Number(marker)))
  stored = any_limit.compress(cells, shape, limit, missing)
  grid = gridpress.decompress<C>(stored)
  expect grid.shape == shape and grid.cells.size == cells.size
  expect gridpress.describe(stored).limit == limit
  for at, given in cells {
    expect promise.is_kept(given, grid.cells[at], limit, missing)
  }

  stored
}

fn expect_rules_at_both_widths(
  shape: Shape,
  field: Field,
  max_error: F64,
  marker_count: Size,
  seed: u32,
) {
  var rng = random.new(seed)
  (count, listed) = (shape.x * shape.y * shape.z, markers[..marker_count])
  var narrow = List.filled_by(count, i => F32(draw(field, i, F32.max_value(), edit rng)).bits())
  var wide = List.filled_by(count, i => draw(field, i, F64.max_value(), edit rng).bits())
  for _ in 0..rng.below(count / 10 + 2) {
    at = rng.below(count)
    (narrow[at], wide[at]) = (odd_32[rng.below(5)], odd_64[rng.below(5)])
  }

  _ = expect_rules(narrow, shape, :absolute(max_error), listed)
  _ = expect_rules(wide, shape, :absolute(max_error), listed)
}

// From none at all, through a float's own spacing near 1000, to more than any float.
const limits = [0.0, 5e-324, 1e-44, 1e-13, 1e-9, 5e-5, 1e-4, 0.004, 0.5, 1e4, 3e38, 1.7e308]

test "every cell comes back as promised" (x: Side, y: Side, z: Side, field: Field, seed: u32) {
  var rng = random.new(seed)
  max_error = limits[rng.below(limits.size)]
  expect_rules_at_both_widths(Shape { x, y, z }, field, max_error, rng.below(4), seed)
}

test "every kind of field, at every limit" {
  shape = Shape { x: 37, y: 5, z: 4 }
  expect_rules_at_both_widths(shape, each(Field.all), each(limits), each(0, 1, 3), 1)
}

test "long, flat and thin grids" {
  (x, y, z) = each((2500, 1, 1), (1, 1, 2500), (1, 1026, 3), (1025, 2, 2), (2, 2, 600), (3, 700, 2))
  expect_rules_at_both_widths(Shape { x, y, z }, :islands, 0.004, 1, 2)
}

fn expect_relative_rules_for_each_cell_type(shape: Shape, field: Field, limit: Limit, seed: u32) {
  var rng = random.new(seed)
  (count, listed) = (shape.x * shape.y * shape.z, markers[..rng.below(4)])
  narrow = List.filled_by(count, i => F32(draw(field, i, F32.max_value(), edit rng)))
  wide = List.filled_by(count, i => draw(field, i, F64.max_value(), edit rng))
  var bits_32 = narrow.map(x => x.bits()), bits_64 = wide.map(x => x.bits())
  expect expect_rules(narrow, shape, limit, listed) == expect_rules(bits_32, shape, limit, listed)
  expect expect_rules(wide, shape, limit, listed) == expect_rules(bits_64, shape, limit, listed)

  for _ in 0..1 + rng.below(count / 10 + 1) {
    at = rng.below(count)
    (bits_32[at], bits_64[at]) = (odd_32[rng.below(5)], odd_64[rng.below(5)])
  }

  _ = expect_rules(bits_32, shape, limit, listed)
  _ = expect_rules(bits_64, shape, limit, listed)
}

// From none at all, through each width's own spacing, to the largest that's allowed.
const fractions = [0.0, 5e-324, 2e-16, 1e-12, 1e-7, 1e-4, 0.01, 0.25, 0.9999999999999999]

test "every cell keeps to a relative limit" (x: Side, y: Side, z: Side, field: Field, seed: u32) {
  var rng = random.new(seed)
  floor = if rng.chance(0.3) { 0.0 } else { limits[rng.below(limits.size)] }
  limit = Limit.relative(fractions[rng.below(fractions.size)], floor)
  expect_relative_rules_for_each_cell_type(Shape { x, y, z }, field, limit, seed)
}

test "every kind of field, at every fraction" {
  set_time_limit(120s)
  limit = Limit.relative(each(fractions), each(0.0, 1e-44, 0.004, 1.7e308))
  expect_relative_rules_for_each_cell_type(
    Shape { x: 37, y: 5, z: 4 },
    each(Field.all),
    limit,
    each(1, 2),
  )
}

// A bound is left out, or is a marker, or is at or just beside what the field could give.
fn draw_bound(field: Field, largest: F64, edit rng: random.Rng) -> F64? {
  number = draw(field, rng.below(200), largest, edit rng)
  if rng.chance(0.2) or number.is_nan() { return none }
  [number, F64(F32(number).clamp(-3e38, 3e38)), number * 0.999, markers[rng.below(3)]][rng.below(4)]
}

// The value inside the bounds that's nearest to a cell outside them, found by trying each float
// that's near a bound.
fn nearest_inside<C: Cell>(outside: C, lowest: F64?, highest: F64?, missing: [C]) -> C? {
  is_under = lowest is some(bound) and F64(outside.number()) < bound
  var number = C.Number((if is_under { lowest } else { highest }) else panic("it's past a bound"))
  for _ in 0..4 {
    found = C.from_number(number)
    if promise.is_value(found, missing) and not promise.is_outside(found, lowest, highest) {
      return found
    }

    number = number.nextafter(if is_under { C.Number.infinity() } else { -C.Number.infinity() })
  }

  none
}

fn expect_bounded_rules<C: Cell>(shape: Shape, field: Field, limit: Limit, odd: [C], seed: u32) {
  var rng = random.new(seed)
  largest = F64(C.Number.max_value())
  var lowest = draw_bound(field, largest, edit rng), highest = draw_bound(field, largest, edit rng)
  if lowest is some(low) and highest is some(high) and low > high {
    swap(edit lowest, edit highest)
  }

  missing = markers[..rng.below(4)].map(marker => C.from_number(C.Number(marker)))

  // Most of the cells that are drawn outside the bounds are put on them, and the rest are strays.
  strays = [0.0, 0.01, 1.0][rng.below(3)]
  var cells = List.filled_by(shape.x * shape.y * shape.z, at => {
    drawn = C.from_number(C.Number(draw(field, at, largest, edit rng)))
    if rng.chance(0.02) { return odd[rng.below(odd.size)] }
    if rng.chance(strays) or not promise.is_outside(drawn, lowest, highest, missing) {
      return drawn
    }

    nearest_inside(drawn, lowest, highest, missing) else odd[0]
  })

  // A stray may be refused when it's just within its allowed error, which is rounded to a cell's
  // precision. But not when it's within half of that.
  half: Limit = match limit {
    :absolute(max_error) => :absolute(min(max_error, largest) / 2.0)
    :relative(fraction, floor) => :relative(fraction / 2.0, min(floor, largest) / 2.0)
  }

  loop {
    stored = gridpress.compress_bounded(cells, shape, limit, lowest, highest, missing) catch e {
      :cell_out_of_bounds(at) = e else fail e
      expect promise.is_outside(cells[at], lowest, highest, missing)
      nearest = nearest_inside(cells[at], lowest, highest, missing) else odd[0]
      expect not promise.is_kept(cells[at], nearest, half, missing)
      cells[at] = nearest
      continue
    }

    unbounded = gridpress.decompress<C>(any_limit.compress(cells, shape, limit, missing)).cells
    for at, found in gridpress.decompress<C>(stored).cells {
      expect promise.is_kept(cells[at], found, limit, missing)
      expect not promise.is_outside(found, lowest, highest, missing)
      if promise.is_outside(unbounded[at], lowest, highest, missing) {
        expect nearest_inside(unbounded[at], lowest, highest, missing)?.number() == found.number()
      } else {
        expect found.is_same(unbounded[at])
      }
    }

    return
  }
}

fn expect_bounded_rules_at_both_widths(shape: Shape, field: Field, seed: u32) {
  var rng = random.new(seed)
  (error, fraction) = (limits[rng.below(limits.size)], fractions[rng.below(fractions.size)])
  for limit in [Limit.absolute(error), :relative(fraction, 0.0), :relative(fraction, error)] {
    expect_bounded_rules(shape, field, limit, odd_32, u32.wrap(rng.next()))
    expect_bounded_rules(shape, field, limit, odd_64, u32.wrap(rng.next()))
  }
}

test "every value comes back inside its bounds" (x: Side, y: Side, field: Field, seed: u32) {
  expect_bounded_rules_at_both_widths(Shape { x, y, z: 1 + seed % 4 }, field, seed)
}

test "every kind of field, with many bounds" {
  set_time_limit(120s)
  expect_bounded_rules_at_both_widths(
    Shape { x: 19, y: 3, z: 3 },
    each(Field.all),
    u32(each(0..40)),
  )
}

test "plain floats keep their markers too" {
  cells: List<F32> = [1.0, F32.nan(), 1e20, -F32.infinity(), 2.0, 1e20, 3.0, 4.0, 1e20, F32.nan()]
  _ = expect_rules(cells, Shape { x: 5, y: 2, z: 1 }, :absolute(1e19), [1e20])
}

test "a long list of markers is kept as a short one is" {
  var rng = random.new(5)
  shape = Shape { x: 70, y: 5, z: 4 }
  field = each(Field.islands, :near_markers)
  cells = List.filled_by(70 * 5 * 4, i => draw(field, i, 0.0, edit rng).bits())
  missing = (List.filled_by(100, n => 25.0 - F64(n) / 2.0) + markers).map(x => x.bits()) + odd_64
  returned = gridpress.decompress<u64>(gridpress.compress(cells, shape, 0.25, missing)).cells
  expect promise.are_kept(cells, returned, :absolute(0.25), missing)
  _ = expect_rules(cells, shape, :relative(0.1, 0.25), missing.map(F64.from_bits))
}

test "cells that can't be predicted take little more than their own size" {
  var rng = random.new(3)
  cells = List.filled_by(30 * 30 * 30, _ => u32.wrap(rng.next()))
  stored = gridpress.compress(cells, Shape { x: 30, y: 30, z: 30 }, each(0.0, 1e-30, 1.0))
  expect stored.size <= cells.size * 4 * 101 / 100
}

// It has every part of the format: markers, several levels, large codes, and whole cells.
fn small_file_of<C: Cell>(version: Int) -> List<u8> {
  var rng = random.new(4)
  cells =
    List.filled_by(7 * 5 * 4, i => C.from_number(C.Number(draw(:islands, 3 * i, 0.0, edit rng))))
  (shape, missing) = (Shape { x: 7, y: 5, z: 4 }, [C.from_number(-9999.0)])
  if version >= 4 {
    limit: Limit = if version == 4 { :absolute(0.01) } else { :relative(0.01, 0.01) }
    return gridpress.compress_bounded(cells, shape, limit, -15.0, 5.0, missing)
  }

  if version == 3 {
    return gridpress.compress_relative(cells, shape, 0.01, 0.01, missing)
  }

  stored = gridpress.compress(cells, shape, 0.01, missing)
  if version == 2 { return stored }
  version_1_writer.compress(cells, shape, 0.01, missing, gridpress.describe(stored).predictors)
}

fn small_file(version: Int, float_bits: Int) -> List<u8> {
  if float_bits == 64 { small_file_of<F64>(version) } else { small_file_of<F32>(version) }
}

test "any changed byte is refused" {
  stored = small_file(each(1..=5), each(32, 64))
  for at in 0..stored.size {
    var changed = copy stored
    changed[at] ^= u8(1) << (at % 8)
    for damaged in [changed[..], stored[..at]] {
      expect gridpress.decompress<F32>(damaged) fails _
      expect gridpress.decompress<F64>(damaged) fails _
    }
  }
}

// Damages a file as an attacker would, with a checksum to match.
fn expect_no_crash(stored: [u8], changes: [(Int, u8)]) {
  var forged = copy stored[..stored.size - 4]
  for (at, byte) in changes { forged[at % forged.size] = byte }
  forged.put_le32(crc.crc32c(0, forged))
  expect_refusal_or_grid<F32>(forged)
  expect_refusal_or_grid<F64>(forged)
}

fn expect_refusal_or_grid<C: Cell>(forged: [u8]) {
  grid = gridpress.decompress<C>(forged) catch _ { return }
  expect grid.cells.size == grid.shape.x * grid.shape.y * grid.shape.z
}

test "no one forged byte crashes the decoder" {
  stored = small_file(each(1..=5), each(32, 64))
  for at, byte in stored {
    for forged in [0, 0xff, byte ^ 1, byte ^ 0x10, byte ^ 0x80] {
      expect_no_crash(stored, [(at, forged)])
    }
  }
}

test "several forged bytes don't crash the decoder" (seed: u32) {
  var rng = random.new(seed)
  stored = small_file(each(1..=5), each(32, 64))
  for _ in 0..20 {
    changes = List.filled_by(1 + rng.below(3), _ => (rng.below(stored.size), u8.wrap(rng.next())))
    expect_no_crash(stored, changes)
  }
}
