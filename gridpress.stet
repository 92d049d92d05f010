// Shrinks a three-dimensional grid of floats, with a firm error limit on every cell.
//
//     shape = gridpress.Shape { x: 64, y: 64, z: 32 }
//     stored = gridpress.compress(temperatures, shape, max_error: 0.01)
//     grid = gridpress.decompress<F32>(stored)
//
// For values that span many orders of magnitude, the limit can be relative to each cell:
//
//     stored = gridpress.compress_relative(densities, shape, fraction: 0.01)
//
// With either kind of limit, values can be kept inside bounds:
//
//     stored = gridpress.compress_bounded(cells, shape, :absolute(0.01), lowest: 0.0, highest: 1.0)
//
// Cells are F32 or F64. If NaNs have to keep their signs and payloads, which Stet's floats don't
// hold, pass the floats' bit patterns as u32 or u64 cells. The stored form is the same either way.

pub module

import system
import ./codec/bounds { Bounds }
import ./codec/cell
import ./codec/container { Header }
import ./codec/draft
import ./codec/grid
import ./codec/limit as limits
import ./codec/predict
import ./codec/quantize { Quantizer }
import ./codec/shape as shapes { View }
import ./codec/trim { Trimmer }

// F32, F64, u32 and u64 are cells.
pub trait Cell = cell.Cell

pub type Shape = shapes.Shape
pub type FloatBits = container.FloatBits
pub type Limit = limits.Limit
pub type Predictor = predict.Predictor
pub type Unreadable = container.Unreadable

pub type InvalidInput =
  | wrong_cell_count   // The number of cells isn't x * y * z.
  | invalid_max_error  // It's negative, infinite or NaN.

pub type InvalidRelativeInput =
  | wrong_cell_count  // The number of cells isn't x * y * z.
  | invalid_fraction  // It's negative, 1 or more, or NaN.
  | invalid_floor     // It's negative, infinite or NaN.

// It has every way that compressing can fail, and the two types above each have some of them.
pub type InvalidBoundedInput =
  | wrong_cell_count   // The number of cells isn't x * y * z.
  | invalid_max_error  // As for `compress`.
  | invalid_fraction   // As for `compress_relative`.
  | invalid_floor      // As for `compress_relative`.
  | invalid_bounds     // One is infinite or NaN, or the lowest is more than the highest.
  // The first cell that can't come back both inside the bounds and within the limit.
  | cell_out_of_bounds(index: Int)

InvalidBoundedInput is Shown {
  fn text(self) -> Text {
    match self {
      :wrong_cell_count => "the number of cells doesn't match the shape"
      :invalid_max_error => "max_error has to be a finite number that's 0 or more"
      :invalid_fraction => "fraction has to be at least 0 and less than 1"
      :invalid_floor => "floor has to be a finite number that's 0 or more"
      :invalid_bounds => "the bounds have to be finite, and lowest can't be more than highest"
      :cell_out_of_bounds(index) =>
        "cell {index} can't be brought inside the bounds within the limit; if it seems to be on "
          + "a bound, the rounding of 32-bit cells may have put it just outside"
    }
  }
}

InvalidInput is Shown {
  fn text(self) -> Text { "{@widened()}" }
}

InvalidRelativeInput is Shown {
  fn text(self) -> Text { "{@widened()}" }
}

fn InvalidInput.widened(self) -> InvalidBoundedInput {
  match self {
    :wrong_cell_count => :wrong_cell_count
    :invalid_max_error => :invalid_max_error
  }
}

fn InvalidRelativeInput.widened(self) -> InvalidBoundedInput {
  match self {
    :wrong_cell_count => :wrong_cell_count
    :invalid_fraction => :invalid_fraction
    :invalid_floor => :invalid_floor
  }
}

pub data Grid<C: Cell> { shape: Shape, cells: List<C> }

// What a compressed grid says about itself.
pub data Description {
  shape: Shape,
  float_bits: FloatBits,
  limit: Limit,
  max_error: F64,  // An absolute limit's. With a relative one it's infinite, which no limit can be.
  lowest: F64? = none,
  highest: F64? = none,
  missing: List<F64>,
  predictors: List<Predictor>,  // One for each level, from coarse to fine.
}

// Compresses a grid whose x varies fastest. Each finite cell will come back within `max_error`, and
// with 0 every cell comes back bit for bit. So do infinities, NaNs and the markers in `missing`,
// whatever the limit, and no other cell comes back as one of those.
pub fn compress<C: Cell>(cells: [C], shape: Shape, max_error: F64, missing: [C] = []) -> List<u8>
    fails InvalidInput {
  claim succeeds
    == (cells.size == shape.x * shape.y * shape.z and max_error.is_finite() and max_error >= 0.0)

  compress_bounded(cells, shape, :absolute(max_error), missing: missing) catch e {
    match e {
      :wrong_cell_count => fail :wrong_cell_count
      :invalid_max_error => fail :invalid_max_error
      else => panic("nothing else is refused with an absolute limit and no bounds")
    }
  }
}

// Like `compress`, but each finite cell will come back within `fraction` of its own size, or within
// `floor` if that's more. Zeros come back bit for bit, and no cell crosses zero. One that's no
// larger in size than the floor may come back as a zero, unless that's in `missing`.
pub fn compress_relative<C: Cell>(
  cells: [C],
  shape: Shape,
  fraction: F64,
  floor: F64 = 0.0,
  missing: [C] = [],
) -> List<u8> fails InvalidRelativeInput {
  claim succeeds
    == (cells.size == shape.x * shape.y * shape.z
      and 0.0 <= fraction < 1.0
      and floor.is_finite()
      and floor >= 0.0)

  compress_bounded(cells, shape, :relative(fraction, floor), missing: missing) catch e {
    match e {
      :wrong_cell_count => fail :wrong_cell_count
      :invalid_fraction => fail :invalid_fraction
      :invalid_floor => fail :invalid_floor
      else => panic("nothing else is refused with a relative limit and no bounds")
    }
  }
}

// Like `compress` or `compress_relative`, but no value will come back under `lowest` or over
// `highest`. Infinities, NaNs and markers still come back bit for bit, wherever they lie. A cell
// that's already outside the bounds is refused, unless its allowed error reaches inside them.
pub fn compress_bounded<C: Cell>(
  cells: [C],
  shape: Shape,
  limit: Limit,
  lowest: F64? = none,
  highest: F64? = none,
  missing: [C] = [],
) -> List<u8> fails InvalidBoundedInput {
  claim if succeeds {
    cells.size == shape.x * shape.y * shape.z
      and limit.is_valid()
      and (if lowest is some(low) { low.is_finite() })
      and (if highest is some(high) { high.is_finite() })
      and (if lowest is some(low) and highest is some(high) { low <= high })
  }

  // `compress` and `compress_relative` count on this.
  claim if lowest is none and highest is none {
    succeeds == (cells.size == shape.x * shape.y * shape.z and limit.is_valid())
  }

  if shape.checked_count() != cells.size { fail :wrong_cell_count }
  match limit {
    :absolute(max_error) => if not limits.is_distance(max_error) { fail :invalid_max_error }
    :relative(fraction, floor) => {
      if not limits.is_fraction(fraction) { fail :invalid_fraction }
      if not limits.is_distance(floor) { fail :invalid_floor }
    }
  }

  bounds = Bounds { lowest, highest }
  if not bounds.is_valid() { fail :invalid_bounds }

  quantizer = Quantizer<C>.new(limit, missing, cells)
  if bounds.has_any()
      and Trimmer<C>.new(bounds, missing).find_refused(cells, quantizer) is some(index) {
    fail :cell_out_of_bounds(index)
  }

  encode(cells, shape, limit, missing, quantizer, bounds)
}

fn encode<C: Cell>(
  cells: [C],
  shape: Shape,
  limit: Limit,
  missing: [C],
  quantizer: Quantizer<C>,
  bounds: Bounds,
) -> List<u8> {
  // The levels are checked against the limit and the markers that the caller gave.
  proved require quantizer.is_for(limit, missing)

  // The only other way to make a quantizer is `without_floor`, so nothing below here can swap in a
  // looser one.
  claim Quantizer.new never called

  var views = View.of(shape.packed()).halvings()
  lattice = views.pop() else panic("the halvings end with the lattice")
  corners = lattice.gather(cells)
  draft.Draft { quantizer: used, levels, .. } = draft.encode(cells, views, corners, quantizer)
  header = Header {
    version: container.version_for(limit, bounds.has_any()),
    float_bits: C.Number.float_bits(),
    shape,
    limit,
    growth: if used.steps() is :growing(ladder) { F64(ladder.growth) } else { 0.0 },
    step: F64(used.step()),
    bounds,
    markers: missing.map(marker => marker.pattern()),
    lattice: corners.map(each_cell => each_cell.pattern()),
  }

  container.assemble(header, levels)
}

// Rebuilds a grid, whose cells have to be as wide as C. A few bytes can stand for a great many
// cells, so for input that you don't trust, limit the cells' total size with `max_bytes`.
pub fn decompress<C: Cell>(stored: [u8], max_bytes: Size = system.default_decode_limit) -> Grid<C>
    fails Unreadable {
  // A grid has a cell for each place in its shape, and is within the caller's limit.
  claim if succeeds {
    result.cells.size == result.shape.x * result.shape.y * result.shape.z
  }

  claim if succeeds { result.cells.size * (C.Number.float_bits() / 8) <= max_bytes }

  // A grid that's over the limit is refused before any of it is rebuilt.
  claim before grid.rebuild(found, _, _) {
    found.shape.volume() * (C.Number.float_bits() / 8) <= max_bytes
  }

  // No value is outside the file's bounds.
  claim if succeeds {
    every found in result.cells { container.parse(stored).header.allows(found) }
  }

  container.Contents { header, levels } = container.parse(stored)
  if header.float_bits != C.Number.float_bits() { fail :wrong_precision(header.float_bits) }
  if header.shape.count() > max_bytes / (header.float_bits / 8) { fail :too_large(header.shape) }

  var cells = grid.rebuild<C>(header, levels) catch _ { fail :damaged }
  if header.bounds.has_any() { trim_to_bounds(header, edit cells) }
  Grid { shape: header.shape, cells }
}

fn trim_to_bounds<C: Cell>(header: Header, edit cells: [C]) fails Unreadable {
  claim if succeeds {
    every found in cells { header.allows(found) }
  }

  listed = header.markers.map(pattern => C.from_pattern(pattern))
  if not Trimmer<C>.new(header.bounds, listed).trim(edit cells) { fail :damaged }
}

// Checks a compressed grid's checksum and describes it, without rebuilding any cells.
pub fn describe(stored: [u8]) -> Description fails Unreadable {
  container.Contents { header, levels } = container.parse(stored)
  Description {
    shape: header.shape,
    float_bits: header.float_bits,
    limit: header.limit,
    max_error: if header.limit is :absolute(max_error) { max_error } else { F64.infinity() },
    lowest: header.bounds.lowest,
    highest: header.bounds.highest,
    missing: header.markers.map(pattern => {
      if header.float_bits == 64 { F64.from_bits(pattern) } else { F32.from_bits(u32(pattern)) }
    }),
    predictors: levels.map(stored_level => stored_level.predictor),
  }
}
