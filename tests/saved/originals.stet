// The grids that the saved files were compressed from, and the limits that they were given. A file
// has its grid's name. Nothing here may change, and the files are never written again.

import gridpress { Cell, Limit, Shape }

const land = -9999.0

// A 32-bit cell can't hold the highest, and the lowest is a marker.
const lowest = -2.0
const highest = 1.1

type Field = shore | layouts | slope | density | wind | cut_off

// Those from `rough` to `huge_planes` are saved in both version 1 and version 2. Each depends on a
// way of cutting up a level that the others don't.
pub table Original | field: Field | x: Size | y: Size | z: Size | float_bits: Int {
  small            | :shore       | 9       | 5       | 4       | 32
  every_layout     | :layouts     | 70      | 40      | 48      | 32
  rough            | :slope       | 45      | 19      | 11      | 64  // Every sum in a prediction rounds.
  long_lines       | :slope       | 5003    | 7       | 6       | 64  // A line is several runs.
  one_row          | :slope       | 1       | 1       | 70_001  | 32  // The axes are moved.
  flat             | :slope       | 1300    | 401     | 1       | 32
  thin             | :slope       | 3       | 2900    | 21      | 64  // A run is hundreds of lines.
  small_planes     | :slope       | 9       | 11      | 2500    | 32  // A run is several planes.
  thirty_seconds   | :slope       | 200     | 150     | 131     | 64  // A slab is a 32nd of the level.
  full_slabs       | :slope       | 130     | 126     | 2300    | 32  // A slab is as large as they get.
  huge_planes      | :slope       | 5000    | 3501    | 2       | 32  // Over 2^20 rows are in holes.
  density_32       | :density     | 70      | 25      | 11      | 32
  density_64       | :density     | 70      | 25      | 11      | 64
  wind_32          | :wind        | 70      | 25      | 11      | 32
  wind_64          | :wind        | 70      | 25      | 11      | 64
  absolute_32      | :cut_off     | 37      | 11      | 7       | 32
  absolute_64      | :cut_off     | 37      | 11      | 7       | 64
  relative_32      | :cut_off     | 37      | 11      | 7       | 32
  relative_64      | :cut_off     | 37      | 11      | 7       | 64
}

pub fn Original.shape(self) -> Shape { Shape { x: @x, y: @y, z: @z } }

pub fn Original.limit(self) -> Limit {
  match self {
    :density_32 | :wind_64 => :relative(0.01, 0.0)
    :density_64 => :relative(0.01, 1e-4)
    :wind_32 => :relative(0.01, 0.05)
    :relative_32 | :relative_64 => :relative(0.01, 0.001)
    else => :absolute(0.01)
  }
}

// The lowest value and the highest.
pub fn Original.bounds(self) -> (F64?, F64?) {
  if @field is :cut_off { (lowest, highest) } else { (none, none) }
}

pub fn Original.missing<C: Cell>(self) -> List<C> {
  [land, lowest][..if @field is :cut_off { 2 } else { 1 }].map(marker => cell_of<C>(marker))
}

pub fn Original.cells<C: Cell>(self) -> List<C> {
  (shape, field) = (@shape(), @field)
  List.filled_by(shape.count(), at => {
    spot = Spot { at, x: at % shape.x, y: at / shape.x % shape.y, z: at / shape.x / shape.y }
    match field {
      :shore => C.from_pattern(shore(spot))
      :layouts => C.from_pattern(layouts(spot))
      :slope => cell_of<C>(slope(spot, self))
      :density | :wind => cell_of<C>(signed(spot, is_steep: field is :density))
      :cut_off => cell_of<C>(cut_off(spot))
    }
  })
}

fn cell_of<C: Cell>(number: F64) -> C { C.from_number(C.Number(number)) }

// A cell's index, and its coordinates.
data Spot { at: Size, x: Size, y: Size, z: Size }

const nan_with_payload: u32 = 0x7fc0_1234

fn shore(spot: Spot) -> u32 {
  (x, y, z) = (F32(spot.x), F32(spot.y), F32(spot.z))
  if spot.at == 50 { return nan_with_payload }
  (if x + y > 9.0 { F32(land) } else { x * x * x / 7.0 + y * y - x * z }).bits()
}

// It's calm at first and gets rougher along z, so that the file has several slabs, each layout of
// codes, and rows that are in holes.
fn layouts(spot: Spot) -> u32 {
  (at, x, y, z) = (spot.at, F32(spot.x), F32(spot.y), F32(spot.z))
  if at == 50 { return nan_with_payload }
  roughness: F32 = if z < 26.0 { 1e-8 } else if z < 36.0 { 1e-7 } else { 8e-7 }
  noise = F32((at * at % 1009 - 504) * (at * at % 997)) * roughness
  is_land = x + 3.0 * y + 3.0 * (30.0 - z) > 190.0
  (if is_land { F32(land) } else { x * x * x / 7e3 + y * y / 9.0 - z + noise }).bits()
}

// Apart from the rough grid, they're nearly all predictable, to keep the files small.
fn slope(spot: Spot, grid: Original) -> F64 {
  Spot { at, x, y, z } = spot
  count = grid.x * grid.y * grid.z
  is_land = if grid == :huge_planes { x > 40 } else { x + y + z < (grid.x + grid.y + grid.z) / 4 }
  if at % (count / 7) == 50 {
    F64.infinity()
  } else if is_land {
    land
  } else if grid == :rough {
    F64(x * x * x) / 7e2 + F64(y * y * z) / 9.0 + F64(at * at % 1009 * z) * 1e-5
  } else if at % (count / 211) == 3 {
    F64(at % 1009) / 7.0
  } else if count > 1 << 21 {
    1.5
  } else {
    F64(x) / 64.0 - F64(y) / 32.0 + F64(z) / 128.0
  }
}

// It has both signs, both zeros, a marker and an infinity.
fn signed(spot: Spot, is_steep: Bool) -> F64 {
  Spot { at, x, y, z } = spot
  curve = F64(x * x * x) / 9e3 - F64(y * y) / 19.0 + F64(x * z) / 70.0 - 3.0
  var steep = 1.0 + curve / 256.0
  for _ in 0..8 { steep *= steep }
  if at == 50 {
    F64.infinity()
  } else if x + y + z < 12 {
    land
  } else if y + z > 26 {
    if x < 50 { 0.0 } else { -0.0 }
  } else if is_steep {
    if x > 60 { -steep } else { steep }
  } else {
    curve
  }
}

fn cut_off(spot: Spot) -> F64 {
  Spot { at, x, y, z } = spot
  curve = F64(x * x * x) / 5e3 - F64(y * y) / 19.0 + F64(x * z) / 70.0 - 1.0
  if at == 50 {
    F64.infinity()
  } else if x + y + z < 6 {
    [land, lowest][at % 2]
  } else {
    curve.clamp(-1.999, highest)
  }
}
