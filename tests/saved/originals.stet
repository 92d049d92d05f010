// The grids that the files in version_1/ and version_2/ were compressed from, by the releases that
// introduced those versions. Nothing here may change, and the files are never written again.

import gridpress { Cell, Shape }

pub const max_error = 0.01
pub const land = -9999.0

// Each depends on a way of cutting up a level that the others don't.
pub table Original | x: Size | y: Size | z: Size | float_bits: Int {
  rough            | 45      | 19      | 11      | 64  // Every sum in a 64-bit prediction rounds.
  long_lines       | 5003    | 7       | 6       | 64  // A line is several runs.
  one_row          | 1       | 1       | 70_001  | 32  // The axes are moved.
  flat             | 1300    | 401     | 1       | 32
  thin             | 3       | 2900    | 21      | 64  // A run is hundreds of lines.
  small_planes     | 9       | 11      | 2500    | 32  // A run is several planes.
  thirty_seconds   | 200     | 150     | 131     | 64  // A slab is a 32nd of the level.
  full_slabs       | 130     | 126     | 2300    | 32  // A slab is as large as they get.
  huge_planes      | 5000    | 3501    | 2       | 32  // A slab has over 2^20 rows in holes.
}

pub fn Original.shape(self) -> Shape { Shape { x: @x, y: @y, z: @z } }

pub fn Original.cells<C: Cell>(self) -> List<C> {
  (width, height, depth) = (@x, @y, @z)
  count = width * height * depth
  List.filled_by(count, at => {
    (x, y, z) = (at % width, at / width % height, at / width / height)
    slope = F64(x) / 64.0 - F64(y) / 32.0 + F64(z) / 128.0

    // Apart from the rough grid, they're nearly all predictable, to keep the files small.
    is_land = if self == :huge_planes { x > 40 } else { x + y + z < (width + height + depth) / 4 }
    C.from_number(
      C.Number(
        if at % (count / 7) == 50 {
          F64.infinity()
        } else if is_land {
          land
        } else if self == :rough {
          F64(x * x * x) / 7e2 + F64(y * y * z) / 9.0 + F64(at * at % 1009 * z) * 1e-5
        } else if at % (count / 211) == 3 {
          F64(at % 1009) / 7.0
        } else if count > 1 << 21 {
          1.5
        } else {
          slope
        }
      )
    )
  })
}
