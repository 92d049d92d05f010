// The grids that the files in version_3/ were compressed from, with a relative limit. Nothing here
// may change, and the files are never written again.

import crc
import gridpress { Cell, Limit, Shape }
import ../promise

pub const files = embed "version_3/"
const land = -9999.0
const shape = Shape { x: 70, y: 25, z: 11 }

// The checksum is the CRC-32C of the cells that were read back when the file was written.
pub table Original | is_steep: Bool | floor: F64 | float_bits: Int | checksum: u32 {
  density_32       | true           | 0.0        | 32              | 1018336428
  density_64       | true           | 1e-4       | 64              | 2696185687
  wind_32          | false          | 0.05       | 32              | 3599621752
  wind_64          | false          | 0.0        | 64              | 3584066372
}

fn Original.limit(self) -> Limit { :relative(0.01, @floor) }

// They have both signs, both zeros, a marker and an infinity.
fn Original.cells<C: Cell>(self) -> List<C> {
  List.filled_by(shape.x * shape.y * shape.z, at => {
    (x, y, z) = (at % shape.x, at / shape.x % shape.y, at / shape.x / shape.y)
    curve = F64(x * x * x) / 9e3 - F64(y * y) / 19.0 + F64(x * z) / 70.0 - 3.0
    var steep = 1.0 + curve / 256.0
    for _ in 0..8 { steep *= steep }
    number = if at == 50 {
      F64.infinity()
    } else if x + y + z < 12 {
      land
    } else if y + z > 26 {
      if x < 50 { 0.0 } else { -0.0 }
    } else if @is_steep {
      if x > 60 { -steep } else { steep }
    } else {
      curve
    }

    C.from_number(C.Number(number))
  })
}

pub fn Original.has_same_cells(self) -> Bool {
  if @float_bits == 64 { @has_same_cells_as<u64>() } else { @has_same_cells_as<u32>() }
}

fn Original.has_same_cells_as<C: Cell>(self) -> Bool {
  (_, stored) = files.first_where(file => file.0 == "{@name}.grdp") else panic("each grid is saved")
  grid = gridpress.decompress<C>(stored) catch _ { return false }
  var checksum = u32(0)
  for found in grid.cells { checksum = crc.crc32c(checksum, found.pattern().le_bytes()) }
  checksum == @checksum
    and promise.are_kept(@cells<C>(), grid.cells, @limit(), [C.from_number(land)])
}
