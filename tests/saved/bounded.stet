// The grids that the files in versions_4_and_5/ were compressed from, with bounds. Nothing here may
// change, and the files are never written again.

import crc
import gridpress { Cell, Limit, Shape }
import ../promise

pub const files = embed "versions_4_and_5/"
const shape = Shape { x: 37, y: 11, z: 7 }

// A 32-bit cell can't hold the highest, and the lowest is a marker.
const lowest = -2.0
const highest = 1.1
const markers = [-9999.0, lowest]

// The checksum is the CRC-32C of the cells that were read back when the file was written.
pub table Original | is_relative: Bool | float_bits: Int | checksum: u32 {
  absolute_32      | false             | 32              | 3099244565
  absolute_64      | false             | 64              | 45947453
  relative_32      | true              | 32              | 2181733883
  relative_64      | true              | 64              | 1863392629
}

fn Original.limit(self) -> Limit {
  if @is_relative { :relative(0.01, 0.001) } else { :absolute(0.01) }
}

fn original_cells<C: Cell>() -> List<C> {
  List.filled_by(shape.x * shape.y * shape.z, at => {
    (x, y, z) = (at % shape.x, at / shape.x % shape.y, at / shape.x / shape.y)
    curve = F64(x * x * x) / 5e3 - F64(y * y) / 19.0 + F64(x * z) / 70.0 - 1.0
    number = if at == 50 {
      F64.infinity()
    } else if x + y + z < 6 {
      markers[at % 2]
    } else {
      curve.clamp(-1.999, highest)
    }

    C.from_number(C.Number(number))
  })
}

pub fn Original.has_same_cells(self) -> Bool {
  if @float_bits == 64 { @has_same_cells_as<u64>() } else { @has_same_cells_as<u32>() }
}

fn Original.has_same_cells_as<C: Cell>(self) -> Bool {
  (_, stored) = files.first_where(file => file.0 == "{@name}.grdp") else panic("each grid is saved")
  grid = gridpress.decompress<C>(stored) catch _ { return false }
  missing = markers.map(marker => C.from_number(C.Number(marker)))
  var checksum = u32(0)
  for found in grid.cells { checksum = crc.crc32c(checksum, found.pattern().le_bytes()) }
  checksum == @checksum
    and promise.are_kept(original_cells<C>(), grid.cells, @limit(), missing)
    and not grid.cells.any(found => promise.is_outside(found, lowest, highest, missing))
}
