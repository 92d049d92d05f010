// A file from the first release. The decoder has to repeat the encoder's arithmetic exactly, so
// even reordering a sum in a predictor could take the cells of old files past their limits. A
// change that fails this test needs a new version of the format.

import crc
import gridpress { Shape }

const saved: [u8] = embed "version_1.grdp"

// The cells that were compressed, to within 0.01 and with -9999 as a marker.
fn original() -> List<u32> {
  List.filled_by(9 * 5 * 4, i => {
    (x, y, z) = (F32(i % 9), F32(i / 9 % 5), F32(i / 45))
    if i == 50 { return 0x7fc0_1234 }
    (if x + y > 9.0 { -9999.0 } else { x * x * x / 7.0 + y * y - x * z }).bits()
  })
}

test "a saved file still gives the same cells" {
  grid = gridpress.decompress<u32>(saved)
  expect grid.shape == Shape { x: 9, y: 5, z: 4 }
  expect crc.crc32(0, grid.cells.flat_map(bits => bits.le_bytes().list())) == 1589886921
  for i, bits in original() {
    error = F64(F32.from_bits(grid.cells[i])) - F64(F32.from_bits(bits))
    expect grid.cells[i] == bits or error.abs() <= 0.01
  }
}
