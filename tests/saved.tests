// A file in each version of the format. The decoder has to repeat the encoder's arithmetic exactly,
// so even reordering a sum in a predictor could take the cells of old files past their limits. A
// change that fails these tests needs a new version of the format. test/saved_files.stet opens
// larger files, and 64-bit ones.

import crc
import gridpress { Shape }
import ./saved/bounded
import ./saved/relative

const saved: [u8] = embed "version_1.grdp"

// The cells that were compressed, to within 0.01 and with -9999 as a marker.
fn original() -> List<u32> {
  List.filled_by(9 * 5 * 4, i => {
    (x, y, z) = (F32(i % 9), F32(i / 9 % 5), F32(i / 45))
    if i == 50 { return 0x7fc0_1234 }
    (if x + y > 9.0 { -9999.0 } else { x * x * x / 7.0 + y * y - x * z }).bits()
  })
}

test "a saved file still gives the same cells" {
  grid = gridpress.decompress<u32>(saved)
  expect grid.shape == Shape { x: 9, y: 5, z: 4 }
  expect crc.crc32(0, grid.cells.flat_map(bits => bits.le_bytes().list())) == 1589886921
  for i, bits in original() {
    error = F64(F32.from_bits(grid.cells[i])) - F64(F32.from_bits(bits))
    expect grid.cells[i] == bits or error.abs() <= 0.01
  }
}

const second_saved: [u8] = embed "version_2.grdp"

// These were compressed in the same way. They're calm at first and get rougher along z, so that the
// file has several slabs, each layout of codes, and rows that are in holes.
fn second_original() -> List<u32> {
  List.filled_by(70 * 40 * 48, i => {
    (x, y, z) = (F32(i % 70), F32(i / 70 % 40), F32(i / 2800))
    if i == 50 { return 0x7fc0_1234 }
    roughness: F32 = if z < 26.0 { 1e-8 } else if z < 36.0 { 1e-7 } else { 8e-7 }
    noise = F32((i * i % 1009 - 504) * (i * i % 997)) * roughness
    is_land = x + 3.0 * y + 3.0 * (30.0 - z) > 190.0
    (if is_land { -9999.0 } else { x * x * x / 7e3 + y * y / 9.0 - z + noise }).bits()
  })
}

test "a saved file in the second version still gives the same cells" {
  grid = gridpress.decompress<u32>(second_saved)
  expect grid.shape == Shape { x: 70, y: 40, z: 48 }
  expect crc.crc32(0, grid.cells.flat_map(bits => bits.le_bytes().list())) == 2281984913
  for i, bits in second_original() {
    error = F64(F32.from_bits(grid.cells[i])) - F64(F32.from_bits(bits))
    expect grid.cells[i] == bits or error.abs() <= 0.01
  }
}

// The script opens these too, with vector instructions, which a test doesn't use.
test "saved files with a relative limit still give the same cells" {
  expect each(relative.Original.all).has_same_cells()
}

test "saved files with bounds still give the same cells" {
  expect each(bounded.Original.all).has_same_cells()
}
