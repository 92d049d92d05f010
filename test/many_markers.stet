// Checks that a million markers don't stall either call. Each takes about a second or less, where
// comparing every cell with each marker would take minutes.

import gridpress { Shape }
import ../codec/container { EncodedLevel, Header }

const shape = Shape { x: 128, y: 128, z: 128 }
const time_limit = 20s
const version_1: [u8] = embed "../tests/saved/version_1/flat.grdp"

// None of the new markers is a cell of the grid.
fn with_many_markers(stored: [u8]) -> List<u8> {
  container.Contents { header, levels } = container.parse(stored)
  forged = List.filled_by(1_000_000, n => u64(F32(1e6 + F64(n * 7919 % 1_000_000)).bits()))
  container.assemble(Header { ..header, markers: header.markers + forged }, levels.map(level => {
    EncodedLevel { predictor: level.predictor, slabs: level.slabs.map(slab => copy slab) }
  }))
}

fn opens_promptly(stored: [u8]) -> Bool {
  forged = with_many_markers(stored)
  start = Clock.monotonic()
  cells = gridpress.decompress<u32>(forged).cells
  time = Clock.monotonic() - start
  Console.print("{cells.size} cells opened in {time}")
  time < time_limit and cells == gridpress.decompress<u32>(stored).cells
}

// A program that compresses a file again would pass on the markers that the file lists.
fn compresses_promptly(cells: [F32], missing: [F32]) -> Bool {
  start = Clock.monotonic()
  stored = gridpress.compress(cells, shape, 0.01, missing)
  time = Clock.monotonic() - start
  Console.print("{stored.size} bytes written in {time}")
  time < time_limit
}

fn main() -> u8 {
  cells = List.filled_by(shape.count(), i => (F32(i) * 0.01).sin())
  latest = gridpress.compress(cells, shape, 0.01)
  if not (opens_promptly(latest) and opens_promptly(version_1)) { return 1 }
  missing = gridpress.describe(with_many_markers(latest)).missing.map(marker => F32(marker))
  if compresses_promptly(cells, missing) { 0 } else { 1 }
}
