// Checks that a million markers don't stall either call. Each takes about a second or less, where
// comparing every cell with each marker would take minutes.

import gridpress { Cell, Limit, Shape }
import random
import ../codec/container { Header }
import ../tests/any_limit
import ../tests/forgery

const shape = Shape { x: 128, y: 128, z: 128 }
const time_limit = 20s
const version_1: [u8] = embed "../tests/saved/version_1/flat.grdp"

// None of the new markers is a cell of the grid.
fn with_many_markers(stored: [u8]) -> List<u8> {
  (header, levels) = forgery.take_apart(stored)
  forged = List.filled_by(1_000_000, n => u64(F32(1e6 + F64(n * 7919 % 1_000_000)).bits()))
  container.assemble(Header { ..header, markers: header.markers + forged }, levels)
}

fn opens_promptly(stored: [u8]) -> Bool {
  forged = with_many_markers(stored)
  start = Clock.monotonic()
  cells = gridpress.decompress<u32>(forged).cells
  time = Clock.monotonic() - start
  Console.print("{cells.size} cells opened in {time}")
  time < time_limit and cells == gridpress.decompress<u32>(stored).cells
}

// Between them, these take each of the encoder's ways through a run.
type Field = waves | any_bits | islands | among_markers

fn make_cells<C: Cell>(field: Field, missing: [C]) -> List<C> {
  var rng = random.new(1)
  List.filled_by(shape.count(), i => {
    wave = (F64(i) * 0.01).sin()
    match field {
      :any_bits => C.from_pattern(rng.next() >> (64 - C.Number.float_bits()))
      :islands if wave > 0.5 => missing[i / 5000]
      :among_markers => C.from_number(C.Number(1.5e6 + F64(rng.below(4000)) / 4.0))
      else => C.from_number(C.Number(wave))
    }
  })
}

// A program that compresses a file again would pass on the markers that the file lists.
fn compresses_promptly<C: Cell>(field: Field, limit: Limit, markers: [F64]) -> Bool {
  missing = markers.map(marker => C.from_number(C.Number(marker)))
  cells = make_cells(field, missing)
  start = Clock.monotonic()
  _ = any_limit.compress(cells, shape, limit, missing)
  time = Clock.monotonic() - start
  Console.print("{field} of {C.Number.float_bits()} bits, within {limit}, written in {time}")
  time < time_limit
}

// Each of the million floats from the lowest bound up is a marker, and the values are just above.
fn trims_promptly() -> Bool {
  missing = List.filled_by(1_000_000, n => F32(1.0).bits() + u32(n))
  least = F32.from_bits(F32(1.0).bits() + 1_000_000)
  cells = List.filled_by(shape.count(), i => (least + max(0.0, (F32(i) * 0.01).sin())).bits())
  start = Clock.monotonic()
  stored = gridpress.compress_bounded(cells, shape, :absolute(0.5), lowest: 1.0, missing: missing)
  returned = gridpress.decompress<F32>(stored).cells
  time = Clock.monotonic() - start
  Console.print("with bounds, written and opened in {time}")
  time < time_limit and returned.all(found => found >= least)
}

fn main() -> u8 {
  cells = List.filled_by(shape.count(), i => (F32(i) * 0.01).sin())
  latest = gridpress.compress(cells, shape, 0.01)
  if not (opens_promptly(latest) and opens_promptly(version_1)) { return 1 }
  if not opens_promptly(gridpress.compress_relative(cells, shape, 0.01)) { return 1 }
  if not trims_promptly() { return 1 }

  markers = gridpress.describe(with_many_markers(latest)).missing
  for field in Field.all {
    for limit in [Limit.absolute(0.0), :absolute(0.5), :relative(1e-6, 0.01)] {
      if not compresses_promptly<F32>(field, limit, markers) { return 1 }
      if not compresses_promptly<u64>(field, limit, markers) { return 1 }
    }
  }

  0
}
