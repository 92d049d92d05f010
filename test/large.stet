// Takes a grid of 16 million cells through the built package, on real threads and vector
// instructions, and checks every cell.

import gridpress { Limit, Shape }
import ../tests/any_limit
import ../tests/promise

const land: F32 = 9.96921e36
const shape = Shape { x: 1100, y: 121, z: 126 }

fn value(at: Int) -> u32 {
  (x, y, z) = (F32(at % shape.x), F32(at / shape.x % shape.y), F32(at / shape.x / shape.y))
  wave = (x * 0.05).sin() * (y * 0.08).cos() + (z * 0.11).sin()
  if at % 100_003 == 0 { return 0x7f80_0000 + u32(at % 7) }  // An infinity, or a signaling NaN.
  (if wave > 1.2 { land } else { 280.0 + 10.0 * wave }).bits()
}

// Its cells are of both signs and from 1e-9 to 1e9 in size, and it has the same holes, and zeros.
fn keeps_relative_limits(temperatures: [u32]) -> Bool {
  cells = temperatures.map(bits => {
    warmth = F32.from_bits(bits) - 280.0
    if not (warmth.abs() <= 20.0) { return bits }
    (if warmth.abs() < 1.0 {
      0.0 * warmth
    } else {
      warmth.sign() * (1.3 * warmth + 5.0).exp()
    }).bits()
  })

  [(Limit.relative(0.01, 0.0), 30), (Limit.relative(1e-3, 1e-6), 20)].all(((limit, min_ratio)) => {
    stored = any_limit.compress(cells, shape, limit, [land.bits()])
    ratio = 4 * cells.size / stored.size
    Console.print("within {limit}: {ratio} to 1")
    returned = gridpress.decompress<u32>(stored).cells
    ratio >= min_ratio and promise.are_kept(cells, returned, limit, [land.bits()])
  })
}

// Its values are cut off at both bounds, and its holes are outside them.
fn keeps_bounds(temperatures: [u32]) -> Bool {
  (lowest, highest, missing) = (271.25, 285.0, [land.bits()])
  cells = temperatures.map(bits => {
    if not promise.is_value(bits, missing) { return bits }
    F32.from_bits(bits).clamp(F32(lowest), F32(highest)).bits()
  })

  [Limit.absolute(0.05), :relative(1e-4, 0.0)].all(limit => {
    stored = gridpress.compress_bounded(cells, shape, limit, lowest, highest, missing)
    returned = gridpress.decompress<u32>(stored).cells
    stored.size == any_limit.compress(cells, shape, limit, missing).size + 16
      and promise.are_kept(cells, returned, limit, missing)
      and not returned.any(found => promise.is_outside(found, lowest, highest, missing))
  })
}

fn main() -> u8 {
  cells = List.filled_by(shape.x * shape.y * shape.z, value)
  for (max_error, min_ratio) in [(0.05, 200), (1e-4, 20), (0.0, 10)] {
    stored = gridpress.compress(cells, shape, max_error, missing: [land.bits()])
    returned = gridpress.decompress<u32>(stored).cells
    ratio = 4 * cells.size / stored.size
    Console.print("within {max_error}: {ratio} to 1")
    is_kept = promise.are_kept(cells, returned, :absolute(max_error), [land.bits()])
    if not is_kept { Log.line("a cell didn't come back within {max_error}") }
    if ratio < min_ratio or not is_kept { return 1 }
  }

  if keeps_relative_limits(cells) and keeps_bounds(cells) { 0 } else { 1 }
}
