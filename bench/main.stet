// Times the package on a made-up grid, checks every cell, and prints a line for each limit.
//
//     bench turbulence 512 512 512 1e-2 1e-4
//     bench cloud 512 512 512 1e-6 0 --fraction 0.01
//     bench cloud 512 512 512 1e-6 --lowest 0

import cli
import gridpress { Cell, Limit, Shape }
import ../tests/any_limit
import ../tests/promise
import ./fields { Field }

// Times compression and decompression.
data Options {
  field: Field,
  x: Size,
  y: Size,
  z: Size,
  limits: List<F64>,
  fraction: F64?,       // make the limits the floors of relative ones
  lowest: F64?,         // keep values at or over this
  highest: F64?,        // keep values at or under this
  double: Bool,         // use 64-bit cells
  compress_only: Bool,  // don't decompress, so that the peak memory is that of compressing
}

Options is cli.Cli {
  field as "FIELD", x as "X", y as "Y", z as "Z", limits as "MAX_ERROR"
}

fn main() -> u8 {
  options = cli.read<Options>("bench") catch e { return cli.report(e) }
  is_right = if options.double { measure<F64>(options) } else { measure<F32>(options) }
  if is_right { 0 } else { 1 }
}

// Returns whether every cell came back within its limit and its bounds.
fn measure<C: Cell>(options: Options) -> Bool {
  shape = Shape { x: options.x, y: options.y, z: options.z }
  cells = fields.make<C>(options.field, shape)
  missing = fields.markers<C>(options.field)
  size = cells.size * C.Number.float_bits() / 8
  for error in options.limits {
    limit: Limit = if options.fraction is some(fraction) {
      :relative(fraction, error)
    } else {
      :absolute(error)
    }

    start = Clock.monotonic()
    stored = any_limit.compress(cells, shape, limit, missing, options.lowest, options.highest)
    middle = Clock.monotonic()
    ratio = (F64(size) / F64(stored.size)).to_fixed(2)
    line = "{limit}: {stored.size} bytes, {ratio} to 1, in at {speed(size, middle - start)}"
    if options.compress_only {
      Console.print(line)
      continue
    }

    returned = gridpress.decompress<C>(stored).cells
    end = Clock.monotonic()
    var worst = 0.0
    for i in 0..cells.size {
      worst = max(worst, (F64(cells[i].number()) - F64(returned[i].number())).abs())
    }

    initials = gridpress.describe(stored).predictors.map(p => p.name.first_bytes(1)).join("")
    Console.print("{line}, out at {speed(size, end - middle)}, worst error {worst}, {initials}")
    if not promise.are_kept(cells, returned, limit, missing) { return false }
    if returned.any(found => promise.is_outside(found, options.lowest, options.highest, missing)) {
      return false
    }
  }

  true
}

fn speed(size: Size, time: Duration) -> Text {
  "{(F64(size) / 1e6 / time.float_seconds()).to_fixed(0)} MB/s"
}
