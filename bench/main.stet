// Times the package on a made-up grid, checks every cell, and prints a line for each limit.
//
//     bench turbulence 512 512 512 1e-2 1e-4

import cli
import gridpress { Cell, Shape }
import parallel
import random

// Times compression and decompression.
data Options {
  field: Field,
  x: Size,
  y: Size,
  z: Size,
  limits: List<F64>,
  double: Bool,         // use 64-bit cells
  compress_only: Bool,  // don't decompress, so that the peak memory is that of compressing
}

Options is cli.Cli {
  field as "FIELD", x as "X", y as "Y", z as "Z", limits as "MAX_ERROR"
}

type Field =
  | smooth      // long waves
  | turbulence  // waves of every length
  | ocean       // turbulence, with land that's marked as missing
  | noise       // nothing to predict

const land = -9999.0

fn main() -> u8 {
  options = cli.read<Options>("bench") catch e { return cli.report(e) }
  is_right = if options.double { measure<F64>(options) } else { measure<F32>(options) }
  if is_right { 0 } else { 1 }
}

// Returns whether every cell came back within its limit.
fn measure<C: Cell>(options: Options) -> Bool {
  shape = Shape { x: options.x, y: options.y, z: options.z }
  cells = make_grid<C>(options.field, shape)
  missing: List<C> = if options.field == :ocean { [C.from_number(land)] } else { [] }
  size = cells.size * C.Number.float_bits() / 8
  for limit in options.limits {
    start = Clock.monotonic()
    stored = gridpress.compress(cells, shape, limit, missing)
    middle = Clock.monotonic()
    ratio = (F64(size) / F64(stored.size)).to_fixed(2)
    line = "{limit}: {stored.size} bytes, {ratio} to 1, in at {speed(size, middle - start)}"
    if options.compress_only {
      Console.print(line)
      continue
    }

    returned = gridpress.decompress<C>(stored).cells
    end = Clock.monotonic()
    var worst = 0.0
    for i in 0..cells.size {
      worst = max(worst, (F64(cells[i].number()) - F64(returned[i].number())).abs())
    }

    initials = gridpress.describe(stored).predictors.map(p => p.name.first_bytes(1)).join("")
    Console.print("{line}, out at {speed(size, end - middle)}, worst error {worst}, {initials}")
    if not (worst <= limit) { return false }
  }

  true
}

fn speed(size: Size, time: Duration) -> Text {
  "{(F64(size) / 1e6 / time.float_seconds()).to_fixed(0)} MB/s"
}

// Its phase at a cell is the dot product of the cell's place with (x, y, z), plus `phase`.
data Wave { x: F64, y: F64, z: F64, phase: F64, height: F64 }

// Heights fall with the cube root of the wavelength, as in Kolmogorov's turbulence.
fn make_waves(shortest: F64) -> List<Wave> {
  var rng = random.new(1)
  List.filled_by(24, i => {
    wavelength = shortest * (500.0 / shortest).pow(F64(i) / 23.0)
    (x, y, z) = (rng.normal(), rng.normal(), rng.normal())
    scale = 6.283 / wavelength / (x * x + y * y + z * z).sqrt()
    height = 0.3 * (wavelength / 500.0).cbrt()
    Wave { x: x * scale, y: y * scale, z: z * scale, phase: 6.283 * rng.float(), height }
  })
}

fn make_grid<C: Cell>(field: Field, shape: Shape) -> List<C> {
  waves = make_waves(if field == :smooth { 60.0 } else { 8.0 })
  var cells = List.filled(shape.x * shape.y * shape.z, C.from_number(0.0))
  parallel.each_index(shape.y * shape.z, row => {
    (y, z) = (F64(row % shape.y), F64(row / shape.y))
    var rng = random.stream(2, row)

    // Each wave is stepped along the row by sin(a + b) = 2 cos(b) sin(a) - sin(a - b).
    factors = waves.map(wave => 2.0 * wave.x.cos())
    var now = waves.map(w => w.height * (w.y * y + w.z * z + w.phase).sin())
    var before = waves.map(w => w.height * (w.y * y + w.z * z + w.phase - w.x).sin())
    for edit each_cell in cells.chunk(row, shape.x) {
      is_land = field == :ocean and now[19] + now[21] + now[23] > 0.15
      value = if field == :noise { rng.float() } else if is_land { land } else { now.sum() }
      each_cell = C.from_number(C.Number(value))
      for k in 0..now.size {
        (before[k], now[k]) = (now[k], factors[k] * now[k] - before[k])
      }
    }
  })

  cells
}
