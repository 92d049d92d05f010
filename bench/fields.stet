// Made-up grids that stand in for a simulation's output.

import gridpress { Cell, Shape }
import parallel
import random

pub type Field =
  | smooth      // long waves, about 1 in size
  | turbulence  // waves of every length, about 1 in size
  | ocean       // degrees Celsius, with depth along z, and about a third marked as land
  | atmosphere  // kelvins, with height along x
  | density     // e to the power of 8 times the turbulence
  | cloud       // up to 0.001 where the turbulence is high, and about two thirds zeros
  | noise       // nothing to predict
  | nans        // nothing at all

const land = 9.96921e36

pub fn markers<C: Cell>(field: Field) -> List<C> {
  if field == :ocean { [C.from_number(C.Number(land))] } else { [] }
}

// Its phase at a cell is the dot product of the cell's place with (x, y, z), plus `phase`.
data Wave { x: F64, y: F64, z: F64, phase: F64, height: F64 }

// Heights fall with the cube root of the wavelength, as in Kolmogorov's turbulence.
fn make_waves(shortest: F64, seed: Int) -> List<Wave> {
  var rng = random.new(seed)
  List.filled_by(24, i => {
    wavelength = shortest * (500.0 / shortest).pow(F64(i) / 23.0)
    (x, y, z) = (rng.normal(), rng.normal(), rng.normal())
    scale = 6.283 / wavelength / (x * x + y * y + z * z).sqrt()
    height = 0.3 * (wavelength / 500.0).cbrt()
    Wave { x: x * scale, y: y * scale, z: z * scale, phase: 6.283 * rng.float(), height }
  })
}

// The sum of the waves at each cell of a row.
fn sum_along(waves: [Wave], width: Size, y: F64, z: F64) -> List<F64> {
  // Each wave is stepped along the row by sin(a + b) = 2 cos(b) sin(a) - sin(a - b).
  factors = waves.map(wave => 2.0 * wave.x.cos())
  var now = waves.map(w => w.height * (w.y * y + w.z * z + w.phase).sin())
  var before = waves.map(w => w.height * (w.y * y + w.z * z + w.phase - w.x).sin())
  List.filled_by(width, _ => {
    sum = now.sum()
    for k in 0..now.size {
      (before[k], now[k]) = (now[k], factors[k] * now[k] - before[k])
    }

    sum
  })
}

pub fn make<C: Cell>(field: Field, shape: Shape) -> List<C> {
  waves = make_waves(if field == :smooth { 60.0 } else { 8.0 }, 1)

  // The sea floor is ragged, but less so than the flow.
  hills = make_waves(20.0, 3).map(w => Wave { ..w, x: w.x / 2.0, y: w.y / 2.0 })
  var cells = List.filled(shape.x * shape.y * shape.z, C.from_number(0.0))
  parallel.each_index(shape.y * shape.z, row => {
    (y, z) = (F64(row % shape.y), F64(row / shape.y))
    var rng = random.stream(2, row)
    eddies = sum_along(waves, if field is :noise | :nans { 0 } else { shape.x }, y, z)
    floor = sum_along(hills, if field == :ocean { shape.x } else { 0 }, y, 0.0)
    warmth = (3.1416 * y / F64(shape.y)).sin()
    depth = z / F64(shape.z)
    sunlight = (-4.0 * depth).exp()
    for x, edit each_cell in cells.chunk(row, shape.x) {
      height = F64(x) / F64(shape.x)
      each_cell = C.from_number(C.Number(match field {
        :smooth | :turbulence => eddies[x]
        :density => (8.0 * eddies[x]).exp()
        :cloud => 0.001 * max(0.0, eddies[x] - 0.2)
        :noise => rng.float()
        :nans => F64.nan()
        :ocean if floor[x] > 0.45 - 0.4 * depth => land
        :ocean => 2.0 + 25.0 * warmth * sunlight + (0.1 + 3.0 * warmth * sunlight) * eddies[x]
        :atmosphere => 215.0
          + (45.0 + 40.0 * warmth) * (1.0 - 1.4 * height).abs()
          + (4.0 - 3.0 * height) * eddies[x]
      }))
    }
  })

  cells
}
