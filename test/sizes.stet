// Checks that a feature's place, a floor or a looser limit doesn't multiply a file's size, and that
// the sizes in README.md hold. Every cell of those grids has to come back too.

import gridpress { Cell, Grid, Limit }
import ../tests/any_limit
import ../tests/grids { Place }
import ../tests/promise

type Checks { has_failed: Bool = false }

fn Checks.at_most<C: Cell>(edit self, max_size: Size, name: Str, cube: Grid<C>, limit: Limit) {
  stored = any_limit.compress(cube.cells, cube.shape, limit, [])
  is_kept = promise.are_kept(cube.cells, gridpress.decompress<C>(stored).cells, limit, [])
  if not is_kept { Log.line("{name} didn't come back within {limit}") }
  if stored.size > max_size {
    Log.line("{name} took {stored.size} bytes at {limit}, and may have {max_size}")
  }

  @has_failed |= stored.size > max_size or not is_kept
}

fn puff<C: Cell>(center: Place) -> Grid<C> {
  grids.cube<C>(256, place => {
    d = place.distance_squared(center)
    if d < 1600.0 { (-d / 100.0).exp() } else { 0.0 }
  })
}

fn Checks.puffs(edit self) {
  centers = [
    (96, 128, 128),
    (128, 128, 128),
    (164, 47, 139),
    (47, 45, 46),
    (112, 190, 167),
    (99, 213, 96),
    (150, 203, 140),
    (183, 85, 100),
  ].map(((i, j, k)) => Place { i: F64(i), j: F64(j), k: F64(k) })

  limit = Limit.relative(0.001, 0.0)
  for center in centers {
    @at_most(30_000, "the puff at {center}", puff<F32>(center), limit)
  }

  for center in centers {
    @at_most(65_000, "the puff at {center}", puff<F32>(center), :absolute(1e-5))
  }

  @at_most(30_000, "the 64-bit puff", puff<F64>(centers[0]), limit)

  Grid { shape, cells } = puff<F32>(centers[0])
  logs = cells.map(value => if value == 0.0 { F32.nan() } else { F32(F64(value).ln()) })
  @at_most(26_000, "the puff's logarithms", Grid { shape, cells: logs }, :absolute(1.001.ln()))
}

fn plume<C: Cell>(side: Size, spread: F64) -> Grid<C> {
  center = Place { i: F64(side / 2), j: F64(side / 2), k: F64(side / 2) }
  grids.cube<C>(side, place => (-place.distance_squared(center) / spread).exp())
}

fn cloud() -> Grid<F32> {
  grids.cube<F32>(96, place => 0.001 * max(0.0, place.wave() - 0.2))
}

fn Checks.floors(edit self) {
  for floor in [0.0, 1e-20, 1e-15, 1e-12, 1e-9, 1e-6] {
    @at_most(14_600, "the small plume", plume<F32>(96, 100.0), :relative(0.01, floor))
    @at_most(14_600, "the 64-bit plume", plume<F64>(96, 100.0), :relative(0.01, floor))
  }

  @at_most(8_682 * 21 / 20, "the small plume", plume<F32>(96, 100.0), :relative(0.01, 0.001))
  @at_most(64_000, "the large plume", plume<F32>(200, 400.0), :relative(0.01, 1e-12))
  @at_most(52_000, "cloud water", cloud(), :relative(0.01, 1e-6))
}

fn Checks.waves(edit self) {
  wave = grids.cube<F32>(96, place => 10.0 * place.wave())
  for (fraction, max_size) in [
    (0.00015, 155_000),
    (0.00025, 123_000),
    (0.0003, 100_000),
    (0.0005, 102_000),
    (0.001, 87_000),
  ] {
    @at_most(max_size, "the wave", wave, :relative(fraction, 0.0))
  }
}

// The sizes in README.md's table may get a twentieth worse.
fn Checks.documented(edit self) {
  density = grids.cube<F32>(96, place => (14.0 * place.wave()).exp())
  wind = grids.cube<F32>(96, place => 30.0 * place.wave())
  @at_most(41_416 * 21 / 20, "the density", density, :relative(0.01, 0.0))
  @at_most(64_673 * 21 / 20, "cloud water", cloud(), :relative(0.01, 0.0))
  @at_most(52_867 * 21 / 20, "cloud water", cloud(), :relative(0.0, 1e-6))
  @at_most(34_875 * 21 / 20, "the wind", wind, :relative(0.01, 0.01))
}

fn main() -> u8 {
  var checks = Checks {}
  checks.puffs()
  checks.floors()
  checks.waves()
  checks.documented()
  u8(checks.has_failed)
}
