// Checks the sizes that the owner has asked for, and that every cell of those grids comes back.

import gridpress { Cell, Limit }
import ../tests/any_limit
import ../tests/cubes { Cube }
import ../tests/promise

type Checks { has_failed: Bool = false }

fn Checks.at_most<C: Cell>(edit self, max_size: Size, name: Str, cube: Cube<C>, limit: Limit) {
  stored = any_limit.compress(cube.cells, cube.shape, limit, [])
  is_kept = promise.are_kept(cube.cells, gridpress.decompress<C>(stored).cells, limit, [])
  if not is_kept { Log.line("{name} didn't come back within {limit}") }
  if stored.size > max_size {
    Log.line("{name} took {stored.size} bytes at {limit}, and may have {max_size}")
  }

  @has_failed |= stored.size > max_size or not is_kept
}

fn Checks.waves(edit self) {
  wave = cubes.of<F32>(96, place => 10.0 * place.wave())
  for (fraction, max_size) in [
    (0.00015, 155_000),
    (0.00025, 123_000),
    (0.0003, 100_000),
    (0.0005, 102_000),
    (0.001, 87_000),
  ] {
    @at_most(max_size, "the wave", wave, :relative(fraction, 0.0))
  }
}

fn main() -> u8 {
  var checks = Checks {}
  checks.waves()
  u8(checks.has_failed)
}
