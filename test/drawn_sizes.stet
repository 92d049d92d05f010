// Draws grids of the kinds that can mislead a sample, and checks each file against what could have
// been had. A sample can't always be right, so the draws are always the same ones.

import gridpress { Limit }
import random
import ../codec/container
import ../codec/level
import ../codec/predict { Predictor, Scale }
import ../codec/quantize { Quantizer }
import ../codec/refine { Level }
import ../codec/shape { View }
import ../tests/any_limit
import ../tests/cubes { Cube }

type Checks { rng: random.Rng = random.new(1), has_failed: Bool = false }

fn Checks.between(edit self, low: F64, high: F64) -> F64 { low * (high / low).pow(@rng.float()) }

fn Checks.at_most(edit self, max_size: Int, size: Int, name: Str) {
  if size > max_size {
    Log.line("{name} took {size} bytes, and may have {max_size}")
    @has_failed = true
  }
}

// The finest level may take a third more than if all of it had been tried in every way.
fn Checks.near_cheapest(edit self, name: Str, cube: Cube<F32>, limit: Limit, missing: [F32] = []) {
  stored = any_limit.compress(cube.cells, cube.shape, limit, missing)
  view = View.of(cube.shape)
  coarse = refine.with_margins(view.halved().gather(gridpress.decompress<F32>(stored).cells))
  quantizer = match limit {
    :absolute(max_error) => Quantizer<F32>.new(max_error, missing, cube.cells)
    :relative(fraction, floor) => Quantizer<F32>.relative(fraction, floor, missing, cube.cells)
  }

  var least = Int.max_value(), unkept = List<F32>()
  for predictor in Predictor.all {
    for scale in Scale.all[..1 + Int(quantizer.is_relative())] {
      finest = Level { shape: cube.shape, coarse, predictor, scale, markers: quantizer.unknown() }
      slabs = level.encode(finest, cube.cells, view, quantizer, edit unkept)
      least = min(least, slabs.sum(slab => slab.size))
    }
  }

  levels = container.parse(stored).levels
  size = levels[levels.size - 1].slabs.sum(slab => slab.size)
  @at_most(least * 4 / 3, size, "the finest level of {name} at {limit}")
}

// Standing waves and traveling ones, of any length.
fn Checks.waves(edit self) {
  for n in 0..200 {
    (x, y, z) = (@between(5.0, 25.0), @between(5.0, 25.0), @between(5.0, 25.0))
    cube = cubes.of<F32>(48 + @rng.below(80), at => {
      (a, b, c) = (at.i / x, at.j / y, at.k / z)
      if n % 2 == 0 { a.sin() * b.cos() * c.cos() } else { (a + b + c).sin() }
    })

    error = @between(1e-5, 1e-2)
    @near_cheapest(
      "wave {n}",
      cube,
      if n % 3 == 0 { :absolute(error) } else { :relative(error, 0.0) },
    )
  }
}

fn main() -> u8 {
  var checks = Checks {}
  checks.waves()
  u8(checks.has_failed)
}
