// Draws grids of the kinds that can mislead a sample, and checks each file against what could have
// been had. A sample can't always be right, so the draws are always the same ones.

import gridpress { Grid, Limit }
import random
import ../codec/container
import ../codec/level
import ../codec/predict { Predictor, Scale }
import ../codec/quantize { Quantizer }
import ../codec/refine { Level }
import ../codec/shape { View }
import ../tests/any_limit
import ../tests/grids { Place }

type Checks { rng: random.Rng = random.new(1), has_failed: Bool = false }

fn Checks.between(edit self, low: F64, high: F64) -> F64 { low * (high / low).pow(@rng.float()) }

fn Checks.at_most(edit self, max_size: Int, size: Int, name: Str) {
  if size > max_size {
    Log.line("{name} took {size} bytes, and may have {max_size}")
    @has_failed = true
  }
}

// Compares the finest level with the least that it could take, by trying all of it in every way.
fn Checks.near_cheapest(
  edit self,
  name: Str,
  cube: Grid<F32>,
  limit: Limit,
  missing: [F32] = [],
  max_percent: Int = 133,
) {
  stored = any_limit.compress(cube.cells, cube.shape, limit, missing)
  view = View.of(cube.shape)
  coarse = refine.with_margins(view.halved().gather(gridpress.decompress<F32>(stored).cells))
  quantizer = Quantizer<F32>.new(limit, missing, cube.cells)
  var least = Int.max_value(), unkept = List<F32>()
  for predictor in Predictor.all {
    for scale in Scale.all[..1 + Int(quantizer.is_relative())] {
      finest = Level {
        shape: cube.shape,
        coarse,
        predictor,
        scale,
        markers: quantizer.uninterpolated,
      }

      slabs = level.encode(finest, cube.cells, view, quantizer, edit unkept)
      least = min(least, slabs.sum(slab => slab.size))
    }
  }

  levels = container.parse(stored).levels
  size = levels[levels.size - 1].slabs.sum(slab => slab.size)
  @at_most(least * max_percent / 100, size, "the finest level of {name} at {limit}")
}

// Standing waves and traveling ones, of any length.
fn Checks.waves(edit self) {
  for n in 0..200 {
    (x, y, z) = (@between(5.0, 25.0), @between(5.0, 25.0), @between(5.0, 25.0))
    cube = grids.cube<F32>(48 + @rng.below(80), at => {
      (a, b, c) = (at.i / x, at.j / y, at.k / z)
      if n % 2 == 0 { a.sin() * b.cos() * c.cos() } else { (a + b + c).sin() }
    })

    error = @between(1e-5, 1e-2)
    @near_cheapest(
      "wave {n}",
      cube,
      if n % 3 == 0 { :absolute(error) } else { :relative(error, 0.0) },
    )
  }
}

fn Checks.place_in(edit self, side: Size) -> Place {
  [i, j, k] = [0; 3].map(_ => F64(side) * (0.15 + 0.7 * @rng.float())) else panic("it has three")
  Place { i, j, k }
}

// A small feature anywhere, on each kind of background that costs next to nothing.
fn Checks.features(edit self) {
  for n in 0..60 {
    side = 150 + @rng.below(110)
    (center, radius, error) = (@place_in(side), @between(15.0, 35.0), @between(1e-5, 1e-3))
    cube = grids.cube<F32>(side, at => {
      d = at.distance_squared(center) / (radius * radius)
      outside = [0.0, F64.nan(), -9999.0, 1.0, 1.0 + 0.1 * error * at.wave(), 1.0 + at.k][n % 6]
      if d >= 1.0 {
        outside
      } else if n % 6 < 3 {
        (-9.0 * d).exp()
      } else {
        outside + (-9.0 * d).exp()
      }
    })

    limit: Limit = if n / 6 % 2 == 0 { :absolute(error) } else { :relative(error, 0.0) }

    // Layers aren't flat, so a sample can still miss a feature among them, as README.md says.
    max_percent = if n % 6 == 5 { 310 } else { 133 }
    @near_cheapest("feature {n}", cube, limit, [-9999.0], max_percent)
  }
}

fn size_of(cube: Grid<F32>, fraction: F64, floor: F64) -> Size {
  gridpress.compress_relative(cube.cells, cube.shape, fraction, floor).size
}

// Tracers that fall away as a bell or as a cone does, with a floor anywhere among their values.
fn Checks.floors(edit self) {
  var misjudged = 0
  for n in 0..60 {
    side = 30 + @rng.below(130)
    (center, width) = (@place_in(side), F64(side) / @between(5.0, 8.0))
    tracer = grids.cube<F32>(side, at => {
      d = at.distance_squared(center) / (width * width)
      (if n % 2 == 0 { -d } else { -4.0 * d.sqrt() }).exp()
    })

    (fraction, floor) = (@between(1e-4, 0.03), @between(1e-20, 1e-4))
    (with_floor, without) = (size_of(tracer, fraction, floor), size_of(tracer, fraction, 0.0))
    @at_most(2 * without, with_floor, "tracer {n} over {floor}")
    misjudged += Int(with_floor > without * 4 / 3)

    // The floor still has to hide noise, even if only the finest level has any.
    var noisy = copy tracer, cleared = copy tracer
    for at, value in tracer.cells {
      if F64(value) >= floor / 2.0 { continue }
      cleared.cells[at] = 0.0
      if at % side % 2 == 1 { noisy.cells[at] = F32(floor / 2.0 * @rng.float()) }
    }

    @at_most(
      4 * size_of(cleared, fraction, floor),
      size_of(noisy, fraction, floor),
      "noisy tracer {n} over {floor}",
    )
  }

  if misjudged > 3 {
    Log.line("a floor made {misjudged} tracers over a third larger, and may do that to 3")
    @has_failed = true
  }
}

fn main() -> u8 {
  var checks = Checks {}
  checks.waves()
  checks.features()
  checks.floors()
  u8(checks.has_failed)
}
