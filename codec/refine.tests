import random
import ./shape { View }
import ./v1/refine as plain

type Side = Int where 1 <= it <= 9
type Width = Int where 1 <= it <= 70

// Refines a level with `cells` as the answer for every run. Returns what it predicted for each
// cell, having checked that it asked once for each new cell, and put each answer in its place.
fn predictions<C: Cell + Equal>(
  shape: Shape,
  cells: [C],
  predictor: Predictor,
  listed: [C],
  scale: Scale = :plain,
) -> List<C> {
  markers = Markers<C>.new(listed)
  view = View.of(shape)
  coarse = view.halved().gather(cells)
  var fine = List.filled(cells.size, cell.nan<C>()), predicted = copy cells, asked = Set<Int>()
  level = Level { shape, coarse: with_margins(coarse), predictor, scale, markers }

  // The planes are done in two parts, as slabs would be.
  middle = shape.z / 3
  for (first, end) in [(0, middle), (middle, shape.z)] {
    edit planes = fine[first * shape.x * shape.y..end * shape.x * shape.y]
    level.refine(first, end, edit planes, (run, found, edit rebuilt) => {
      expect found.cells.size == run.size() and 0 < run.size() <= max_run
      for k, guess in found.cells {
        (line, plane) = (k / run.shape.x % run.shape.y, k / run.shape.x / run.shape.y)
        at = view.index(run.x + 2 * (k % run.shape.x), run.y + 2 * line, run.z + 2 * plane)
        expect asked.add(at)
        predicted[at] = guess
        rebuilt[k] = cells[at]
      }
    })
  }

  expect fine == cells and asked.size == cells.size - coarse.size
  predicted
}

fn plain_predictions<C: Cell>(
  shape: Shape,
  cells: [C],
  predictor: Predictor,
  listed: [C],
) -> List<C> {
  markers = Markers<C>.new(listed)
  view = View.of(shape)
  coarse = view.halved().gather(cells)
  var unkept = List<C>(), predicted = copy cells
  level = plain.Level { shape, coarse, predictor, markers }
  level.refine(0, shape.z, edit unkept, (run, guesses, edit rebuilt) => {
    for k, guess in guesses {
      at = view.index(run.x + 2 * k, run.y, run.z)
      predicted[at] = guess
      rebuilt[k] = cells[at]
    }
  })

  predicted
}

// These make sums overflow, underflow or lose a zero's sign, or aren't known.
const oddities = [
  0.0,
  -0.0,
  1e-45,
  5e-324,
  3e38,
  -3e38,
  1.7e308,
  -1.7e308,
  -9999.0,
  1e20,
  F64.nan(),
]

fn expect_plain_predictions(shape: Shape, predictor: Predictor, seed: u32) {
  var rng = random.new(seed), odd = 0.0, is_odd = false
  (start, stop) = ([0.0, 0.003, 0.05, 0.5][rng.below(4)], [0.01, 0.3, 1.0][rng.below(3)])
  values = List.filled_by(shape.count(), _ => {
    is_odd = if is_odd { not rng.chance(stop) } else { rng.chance(start) }
    if rng.chance(stop) { odd = oddities[rng.below(oddities.size)] }
    if is_odd { odd } else { rng.normal() }
  })

  markers = [-9999.0, 1e20][..rng.below(3)]
  (wide, wide_markers) = (values.map(x => x.bits()), markers.map(x => x.bits()))
  expect predictions(shape, wide, predictor, wide_markers)
    == plain_predictions(shape, wide, predictor, wide_markers)

  (narrow, narrow_markers) = (values.map(x => F32(x).bits()), markers.map(x => F32(x).bits()))
  expect predictions(shape, narrow, predictor, narrow_markers)
    == plain_predictions(shape, narrow, predictor, narrow_markers)
}

test "each prediction is the plain one, bit for bit" (x: Width, y: Side, z: Side, seed: u32) {
  expect_plain_predictions(Shape { x, y, z }, Predictor.all[seed % 2], seed)
}

test "they're the same wherever a line ends in its row" {
  expect_plain_predictions(
    Shape { x: each(28..40), y: 7, z: 2 },
    each(Predictor.all),
    each(1, 2, 3),
  )
}

test "they're the same across tiles, and across the pieces of a long line" {
  (x, y, z) =
    each((100, 71, 2), (3, 1400, 2), (19, 17, 31), (2047, 3, 2), (2049, 2, 3), (2052, 3, 1))
  expect_plain_predictions(Shape { x, y, z }, each(Predictor.all), 4)
}

test "a row is in a hole if none of its predictions is an ordinary value" {
  // The first two rows have an island between them, and the last isn't whole.
  coarse = List.filled_by(70, i => if i == 16 { 1.0 } else if i < 35 { -9999.0 } else { F64.nan() })
  shape = Shape { x: 140, y: 1, z: 1 }
  markers = Markers<F64>.new([-9999.0])
  level = Level {
    shape,
    coarse: with_margins(coarse),
    predictor: each(Predictor.all),
    scale: each(Scale.all),
    markers,
  }

  var unkept = List<F64>(), holes = List<u64>()
  level.refine(0, 1, edit unkept, (_, found, edit _) => holes.push(found.holes))
  expect holes == [0b1100]
}

test "on the logarithmic scale, they're the plain ones of the logarithms" (
  x: Width,
  y: Side,
  z: Side,
  seed: u32,
) {
  var rng = random.new(seed)
  (shape, predictor) = (Shape { x, y, z }, Predictor.all[seed % 2])
  unknown = [0.0, -0.0, -9999.0, F64.infinity()]
  cells = List.filled_by(shape.count(), _ => {
    if rng.chance(F64(seed % 5) * 0.24) { unknown[rng.below(4)] } else { rng.normal() }
  })

  logs = cells.map(value => if unknown.has(value) { F64.nan() } else { value.abs().ln() })
  expected = plain_predictions(shape, logs, predictor, []).map(log => log.exp())
  for at, found in predictions(shape, cells, predictor, [-9999.0, 0.0], :logarithmic) {
    expect if expected[at].is_nan() {
      unknown.has(found)
    } else {
      found.abs().is_near(expected[at], 1e-12 * expected[at])
    }
  }
}
