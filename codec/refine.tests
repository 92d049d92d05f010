import random
import ./v1/refine as plain

type Side = Int where 1 <= it <= 9
type Width = Int where 1 <= it <= 70

// Refines a level with `cells` as the answer for every row. Returns what it predicted for each
// cell, having checked that it asked once for each new cell, and put each answer in its place.
fn predictions<C: Cell + Equal>(
  shape: Shape,
  cells: [C],
  predictor: Predictor,
  markers: [C],
) -> List<C> {
  view = View.of(shape)
  coarse = view.halved().gather(cells)
  var fine = List.filled(cells.size, cell.nan<C>()), predicted = copy cells, asked = Set<Int>()
  level = Level { view, coarse, predictor, markers }
  level.refine(0, shape.z, edit fine, (place, prediction) => {
    var rebuilt = [cell.nan<C>(); lanes]
    for k in 0..place.count {
      at = place.index + 2 * k
      expect asked.add(at)
      predicted[at] = prediction.cells[k]
      rebuilt[k] = cells[at]
    }

    rebuilt
  })

  expect fine == cells and asked.size == cells.size - coarse.size
  predicted
}

fn plain_predictions<C: Cell>(
  shape: Shape,
  cells: [C],
  predictor: Predictor,
  markers: [C],
) -> List<C> {
  view = View.of(shape)
  coarse = view.halved().gather(cells)
  var unkept = List<C>(), predicted = copy cells
  level = plain.Level { shape, coarse, predictor, markers }
  level.refine(0, shape.z, edit unkept, (run, guesses, edit rebuilt) => {
    for k, guess in guesses {
      at = view.index(run.x + 2 * k, run.y, run.z)
      predicted[at] = guess
      rebuilt[k] = cells[at]
    }
  })

  predicted
}

// These make sums overflow, underflow or lose a zero's sign, or aren't known.
const oddities = [
  0.0,
  -0.0,
  1e-45,
  5e-324,
  3e38,
  -3e38,
  1.7e308,
  -1.7e308,
  -9999.0,
  1e20,
  F64.nan(),
]

fn expect_plain_predictions(shape: Shape, predictor: Predictor, seed: u32) {
  var rng = random.new(seed), odd = 0.0, is_odd = false
  (start, stop) = ([0.0, 0.003, 0.05, 0.5][rng.below(4)], [0.01, 0.3, 1.0][rng.below(3)])
  values = List.filled_by(shape.count(), _ => {
    is_odd = if is_odd { not rng.chance(stop) } else { rng.chance(start) }
    if rng.chance(stop) { odd = oddities[rng.below(oddities.size)] }
    if is_odd { odd } else { rng.normal() }
  })

  markers = [-9999.0, 1e20][..rng.below(3)]
  (wide, wide_markers) = (values.map(x => x.bits()), markers.map(x => x.bits()))
  expect predictions(shape, wide, predictor, wide_markers)
    == plain_predictions(shape, wide, predictor, wide_markers)

  (narrow, narrow_markers) = (values.map(x => F32(x).bits()), markers.map(x => F32(x).bits()))
  expect predictions(shape, narrow, predictor, narrow_markers)
    == plain_predictions(shape, narrow, predictor, narrow_markers)
}

test "each prediction is the plain one, bit for bit" (x: Width, y: Side, z: Side, seed: u32) {
  expect_plain_predictions(Shape { x, y, z }, Predictor.all[seed % 2], seed)
}

test "they're the same wherever a line ends in its row" {
  expect_plain_predictions(
    Shape { x: each(28..40), y: 7, z: 2 },
    each(Predictor.all),
    each(1, 2, 3),
  )
}

test "they're the same across bands" {
  (x, y) = each((1100, 9), (100, 70), (3, 1400))
  expect_plain_predictions(Shape { x, y, z: 2 }, each(Predictor.all), 4)
}

test "a row is in a hole if none of its cells has a known neighbor beside it" {
  // The first row has an island at its far end, and the last ends at the grid's edge.
  coarse = List.filled_by(40, i => if i == 16 { 1.0 } else if i < 35 { -9999.0 } else { F64.nan() })
  view = View.of(Shape { x: 80, y: 1, z: 1 })
  level = Level { view, coarse, predictor: each(Predictor.all), markers: [-9999.0] }
  var unkept = List<F64>(), found = List<Bool>()
  level.refine(0, 1, edit unkept, (_, prediction) => {
    found.push(prediction.is_in_hole)
    prediction.cells
  })

  expect found == [false, false, true]
}
