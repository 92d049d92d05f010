import ../shape { View }

type Side = Int where 1 <= it <= 9

// Refines a level with `cells` as the answer for every run. Returns what it predicted for each
// cell, having checked that it asked once for each new cell, and put each answer in its place.
fn predictions(shape: Shape, cells: [F64], predictor: Predictor) -> List<F64> {
  view = View.of(shape)
  coarse = view.halved().gather(cells)
  var fine = List.filled(cells.size, F64.nan()), predicted = copy cells, asked = Set<Int>()
  markers = Markers<F64>.new([])
  level = Level { shape, coarse, predictor, markers }
  level.refine(0, shape.z, edit fine, (run, guesses, edit rebuilt) => {
    for k, guess in guesses {
      at = view.index(run.x + 2 * k, run.y, run.z)
      expect asked.add(at)
      predicted[at] = guess
      rebuilt[k] = cells[at]
    }
  })

  expect fine == cells and asked.size == cells.size - coarse.size
  predicted
}

fn grid(shape: Shape, f: fn(F64, F64, F64) -> F64) -> List<F64> {
  List.filled_by(shape.count(), i => {
    f(F64(i % shape.x), F64(i / shape.x % shape.y), F64(i / shape.x / shape.y))
  })
}

test "every new cell is asked for once, in a grid of any shape" (x: Side, y: Side, z: Side) {
  shape = Shape { x, y, z }
  _ = predictions(shape, List.filled_by(shape.count(), i => F64(i)), :cubic)
}

test "a slope is predicted exactly, up to the edges and across runs" {
  shape = Shape { x: each(5, 6, 2 * max_run + 1, 2 * max_run + 2, 2 * max_run + 3), y: 4, z: 4 }
  cells = grid(shape, (x, y, z) => 3.0 * x - 5.0 * y + 7.0 * z)
  expect predictions(shape, cells, each(Predictor.all)) == cells
}

test "only the cubic predictor follows a curve" {
  shape = Shape { x: 2 * max_run + 5, y: 5, z: 7 }
  cells = grid(shape, (x, y, z) => x * x + 2.0 * y * y - x * z * z)
  expect predictions(shape, cells, :cubic) == cells
  expect predictions(shape, cells, :linear) != cells
}
