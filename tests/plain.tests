// A plain version of the method, which works a cell at a time on one copy of the grid, and shares
// no code with the package. A round trip would pass with a poor predictor, since the check would
// catch every miss. This shows that the cells really are the ones that the method gives.

import gridpress { Predictor, Shape }
import random

type Side = Int where 1 <= it <= 14

const marker = -9999.0

fn is_known(value: F64) -> Bool { value.is_finite() and value != marker }

// The value at 0 of the polynomial through some (position, value) points.
fn lagrange(points: [(Int, F64)]) -> F64 {
  points.sum(((position, value)) => {
    var term = value
    for (other, _) in points {
      if other != position { term *= F64(other) / F64(other - position) }
    }

    term
  })
}

// `known` has the neighbors at -3, -1, 1 and 3 that can be used. Returns none if no near one can.
fn prediction(known: [(Int, F64)], predictor: Predictor) -> F64? {
  near = known.filter(((position, _)) => position.abs() == 1)
  match near {
    [] => none
    [(side, _)] => lagrange(known.filter(((position, _)) => position.sign() == side))
    else => lagrange(if predictor == :cubic { known } else { near })
  }
}

fn plain_round_trip(cells: [F64], shape: Shape, step: F64, predictors: [Predictor]) -> List<F64> {
  sizes = [shape.x, shape.y, shape.z]
  strides = [1, shape.x, shape.x * shape.y]
  var grid = copy cells
  for number, predictor in predictors {
    spacing = 1 << (predictors.size - 1 - number)
    for axis in [2, 1, 0] {
      for at in 0..grid.size {
        place = [0, 1, 2].map(a => at / strides[a] % sizes[a])
        is_due = place[axis] % (2 * spacing) == spacing and [0, 1, 2].all(a => {
          place[a] % (if a < axis { 2 * spacing } else { spacing }) == 0
        })

        if not is_due or not is_known(cells[at]) { continue }
        inside = [-3, -1, 1, 3].filter(n => 0 <= place[axis] + n * spacing < sizes[axis])
        neighbors = inside.map(n => (n, grid[at + n * spacing * strides[axis]]))
        known = neighbors.filter(((_, value)) => is_known(value))
        guess = prediction(known, predictor) else grid[at - spacing * strides[axis]]
        if guess.is_finite() {
          grid[at] = guess + ((cells[at] - guess) / step).round() * step
        }
      }
    }
  }

  grid
}

fn expect_agreement(shape: Shape, roughness: F64, holes: F64, seed: u32) -> List<Predictor> {
  var rng = random.new(seed)
  cells = List.filled_by(shape.x * shape.y * shape.z, i => {
    (x, y, z) = (F64(i % shape.x), F64(i / shape.x % shape.y), F64(i / shape.x / shape.y))
    smooth = (x * 0.3 + 1.0).sin() + (y * 0.2 + z * 0.25).cos()
    hole = if rng.chance(0.5) { marker } else { F64.infinity() }
    if rng.chance(holes) { hole } else { smooth + roughness * rng.normal() }
  })

  stored = gridpress.compress(cells, shape, 1e-4, missing: [marker])
  predictors = gridpress.describe(stored).predictors
  expected = plain_round_trip(cells, shape, 1e-4 * (2.0 - 1.0 / 512.0), predictors)

  // The two versions round differently, but by far less than a step.
  for i, value in gridpress.decompress<F64>(stored).cells {
    expect value == expected[i] or (value - expected[i]).abs() < 1e-10
  }

  predictors
}

test "the package agrees with the plain version" (x: Side, y: Side, z: Side, seed: u32) {
  roughness = if seed % 2 == 0 { 1e-5 } else { 0.5 }
  _ = expect_agreement(Shape { x, y, z }, roughness, F64(seed % 3) * 0.15, seed)
}

test "it agrees for each predictor, across runs and slabs" {
  set_time_limit(120s)
  expect expect_agreement(Shape { x: 1030, y: 16, z: 10 }, 1e-5, 0.01, 1).last() == :cubic
  expect expect_agreement(Shape { x: 1027, y: 3, z: 2 }, 0.5, 0.01, 2).last() == :linear
}
