// A plain version of the method, which works a cell at a time on one copy of the grid, and shares
// no code with the package. A round trip would pass with a poor predictor, since the check would
// catch every miss. This shows that the cells really are the ones that the method gives.

import gridpress { Predictor, Shape }
import random
import ../codec/container { StoredLevel }

type Side = Int where 1 <= it <= 14

const marker = -9999.0

fn is_known(value: F64) -> Bool { value.is_finite() and value != marker }

// The value at 0 of the polynomial through some (position, value) points.
fn lagrange(points: [(Int, F64)]) -> F64 {
  points.sum(((position, value)) => {
    var term = value
    for (other, _) in points {
      if other != position { term *= F64(other) / F64(other - position) }
    }

    term
  })
}

// `known` has the neighbors at -3, -1, 1 and 3 that can be used. Returns none if no near one can.
fn prediction(known: [(Int, F64)], predictor: Predictor) -> F64? {
  near = known.filter(((position, _)) => position.abs() == 1)
  match near {
    [] => none
    [(side, _)] => lagrange(known.filter(((position, _)) => position.sign() == side))
    else => lagrange(if predictor == :cubic { known } else { near })
  }
}

// Visits each cell that isn't in the lattice, with its level's number, its index, and the positions
// and indexes of its neighbors. The one just before it comes first.
fn each_in_order(shape: Shape, level_count: Size, visit: fn(Size, Size, [(Int, Int)])) {
  sizes = [shape.x, shape.y, shape.z]
  strides = [1, shape.x, shape.x * shape.y]
  for number in 0..level_count {
    spacing = 1 << (level_count - 1 - number)
    for axis in [2, 1, 0] {
      for at in 0..shape.x * shape.y * shape.z {
        place = [0, 1, 2].map(a => at / strides[a] % sizes[a])
        is_due = place[axis] % (2 * spacing) == spacing and [0, 1, 2].all(a => {
          place[a] % (if a < axis { 2 * spacing } else { spacing }) == 0
        })

        if not is_due { continue }
        inside = [-1, -3, 1, 3].filter(n => 0 <= place[axis] + n * spacing < sizes[axis])
        visit(number, at, inside.map(n => (n, at + n * spacing * strides[axis])))
      }
    }
  }
}

fn plain_round_trip(cells: [F64], shape: Shape, step: F64, predictors: [Predictor]) -> List<F64> {
  var grid = copy cells
  each_in_order(shape, predictors.size, (number, at, places) => {
    neighbors = places.map(((n, index)) => (n, grid[index]))
    known = neighbors.filter(((_, value)) => is_known(value))
    guess = prediction(known, predictors[number]) else neighbors[0].1
    if is_known(cells[at]) and guess.is_finite() {
      grid[at] = guess + ((cells[at] - guess) / step).round() * step
    }
  })

  grid
}

fn expect_agreement(shape: Shape, roughness: F64, holes: F64, seed: u32) -> List<Predictor> {
  var rng = random.new(seed)
  cells = List.filled_by(shape.x * shape.y * shape.z, i => {
    (x, y, z) = (F64(i % shape.x), F64(i / shape.x % shape.y), F64(i / shape.x / shape.y))
    smooth = (x * 0.3 + 1.0).sin() + (y * 0.2 + z * 0.25).cos()
    hole = if rng.chance(0.5) { marker } else { F64.infinity() }
    if rng.chance(holes) { hole } else { smooth + roughness * rng.normal() }
  })

  stored = gridpress.compress(cells, shape, 1e-4, missing: [marker])
  predictors = gridpress.describe(stored).predictors
  expected = plain_round_trip(cells, shape, 1e-4 * (2.0 - 1.0 / 512.0), predictors)

  // The two versions round differently, but by far less than a step.
  for i, value in gridpress.decompress<F64>(stored).cells {
    expect value == expected[i] or (value - expected[i]).abs() < 1e-10
  }

  predictors
}

test "the package agrees with the plain version" (x: Side, y: Side, z: Side, seed: u32) {
  roughness = if seed % 2 == 0 { 1e-5 } else { 0.5 }
  _ = expect_agreement(Shape { x, y, z }, roughness, F64(seed % 3) * 0.15, seed)
}

test "it agrees for each predictor, across runs and slabs" {
  set_time_limit(120s)
  expect expect_agreement(Shape { x: 1030, y: 16, z: 10 }, 1e-5, 0.01, 1).last() == :cubic
  expect expect_agreement(Shape { x: 1027, y: 3, z: 2 }, 0.5, 0.01, 2).last() == :linear
}

// The size that's nearest to the one that's wanted, and a whole number of steps from the guess.
fn nearest_size(wanted: F64, guess: F64, fraction: F64, floor: F64) -> F64 {
  (step, growth) = (floor * (2.0 - 1.0 / 512.0), (1.0 + fraction).ln() * (2.0 - 1.0 / 512.0))
  knee = step / growth
  if guess >= knee {
    return guess * (((wanted / guess).ln() / growth).round() * growth).exp()
  }

  steps = (min(wanted, knee) - guess) / step + max((wanted / knee).ln(), 0.0) / growth
  if steps.round() == 0.0 { return guess }
  even = guess + steps.round() * step
  if even <= knee { max(even, step / 4.0) } else { knee * (even / knee - 1.0).exp() }
}

// Only the levels' predictors and scales, and whether the floor was used, are taken from the file.
fn plain_relative_round_trip(
  cells: [F64],
  shape: Shape,
  fraction: F64,
  floor: F64,
  levels: [StoredLevel],
) -> List<F64> {
  var grid = copy cells
  each_in_order(shape, levels.size, (number, at, places) => {
    neighbors = places.map(((n, index)) => (n, grid[index]))
    known = neighbors.filter(((_, value)) => is_known(value) and value != 0.0)
    predictor = levels[number].predictor
    interpolated = match levels[number].scale {
      :plain => prediction(known, predictor)
      :logarithmic => prediction(known.map(((n, value)) => (n, value.abs().ln())), predictor)
        .map(log => log.exp())
    }

    (wanted, guess) = (cells[at].abs(), (interpolated else neighbors[0].1).abs())
    size = if wanted < floor { 0.0 } else { nearest_size(wanted, guess, fraction, floor) }
    if is_known(cells[at]) and (size - wanted).abs() < max(fraction * wanted, floor) {
      grid[at] = size.copysign(cells[at])
    }
  })

  grid
}

test "it agrees under a relative limit too" (x: Side, y: Side, z: Side, seed: u32) {
  var rng = random.new(seed)
  (shape, is_steep, floor) = (Shape { x, y, z }, each(false, true), each(0.0, 0.003))
  (holes, roughness) = (F64(seed % 3) * 0.15, if seed % 2 == 0 { 1e-3 } else { 0.5 })
  cells = List.filled_by(x * y * z, at => {
    (i, j, k) = (F64(at % x), F64(at / x % y), F64(at / x / y))
    wave = (i * 0.3 + 1.0).sin() + (j * 0.2 + k * 0.25).cos() - 1.0 + roughness * rng.normal()
    hole = [marker, F64.infinity(), 0.0][rng.below(3)]
    if rng.chance(holes) { hole } else if is_steep { (8.0 * wave).exp() } else { wave }
  })

  stored = gridpress.compress_relative(cells, shape, 0.01, floor, missing: [marker])
  container.Contents { header, levels } = container.parse(stored)
  used = if header.step == 0.0 { 0.0 } else { floor }
  expected = plain_relative_round_trip(cells, shape, 0.01, used, levels)
  for at, value in gridpress.decompress<F64>(stored).cells {
    expect value == expected[at] or value.is_near(expected[at], 1e-8 * value.abs())
  }
}
