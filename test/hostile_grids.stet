// Takes hostile grids of both widths through the built package, and checks every cell. They're
// large enough for several slabs, blocks and runs to a line, which the generated tests' grids
// aren't.

import gridpress { Cell, Limit, Shape }
import random
import ../tests/any_limit
import ../tests/promise

const grid_count = 150
const max_cells = 1 << 20

const markers = [-9999.0, 0.0, 1e20]
const limits = [0.0, 1e-44, 1e-13, 1e-9, 5e-5, 0.004, 0.5, 1e4, 3e38]
const fractions = [0.0, 1e-300, 1e-15, 1e-7, 1e-4, 0.01, 0.25, 0.999]
const oddities = [F64.infinity(), -F64.infinity(), -0.0, 5e-324, 1e-45, 3e38, -1.7e308]

type Patch = calm | rough | any_bits | marked | near_marker | nans | odd

// The cells come in patches, from one cell long to many planes.
fn make_cells<C: Cell>(count: Size, edit rng: random.Rng) -> List<C> {
  var cells = List<C>()
  while cells.size < count {
    (patch, marker) = (Patch.all[rng.below(Patch.all.size)], markers[rng.below(markers.size)])
    spread = 10.0.powi(rng.between(-9, 4))
    for _ in 0..min(1 + rng.below(1 << rng.below(18)), count - cells.size) {
      wave = 20.0 * (F64(cells.size) * 0.01).sin()
      is_stray = rng.chance(0.002)  // One cell of a hole differs, if only in its bits.
      cells.push(match patch {
        :calm => cell_of<C>(wave)
        :rough => cell_of<C>(wave + spread * rng.normal())
        :any_bits => C.from_pattern(rng.next() >> (64 - C.Number.float_bits()))
        :marked => cell_of<C>(if is_stray { -marker } else { marker })
        :near_marker => cell_of<C>(marker + spread * F64(rng.below(3) - 1))
        :nans => C.from_pattern(cell_of<C>(F64.infinity()).pattern() + 1 + u64(is_stray))
        :odd => cell_of<C>(oddities[rng.below(oddities.size)])
      })
    }
  }

  cells
}

fn cell_of<C: Cell>(number: F64) -> C { C.from_number(C.Number(number)) }

fn comes_back<C: Cell>(seed: Int) -> Bool {
  var rng = random.new(seed), sides = List.filled_by(2, _ => 1 + rng.below(1 << rng.below(9)))
  sides.push(1 + rng.below(max_cells / (sides[0] * sides[1])))
  rng.shuffle(edit sides)
  shape = Shape { x: sides[0], y: sides[1], z: sides[2] }
  max_error = limits[rng.below(limits.size)]
  missing = markers[..rng.below(markers.size + 1)].map(marker => cell_of<C>(marker))
  cells = make_cells<C>(shape.count(), edit rng)

  fraction = fractions[rng.below(fractions.size)]
  kinds = [Limit.absolute(max_error), :relative(fraction, 0.0), :relative(fraction, max_error)]
  kinds.all(limit => {
    grid = gridpress.decompress<C>(any_limit.compress(cells, shape, limit, missing))
    grid.shape == shape and promise.are_kept(cells, grid.cells, limit, missing)
  }) and stays_inside(cells, shape, kinds[rng.below(kinds.size)], missing, edit rng)
}

// The cells are first cut off at the bounds, which are often markers.
fn stays_inside<C: Cell>(
  uncut: [C],
  shape: Shape,
  limit: Limit,
  missing: [C],
  edit rng: random.Rng,
) -> Bool {
  (lowest, highest) = ([-9999.0, -7.5, 0.0][rng.below(3)], [0.0, 12.25, 1e6][rng.below(3)])
  cells = uncut.map(given => {
    if not promise.is_outside(given, lowest, highest, missing) { return given }
    cell_of<C>(F64(given.number()).clamp(lowest, highest))
  })

  stored = any_limit.compress(cells, shape, limit, missing, lowest, highest)
  returned = gridpress.decompress<C>(stored).cells
  promise.are_kept(cells, returned, limit, missing)
    and not returned.any(found => promise.is_outside(found, lowest, highest, missing))
}

// An argument is the number of grids, for a longer search by hand.
fn main() -> u8 {
  for seed in 0..(Env.args().first()?.to_int() else grid_count) {
    if not (if seed % 2 == 0 { comes_back<u32>(seed) } else { comes_back<u64>(seed) }) {
      Log.line("the grid from seed {seed} didn't come back as promised")
      return 1
    }
  }

  0
}
