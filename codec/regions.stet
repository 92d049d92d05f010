// Picks the boxes that are a large level's sample.
//
// Where a box is cut out of its level, cubic loses a neighbor and looks dearer than it is. But a
// plane needs only the coarser level and itself, so a cut between planes does no such harm. That's
// why boxes are wide and shallow.
//
// A *flat* box costs next to nothing with either predictor, so those are passed over. Otherwise a
// sample could miss a small feature that's most of what the level takes to store.

import parallel
import random
import ./cell { Cell }
import ./quantize { Quantizer }
import ./refine { margin }
import ./shape { Shape, View }

// A sample has one in `sparseness` of the boxes that it's picked from, or enough for about
// `min_cells` if that's more.
pub const min_cells = 1 << 16
const sparseness = 128

// Boxes start at multiples of these. They're a cell longer, so that they end on the coarser level.
const x_pitch = 64
const y_pitch = 32

pub data Region { x: Size, y: Size, z: Size, shape: Shape }

spec fn Region.has_cells(self) -> Bool { @shape.x > 0 and @shape.y > 0 and @shape.z > 0 }

// Views those of a box's cells that are in the coarser level, whose list has margins.
pub fn Region.in_coarse(self, level: Shape) -> View {
  View { ..View.of(level.halved()), start: margin }.box(@x / 2, @y / 2, @z / 2, @shape.halved())
}

// The boxes stand for `population` of them, which each had about the same chance of being picked.
pub data Sample { boxes: List<Region>, population: Size }

// `coarse` is the coarser level as it was rebuilt, with margins.
pub fn pick<C: Cell>(level: Shape, coarse: [C], quantizer: Quantizer<C>) -> Sample {
  // There's always a box, and none is empty unless the level is.
  claim not result.boxes.is_empty()
  claim level.volume() == 0 or every box in result.boxes { box.has_cells() }

  if level.count() <= min_cells {
    return Sample { boxes: [Region { x: 0, y: 0, z: 0, shape: level }], population: 1 }
  }

  tiling = Tiling.of(level)
  all = List.filled_by(tiling.counts.count(), n => n)
  busy = parallel.filter(all, n => not tiling.box(n).is_flat(level, coarse, quantizer))
  candidates = if busy.is_empty() { all[..] } else { busy[..] }
  prove every n in candidates { n < tiling.counts.volume() }

  // A level that's mostly flat is quick to encode, so its sample has to be too.
  min_size = if candidates.size < all.size / 2 { min_cells / 2 } else { min_cells }
  fewest = min_size.ceil_div(level.count() / all.size)
  count = min(max(candidates.size / sparseness, fewest), candidates.size)

  // One is drawn from each share of them. An even spacing could line up with the grid's rows.
  var rng = random.new(1)
  boxes = List.filled_by(count, n => {
    share = candidates[n * candidates.size / count..(n + 1) * candidates.size / count]
    tiling.box(share[rng.below(share.size)])
  })

  Sample { boxes, population: candidates.size }
}

// Whether a box's cells in the coarser level could all have been the same. To be quick, it only
// looks at every second line, and at one cell of the plane that comes next.
simd fn Region.is_flat<C: Cell>(self, level: Shape, coarse: [C], quantizer: Quantizer<C>) -> Bool {
  view = @in_coarse(level)
  first = coarse[view.start]
  for z in 0..view.shape.z {
    for y in 0..view.shape.y by 2 {
      line = coarse[view.index(0, y, z)..][..view.shape.x]
      var differs = false
      for found in line { differs |= not found.is_same(first) }
      if not differs { continue }
      for x in 0..line.size by 2 {
        if not are_alike(line[x], first, quantizer) { return false }
      }
    }
  }

  @z + @shape.z == level.z or are_alike(coarse[view.index(0, 0, view.shape.z)], first, quantizer)
}

// Two cells that were the same may each have come back off by the limit, either way.
inline fn are_alike<C: Cell>(a: C, b: C, quantizer: Quantizer<C>) -> Bool {
  a.is_same(b) or quantizer.is_within_limit(a.number() * 0.5 + b.number() * 0.5, b.number())
}

// A level that's cut into boxes, which are numbered as cells are. `counts` says how many there are
// along each axis.
type Tiling { level: Shape, depth: Size, counts: Shape }
  // Even the last box along each axis starts inside the level.
  claim (@counts.x - 1) * x_pitch < @level.x and (@counts.y - 1) * y_pitch < @level.y
  claim @depth > 0 and (@counts.z - 1) * @depth < @level.z

fn Tiling.of(level: Shape) -> Tiling {
  // A box has a pair of planes, or more pairs if the level is too narrow to fill it.
  depth = 2 * (x_pitch * y_pitch / (min(level.x, x_pitch) * min(level.y, y_pitch)))
  counts = Shape {
    x: max((level.x - 1).ceil_div(x_pitch), 1),
    y: max((level.y - 1).ceil_div(y_pitch), 1),
    z: level.z.ceil_div(depth),
  }

  Tiling { level, depth, counts }
}

fn Tiling.box(self, n: Size) -> Region {
  claim if n < @counts.volume() { result.has_cells() }
  claim result.x + result.shape.x <= @level.x
    and result.y + result.shape.y <= @level.y
    and result.z + result.shape.z <= @level.z

  (x, y) = (n % @counts.x * x_pitch, n / @counts.x % @counts.y * y_pitch)
  z = n / @counts.x / @counts.y * @depth
  shape = Shape {
    x: min(@level.x - x, x_pitch + 1),
    y: min(@level.y - y, y_pitch + 1),
    z: min(@level.z - z, @depth),
  }

  Region { x, y, z, shape }
}
