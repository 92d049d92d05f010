type Side = Int where 1 <= it <= 700

// If every box is flat, any may be picked.
fn pick_from_all(level: Shape) -> List<Region> {
  pick(
    level,
    List.filled(level.halved().count() + 2 * margin, F32(0)),
    Quantizer<F32>.new(:absolute(0.1), []),
  ).boxes
}

test "boxes start on the coarser level, and stay inside their own" (x: Side, y: Side, z: Side) {
  for region in pick_from_all(Shape { x, y, z }) {
    expect region.x % 2 == 0 and region.y % 2 == 0 and region.z % 2 == 0
    expect region.x + region.shape.x <= x and region.y + region.shape.y <= y
    expect region.z + region.shape.z <= z and region.shape.count() > 0
  }
}

test "every cell is in a box that could be picked" {
  (x, y, z) = each((130, 33, 5), (65, 34, 4), (3, 5, 700), (200, 1, 70), (1000, 1, 1))
  (tiling, view) = (Tiling.of(Shape { x, y, z }), View.of(Shape { x, y, z }))
  var indexes = List.filled_by(x * y * z, at => at), covered = List<Int>()
  for n in 0..tiling.counts.count() {
    box = tiling.box(n)
    view.box(box.x, box.y, box.z, box.shape).append_to(edit covered, indexes)
  }

  expect Set.of(covered).size == indexes.size
}

test "a sample reaches every eighth of a grid" {
  octants =
    pick_from_all(Shape { x: 256, y: 256, z: 256 }).map(r => (r.x / 128, r.y / 128, r.z / 128))
  expect Set.of(octants).size == 8
}

test "a large level's boxes stand for 1 cell in 128, or 65,536" (x: Side, y: Side, z: Side) {
  shape = Shape { x: x + 40, y: y + 40, z: z + 40 }
  (boxes, all) = (pick_from_all(shape), Tiling.of(shape).counts.count())
  expect Set.of(boxes.map(box => (box.x, box.y, box.z))).size == boxes.size
  expect (boxes.size - max(all / 128, 65_536 * all / shape.count())).abs() <= 1
}

fn sample_cells(level: Shape) -> Int { pick_from_all(level).sum(box => box.shape.count()) }

type Boxes = Int where 2 <= it <= 10

test "whole boxes come to 1 cell in 128, or 65,536" (x: Boxes, y: Boxes, z: Side) {
  shape = Shape { x: 64 * x + 1, y: 32 * y + 1, z: 2 * (z + 4) }
  (wanted, box) = (max(shape.count() / 128, 65_536), 65 * 33 * 2)

  // A box shares its last line and its last column with the next, and those count in both.
  expect wanted - box < sample_cells(shape) < wanted * (65 * 33) / (64 * 32) + box
}

// The boxes at a level's edge may be slivers, and a sample may draw many of those or few.
fn expect_roughly_enough_cells(shape: Shape) {
  wanted = max(shape.count() / 128, 65_536)
  expect wanted * 3 / 8 <= sample_cells(shape) <= wanted * 9 / 5
}

test "any level's boxes come to roughly that many cells" (x: Side, y: Side, z: Side) {
  expect_roughly_enough_cells(Shape { x: x + 40, y: y + 40, z: z + 40 })
}

test "so do those of the shapes that a search found to have the fewest and the most" {
  expect_roughly_enough_cells(each(Shape { x: 646, y: 67, z: 188 }, Shape { x: 66, y: 47, z: 639 }))
}

test "a level that's mostly flat has a sample of half as many cells" {
  level = Shape { x: 129, y: 129, z: 64 }
  half = level.halved()
  coarse = List.filled_by(half.count(), at => F32(if at < half.count() / 4 { at } else { 0 }))
  boxes = pick(level, refine.with_margins(coarse), Quantizer<F32>.new(:absolute(0.1), [])).boxes
  expect 32_768 <= boxes.sum(box => box.shape.count()) < 32_768 + 65 * 33 * 2
}

type Probe = Int where 0 <= it < 32

test "a lone feature's boxes are all of the sample" (i: Probe, j: Probe, k: Probe) {
  level = Shape { x: 128, y: 128, z: 64 }
  var coarse = List.filled(level.halved().count(), each(F32(0), F32(7), F32.nan()))
  coarse[View.of(level.halved()).index(2 * i, 2 * j, k)] = 9.0
  Sample { boxes, population } =
    pick(level, refine.with_margins(coarse), Quantizer<F32>.new(:absolute(0.1), []))
  expect not boxes.is_empty() and population == boxes.size
  for box in boxes {
    expect 0 <= 4 * i - box.x < box.shape.x and 0 <= 4 * j - box.y < box.shape.y
    expect 0 <= 2 * k - box.z <= box.shape.z
  }
}

test "level layers aren't flat, since the predictor and the scale matter between them" {
  level = Shape { x: 128, y: 128, z: 64 }
  coarse = refine.with_margins(List.filled_by(level.halved().count(), at => F32(at / (64 * 64))))
  expect not Tiling.of(level).box(0).is_flat(level, coarse, Quantizer<F32>.new(:absolute(0.1), []))
}

test "a sample doesn't line up with one column of boxes" {
  boxes = pick_from_all(Shape { x: 200, y: 200, z: 2 * each(10..100) })
  for x in [0, 64, 128, 192] { expect boxes.count(box => box.x == x) < boxes.size * 2 / 3 }
}

test "a box is flat if its cells are off by less than the limit, either way" {
  (level, ripple) = (Shape { x: 128, y: 128, z: 64 }, each(F32(0.09), F32(0.11)))
  coarse = List.filled_by(level.halved().count(), at => if at % 3 == 0 { ripple } else { -ripple })
  is_flat = Tiling.of(level)
    .box(0)
    .is_flat(level, refine.with_margins(coarse), Quantizer<F32>.new(:absolute(0.1), []))
  expect is_flat == (ripple < 0.1)
}
