import random

type Side = Int where 1 <= it <= 700

fn costs_of(shape: Shape, cells: [F64]) -> Costs {
  view = View.of(shape)
  costs(cells, view, refine.with_margins(view.halved().gather(cells)), Quantizer<F64>.new(1e-4, []))
}

fn waves(shape: Shape) -> List<F64> {
  List.filled_by(shape.count(), i => {
    (x, y, z) = (i % shape.x, i / shape.x % shape.y, i / shape.x / shape.y)
    (F64(x) * 0.2).sin() * (F64(y) * 0.15).cos() + (F64(z) * 0.25).sin()
  })
}

test "a tie goes to linear" {
  expect Costs { linear: 80, cubic: 80 }.cheapest() == :linear
  expect Costs { linear: 80, cubic: 79 }.cheapest() == :cubic
}

test "cubic wins on waves, linear on noise, and neither on a slope" {
  shape = each(Shape { x: 20, y: 15, z: 12 }, Shape { x: 50, y: 40, z: 37 })
  expect costs_of(shape, waves(shape)).cheapest() == :cubic

  var rng = random.new(5)
  on_noise = costs_of(shape, List.filled_by(shape.count(), _ => rng.normal()))
  expect on_noise.linear < on_noise.cubic

  on_slope = costs_of(shape, List.filled_by(shape.count(), i => F64(i)))
  expect on_slope.linear == on_slope.cubic
}

test "a small level's cost is just what it takes to store" {
  shape = Shape { x: 20, y: 15, z: 12 }
  (cells, view) = (waves(shape), View.of(shape))
  coarse = refine.with_margins(view.halved().gather(cells))
  quantizer = Quantizer<F64>.new(1e-4, [])
  [linear, cubic] = Predictor.all.map(predictor => {
    var unkept = List<F64>()
    whole_level = Level { shape, coarse, predictor, markers: quantizer.lookup }
    8 * level.encode(whole_level, cells, view, quantizer, edit unkept)[0].size
  }) else panic("there are two predictors")

  expect costs_of(shape, cells) == Costs { linear, cubic }
}

test "boxes start on the coarser level, and stay inside their own" (x: Side, y: Side, z: Side) {
  shape = Shape { x, y, z }
  chosen = regions(shape)
  expect chosen.sum(region => region.shape.count()) >= min(shape.count(), min_cells)
  for region in chosen {
    expect region.x % 2 == 0 and region.y % 2 == 0 and region.z % 2 == 0
    expect region.x + region.shape.x <= x and region.y + region.shape.y <= y
    expect region.z + region.shape.z <= z
  }
}

test "a sample reaches every eighth of a grid" {
  octants = regions(Shape { x: 256, y: 256, z: 256 }).map(r => (r.x / 128, r.y / 128, r.z / 128))
  expect Set.of(octants).size == 8
}

test "a level that's its own sample is judged by both of its slabs" {
  // The first half is a little cheaper with linear, and the second is much cheaper with cubic.
  var rng = random.new(5)
  shape = Shape { x: 32, y: 32, z: 16 }
  var cells = waves(shape)
  for edit each_cell in cells[..cells.size / 2] { each_cell = rng.normal() }

  (view, quantizer) = (View.of(shape), Quantizer<F64>.new(1e-4, []))
  coarse = refine.with_margins(view.halved().gather(cells))
  linear = encode_with(:linear, cells, view, coarse, quantizer, false)
  cubic = encode_with(:cubic, cells, view, coarse, quantizer, false)
  expect linear.slabs.size == 2 and linear.slabs[0].size < cubic.slabs[0].size
  expect cubic.bits() < linear.bits()
  expect encode_cheapest(cells, view, coarse, quantizer, false).slabs == cubic.slabs
}
