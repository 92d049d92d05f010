import gridpress
import random

fn costs_of(shape: Shape, cells: [F64]) -> Costs {
  (view, quantizer) = (View.of(shape), Quantizer<F64>.new(:absolute(1e-4), []))
  coarse = refine.with_margins(view.halved().gather(cells))
  Source { cells, view, coarse, quantizer }.costs(
    regions.pick(shape, coarse, quantizer).boxes,
    :plain,
  )
}

fn waves(shape: Shape) -> List<F64> {
  List.filled_by(shape.count(), i => {
    (x, y, z) = (i % shape.x, i / shape.x % shape.y, i / shape.x / shape.y)
    (F64(x) * 0.2).sin() * (F64(y) * 0.15).cos() + (F64(z) * 0.25).sin()
  })
}

test "a tie goes to linear" {
  expect Costs { linear: 80, cubic: 80 }.cheapest() == :linear
  expect Costs { linear: 80, cubic: 79 }.cheapest() == :cubic
}

test "a tie of scales goes to the plain one" {
  expect cheaper_scale(80, 80) == :plain and cheaper_scale(80, 79) == :logarithmic
}

test "cubic wins on waves, linear on noise, and neither on a slope" {
  shape = each(Shape { x: 20, y: 15, z: 12 }, Shape { x: 50, y: 40, z: 37 })
  expect costs_of(shape, waves(shape)).cheapest() == :cubic

  var rng = random.new(5)
  on_noise = costs_of(shape, List.filled_by(shape.count(), _ => rng.normal()))
  expect on_noise.linear < on_noise.cubic

  on_slope = costs_of(shape, List.filled_by(shape.count(), i => F64(i)))
  expect on_slope.linear == on_slope.cubic
}

test "a small level's cost is just what it takes to store" {
  shape = Shape { x: 20, y: 15, z: 12 }
  (cells, view) = (waves(shape), View.of(shape))
  coarse = refine.with_margins(view.halved().gather(cells))
  quantizer = Quantizer<F64>.new(:absolute(1e-4), [])
  [linear, cubic] = Predictor.all.map(predictor => {
    var unkept = List<F64>()
    whole_level = Level { shape, coarse, predictor, markers: quantizer.uninterpolated }
    8 * level.encode(whole_level, cells, view, quantizer, edit unkept)[0].size
  }) else panic("there are two predictors")

  expect costs_of(shape, cells) == Costs { linear, cubic }
}

test "a level that's its own sample is judged by both of its slabs" {
  // The first half is a little cheaper with linear, and the second is much cheaper with cubic.
  var rng = random.new(5)
  shape = Shape { x: 32, y: 32, z: 16 }
  var cells = waves(shape)
  for edit each_cell in cells[..cells.size / 2] { each_cell = rng.normal() }

  (view, quantizer) = (View.of(shape), Quantizer<F64>.new(:absolute(1e-4), []))
  coarse = refine.with_margins(view.halved().gather(cells))
  source = Source { cells, view, coarse, quantizer }
  linear = source.encode_with(:linear, :plain, is_kept: false).level
  cubic = source.encode_with(:cubic, :plain, is_kept: false).level
  expect linear.slabs.size == 2 and linear.slabs[0].size < cubic.slabs[0].size
  expect cubic.bits() < linear.bits()
  expect source.encode_cheapest(is_kept: false).level.slabs == cubic.slabs
}

// The bytes that a level's slabs add to a file.
fn size_in_file(slabs: [List<u8>]) -> Int {
  header = container.parse(gridpress.compress([0.0], Shape { x: 1, y: 1, z: 1 }, 0.0)).header
  container.assemble(header, [EncodedLevel { predictor: :linear, slabs }]).size
    - container.assemble(header, [EncodedLevel { predictor: :linear, slabs: [] }]).size
}

type SlabSize = Int where 0 <= it <= 20_000

test "a level's cost is all that its slabs add to the file" (sizes: List<SlabSize>) {
  slabs = sizes.map(size => List.filled(size, u8(0)))
  expect EncodedLevel { predictor: :linear, slabs }.bits() == 8 * size_in_file(slabs)
}

test "a level that's its own sample gets the predictor that makes the file smaller" {
  // Each has a slab on either side of 128 bytes, where a slab's size takes another byte to store.
  (seed, cubic_saves) = each((532, 1), (9437, 0))
  var rng = random.new(seed)
  shape = Shape { x: 32, y: 32, z: 16 }
  var cells = List.filled(shape.count(), F32(0))
  for _ in 0..10 + rng.below(150) { cells[rng.below(cells.size)] = F32(rng.below(9)) }

  stored = gridpress.compress(cells, shape, 0.5)
  (view, quantizer) = (View.of(shape), Quantizer<F32>.new(:absolute(0.5), [], cells))
  coarse = refine.with_margins(view.halved().gather(gridpress.decompress<F32>(stored).cells))
  source = Source { cells, view, coarse, quantizer }
  linear = size_in_file(source.encode_with(:linear, :plain, is_kept: false).level.slabs)
  cubic = size_in_file(source.encode_with(:cubic, :plain, is_kept: false).level.slabs)
  expect linear - cubic == cubic_saves
  expect (gridpress.describe(stored).predictors.last() == :linear) == (linear <= cubic)
}

// Copies every `spacing`-th cell of a grid, starting from a corner.
fn copy_box(cells: [F32], grid: Shape, corner: [Int; 3], spacing: Int, box: Shape) -> List<F32> {
  List.filled_by(box.count(), i => {
    x = corner[0] + spacing * (i % box.x)
    y = corner[1] + spacing * (i / box.x % box.y)
    z = corner[2] + spacing * (i / box.x / box.y)
    cells[x + grid.x * (y + grid.y * z)]
  })
}

data RoundTrip { shape: Shape, given: List<F32>, returned: List<F32>, quantizer: Quantizer<F32> }

// A plain version of a sample's cost, for the level that has every `spacing`-th cell. It takes the
// known cells from what `decompress` returned, and copies each box with all the planes above and
// below it. A sample of the least size is stored in two slabs, or one if it comes to a little less.
fn plain_cost(
  trip: RoundTrip,
  spacing: Int,
  boxes: [Region],
  predictor: Predictor,
  scale: Scale = :plain,
) -> Int {
  RoundTrip { shape: grid, given, returned, quantizer } = trip
  middle = if boxes.sum(box => box.shape.count()) < 65_536 { 0 } else { boxes.size / 2 }
  [boxes[..middle], boxes[middle..]].sum(half => {
    if half.is_empty() { return 0 }
    var writer = slab.Writer.new(quantizer.is_relative()), unkept = List<F32>()
    for box in half {
      corner = [spacing * box.x, spacing * box.y, 0]
      shape = Shape { ..box.shape, z: grid.z.ceil_div(spacing) }
      wanted = copy_box(given, grid, corner, spacing, shape)
      coarse = refine.with_margins(copy_box(returned, grid, corner, 2 * spacing, shape.halved()))
      column = Level { shape, coarse, predictor, scale, markers: quantizer.uninterpolated }
      (view, end) = (View.of(shape), box.z + box.shape.z)
      level.encode_planes(column, box.z, end, wanted, view, quantizer, edit writer, edit unkept)
    }

    8 * writer.finish().size
  })
}

// Checks the stored predictor of each level that's larger than its sample. Returns their costs.
fn expect_cheapest_on_boxes(shape: Shape, given: [F32]) -> List<Costs> {
  stored = gridpress.compress(given, shape, 1e-3, missing: [-9999.0])
  returned = gridpress.decompress<F32>(stored).cells
  trip = RoundTrip {
    shape,
    given,
    returned,
    quantizer: Quantizer<F32>.new(:absolute(1e-3), [-9999.0], given),
  }

  var found = List<Costs>()
  for depth, predictor in gridpress.describe(stored).predictors.reversed() {
    view = View.of(shape).halvings()[depth]
    if view.shape.count() <= 65_536 { break }
    coarse = refine.with_margins(view.halved().gather(returned))
    boxes = regions.pick(view.shape, coarse, trip.quantizer).boxes
    linear = plain_cost(trip, 1 << depth, boxes, :linear)
    cubic = plain_cost(trip, 1 << depth, boxes, :cubic)
    expect (predictor == :linear) == (linear <= cubic)
    source = Source { cells: given, view, coarse, quantizer: trip.quantizer }
    expect source.costs(boxes, :plain) == Costs { linear, cubic }
    found.push(Costs { linear, cubic })
  }

  found
}

test "each large level is stored with the predictor that was cheaper on its boxes" {
  set_time_limit(120s)

  // The noise outweighs the waves' curves in the finest level, but not in the next.
  var rng = random.new(7)
  shape = Shape { x: 100, y: 75, z: 72 }
  cells =
    waves(shape).map(wave => F32(if wave > 1.7 { -9999.0 } else { wave + 0.05 * rng.normal() }))
  expect expect_cheapest_on_boxes(shape, cells).map(found => found.cheapest()) == [:linear, :cubic]
}

test "a tie on a large level's boxes goes to linear" {
  shape = Shape { x: 50, y: 40, z: 37 }
  found = expect_cheapest_on_boxes(shape, List.filled(shape.count(), F32(7)))
  expect found.size == 1 and found[0].linear == found[0].cubic
}

test "close costs are told apart, on large levels of any shape" {
  set_time_limit(120s)
  var rng = random.new(7)
  (x, y, z) = each((50, 40, 37), (65_537, 1, 1), (300, 1, 250), (3, 5, 4500))
  (shape, noise) = (Shape { x, y, z }, each(0.02, 0.025, 0.03))
  cells = waves(shape).map(wave => F32(wave + noise * rng.normal()))
  expect expect_cheapest_on_boxes(shape, cells).size == 1
}

test "under a relative limit, a level is stored in the cheapest of the four ways" {
  set_time_limit(120s)
  var rng = random.new(7)
  shape = each(Shape { x: 20, y: 15, z: 12 }, Shape { x: 50, y: 40, z: 37 })
  smooth = waves(shape)
  (cells, expected) = each(
    (smooth, (Predictor.cubic, Scale.plain)),
    (smooth.map(wave => (9.0 * wave).exp()), (Predictor.cubic, Scale.logarithmic)),
    (smooth.map(wave => (9.0 * wave + rng.normal()).exp()), (Predictor.linear, Scale.logarithmic)),
    (smooth.map(_ => 7.0), (Predictor.linear, Scale.plain)),
  )

  given = cells.map(value => F32(value))
  stored = gridpress.compress_relative(given, shape, 1e-3)
  levels = container.parse(stored).levels
  finest = levels[levels.size - 1]
  expect (finest.predictor, finest.scale) == expected

  // The first of the cheapest wins, so a tie goes to linear.
  returned = gridpress.decompress<F32>(stored).cells
  trip = RoundTrip {
    shape,
    given,
    returned,
    quantizer: Quantizer.new(:relative(1e-3, 0.0), [], given),
  }

  coarse = refine.with_margins(View.of(shape).halved().gather(returned))
  boxes = regions.pick(shape, coarse, trip.quantizer).boxes
  ways = Predictor.all.flat_map(predictor => Scale.all.map(scale => (predictor, scale)))
  expect ways.min_by(way => plain_cost(trip, 1, boxes, way.0, way.1)) == expected
}
