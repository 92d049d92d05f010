import gridpress { Shape }

test "a grid that's rebuilt in place has the same cells" {
  set_time_limit(120s)

  // Halving leaves an eighth of the first, and a quarter of the second.
  shape = each(Shape { x: 49, y: 50, z: 440 }, Shape { x: 700, y: 1, z: 1501 })
  cells = List.filled_by(shape.x * shape.y * shape.z, i => F32(i % 1013 * (i % 7)) * 0.001)
  stored = gridpress.compress(cells, shape, 0.01)
  container.Contents { header, levels } = container.parse(stored)
  expect levels[levels.size - 1].slabs.size >= 2 * wave_multiple
  expect rebuild<F32>(header, levels, in_place_from: 0) == rebuild<F32>(header, levels)
}

test "so does one with a relative limit, on the logarithmic scale" {
  set_time_limit(120s)
  shape = Shape { x: 49, y: 50, z: 440 }
  cells = List.filled_by(shape.count(), i => (F32(i % 49) - F32(i / 2450) * 0.1).exp())
  stored = gridpress.compress_relative(cells, shape, 0.01)
  container.Contents { header, levels } = container.parse(stored)
  expect levels[levels.size - 1].scale == :logarithmic
  expect rebuild<F32>(header, levels, in_place_from: 0) == rebuild<F32>(header, levels)
}

test "a huge shape with nothing behind it is refused before its memory is asked for" {
  // The second has enough slabs to be rebuilt in place.
  shape = each(Shape { x: 1 << 45, y: 1, z: 1 }, Shape { x: 1 << 20, y: 1 << 20, z: 32 })
  var shapes = shape.halvings()
  lattice = shapes.pop() else panic("the halvings end with the lattice")
  header = Header {
    version: each(1, 2),
    float_bits: 32,
    shape,
    limit: :absolute(1.0),
    step: 1.0,
    markers: [],
    lattice: List.filled(lattice.count(), u64(0)),
  }

  forged = container.assemble(header, shapes.reversed().map(halving => {
    count = if header.version == 1 { v1.slab_count(halving) } else { level.slab_count(halving) }
    container.EncodedLevel { predictor: :linear, slabs: List.filled(count, List<u8>()) }
  }))

  expect gridpress.describe(forged).shape == shape
  expect gridpress.decompress<F32>(forged) fails :damaged
}
