import gridpress { Shape }

test "a grid that's rebuilt in place has the same cells" {
  set_time_limit(120s)

  // Halving leaves an eighth of the first, and a quarter of the second.
  shape = each(Shape { x: 49, y: 50, z: 440 }, Shape { x: 700, y: 1, z: 1501 })
  cells = List.filled_by(shape.x * shape.y * shape.z, i => F32(i % 1013 * (i % 7)) * 0.001)
  stored = gridpress.compress(cells, shape, 0.01)
  container.Contents { header, levels } = container.parse(stored)
  expect levels[levels.size - 1].slabs.size >= 2 * wave_multiple
  expect rebuild<F32>(header, levels, in_place_from: 0) == rebuild<F32>(header, levels)
}
