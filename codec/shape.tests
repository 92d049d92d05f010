fn shape(x: Size, y: Size, z: Size) -> Shape { Shape { x, y, z } }

test "a count that's too large is none, unless the grid is empty" {
  expect shape(3, 4, 5).checked_count() == 60
  expect shape(1 << 20, 1 << 20, 1 << 20).checked_count() is none
  expect shape(1 << 50, 1 << 50, 1).checked_count() is none
  expect shape(1 << 50, 1 << 50, 0).checked_count() == 0
}

test "packing keeps the order of the axes that matter" {
  expect shape(1, 1, 9).packed() == shape(9, 1, 1)
  expect shape(1, 5, 9).packed() == shape(5, 1, 9)
  expect shape(5, 9, 1).packed() == shape(5, 1, 9)
  expect shape(2, 5, 9).packed() == shape(2, 5, 9)
}

test "halving rounds up, and stops at the lattice" {
  expect shape(9, 4, 1).halvings() == [shape(9, 4, 1), shape(5, 2, 1), shape(3, 1, 1)]
  expect shape(2, 2, 2).halvings() == [shape(2, 2, 2)]
}

test "a halved view has the cells with even coordinates" {
  cells = List.filled_by(5 * 2 * 3, i => i)
  view = View.of(shape(5, 2, 3))
  expect view.gather(cells) == cells
  expect view.halved().gather(cells) == [0, 2, 4, 20, 22, 24]
  expect view.halved().halved().gather(cells) == [0, 4]
}
