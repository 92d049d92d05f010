// A grid's size, and the smaller grids that are its levels.

// The number of cells along each axis. The cell at (i, j, k) is item `i + x * (j + y * k)`.
pub data Shape { x: Size, y: Size, z: Size }

// Halving stops at a grid of this many cells or fewer, which is the lattice.
const max_lattice_cells = 8

pub spec fn Shape.volume(self) -> Int { @x * @y * @z }

// Returns none if there are more cells than a list could hold.
pub fn Shape.checked_count(self) -> Size? {
  claim if result is some(count) { count == @volume() } else { @volume() > 1 << 56 }

  if @x == 0 or @y == 0 or @z == 0 { return 0 }
  Size.of(try (try @x.checked_mul(@y)).checked_mul(@z))
}

pub fn Shape.count(self) -> Size { @checked_count() else panic("the shape is a real grid's") }

// The grid of the cells whose coordinates are all even.
pub fn Shape.halved(self) -> Shape {
  claim result.volume() <= @volume()

  Shape { x: (@x + 1) / 2, y: (@y + 1) / 2, z: (@z + 1) / 2 }
}

// The same cells in the same order, with any axes of size 1 moved to where they cost least. Rows
// along x are vectorized, and planes along z are shared among threads.
pub fn Shape.packed(self) -> Shape {
  claim result.volume() == @volume()

  // An empty grid's other sides may be too long to multiply or loop over.
  if @count() == 0 { return Shape { x: 0, y: 0, z: 0 } }
  match [@x, @y, @z].filter(size => size != 1) {
    [x] => Shape { x, y: 1, z: 1 }
    [x, z] => Shape { x, y: 1, z }
    else => self
  }
}

// Item n is the grid of every 2^n-th cell. The first is the whole grid, and the last is the
// lattice.
pub fn Shape.halvings(self) -> List<Shape> {
  claim result.first() == self
  claim every shape in result { shape.volume() <= @volume() }
  claim every n in 0..result.size - 1 { result[n].volume() > max_lattice_cells }

  var shapes = List<Shape>(), current = self
  while current.count() > max_lattice_cells {
    invariant (shapes.first() else current) == self
    invariant current.volume() <= @volume()
    invariant every shape in shapes { max_lattice_cells < shape.volume() <= @volume() }

    shapes.push(current)
    current = current.halved()
  }

  shapes.push(current)
  shapes
}

// A box of evenly spaced cells in a larger grid's list.
pub data View { shape: Shape, start: Size, x_stride: Size, y_stride: Size, z_stride: Size }

// Views every cell of a grid.
pub fn View.of(shape: Shape) -> View {
  View { shape, start: 0, x_stride: 1, y_stride: shape.x, z_stride: shape.x * shape.y }
}

pub fn View.index(self, x: Size, y: Size, z: Size) -> Size {
  @start + x * @x_stride + y * @y_stride + z * @z_stride
}

// An axis that's down to one cell keeps its stride, which would otherwise grow past any limit.
pub fn View.halved(self) -> View {
  View {
    shape: @shape.halved(),
    start: @start,
    x_stride: if @shape.x > 1 { 2 * @x_stride } else { @x_stride },
    y_stride: if @shape.y > 1 { 2 * @y_stride } else { @y_stride },
    z_stride: if @shape.z > 1 { 2 * @z_stride } else { @z_stride },
  }
}

// The views whose shapes are `shape.halvings()`.
pub fn View.halvings(self) -> List<View> {
  var current = self
  @shape.halvings().map(_ => replace(edit current, current.halved()))
}

// The part of the view that starts at (x, y, z), and has the given shape.
pub fn View.box(self, x: Size, y: Size, z: Size, shape: Shape) -> View {
  require x + shape.x <= @shape.x, y + shape.y <= @shape.y, z + shape.z <= @shape.z

  View { ..self, shape, start: @index(x, y, z) }
}

// Starts loading both ends of each line, which is all of a short one.
pub fn View.prefetch<T>(self, cells: [T]) {
  for z in 0..@shape.z {
    var start = @index(0, 0, z)
    for _ in 0..@shape.y {
      cells.prefetch(start)
      cells.prefetch(start + (@shape.x - 1) * @x_stride)
      start += @y_stride
    }
  }
}

pub fn View.gather<T: Plain>(self, cells: [T]) -> List<T> {
  var gathered = List<T>()
  @append_to(edit gathered, cells)
  gathered
}

pub fn View.append_to<T: Plain>(self, edit gathered: List<T>, cells: [T]) {
  for z in 0..@shape.z {
    for y in 0..@shape.y {
      line = cells[@index(0, y, z)..]
      if @x_stride == 1 {
        gathered.extend(line[..@shape.x])
      } else {
        for x in 0..@shape.x { gathered.push(line[x * @x_stride]) }
      }
    }
  }
}
