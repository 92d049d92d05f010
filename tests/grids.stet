// Made-up grids, whose cells are worked out from their places.

import gridpress { Cell, Grid, Shape }
import parallel

pub data Place { i: F64, j: F64, k: F64 }

// The place of an item in a grid's list of cells.
pub fn Place.of(at: Size, shape: Shape) -> Place {
  Place { i: F64(at % shape.x), j: F64(at / shape.x % shape.y), k: F64(at / shape.x / shape.y) }
}

// Each cell is worked out in 64 bits, and then rounded.
pub fn cells<C: Cell>(shape: Shape, value: pure fn(Place) -> F64) -> List<C> {
  parallel.filled_by(shape.count(), at => C.from_number(C.Number(value(Place.of(at, shape)))))
}

pub fn cube<C: Cell>(side: Size, value: pure fn(Place) -> F64) -> Grid<C> {
  shape = Shape { x: side, y: side, z: side }
  Grid { shape, cells: cells<C>(shape, value) }
}

pub fn Place.wave(self) -> F64 { (@i / 9.0).sin() * (@j / 11.0).cos() * (@k / 13.0).cos() }

pub fn Place.distance_squared(self, other: Place) -> F64 {
  (@i - other.i).powi(2) + (@j - other.j).powi(2) + (@k - other.k).powi(2)
}
