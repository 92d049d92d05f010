// Made-up grids whose sides are all the same, for the scripts that check the sizes of files.

import gridpress { Cell, Shape }
import parallel

pub data Cube<C: Cell> { shape: Shape, cells: List<C> }

pub data Place { i: F64, j: F64, k: F64 }

// Each cell is worked out in 64 bits, and then rounded.
pub fn of<C: Cell>(side: Size, value: pure fn(Place) -> F64) -> Cube<C> {
  cells = parallel.filled_by(side * side * side, at => {
    place = Place { i: F64(at % side), j: F64(at / side % side), k: F64(at / side / side) }
    C.from_number(C.Number(value(place)))
  })

  Cube { shape: Shape { x: side, y: side, z: side }, cells }
}

pub fn Place.wave(self) -> F64 { (@i / 9.0).sin() * (@j / 11.0).cos() * (@k / 13.0).cos() }

pub fn Place.distance_squared(self, other: Place) -> F64 {
  (@i - other.i).powi(2) + (@j - other.j).powi(2) + (@k - other.k).powi(2)
}
