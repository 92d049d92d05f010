// Compares a relative limit's files with what a caller could make by hand, from an absolute limit
// on the logarithms and a second grid for the signs.

import gridpress { Cell, Shape }
import random
import ./grids { Place }

const shape = Shape { x: 44, y: 40, z: 38 }

type Field = density | negative | any_signs | dropouts | cloud | wind | noise

fn make<C: Cell>(field: Field, unit: F64 = 1.0) -> List<C> {
  var rng = random.new(1)
  List.filled_by(shape.count(), at => {
    w = Place.of(at, shape).wave()
    density = (14.0 * w).exp()
    C.from_number(
      C.Number(
        unit * match field {
          :density => density
          :negative => -density
          :any_signs => if rng.chance(0.5) { density } else { -density }
          :dropouts => if rng.chance(0.2) { 0.0 } else { density }
          :cloud => max(0.0, w - 0.2)
          :wind => w
          :noise => rng.normal()
        }
      )
    )
  })
}

fn size_by_hand(cells: [F32], fraction: F64) -> Int {
  logs = cells.map(value => if value == 0.0 { F32.nan() } else { value.abs().ln() })
  signs = gridpress.compress(cells.map(value => F32(Int(value < 0.0))), shape, 0.49)
  gridpress.compress(logs, shape, fraction.log1p()).size + min(signs.size, cells.size / 8)
}

test "a grid shrinks about as well as by hand, zeros and signs included" {
  set_time_limit(120s)
  (cells, fraction) = (make<F32>(each(Field.all)), each(0.1, 1e-3, 1e-6))
  expect gridpress.compress_relative(cells, shape, fraction).size
    <= size_by_hand(cells, fraction) * 105 / 100
}

test "a floor alone does about as well as that absolute limit" {
  set_time_limit(120s)
  (cells, floor) = (make<F32>(each(Field.all)), each(0.0, 1e-4))
  expect gridpress.compress_relative(cells, shape, 0.0, floor).size
    <= gridpress.compress(cells, shape, floor).size * 110 / 100
}

test "zeros cost no more than if they were listed as markers" {
  cells = make<F32>(each(Field.cloud, :dropouts))
  expect gridpress.compress_relative(cells, shape, 0.01).size
    <= gridpress.compress_relative(cells, shape, 0.01, missing: [0.0]).size
}

test "noise under the floor costs far less than its signs would" {
  stored = gridpress.compress_relative(make<F32>(:noise, 1e-9), shape, 0.01, 1e-6)
  expect 8 * stored.size < shape.count() / 10
}

fn size_in_units<C: Cell>(field: Field, floor: F64, power: Int) -> Size {
  gridpress.compress_relative(
    make<C>(field, 1.0.ldexp(power)),
    shape,
    0.01,
    floor.ldexp(power),
  ).size
}

test "a grid shrinks as well in any units that its floats can hold" {
  set_time_limit(120s)
  (field, floor) = each((Field.density, 0.0), (Field.wind, 1e-3))
  (narrow, wide) = each((-105, -1001), (107, 1003))
  expect size_in_units<F32>(field, floor, narrow) <= size_in_units<F32>(field, floor, 0) * 105 / 100
  expect size_in_units<F64>(field, floor, wide) <= size_in_units<F64>(field, floor, 0) * 105 / 100
}
