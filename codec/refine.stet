// Builds a level from the coarser one below it. The encoder and the decoder both go through here,
// so they make the same predictions in the same order.
//
// The coarser level has the cells whose coordinates are all even. The rest come in three passes:
//
//   along z   the cells with x and y even, and z odd
//   along y   the cells with x even, and y odd
//   along x   the cells with x odd
//
// In that order, a plane of the new level needs only the coarser level and itself. So planes can be
// built on separate threads, and the encoder doesn't have to keep the finest level at all. Within a
// plane, the passes take turns on a band of lines that's small enough to stay in the cache. Each
// line is cut into rows of 16 lanes, and a last row of what's left.

import hint
import ./cell { Cell }
import ./packing { lanes }
import ./predict { Predictor }
import ./rows { Edges, Prediction, Row, Window }
import ./shape { Shape, View }
import ./stream { LaneCount }

// A band is the fewest pairs of lines that have this many cells. It's part of the format, since it
// decides the order of the cells that are stored whole.
const band_cells = 2048

pub type Axis = x | y | z

// `coarse` is the coarser level as it was rebuilt, and its shape is `view.shape.halved()`.
pub data Level<C: Cell> { view: View, coarse: [C], predictor: Predictor, markers: [C] }

// A row's cells are at every second x. The first has this index in the level's view.
pub data Place { axis: Axis, index: Size, count: LaneCount }

// Goes through the planes from `first` up to `end`, and has `resolve` turn each row's predictions
// into its rebuilt cells. The planes are written to `fine`, unless that's empty.
pub inline fn Level.refine<C: Cell, E>(
  self,
  first: Size,
  end: Size,
  edit fine: [C],
  resolve: fn(Place, Prediction<C>) -> Row<C> fails E,
) fails E {
  Level { view, coarse, predictor, markers } = self
  (width, height) = (view.shape.x, view.shape.y)
  half = view.shape.halved()
  (plane_size, band_pairs) = (half.x * half.y, band_cells.ceil_div(2 * width))

  // These have margins, since whole rows are read and written.
  has_odd_plane = first % 2 == 1 or end > first + 1
  var odd_plane =
    List.filled(if has_odd_plane { plane_size + 3 * lanes } else { 0 }, cell.zero<C>())
  var odd_lines = List.filled(min(band_pairs, height / 2) * half.x + 3 * lanes, cell.zero<C>())
  for z in first..end {
    var ready = if z % 2 == 1 { 0 } else { half.y }
    for top in 0..half.y by band_pairs {
      bottom = min(top + band_pairs, half.y)

      // The pass along y looks two lines ahead.
      z_edges = edges_between(z / 2, half.z)
      while ready < min(bottom + 2, half.y) {
        (line, index) = (ready * half.x, view.index(0, 2 * ready, z))
        for from in 0..half.x by lanes {
          count = min(half.x - from, lanes)
          start = z / 2 * plane_size + line + from
          window = Window { start, reach: plane_size, count, edges: z_edges }
          place = Place { axis: :z, index: index + 2 * from * view.x_stride, count }
          rebuilt = resolve(place, rows.predict_row(predictor, coarse, window, markers))
          store(rebuilt, edit odd_plane, lanes + line + from)
        }

        ready += 1
      }

      plane = if z % 2 == 1 { odd_plane[..] } else { coarse }
      plane_start = if z % 2 == 1 { lanes } else { z / 2 * plane_size }
      for pair in top..min(bottom, height / 2) {
        (y_edges, index) = (edges_between(pair, half.y), view.index(0, 2 * pair + 1, z))
        for from in 0..half.x by lanes {
          count = min(half.x - from, lanes)
          start = plane_start + pair * half.x + from
          window = Window { start, reach: half.x, count, edges: y_edges }
          place = Place { axis: :y, index: index + 2 * from * view.x_stride, count }
          rebuilt = resolve(place, rows.predict_row(predictor, plane, window, markers))
          store(rebuilt, edit odd_lines, lanes + (pair - top) * half.x + from)
        }
      }

      for y in 2 * top..min(2 * bottom, height) {
        evens = if y % 2 == 1 { odd_lines[..] } else { plane }
        line = if y % 2 == 1 {
          lanes + (y / 2 - top) * half.x
        } else {
          plane_start + y / 2 * half.x
        }

        (index, fine_start) = (view.index(0, y, z), ((z - first) * height + y) * width)
        for from in 0..width / 2 by lanes {
          count = min(width / 2 - from, lanes)
          window = Window { start: line + from, reach: 1, count, edges: edges_along(from, half.x) }
          prediction = rows.predict_row(predictor, evens, window, markers)
          place = Place { axis: :x, index: index + (2 * from + 1) * view.x_stride, count }
          rebuilt = resolve(place, prediction)
          if not fine.is_empty() {
            interleave(prediction.before, rebuilt, count, edit fine, fine_start + 2 * from)
          }
        }

        if width % 2 == 1 and not fine.is_empty() {
          fine[fine_start + width - 1] = evens[line + half.x - 1]
        }
      }
    }
  }
}

// The edges of a row that's between this line or plane and the next, out of `count`.
inline fn edges_between(position: Size, count: Size) -> Edges {
  Edges {
    far_before_from: if position > 0 { 0 } else { lanes },
    after_until: if position + 1 < count { lanes } else { 0 },
    far_after_until: if position + 2 < count { lanes } else { 0 },
  }
}

// The edges of a row that starts just after this cell of a line that has `count`.
inline fn edges_along(position: Size, count: Size) -> Edges {
  Edges {
    far_before_from: Int(position == 0),
    after_until: count - position - 1,
    far_after_until: count - position - 2,
  }
}

inline fn store<C: Cell>(row: Row<C>, edit cells: [C], start: Size) {
  edit part = cells[start..start + lanes]
  for k in 0..lanes { part[k] = row[k] }
}

// The lanes past `count` may be written too, since the next line then overwrites them.
inline fn interleave<C: Cell>(
  evens: Row<C>,
  odds: Row<C>,
  count: LaneCount,
  edit cells: [C],
  start: Size,
) {
  if start <= cells.size - 2 * lanes {
    edit part = cells[start..start + 2 * lanes]
    for k in 0..lanes {
      part[2 * k] = evens[k]
      part[2 * k + 1] = odds[k]
    }
  } else {
    hint.cold_path()
    var both = [cell.zero<C>(); 2 * lanes]
    for k in 0..lanes {
      both[2 * k] = evens[k]
      both[2 * k + 1] = odds[k]
    }

    cells[start..start + 2 * count].copy_from(both[..2 * count])
  }
}
