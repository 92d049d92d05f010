// Predicts a row of lanes at once. It gives just what `predict_run` would, and calls that for the
// rows that are beside a hole. All others take a shorter way, which stays in vector registers.

import hint
import masks
import ./cell { Cell }
import ./packing { lanes }
import ./predict { Neighbors, Predictor }
import ./stream { LaneCount }

pub type Row<C: Cell> = [C; lanes]

// Says where the neighbors are, in a list of cells that have been rebuilt. Lane k's `before` is at
// `start + k`, and its others are `reach` apart. Only the first `count` lanes matter.
pub data Window { start: Size, reach: Size, count: LaneCount, edges: Edges }

// Which lanes have their neighbors inside the grid. They all have a `before`.
pub data Edges {
  far_before_from: Int,  // The first lane that has one.
  after_until: Int,      // The first lane that has none.
  far_after_until: Int,
}

// A row is in a *hole* if none of its cells has a known neighbor beside it.
pub data Prediction<C: Cell> { cells: Row<C>, before: Row<C>, is_in_hole: Bool }

pub inline fn predict_row<C: Cell>(
  predictor: Predictor,
  known: [C],
  window: Window,
  markers: [C],
) -> Prediction<C> {
  Window { start, reach, count, edges } = window

  // If no lane has a neighbor, `before` is read in its place.
  first = if edges.far_before_from < lanes { start - reach } else { start }
  next = if edges.after_until > 0 { start + reach } else { start }
  last = if edges.far_after_until > 0 { next + reach } else { next }
  if 0 <= first and last <= known.size - lanes {
    (before, after) = (load(known, start), load(known, next))
    (b, c) = (numbers(before), numbers(after))
    var guess = [C.Number(0); lanes], doubtful = u16(0)
    if predictor is :linear and edges.after_until >= count {
      for k in 0..lanes { guess[k] = b[k] * 0.5 + c[k] * 0.5 }
    } else {
      (a, d) = (numbers(load(known, first)), numbers(load(known, last)))
      if predictor is :cubic and edges.far_before_from <= 0 and edges.far_after_until >= count {
        for k in 0..lanes {
          guess[k] = b[k] * 0.5 + c[k] * 0.5 + ((b[k] - a[k]) + (c[k] - d[k])) * 0.0625
        }
      } else {
        guess = at_edge(predictor, a, b, c, d, edges)
      }

      for marker in markers {
        doubtful |= masks.bitmask_x16(k => (a[k] == marker.number()) | (d[k] == marker.number()))
      }
    }

    // A guess is only finite if the neighbors that it came from are.
    doubtful |= masks.bitmask_x16(k => not guess[k].is_finite())
    for marker in markers {
      doubtful |= masks.bitmask_x16(k => (b[k] == marker.number()) | (c[k] == marker.number()))
    }

    if doubtful & first_lanes(count) == 0 {
      var cells = before
      for k in 0..lanes { cells[k] = C.from_number(guess[k]) }
      return Prediction { cells, before, is_in_hole: false }
    }

    if is_hole(before, after, window, markers) {
      return Prediction { cells: before, before, is_in_hole: true }
    }
  }

  hint.cold_path()
  predict_slowly(predictor, known, window, markers)
}

// What `interpolate` gives if all of the neighbors that are inside the grid are known.
inline fn at_edge<N: Float + Ordered + Plain>(
  predictor: Predictor,
  a: [N; lanes],
  b: [N; lanes],
  c: [N; lanes],
  d: [N; lanes],
  edges: Edges,
) -> [N; lanes] {
  a_from = i32.wrap(min(edges.far_before_from, lanes))
  c_until = i32.wrap(min(edges.after_until, lanes))
  d_until = i32.wrap(min(edges.far_after_until, lanes))
  var guess = [N(0); lanes]
  for k in 0..lanes { guess[k] = b[k] * 0.5 + c[k] * 0.5 }
  if predictor is :cubic {
    for k in 0..lanes {
      (has_a, has_d) = (i32(k) >= a_from, i32(k) < d_until)
      rise_before = if has_a { b[k] - a[k] } else { c[k] - b[k] }
      rise_after = if has_d { c[k] - d[k] } else { b[k] - c[k] }
      guess[k] += (rise_before + rise_after) * (if has_a & has_d { 0.0625 } else { 0.125 })
    }
  }

  if c_until < lanes {
    for k in 0..lanes {
      rise = if i32(k) >= a_from { b[k] - a[k] } else { 0.0 }
      guess[k] = if i32(k) < c_until { guess[k] } else { b[k] + rise * 0.5 }
    }
  }

  guess
}

inline fn is_hole<C: Cell>(before: Row<C>, after: Row<C>, window: Window, markers: [C]) -> Bool {
  has_after = first_lanes(window.edges.after_until.clamp(0, lanes))
  is_usable = ~unknown_lanes(before, markers) | (~unknown_lanes(after, markers) & has_after)
  is_usable & first_lanes(window.count) == 0
}

inline fn unknown_lanes<C: Cell>(row: Row<C>, markers: [C]) -> u16 {
  var found = masks.bitmask_x16(k => not row[k].number().is_finite())
  for marker in markers {
    found |= masks.bitmask_x16(k => row[k].number() == marker.number())
  }

  found
}

simd fn predict_slowly<C: Cell>(
  predictor: Predictor,
  known: [C],
  window: Window,
  markers: [C],
) -> Prediction<C> {
  hint.no_inline()
  Window { start, reach, count, edges } = window
  far_before = load_lanes(known, start - reach, edges.far_before_from, count)
  before = load_lanes(known, start, 0, count)
  after = load_lanes(known, start + reach, 0, min(edges.after_until, count))
  far_after = load_lanes(known, start + 2 * reach, 0, min(edges.far_after_until, count))
  var cells = before
  predict.predict_run(
    predictor,
    Neighbors { far_before, before, after, far_after },
    markers,
    edit cells,
  )
  Prediction { cells, before, is_in_hole: is_hole(before, after, window, markers) }
}

// Loads the lanes from `from` up to `until`, and makes the others NaNs.
inline fn load_lanes<C: Cell>(cells: [C], start: Int, from: Int, until: Int) -> Row<C> {
  var row = [cell.nan<C>(); lanes]
  if 0 <= start <= cells.size - lanes {
    whole = load(cells, start)
    (low, high) = (i32(from.clamp(0, lanes)), i32(until.clamp(0, lanes)))
    for k in 0..lanes {
      row[k] = if (low <= i32(k)) & (i32(k) < high) { whole[k] } else { row[k] }
    }
  } else {
    var part = [cell.nan<C>(); lanes]
    for k in max(from, 0)..until { part[k] = cells[start + k] }
    row = copy part
  }

  row
}

pub inline fn load<C: Cell>(cells: [C], start: Int) -> Row<C> {
  part = cells[start..start + lanes]
  var row = [cell.zero<C>(); lanes]
  for k in 0..lanes { row[k] = part[k] }
  row
}

inline fn numbers<C: Cell>(cells: Row<C>) -> [C.Number; lanes] {
  var row = [C.Number(0); lanes]
  for k in 0..lanes { row[k] = cells[k].number() }
  row
}

// A mask of this many lanes.
pub inline fn first_lanes(count: Int) -> u16 {
  require 0 <= count <= lanes

  u16((u32(1) << count) - 1)
}
