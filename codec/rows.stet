// Predicts many cells at once, a row of lanes at a time. It gives just what `predict_run` would.
//
// Whole rows are read and written, so up to 15 cells past the end of a stretch get predictions
// that mean nothing. The lists have margins for that.

import masks
import cpu/simd512
import ./cell { Cell }
import ./geometric
import ./markers { Markers }
import ./predict { Predictor, interpolate }
import ./vectors { lanes }

type Numbers<C: Cell> = [C.Number; lanes]
type Lane = i32 where 0 <= it <= lanes

// Which lanes of a row have their neighbors inside the grid. They all have a `before`.
pub data Edges {
  far_before_from: Lane = 0,  // The first lane that has one.
  after_until: Lane = lanes,  // The first lane that has none.
  far_after_until: Lane = lanes,
}

// The edges of a row that's between this line or plane and the next, out of `count`.
pub fn Edges.between(position: Size, count: Size) -> Edges {
  Edges {
    far_before_from: if position > 0 { 0 } else { lanes },
    after_until: if position + 1 < count { lanes } else { 0 },
    far_after_until: if position + 2 < count { lanes } else { 0 },
  }
}

// The edges of a row that starts just after this cell of a line that has `count`.
pub fn Edges.along(position: Size, count: Size) -> Edges {
  Edges {
    far_before_from: i32(position == 0),
    after_until: i32((count - position - 1).clamp(0, lanes)),
    far_after_until: i32((count - position - 2).clamp(0, lanes)),
  }
}

// Evenly spaced rows that all have the same edges. Row n's `before` is at `start + n * pitch` in
// the known cells, and its other neighbors are `reach` apart. Its predictions go at
// `n * predicted_pitch`.
pub data Rows {
  count: Size,
  start: Size,
  reach: Size,
  edges: Edges = Edges {},
  pitch: Size = lanes,
  predicted_pitch: Size = lanes,
}

// Where the first row's neighbors are. If no lane has one, another is read in its place.
inline fn Rows.starts(self) -> [Int; 4] {
  after = if @edges.after_until > 0 { @start + @reach } else { @start }
  [
    if @edges.far_before_from < lanes { @start - @reach } else { @start },
    @start,
    after,
    if @edges.far_after_until > 0 { after + @reach } else { after },
  ]
}

// Returns false if some of the predictions may not be finite.
pub fn predict<C: Cell>(
  predictor: Predictor,
  known: [C],
  rows: Rows,
  markers: Markers<C>,
  edit predicted: [C],
) -> Bool {
  if markers.is_empty() {
    is_finite = if rows.edges == Edges {}
        and rows.pitch == lanes
        and rows.predicted_pitch == lanes {
      attempt_inside(predictor, known, rows, edit predicted)
    } else {
      attempt_at_edge(predictor, known, rows, edit predicted)
    }

    if is_finite { return true }
  }

  predict_carefully(predictor, known, rows, markers, edit predicted)
  false
}

// The two attempts take it that every neighbor inside the grid is known. A prediction is only
// finite if that's true of its own, and their sum is only finite if they all are.
simd fn attempt_inside<C: Cell>(
  predictor: Predictor,
  known: [C],
  rows: Rows,
  edit predicted: [C],
) -> Bool {
  simd512.enable()
  size = rows.count * lanes
  (a, b) = (known[rows.start - rows.reach..][..size], known[rows.start..][..size])
  (c, d) = (known[rows.start + rows.reach..][..size], known[rows.start + 2 * rows.reach..][..size])
  edit results = predicted[..size]
  var sum = [C.Number(0); lanes]
  if predictor is :cubic {
    for at in 0..size by lanes {
      guess = inside(:cubic, numbers(a, at), numbers(b, at), numbers(c, at), numbers(d, at))
      keep(guess, edit results, at, edit sum)
    }
  } else {
    for at in 0..size by lanes {
      guess = inside(:linear, numbers(a, at), numbers(b, at), numbers(c, at), numbers(d, at))
      keep(guess, edit results, at, edit sum)
    }
  }

  are_finite(sum)
}

simd fn attempt_at_edge<C: Cell>(
  predictor: Predictor,
  known: [C],
  rows: Rows,
  edit predicted: [C],
) -> Bool {
  simd512.enable()
  [a, b, c, d] = rows.starts()
  Rows { count, pitch, predicted_pitch, edges, .. } = rows
  size = (count - 1) * pitch + lanes
  (far_before, before) = (known[a..a + size], known[b..b + size])
  (after, far_after) = (known[c..c + size], known[d..d + size])
  var sum = [C.Number(0); lanes], at: Size = 0, to: Size = 0
  for _ in 0..count {
    guess = at_edge(
      predictor,
      numbers(far_before, at),
      numbers(before, at),
      numbers(after, at),
      numbers(far_after, at),
      edges,
    )
    keep(guess, edit predicted, to, edit sum)
    (at, to) = (at + pitch, to + predicted_pitch)
  }

  are_finite(sum)
}

inline fn keep<C: Cell>(guess: Numbers<C>, edit predicted: [C], at: Size, edit sum: Numbers<C>) {
  edit row = predicted[at..at + lanes]
  for k in 0..lanes { row[k] = C.from_number(guess[k]) }
  for k in 0..lanes { sum[k] += guess[k] }
}

inline fn are_finite<N: Float + Ordered + Plain>(row: [N; lanes]) -> Bool {
  masks.bitmask_x16(k => not row[k].is_finite()) == 0
}

// What `interpolate` gives if all four neighbors are known.
inline fn inside<N: Float + Ordered + Plain>(
  predictor: Predictor,
  a: [N; lanes],
  b: [N; lanes],
  c: [N; lanes],
  d: [N; lanes],
) -> [N; lanes] {
  var guess = [N(0); lanes]
  for k in 0..lanes { guess[k] = b[k] * 0.5 + c[k] * 0.5 }
  if predictor is :cubic {
    for k in 0..lanes { guess[k] += ((b[k] - a[k]) + (c[k] - d[k])) * 0.0625 }
  }

  guess
}

// What it gives if those that are inside the grid are known.
inline fn at_edge<N: Float + Ordered + Plain>(
  predictor: Predictor,
  a: [N; lanes],
  b: [N; lanes],
  c: [N; lanes],
  d: [N; lanes],
  edges: Edges,
) -> [N; lanes] {
  var guess = inside(:linear, a, b, c, d)
  if predictor is :cubic {
    for k in 0..lanes {
      (has_a, has_d) = (i32(k) >= edges.far_before_from, i32(k) < edges.far_after_until)
      rise_before = if has_a { b[k] - a[k] } else { c[k] - b[k] }
      rise_after = if has_d { c[k] - d[k] } else { b[k] - c[k] }
      weight = if has_a & has_d { N(0.0625) } else { N(0.125) }
      guess[k] += (rise_before + rise_after) * weight
    }
  }

  if edges.after_until < lanes {
    for k in 0..lanes {
      rise = if i32(k) >= edges.far_before_from { b[k] - a[k] } else { 0.0 }
      guess[k] = if i32(k) < edges.after_until { guess[k] } else { b[k] + rise * 0.5 }
    }
  }

  guess
}

simd fn predict_carefully<C: Cell>(
  predictor: Predictor,
  known: [C],
  rows: Rows,
  markers: Markers<C>,
  edit predicted: [C],
) {
  simd512.enable()
  [a_start, b_start, c_start, d_start] = rows.starts()
  Rows { count, pitch, predicted_pitch, edges, .. } = rows
  size = (count - 1) * pitch + lanes
  (far_before, before) = (known[a_start..a_start + size], known[b_start..b_start + size])
  (after, far_after) = (known[c_start..c_start + size], known[d_start..d_start + size])
  is_inside = edges == Edges {}
  var at: Size = 0, to: Size = 0
  for _ in 0..count {
    var neighbors = [
      numbers(far_before, at),
      numbers(before, at),
      numbers(after, at),
      numbers(far_after, at),
    ]
    markers.hide(edit neighbors)
    edit row = predicted[to..to + lanes]
    guess = inside(predictor, neighbors[0], neighbors[1], neighbors[2], neighbors[3])
    if is_inside and are_finite(guess) {
      for k in 0..lanes { row[k] = C.from_number(guess[k]) }
    } else {
      predict_row(neighbors, edges, before[at..at + lanes], edit row, (a, b, c, d) => {
        interpolate(predictor, a, b, c, d)
      })
    }

    (at, to) = (at + pitch, to + predicted_pitch)
  }
}

// What `predict` does, on the logarithmic scale.
pub simd fn predict_geometric<C: Cell>(
  predictor: Predictor,
  known: [C],
  rows: Rows,
  markers: Markers<C>,
  edit predicted: [C],
) {
  simd512.enable()
  starts = rows.starts()
  Rows { count, pitch, predicted_pitch, edges, .. } = rows
  for n in 0..count {
    var neighbors = [[C.Number(0); lanes]; 4]
    for r in 0..4 { neighbors[r] = numbers(known, starts[r] + n * pitch) }
    markers.hide(edit neighbors)
    before = known[starts[1] + n * pitch..][..lanes]
    edit row = predicted[n * predicted_pitch..][..lanes]
    predict_row(neighbors, edges, before, edit row, (a, b, c, d) => {
      geometric.interpolate(predictor, a, b, c, d)
    })
  }
}

// Predicts a row that may be at an edge or a hole. Each marker in `neighbors` is a NaN by now, and
// `before` has the cells that their second row came from.
inline fn predict_row<C: Cell>(
  neighbors: [Numbers<C>; 4],
  edges: Edges,
  before: [C],
  edit row: [C],
  between: fn(C.Number, C.Number, C.Number, C.Number) -> C.Number,
) {
  var a = copy neighbors[0], c = copy neighbors[2], d = copy neighbors[3]
  b = neighbors[1]

  // A cell between two unknown ones is probably the same marker, and often a whole row is.
  if masks.bitmask_x16(k => b[k].is_finite() | c[k].is_finite()) == 0 {
    for k in 0..lanes { row[k] = before[k] }
    return
  }

  // A neighbor that's outside the grid is unknown too.
  for k in 0..lanes {
    a[k] = if i32(k) >= edges.far_before_from { a[k] } else { C.Number.nan() }
    c[k] = if i32(k) < edges.after_until { c[k] } else { C.Number.nan() }
    d[k] = if i32(k) < edges.far_after_until { d[k] } else { C.Number.nan() }
  }

  for k in 0..lanes {
    interpolated = C.from_number(between(a[k], b[k], c[k], d[k]))
    row[k] = if b[k].is_finite() | c[k].is_finite() { interpolated } else { before[k] }
  }
}

// Bit n is set if row n of the predictions is in a *hole*: each is a marker, or isn't finite.
pub simd fn find_holes<C: Cell>(predicted: [C], markers: Markers<C>) -> u64 {
  require predicted.size <= 64 * lanes

  simd512.enable()
  var holes = u64(0)
  for n in 0..predicted.size / lanes {
    var row = [numbers(predicted, n * lanes)]
    markers.hide(edit row)
    holes |= u64(masks.bitmask_x16(k => row[0][k].is_finite()) == 0) << n
  }

  holes
}

inline fn numbers<C: Cell>(cells: [C], at: Size) -> Numbers<C> {
  part = cells[at..at + lanes]
  var row = [C.Number(0); lanes]
  for k in 0..lanes { row[k] = part[k].number() }
  row
}

// Visits the start of each row of some lines, with the longer loop on the inside. A line's last row
// overlaps the one before, so that no cells are left over.
pub inline fn each_row(size: Size, lines: Size, visit: fn(Size, Size)) {
  last = max(size - lanes, 0)
  if size > lanes * lines {
    for line in 0..lines {
      for at in 0..last by lanes { visit(line, at) }
      visit(line, last)
    }
  } else {
    for from in 0..size by lanes {
      at = min(from, last)
      for line in 0..lines { visit(line, at) }
    }
  }
}
