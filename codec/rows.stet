// Predicts many cells at once, a row of lanes at a time. It gives just what `predict_run` would.
//
// Whole rows are read and written, so up to 15 cells past the end of a stretch get predictions
// that mean nothing. The lists have margins for that.

import hint
import masks
import cpu/simd512
import ./cell { Cell }
import ./packing { lanes }
import ./predict { Neighbors, Predictor, hide, interpolate }

type Numbers<C: Cell> = [C.Number; lanes]

// Predicts `size` cells. Returns false if some of the predictions may not be finite.
pub simd fn predict_flat<C: Cell>(
  predictor: Predictor,
  neighbors: Neighbors<C>,
  size: Size,
  markers: [C],
  edit predicted: [C],
) -> Bool {
  hint.no_inline()
  simd512.enable()
  end = size.round_up(lanes)
  (a, b) = (neighbors.far_before[..end], neighbors.before[..end])
  (c, d) = (neighbors.after[..end], neighbors.far_after[..end])
  edit results = predicted[..end]
  if not markers.is_empty() {
    predict_rows(predictor, a, b, c, d, markers, edit results)
  } else if predictor is :cubic {
    predict_rows(:cubic, a, b, c, d, [], edit results)
  } else {
    predict_rows(:linear, a, b, c, d, [], edit results)
  }
}

// Lines of known cells that come one after another. There's a cell to predict after each known
// one, or after all but the last if `size` is one less than `known_size`.
pub data Lines { start: Size, count: Size, known_size: Size, size: Size }

// Does the same for the cells from `from` up to `to` of each line, from their neighbors along it.
pub simd fn predict_along<C: Cell>(
  predictor: Predictor,
  known: [C],
  lines: Lines,
  from: Size,
  to: Size,
  markers: [C],
  edit predicted: [C],
) -> Bool {
  hint.no_inline()
  simd512.enable()
  Lines { start, count, known_size, size } = lines
  width = to - from

  // First all are predicted as if the lines went on forever, which takes one loop if they're whole
  // and as long as the known ones.
  (stretches, end) = if width == known_size {
    (1, (count * width).round_up(lanes))
  } else {
    (count, width.round_up(lanes))
  }

  is_finite = if not markers.is_empty() {
    predict_stretches(
      predictor,
      known,
      start + from,
      known_size,
      stretches,
      end,
      width,
      markers,
      edit predicted,
    )
  } else if predictor is :cubic {
    predict_stretches(
      :cubic,
      known,
      start + from,
      known_size,
      stretches,
      end,
      width,
      [],
      edit predicted,
    )
  } else {
    predict_stretches(
      :linear,
      known,
      start + from,
      known_size,
      stretches,
      end,
      width,
      [],
      edit predicted,
    )
  }

  var are_ends_finite = true
  for at in [0, max(known_size - 2, 1), max(known_size - 1, 2)] {
    if from <= at < min(to, size) {
      are_ends_finite &= predict_column(
        predictor,
        known,
        lines,
        at,
        markers,
        width,
        edit predicted[at - from..],
      )
    }
  }

  is_finite & are_ends_finite
}

inline fn predict_stretches<C: Cell>(
  predictor: Predictor,
  known: [C],
  start: Size,
  known_pitch: Size,
  count: Size,
  size: Size,
  pitch: Size,
  markers: [C],
  edit predicted: [C],
) -> Bool {
  var is_finite = true
  for n in 0..count {
    line = known[start + n * known_pitch - 1..][..size + 3]
    edit results = predicted[n * pitch..][..size]
    is_finite &= predict_rows(
      predictor,
      line[..size],
      line[1..size + 1],
      line[2..size + 2],
      line[3..],
      markers,
      edit results,
    )
  }

  is_finite
}

inline fn predict_rows<C: Cell>(
  predictor: Predictor,
  far_before: [C],
  before: [C],
  after: [C],
  far_after: [C],
  markers: [C],
  edit predicted: [C],
) -> Bool {
  var is_finite = true, at: Size = 0
  while at + lanes <= predicted.size {
    var a = numbers(far_before, at), b = numbers(before, at)
    var c = numbers(after, at), d = numbers(far_after, at)

    // Most cells are far from any edge or hole, and this short form of `interpolate` does for them.
    // It's only finite if the neighbors that it came from are.
    var guess = [C.Number(0); lanes]
    for k in 0..lanes { guess[k] = b[k] * 0.5 + c[k] * 0.5 }
    if predictor is :cubic {
      for k in 0..lanes { guess[k] += ((b[k] - a[k]) + (c[k] - d[k])) * 0.0625 }
    }

    var doubtful = masks.bitmask_x16(k => not guess[k].is_finite())
    for marker in markers {
      m = marker.number()
      doubtful |= masks.bitmask_x16(k => (a[k] == m) | (b[k] == m) | (c[k] == m) | (d[k] == m))
    }

    if doubtful == 0 {
      for k in 0..lanes { predicted[at + k] = C.from_number(guess[k]) }
    } else {
      for marker in markers {
        hide(marker.number(), edit a)
        hide(marker.number(), edit b)
        hide(marker.number(), edit c)
        hide(marker.number(), edit d)
      }

      if masks.bitmask_x16(k => b[k].is_finite() | c[k].is_finite()) == 0 {
        for k in 0..lanes { predicted[at + k] = before[at + k] }
        is_finite = false
      } else {
        for k in 0..lanes { guess[k] = interpolate(predictor, a[k], b[k], c[k], d[k]) }
        for k in 0..lanes {
          is_near_known = b[k].is_finite() | c[k].is_finite()
          predicted[at + k] = if is_near_known { C.from_number(guess[k]) } else { before[at + k] }
        }

        is_finite &= masks.bitmask_x16(k => not guess[k].is_finite()) == 0
      }
    }

    at += lanes
  }

  is_finite
}

// Predicts the cell that's after known cell `at` of each line, which is too near an end to have all
// of its neighbors. The predictions are `pitch` apart.
inline fn predict_column<C: Cell>(
  predictor: Predictor,
  known: [C],
  lines: Lines,
  at: Size,
  markers: [C],
  pitch: Size,
  edit predicted: [C],
) -> Bool {
  (has_a, has_c, has_d) = (at > 0, at + 1 < lines.known_size, at + 2 < lines.known_size)
  var is_finite = true
  for n in 0..lines.count {
    near = known[lines.start + n * lines.known_size + at - 1..][..4]
    (a, b, c, d) = (near[0].number(), near[1].number(), near[2].number(), near[3].number())
    guess = if not has_c {
      b + (if has_a { b - a } else { 0.0 }) * 0.5
    } else if predictor is :linear {
      b * 0.5 + c * 0.5
    } else {
      rise_before = if has_a { b - a } else { c - b }
      rise_after = if has_d { c - d } else { b - c }
      b * 0.5 + c * 0.5 + (rise_before + rise_after) * 0.125
    }

    if guess.is_finite() and markers.is_empty() {
      predicted[n * pitch] = C.from_number(guess)
    } else {
      predicted[n * pitch] = predict_one(predictor, near, has_a, has_c, has_d, markers)
      is_finite = false
    }
  }

  is_finite
}

inline fn predict_one<C: Cell>(
  predictor: Predictor,
  near: [C],
  has_a: Bool,
  has_c: Bool,
  has_d: Bool,
  markers: [C],
) -> C {
  (a, b) = (usable(near[0], has_a, markers), usable(near[1], true, markers))
  (c, d) = (usable(near[2], has_c, markers), usable(near[3], has_d, markers))
  if b.is_finite() | c.is_finite() {
    C.from_number(interpolate(predictor, a, b, c, d))
  } else {
    near[1]
  }
}

inline fn usable<C: Cell>(neighbor: C, is_inside: Bool, markers: [C]) -> C.Number {
  number = neighbor.number()
  if is_inside and not markers.any(marker => marker.number() == number) {
    number
  } else {
    C.Number.nan()
  }
}

// Bit n is set if row n of the predictions is in a *hole*: each is a marker, or isn't finite.
pub simd fn find_holes<C: Cell>(predicted: [C], markers: [C]) -> u64 {
  require predicted.size <= 64 * lanes

  simd512.enable()
  var holes = u64(0)
  for n in 0..predicted.size / lanes {
    row = numbers(predicted, n * lanes)
    var unknown = masks.bitmask_x16(k => not row[k].is_finite())
    for marker in markers { unknown |= masks.bitmask_x16(k => row[k] == marker.number()) }
    holes |= u64(unknown == 0xffff) << n
  }

  holes
}

inline fn numbers<C: Cell>(cells: [C], at: Size) -> Numbers<C> {
  part = cells[at..at + lanes]
  var row = [C.Number(0); lanes]
  for k in 0..lanes { row[k] = part[k].number() }
  row
}
