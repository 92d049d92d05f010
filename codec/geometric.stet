// Predicts a cell on the logarithmic scale, from the neighbors that predict.stet describes. No
// known neighbor is a zero, since a relative limit counts those with the markers.
//
// The weights in `predict.interpolate` are halves, eighths and sixteenths, so ratios and square
// roots can stand in for the logarithms. Those are as precise in any units, and IEEE 754 fixes how
// they round, which is part of the format.

import ./predict { Predictor }

// Takes the four neighbors in order, and uses those that are finite. The sign is that of the larger
// near one.
pub inline fn interpolate<N: Float + Ordered>(predictor: Predictor, a: N, b: N, c: N, d: N) -> N {
  (has_a, has_b, has_c, has_d) = (a.is_finite(), b.is_finite(), c.is_finite(), d.is_finite())
  rise_before = if has_a { (b / a).abs() } else { 1.0 }
  rise_after = if has_d { (c / d).abs() } else { 1.0 }
  var across = (c / b).abs()
  if predictor is :cubic {
    parabola = if has_a { rise_before / across } else if has_d { rise_after * across } else { 1.0 }
    bend = if has_a & has_d { rise_before * rise_after } else { parabola * parabola }
    across *= bend.sqrt().sqrt().sqrt()
  }

  near = if has_b { b } else { c }
  rise = if has_b & has_c { across } else if has_b { rise_before } else { rise_after }
  moved = near * rise.sqrt()
  takes_other_sign = has_b & has_c & (c.abs() > b.abs()) & ((b < 0.0) != (c < 0.0))

  // A ratio can overflow.
  if not moved.is_finite() { near } else if takes_other_sign { -moved } else { moved }
}
