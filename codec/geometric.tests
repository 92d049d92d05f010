import random

test "it's what interpolating the logarithms gives, with any neighbors unknown" (seed: u32) {
  var rng = random.new(seed)
  (predictor, unit) = (each(Predictor.all), each(1e-250, -1.0, 1e250))
  logs = List.filled_by(4, _ => if rng.chance(0.3) { F64.nan() } else { 10.0 * rng.normal() })
  [a, b, c, d] = logs.map(log => unit * log.exp()) else panic("there are four")
  expected = predict.interpolate(predictor, logs[0], logs[1], logs[2], logs[3]).exp()
  found = interpolate(predictor, a, b, c, d) / unit
  expect if expected.is_nan() { found.is_nan() } else { found.is_near(expected, 1e-12 * expected) }
}

test "a constant is predicted exactly" {
  value = each(1e-45, F32(-0.3), F32.max_value())
  expect interpolate(each(Predictor.all), value, value, value, value) == value
}

test "the sign is the larger near neighbor's, and doesn't change the size" {
  expect interpolate(:cubic, -1.0, 4.0, -16.0, 64.0) == -8.0
  expect interpolate(:cubic, -64.0, 16.0, -4.0, -1.0) == 8.0
}

test "neighbors that are too far apart still give a number" {
  expect interpolate(each(Predictor.all), 1e300, 1e-300, 1e300, 1e-300) == 1e-300
}
