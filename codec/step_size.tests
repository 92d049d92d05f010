test "a step only feels the gaps when they're near the limit" {
  expect choose_step(1.0, 0.0, 1e-9) == 2.0 - 1.0 / 512.0
  expect choose_step(1.0, 0.125, 0.25) == 1.75
  expect choose_step(1.0, 0.125, 8.0) == 1.0
  expect choose_step(1.0, 4.0, 8.0) == 4.0
  expect choose_step(0.0, 0.0, 0.0) == 0.0
}

test "the gaps are those of the ordinary cells" {
  cells = List.filled_by(5000, i => [F32(3.0), 300.0, 0.0, F32.nan(), 1e20][i % 5])
  expect float_gaps(some_magnitudes(cells, Markers<F32>.new([1e20])))
    == (2.0 * F32.epsilon(), 256.0 * F32.epsilon())
  expect float_gaps(some_magnitudes([F64.infinity(), 0.0], Markers<F64>.new([]))) == (0.0, 0.0)
}

test "skipping the sort doesn't change the step" (powers: List<i8>, limit_power: i8) {
  magnitudes = powers.map(power => F32(1.5).ldexp(Int(power) / 4))
  limit = F32(1.1).ldexp(Int(limit_power) / 4 - 14)
  (narrow_gap, wide_gap) = float_gaps(magnitudes)
  expect step_for(limit, magnitudes) == choose_step(limit, narrow_gap, wide_gap)
}
