import random

// Its knee is at 8.
const ladder = Ladder<F64>.new(2.0, 0.25)

test "steps are even up to the knee, and grow from there" {
  expect [-1.0, 1.0, 2.0].map(steps => ladder.climb(4.0, steps)) == [2.0, 6.0, 8.0]
  expect ladder.climb(4.0, 6.0).is_near(8.0 * 1.0.exp(), 1e-12)
  expect ladder.climb(100.0, -4.0).is_near(100.0 / 1.0.exp(), 1e-12)
}

test "going down never reaches zero" {
  expect ladder.climb(4.0, each(-2.0, -1e9)) == 0.5
  expect ladder.climb(9.0, -100.0) > 0.0
}

test "with no growth every step is even, and with no floor none is" {
  expect Ladder<F32>.new(2.0, 0.0).climb(0.0, 1e6) == 2e6
  expect Ladder<F32>.new(2.0, 0.0).steps_between(0.0, 2e6) == 1e6
  expect Ladder<F64>.new(0.0, 0.5).climb(1e-200, 2.0).is_near(1e-200 * 1.0.exp(), 1e-212)
}

test "counting steps undoes climbing them" {
  (from, to) = (each(0.0, 1.0, 7.9, 8.0, 8.1, 1e9), each(0.6, 7.9, 8.0, 8.1, 1e200))
  expect ladder.climb(from, ladder.steps_between(from, to)).is_near(to, to * 1e-10)
}

test "the series agree with the prelude's functions" (seed: u32) {
  var rng = random.new(seed)
  power = (rng.float() - 0.5) * 100.0 * 0.1.powi(rng.below(4))
  grown = 3.0 * power.exp()
  expect times_exp(3.0, power).is_near(grown, grown * 1e-13)
  expect ln_ratio(grown, 3.0).is_near(power, 1e-10)

  slack = 3e-7 * (1.0 + power.abs())
  expect F64(times_exp(F32(3), F32(power))).is_near(grown, grown * slack)
  expect F64(ln_ratio(F32(grown), F32(3))).is_near(power, slack)
}

test "neighboring floats are told apart, in any units" {
  from = F32(1.7).ldexp(each(-100, 0, 127))
  (to, fine) = (from.nextafter(each(F32(0), F32.infinity())), Ladder<F32>.new(0.0, 5e-8))
  expect fine.climb(from, fine.steps_between(from, to).round()) == to
}
