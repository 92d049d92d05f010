// Steps that grow with a cell's size, as a relative limit does.
//
// Up to the *knee*, which is about where the fraction takes over from the floor, each step adds the
// same amount. From there on, each multiplies by the same factor. Steps are counted from a cell's
// prediction, and not from some fixed size, so they're as precise in any units.

const ln_2 = 0.6931471805599453
const root_2 = 1.4142135623730951

pub type Ladder<N: Float + Ordered + Plain> {
  pub readonly step: N,    // What a step adds, under the knee.
  pub readonly growth: N,  // The logarithm of what it multiplies by, above the knee.
  knee: N,
}

pub fn Ladder.new(step: N, growth: N) -> Ladder<N> {
  Ladder { step, growth, knee: if growth > 0.0 { step / growth } else { N.infinity() } }
}

// The size that's some steps up from another. Every rounding in here is part of the format.
pub inline fn Ladder.climb(self, from: N, steps: N) -> N {
  (even, base) = (from + steps * @step, if from < @knee { @knee } else { from })
  grown = times_exp(base, steps * @growth - (base - from) / base)

  // Going down stops short of zero, which has codes of its own and may be a marker.
  least = @step * 0.25
  if (from < @knee) & (even <= @knee) {
    if even > least { even } else { least }
  } else {
    grown
  }
}

// Undoes `climb`. The answer isn't rounded, and it's meaningless if no steps lead there.
pub inline fn Ladder.steps_between(self, from: N, to: N) -> N {
  base = if from < @knee { @knee } else { from }
  is_even = (from < @knee) & (to <= @knee)
  rise = if is_even { to - from } else { ln_ratio(to, base) + (base - from) / base }
  rise / (if is_even { @step } else { @growth })
}

// Returns base * e^power. The prelude's `exp` won't do, since a new release of it could round in
// another way, and stored cells would then drift past their limits.
inline fn times_exp<N: Float + Ordered + Plain>(base: N, power: N) -> N {
  doublings = (power * (1.0 / ln_2)).round_half_even()
  rest = power - doublings * ln_2
  var series = N(1)
  for n in reverse 2..=series_size<N>() { series = 1.0 + series * (rest * (1.0 / N(n))) }
  scaled = base * power_of_two<N>(i32(doublings.to_int_clamped(-1022, 1023)))

  // Adding the change last keeps a tiny one from being lost in the rounding.
  scaled + scaled * (series * rest)
}

// Returns ln(to / base), by the series for 2 artanh(z).
inline fn ln_ratio<N: Float + Ordered + Plain>(to: N, base: N) -> N {
  doublings = exponent_of(to / base * root_2)
  scaled = base * power_of_two<N>(doublings)
  twice_z = (to - scaled) / (to * 0.5 + scaled * 0.5)
  var series = N(0)
  for n in reverse 0..=series_size<N>() / 2 {
    series = 1.0 / N(2 * n + 1) + series * (twice_z * twice_z * 0.25)
  }

  N(doublings) * ln_2 + twice_z * series
}

// That's enough for 32-bit floats' own precision, or to count 2^30 steps of 64-bit ones.
inline fn series_size<N: Float>() -> Int {
  if N.float_bits() == 64 { 11 } else { 7 }
}

// A power that no normal float has gives the nearest that one does.
inline fn power_of_two<N: Float + Ordered>(power: i32) -> N {
  if N.float_bits() == 64 {
    N(F64.from_bits(u64(power.clamp(-1022, 1023) + 1023) << 52))
  } else {
    N(F32.from_bits(u32(power.clamp(-126, 127) + 127) << 23))
  }
}

inline fn exponent_of<N: Float + Ordered>(number: N) -> i32 {
  if N.float_bits() == 64 {
    i32(F64(number).bits() >> 52) - 1023
  } else {
    i32(F32(number).bits() >> 23) - 127
  }
}
