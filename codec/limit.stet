// How far a cell may come back from where it was.

pub type Limit =
  | absolute(max_error: F64)
  // The fraction of a cell's size, or the floor if it's more.
  | relative(fraction: F64, floor: F64)

// Whether a number can be an allowed error, a floor or a step.
pub fn is_distance(number: F64) -> Bool { number.is_finite() and number >= 0.0 }

pub fn is_fraction(number: F64) -> Bool { 0.0 <= number < 1.0 }

pub fn Limit.is_valid(self) -> Bool {
  match self {
    :absolute(max_error) => is_distance(max_error)
    :relative(fraction, floor) => is_fraction(fraction) and is_distance(floor)
  }
}
