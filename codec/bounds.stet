// The lowest and the highest value that may come back.

pub data Bounds { lowest: F64? = none, highest: F64? = none }

pub fn Bounds.has_any(self) -> Bool { @lowest is not none or @highest is not none }

pub fn Bounds.is_valid(self) -> Bool {
  (@lowest?.is_finite() else true) and (@highest?.is_finite() else true) and @low() <= @high()
}

// The bounds as numbers. One that's left out is infinitely far away.
pub fn Bounds.low(self) -> F64 { @lowest else -F64.infinity() }

pub fn Bounds.high(self) -> F64 { @highest else F64.infinity() }

// Undoes `low` and `high`.
pub fn Bounds.between(low: F64, high: F64) -> Bounds {
  Bounds {
    lowest: if low == -F64.infinity() { none } else { low },
    highest: if high == F64.infinity() { none } else { high },
  }
}
