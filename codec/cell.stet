// The four types that a grid's cells can have.
//
// Stet's floats have only one NaN, so reading a NaN into an F32 or an F64 drops its sign and its
// payload. A u32 or a u64 is a cell that holds a float's bit pattern, and keeps them. The rest of
// the package copies cells, and only turns one into a number to do arithmetic.

pub trait Cell: Plain {
  type Number: Float + Ordered + Plain

  number(self) -> Self.Number uses nothing

  from_number(number: Self.Number) -> Self uses nothing
    claim identical(result.number(), number)

  // The IEEE 754 bit pattern. A 32-bit cell's is in the low half.
  pattern(self) -> u64 uses nothing

  from_pattern(pattern: u64) -> Self uses nothing
    claim every other: Self {
      if other.pattern() == pattern { identical(result, other) }
    }

  // Whether the bit patterns are equal. It doesn't widen them, which would halve a loop's lanes.
  is_same(self, other: Self) -> Bool uses nothing
    claim result == identical(self, other)
}

pub F32 is Cell {
  Number = F32
  fn number(self) -> F32 { self }
  fn from_number(number: F32) -> F32 { number }
  fn pattern(self) -> u64 { @bits() }
  fn from_pattern(pattern: u64) -> F32 { F32.from_bits(u32(pattern)) }
  fn is_same(self, other: F32) -> Bool { @bits() == other.bits() }
}

pub F64 is Cell {
  Number = F64
  fn number(self) -> F64 { self }
  fn from_number(number: F64) -> F64 { number }
  fn pattern(self) -> u64 { @bits() }
  fn from_pattern(pattern: u64) -> F64 { F64.from_bits(pattern) }
  fn is_same(self, other: F64) -> Bool { @bits() == other.bits() }
}

pub u32 is Cell {
  Number = F32
  fn number(self) -> F32 { F32.from_bits(self) }
  fn from_number(number: F32) -> u32 { number.bits() }
  fn pattern(self) -> u64 { self }
  fn from_pattern(pattern: u64) -> u32 { u32(pattern) }
  fn is_same(self, other: u32) -> Bool { self == other }
}

pub u64 is Cell {
  Number = F64
  fn number(self) -> F64 { F64.from_bits(self) }
  fn from_number(number: F64) -> u64 { number.bits() }
  fn pattern(self) -> u64 { self }
  fn from_pattern(pattern: u64) -> u64 { pattern }
  fn is_same(self, other: u64) -> Bool { self == other }
}

pub fn is_64_bit<C: Cell>() -> Bool { C.Number.float_bits() == 64 }

pub fn zero<C: Cell>() -> C { C.from_pattern(0) }

pub fn nan<C: Cell>() -> C { C.from_number(C.Number.nan()) }

// Whether a number is negative, or -0. No NaN is.
pub inline fn has_minus<N: Float + Ordered>(number: N) -> Bool {
  if N.float_bits() == 64 { F64(number).bits() >> 63 == 1 } else { F32(number).bits() >> 31 == 1 }
}
