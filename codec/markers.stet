// The missing-value markers, in the form that cells are looked up in.
//
// A file can list any number of markers, so a long list is searched by halves. If each were
// compared with every cell, a small forged file could keep a program busy for hours.

import ./cell { Cell }

// Up to this many, it's quicker to compare a whole row with each.
pub const max_few = 64

pub type Markers<C: Cell> { numbers: List<C.Number> }
  // They're in order, and so none is a NaN.
  claim every j in 0..@numbers.size {
    every i in 0..=j { @numbers[i] <= @numbers[j] }
  }

pub spec fn Markers.has_all(self, listed: [C]) -> Bool {
  every marker in listed { marker.number().is_nan() or @numbers.has(marker.number()) }
}

pub spec fn Markers.has_only(self, listed: [C]) -> Bool {
  every number in @numbers {
    any marker in listed { marker.number() == number }
  }
}

pub fn Markers.new(listed: [C]) -> Markers<C> {
  claim result.has_all(listed) and result.has_only(listed)

  var numbers = listed.map(marker => marker.number())
  numbers.retain(number => not number.is_nan())
  numbers.sort()
  Markers { numbers }
}

// Under a relative limit, zeros aren't interpolated either. They have no logarithm, and they're
// often where a field was cut off, so the curve doesn't run through them.
pub fn Markers.with_zero(listed: [C]) -> Markers<C> {
  Markers.new(listed.list() + [cell.zero<C>()])
}

pub fn Markers.is_empty(self) -> Bool { @numbers.is_empty() }

// Turns each marker in some rows into a NaN.
pub inline fn Markers.hide<C: Cell, n, count>(self, edit rows: [[C.Number; n]; count]) {
  claim @has_hidden(old rows, rows)

  if @numbers.size > max_few {
    rows = @hidden_by_search(rows)
    return
  }

  for m, marker in @numbers {
    invariant every i in 0..count {
      every j in 0..n { is_hidden(@numbers[..m], (old rows)[i][j], rows[i][j]) }
    }

    for r in 0..count {
      invariant every i in 0..count {
        every j in 0..n {
          is_hidden(@numbers[..if i < r { m + 1 } else { m }], (old rows)[i][j], rows[i][j])
        }
      }

      for k in 0..n {
        invariant every i in 0..count {
          every j in 0..n {
            is_hidden(
              @numbers[..if i < r or (i == r and j < k) { m + 1 } else { m }],
              (old rows)[i][j],
              rows[i][j],
            )
          }
        }

        rows[r][k] = if rows[r][k] == marker { C.Number.nan() } else { rows[r][k] }
      }
    }
  }
}

spec fn Markers.has_hidden<C: Cell, n, count>(
  self,
  given: [[C.Number; n]; count],
  rows: [[C.Number; n]; count],
) -> Bool {
  every r in 0..count {
    every k in 0..n { is_hidden(@numbers, given[r][k], rows[r][k]) }
  }
}

spec fn is_hidden<N: Float + Ordered + Plain>(numbers: [N], given: N, found: N) -> Bool {
  if numbers.has(given) { found.is_nan() } else { identical(found, given) }
}

// It works on a copy, so that the usual path can keep its rows in registers.
fn Markers.hidden_by_search<C: Cell, n, count>(
  self,
  take rows: [[C.Number; n]; count],
) -> [[C.Number; n]; count] {
  claim @has_hidden(old rows, result)

  for r in 0..count {
    for k in 0..n {
      invariant every i in 0..count {
        every j in 0..n {
          is_hidden(
            if i < r or (i == r and j < k) { @numbers[..] } else { [] },
            (old rows)[i][j],
            rows[i][j],
          )
        }
      }

      if @has(rows[r][k]) { rows[r][k] = C.Number.nan() }
    }
  }

  rows
}

pub fn Markers.has(self, number: C.Number) -> Bool {
  claim result == @numbers.has(number)

  at = @numbers.partition_point(marker => marker < number)
  at < @numbers.size and @numbers[at] == number
}
