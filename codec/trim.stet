// Moves the values that were rebuilt outside the bounds to the nearest value inside them.
//
// That's done last, to the whole grid, so predictions never see it and the levels are stored just
// as they are without bounds. If a cell was given inside the bounds, trimming can only bring it
// nearer to what it was. One that was given outside them has to pass `admits`.

part proofs/trim

import parallel
import cpu/simd512
import ./bounds { Bounds }
import ./cell { Cell }
import ./markers { Markers }
import ./quantize { Quantizer }
import ./vectors { lanes }

// A thread takes this many cells at a time.
const part_size = 1 << 16

// `low` and `high` are the outermost *values* inside the bounds: the finite cells that aren't
// markers. If there are none, `low` is more than `high`.
pub type Trimmer<C: Cell> { low: C.Number, high: C.Number, markers: Markers<C> }
  claim not (@low <= @high) or (is_value(@low, @markers) and is_value(@high, @markers))

pub fn Trimmer.new(bounds: Bounds, listed: [C]) -> Trimmer<C> {
  require bounds.is_valid()

  claim result.is_for(bounds, listed)

  (markers, infinity) = (Markers<C>.new(listed), C.Number.infinity())
  var low = C.Number(bounds.low()), high = C.Number(bounds.high())

  // A bound may have been rounded outward. And if it's a marker, a value mustn't be moved onto it.
  while low < infinity and not (F64(low) >= bounds.low() and is_value(low, markers)) {
    low = low.nextafter(infinity)
  }

  while high > -infinity and not (F64(high) <= bounds.high() and is_value(high, markers)) {
    high = high.nextafter(-infinity)
  }

  Trimmer { low, high, markers }
}

inline fn Trimmer.is_empty(self) -> Bool { not (@low <= @high) }

inline fn is_value<C: Cell>(number: C.Number, markers: Markers<C>) -> Bool {
  number.is_finite() and not markers.has(number)
}

// The index of the first cell that isn't admitted.
pub fn Trimmer.find_refused(self, cells: [C], quantizer: Quantizer<C>) -> Int? {
  claim @is_first_refused(result, cells, quantizer)

  found = parallel.filled_by(cells.size.ceil_div(part_size), part => {
    @find_in_part(cells.chunk_up_to(part, part_size), quantizer)
  })

  for part, first in found {
    invariant every k in 0..min(part * part_size, cells.size) { @admits(cells[k], quantizer) }

    if first is some(k) { return part * part_size + k }
  }

  none
}

simd fn Trimmer.find_in_part(self, cells: [C], quantizer: Quantizer<C>) -> Int? {
  claim @is_first_refused(result, cells, quantizer)

  simd512.enable()
  for at in 0..cells.size by lanes {
    // So the cell that's returned is the first to be refused.
    invariant every k in 0..at { @admits(cells[k], quantizer) }

    if at + lanes <= cells.size and not @has_outside(@values<lanes>(cells[at..at + lanes])) {
      continue
    }

    for k in at..min(at + lanes, cells.size) {
      if not @admits(cells[k], quantizer) { return k }
    }
  }

  none
}

// Whether a cell that's given can come back both inside the bounds and within the limit.
inline fn Trimmer.admits(self, given: C, quantizer: Quantizer<C>) -> Bool {
  number = given.number()
  not @is_outside(number)
    or @markers.has(number)
    or (not @is_empty() and quantizer.is_within_limit(@nearer_end(number), number))
}

// Returns false if there's a value among the cells, and none inside the bounds to move it to.
pub fn Trimmer.trim(self, edit cells: [C]) -> Bool {
  claim if result { @has_trimmed(old cells, cells, cells.size) }
  claim if result {
    every found in cells { @is_inside(found) }
  }

  claim result
    == (not @is_empty() or every found in old cells { not is_value(found.number(), @markers) })

  if @is_empty() {
    return not cells.any(found => is_value(found.number(), @markers))
  }

  cells.parallel_chunks(part_size, (_, edit part) => @trim_part(edit part))
  true
}

simd fn Trimmer.trim_part(self, edit cells: [C]) {
  claim @has_trimmed(old cells, cells, cells.size)

  simd512.enable()
  for row in 0..cells.size / lanes { @trim_row<lanes>(edit cells[row * lanes..][..lanes]) }
  for k in cells.size / lanes * lanes..cells.size { @trim_row<1>(edit cells[k..][..1]) }
}

inline fn Trimmer.trim_row<C: Cell, n>(self, edit cells: [C]) {
  require cells.size == n

  claim @has_trimmed(old cells, cells, n)

  row = @values<n>(cells)
  if not @has_outside(row) { return }
  for k in 0..n {
    cells[k] = if @is_outside(row[k]) { C.from_number(@nearer_end(row[k])) } else { cells[k] }
  }
}

// The numbers in a row of cells, with a NaN in place of each marker.
inline fn Trimmer.values<C: Cell, n>(self, cells: [C]) -> [C.Number; n] {
  require cells.size == n

  claim every k in 0..n {
    if @markers.has(cells[k].number()) {
      result[k].is_nan()
    } else {
      identical(result[k], cells[k].number())
    }
  }

  var row = [[C.Number(0); n]]
  for k in 0..n { row[0][k] = cells[k].number() }
  @markers.hide(edit row)
  row[0]
}

inline fn Trimmer.has_outside<C: Cell, n>(self, row: [C.Number; n]) -> Bool {
  claim result or every k in 0..n { not @is_outside(row[k]) }

  var is_found = false
  for k in 0..n { is_found |= @is_outside(row[k]) }
  is_found
}

inline fn Trimmer.is_outside(self, number: C.Number) -> Bool {
  number.is_finite() & (not ((@low <= number) & (number <= @high)))
}

inline fn Trimmer.nearer_end(self, outside: C.Number) -> C.Number {
  if outside < @low { @low } else { @high }
}
