// Under a relative limit, a cell's code only gives its size. Its sign is its prediction's, unless
// that's *flipped*. A run has a bit for each cell, lowest first, and is padded to whole bytes.

import masks
import cpu/simd512
import ./cell { Cell, has_minus }
import ./quantize { Quantizer }
import ./vectors { lanes }

// Finds the predictions that have the wrong sign. That doesn't matter to a cell that will be stored
// as a zero or whole, so those are left alone.
pub simd fn find_flips<C: Cell>(
  wanted: [C],
  predicted: [C],
  quantizer: Quantizer<C>,
  edit flips: [u8],
) {
  require predicted.size == wanted.size, flips.size == wanted.size.ceil_div(8)

  simd512.enable()
  negligible = quantizer.negligible()
  for at in 0..wanted.size by lanes {
    var given = [row_at(wanted, at)]
    guesses = row_at(predicted, at)
    var found = masks.bitmask_x16(k => has_minus(given[0][k]) != has_minus(guesses[k]))
    if found != 0 {
      quantizer.sorted_markers.hide(edit given)
      found &= masks.bitmask_x16(k => {
        size = given[0][k].abs()
        size.is_finite() & guesses[k].is_finite() & (size > 0.0) & (size >= negligible)
      })
    }

    flips[at / 8] = u8.wrap(found)
    if at + 8 < wanted.size { flips[at / 8 + 1] = u8(found >> 8) }
  }
}

// A row that runs past the end is padded with zeros.
inline fn row_at<C: Cell>(cells: [C], at: Size) -> [C.Number; lanes] {
  var row = [C.Number(0); lanes]
  if at + lanes <= cells.size {
    for k in 0..lanes { row[k] = cells[at + k].number() }
  } else {
    var last = [C.Number(0); lanes]
    for k, each_cell in cells[at..] { last[k] = each_cell.number() }
    row = copy last
  }

  row
}

pub simd fn flip<C: Cell>(flips: [u8], cells: [C], edit signed: [C]) {
  require flips.size == cells.size.ceil_div(8), signed.size == cells.size

  claim never panics

  simd512.enable()
  for row in 0..cells.size / lanes {
    found = u32(flips.load_le16(2 * row))
    given = cells[row * lanes..][..lanes]
    edit part = signed[row * lanes..][..lanes]
    for k in 0..lanes { part[k] = flipped_if(found & (u32(1) << k) != 0, given[k]) }
  }

  for k in cells.size / lanes * lanes..cells.size {
    signed[k] = flipped_if((flips[k / 8] >> (k % 8)) & 1 == 1, cells[k])
  }
}

inline fn flipped_if<C: Cell>(is_flipped: Bool, given: C) -> C {
  if is_flipped { C.from_number(-given.number()) } else { given }
}
