// What the vector loops share.

import ./cell { Cell }

// A loop takes a *row* of this many cells or codes at a time. It's part of the format, on any
// processor, since raw bits are stored by lane (packing.stet) and holes by row (slab.stet).
pub const lanes = 16

// Starts loading the cells that the next tile (refine.stet) will need, for a loop that calls this
// for each row of a run. A tile's runs along y and x have three quarters of its cells, so each
// loads four of `upcoming` for every three of its own.
pub inline fn load_ahead<C: Cell>(upcoming: [C], at: Size) {
  // 43 / 2^5 is just over 4/3, and needs no division.
  start = (43 * at) >> 5

  // So each row has about 22 cells to load, and a cache line holds 16 narrow cells or 8 wide ones.
  // Wide cells get a second load, halfway along. Either way, three lines in four are loaded.
  for n in 0..C.Number.float_bits() / 32 { upcoming.prefetch(start + 11 * n) }
}
