# Notes

## Open questions
None.

## Rules that must always hold
1. Every finite cell comes back within the error that I asked for, measured exactly on the float
   that I'm handed. With a relative limit, that's the cell's own allowed error: the fraction times
   its size, or the floor if that's larger.
2. My infinities and missing-value markers come back bit for bit.
3. A real value never comes back as an infinity or a missing-value marker.
4. Each level uses the predictor that cost the fewest bits on its sample, and linear on a tie.
5. A damaged file is refused. It doesn't crash my program or pass for a grid.
6. Working memory stays near one grid, whatever the grid's shape.
7. A file that an earlier release wrote still opens, with the same cells.
8. With a relative limit, my zeros come back bit for bit, and no cell crosses zero.
9. When I give bounds, no value comes back outside them. Infinities and missing-value markers aren't
   values, and rule 2 goes for them wherever they lie.
10. A grid that's over my size limit is refused before its memory is taken.

## Other rules
- Every NaN is a missing-value marker, and so is each number that the caller lists, such as -9999 or
  NetCDF's 9.96921e36. A number that isn't listed is an ordinary cell.
- Cells are 32-bit or 64-bit floats. Bit patterns are always floats' bits, and never whole numbers.
- Opening has no size limit by default, though 436 bytes can stand for 4 GB of NaNs.
- A limit is either absolute, in the grid's own units, or relative. A relative one has a fraction,
  which is at least 0 and less than 1, and a floor, which is finite, not negative, and 0 if it's left
  out. Anything else is refused, and the failure says which was wrong. In a file, it's damage.
- With a relative limit, a cell that's no larger in size than the floor may come back as a zero of
  either sign, unless zero is a listed marker. With both numbers at 0, every bit comes back.
- With a relative limit, a grid shrinks about as well as its logarithms would, zeros and signs included.
- A file is opened in the same way whatever its kind of limit. Describing it gives the kind and the
  caller's own numbers, and a relative limit never passes for an absolute one.
- With both a fraction and a floor, the floor goes unused if the file looks a twentieth smaller
  without it, going by the coarser levels and the finest one's sample. The file still gives the
  caller's floor, and it still counts for a cell that has strayed outside the bounds. A grid whose
  coarser levels come to over two fifths of its cells, as one long row's do, always uses its floor.
- If the floor is used, a cell that's smaller than it is nearly always stored as a zero, unless zero
  is a listed marker. With a relative limit, zeros aren't interpolated, just as markers aren't.
- With a relative limit, a predictor's cost is the lower of its costs on the values and on their
  logarithms. The level uses that scale, and the values on a tie.
- Cells that are only a few hundred times the smallest float shrink less than their logarithms would,
  since the final rounding takes many of them past a relative limit, and those are stored whole.
- A release that has no relative limits refuses a file that has one, as an unknown version.
- Bounds are a lowest value, a highest, or both, with either kind of limit. They're in the grid's own
  units, and a value that's equal to one is inside it, as -0 is for a lowest of 0. Each is finite, and
  the lowest is no more than the highest. Others are refused as bad bounds. In a file, they're damage.
- A value that would come back outside the bounds comes back as the nearest one inside them that a
  cell can hold and that isn't a marker. So with a lowest of 0 and 0 as a marker, that's the smallest
  positive float. Bounds are 64-bit numbers and are compared exactly, even with 32-bit cells.
- A cell that's given outside the bounds is accepted if that nearest value is less than its allowed
  error away, as floats of its width compare them, and under a relative limit, if it isn't a zero and
  wouldn't cross zero. Otherwise the grid is refused, and the failure has the first such cell's index.
  Its message names the rounding of 32-bit cells as a possible cause.
- Bounds add 16 bytes to a file, and with neither bound it's the file that a call without bounds gives.
- A file with bounds is opened as any other is, and describing it gives the caller's own bounds. A
  release that has no bounds refuses it, as an unknown version.
- The lattice is what's left after halving every axis until there are at most 8 cells. It's stored whole.
- A level of up to 65,536 cells is its own sample. A larger one is cut into boxes of 65 × 33 × 2 cells,
  or deeper ones if it's narrower. Its sample is 1 box in 128, or about 65,536 cells if that's more.
  So on the level as a whole, the other predictor may now and then have been cheaper. That's accepted.
- A box is left out of that count, and of the sample, if it's flat to within the limit in the coarser
  level, unless they all are. So a small feature on a flat background takes about the same anywhere.
  If most boxes are left out, a sample's least size is halved.
- A sample's cost is the size that it's really stored in, with its tables and its padding to whole
  bytes. For a level that's its own sample, that's all that it adds to the file. Costs that come to
  the same number of bytes are a tie. That's its size in version 2 of the format, so a level whose
  two costs are close may not get the predictor that the first release gave it, and the cells then
  come back as other values within the limit.
- Beside an edge or a hole, both predictors use the neighbors that there are: a parabola in place of
  a cubic, and with just one side to go by, the line through that side.
- A miss of more than 2^30 steps is stored whole. So with a limit of 0, 64-bit cells hardly shrink.
  That's accepted, and so is the low speed of thin grids.
- Markers are matched by value, so listing 0 makes -0 one too. Each still keeps its own bits.
- With an absolute limit above 0, a zero's sign may change, as any other ordinary cell may.
- A grid may have a side of 0 or 1. An empty one keeps its shape.
- The same cells give the same bytes, and those give the same cells, on any number of cores, with any
  processor, and as floats or as bit patterns.
- A 32-bit grid can't be read as 64-bit cells, or the other way round.
