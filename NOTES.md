# Notes

## Rules that must always hold
1. Every finite cell comes back within the error that I asked for, measured exactly on the float
   that I'm handed. With a relative limit, that's the cell's own allowed error: the fraction times
   its size, or the floor if that's larger.
2. My infinities and missing-value markers come back bit for bit.
3. A real value never comes back as an infinity or a missing-value marker.
4. Each level uses the predictor that cost the fewest bits on its sample, and linear on a tie.
5. A damaged file is refused. It doesn't crash my program or pass for a grid.
6. Working memory stays near one grid, whatever the grid's shape.
7. A file that an earlier release wrote still opens, with the same cells.
8. With a relative limit, my zeros come back bit for bit, and no cell crosses zero.
9. When I give bounds, no value comes back outside them. Infinities and missing-value markers aren't
   values, and rule 2 goes for them wherever they lie.
10. A grid that's over my size limit is refused before its memory is taken.

## Other rules
- **Shapes.** A grid may have a side of 0 or 1, and an empty one keeps its shape. The lattice is
  what's left after halving every axis until there are at most 8 cells. It's stored whole.
- **Zeros.** Markers are matched by value, so listing 0 makes -0 one too, and each keeps its own
  bits. Otherwise an absolute limit above 0 may change a zero's sign. With a relative limit, zeros
  aren't interpolated, just as markers aren't.
- **Edges.** Beside an edge or a hole, both predictors use the neighbors that there are: a parabola in
  place of a cubic, and with just one side to go by, the line through that side.
- **Samples.** A level of up to 65,536 cells is its own sample. A larger one is cut into boxes of
  65 × 33 × 2 cells, or deeper ones if it's narrower. Those that are flat to within the limit in the
  coarser level are left out, unless they all are. The sample is 1 in 128 of the rest, or about 65,536
  cells if that's more, or half as many cells if most boxes were left out. Boxes at an edge are
  smaller, so that size is rough.
- **Costs.** A sample's cost is the whole bytes that it's really stored in, with its tables. For a
  level that's its own sample, that's all that it adds to the file. With a relative limit, a
  predictor's cost is the lower of its costs on the values and on their logarithms. The level uses
  that scale, and the values on a tie.
- **Cells that hardly shrink.** A miss of more than 2^30 steps is stored whole, so with a limit of 0,
  64-bit cells hardly shrink. With a relative limit, cells that are only a few hundred times the
  smallest float shrink less than their logarithms would, since the final rounding takes many of them
  past the limit.
- **Floors.** Whether a floor is worth using is judged by the coarser levels and the finest one's
  sample. If the coarser levels come to over two fifths of the grid's cells, it's always used. A floor
  that's used turns nearly every smaller cell into a zero, unless zero is a listed marker. One that
  goes unused is still in the file, and still counts for a cell that has strayed outside the bounds.
- **Bounds.** A value that would come back outside the bounds comes back as the nearest one inside them
  that a cell can hold and that isn't a marker, and -0 is inside a lowest of 0. A cell that's given
  outside them has to be less than its allowed error from that nearest value, as floats of its width
  compare them. With neither bound, the file is the one that a call without bounds gives.
- **Forged headers.** A file whose limit or bounds would be refused in a call is damaged.
- **Older releases** refuse a file that's too new for them as an unknown version. The first release
  refuses every later one's files, and a release that has no relative limits, or no bounds, refuses a
  file that has them.
