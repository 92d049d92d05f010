# Notes

## Open questions
SPEC.md is silent on these. Each says what the package does for now.
- **What is a missing-value marker?** Every NaN is one, and so is each number that the caller lists,
  such as -9999 or NetCDF's 9.96921e36. A number that isn't listed is an ordinary cell.
- **Is the allowed error absolute or relative?** It's absolute, in the grid's own units.
- **Which floats?** Both 32-bit and 64-bit ones. Stet's floats have only one NaN, so a caller whose
  NaNs have payloads passes the cells as bit patterns.
- **Should `decompress` have a limit by default?** It has none, so a valid grid of any size opens.
  But 436 bytes can stand for 4 GB of NaNs, so without `max_bytes`, a small file that was forged with
  a good checksum can use up a program's memory. A default, or making `max_bytes` required, would
  stop that, and would break callers who open larger grids or leave it out.

## Rules that must always hold
1. Every finite cell comes back within the error that I asked for, measured exactly on the float
   that I'm handed.
2. My infinities and missing-value markers come back bit for bit.
3. A real value never comes back as an infinity or a missing-value marker.
4. Each level uses the predictor that cost the fewest bits on its sample, and linear on a tie.
5. A damaged file is refused. It doesn't crash my program or pass for a grid.
6. Working memory stays near one grid, whatever the grid's shape.
7. A file that an earlier release wrote still opens, with the same cells.

## Other rules
- The lattice is what's left after halving every axis until there are at most 8 cells. It's stored whole.
- A level of up to 65,536 cells is its own sample. A larger one's is boxes of 17 cells a side, which
  add up to 1 cell in 128, or 65,536 if that's more. So on the level as a whole, the other predictor
  may now and then have been cheaper.
- A sample's cost is the size that it's really stored in, with its tables and its padding to whole
  bytes. For a level that's its own sample, that's all that it adds to the file. Costs that come to
  the same number of bytes are a tie. That's its size in version 2 of the format, so a level whose
  two costs are close may not get the predictor that the first release gave it, and the cells then
  come back as other values within the limit.
- Beside an edge or a hole, both predictors use the neighbors that there are: a parabola in place of
  a cubic, and with just one side to go by, the line through that side.
- A miss of more than 2^30 steps is stored whole. So with a limit of 0, 64-bit cells hardly shrink.
- Markers are matched by value, so listing 0 makes -0 one too. Each still keeps its own bits.
- With a limit above 0, a zero's sign may change, as any other ordinary cell may.
- A grid may have a side of 0 or 1. An empty one keeps its shape.
- The same cells give the same bytes on any number of cores, and as floats or as bit patterns.
- A 32-bit grid can't be read as 64-bit cells, or the other way round.
