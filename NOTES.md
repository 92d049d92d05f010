# Notes

## Open questions
SPEC.md is silent on these. Each says what the package does for now.
- **What is a missing-value marker?** Every NaN is one, and so is each number that the caller lists,
  such as -9999 or NetCDF's 9.96921e36. A number that isn't listed is an ordinary cell.
- **Is the allowed error absolute or relative?** It's absolute, in the grid's own units.
- **Which floats?** Both 32-bit and 64-bit ones. Stet's floats have only one NaN, so a caller whose
  NaNs have payloads passes the cells as bit patterns.

## Rules that must always hold
1. Every finite cell comes back within the error that I asked for, measured exactly on the float
   that I'm handed.
2. My infinities and missing-value markers come back bit for bit.
3. A real value never comes back as an infinity or a missing-value marker.
4. Each level uses the predictor that cost the fewest bits on its sample, and linear on a tie.
5. A damaged file is refused. It doesn't crash my program or pass for a grid.
6. Working memory stays near one grid, whatever the grid's shape.
