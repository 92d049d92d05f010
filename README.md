# gridpress
Shrinks three-dimensional simulation output, with a firm error limit on every cell. It stores a sparse lattice, and then fills in finer and finer levels by predicting each cell from those already rebuilt. Each level uses linear or cubic interpolation, whichever took fewer bits on a sample. The misses are rounded to whole steps and entropy coded, and a cell that this can't bring within the limit is stored whole.

Add it to a program with `stet add PATH_TO_THIS_FOLDER sim/gridpress`.

```stet
import sim/gridpress

fn main() {
  // The cell at (i, j, k) is item i + x * (j + y * k).
  shape = gridpress.Shape { x: 64, y: 64, z: 32 }
  var cells = List.filled_by(64 * 64 * 32, i => 280.0 + (F32(i % 64) / 9.0).sin())
  cells[5] = -9999.0

  stored = gridpress.compress(cells, shape, max_error: 0.01, missing: [-9999.0])
  grid = gridpress.decompress<F32>(stored)
  Console.print("{stored.size} bytes: {cells[7]} is now {grid.cells[7]}, and {grid.cells[5]} is kept")
}
```

| Call | What it does |
|-|-|
| `compress(cells, shape, max_error, missing = [])` | Returns the compressed bytes. `max_error` is absolute, and 0 keeps every bit. It fails if the shape doesn't match the cells, or the limit is negative or not finite. |
| `decompress<C>(stored, max_bytes)` | Returns the shape and the cells. It fails if the bytes are damaged, the cells aren't as wide as C, or they'd take more than `max_bytes`, which is optional. |
| `describe(stored)` | Returns the shape, the cells' width, the limit, the markers and each level's predictor, without rebuilding any cells. |

- **Cells** are `F32` or `F64`. Stet's floats have only one NaN, so if yours have signs or payloads that matter, pass the floats' bit patterns as `u32` or `u64` cells, and read them back as those.
- **Missing values** are every NaN, and each number that you list in `missing`. They and the infinities come back bit for bit, they aren't interpolated, and no real value comes back as one. A marker that you don't list is an ordinary cell, and only comes back within the limit.
- **For files that you don't trust,** set `max_bytes`, since a small file can stand for a huge grid. That limits the time too, since a long list of markers is searched by halves.

demo/main.stet is a longer example, which `stet build demo/main.stet -o tmp/demo && tmp/demo` builds and runs. The format is described at the top of codec/container.stet. Files are written in its version 2, which the first release can't open. That release's own files still open, by the code in codec/v1.

## Speed and memory
These are from bench/main.stet, on made-up 512 × 512 × 512 grids of F32s, with four cores of a Xeon that has AVX-512. Apart from the ocean, they're about 1 in size.

| Field | Limit | Ratio | Compress | Decompress |
|-|-|-:|-:|-:|
| Smooth waves | 0.0001 | 156 | 5.8 GB/s | 6.3 GB/s |
| Turbulence | 0.01 | 56 | 6.1 GB/s | 6.8 GB/s |
| Turbulence | 0.0001 | 5.5 | 3.8 GB/s | 5.0 GB/s |
| An ocean's temperatures, with land marked as missing | 0.01 | 76 | 3.6 GB/s | 4.1 GB/s |
| Noise | 0.0001 | 2.5 | 2.9 GB/s | 5.0 GB/s |

One core is about a third as fast, and AVX2 without AVX-512 is about three quarters as fast. Blocks of 64 × 64 × 64, with a call for each, go in at about 1.7 GB/s and come out at 3.8 GB/s. Rows of only a few cells along x are about ten times slower than the table, and so is compressing a grid that's one long row. bench/load.stet times a whole simulation's output.

Neither call copies the grid. Beyond its input and its result, compressing turbulence at 1024 × 1024 × 1024 needed a seventh of a grid, and decompressing it a fiftieth. The most that was measured is about one grid, to compress a single long row of noise with no error allowed.

## What's proved
- The encoder checks each run of cells after its final rounding, first by a quick check and then, if that gives up, by a full one. With either, whatever the prediction and the step, the value that it keeps is the cell bit for bit, or else both are finite, neither is a marker, and their difference as a float is under the limit that the check was given.
- A cell that a check doesn't mark to be stored whole gets a code from which the decoder's arithmetic rebuilds just that value, given the same prediction and step.
- Splitting a code into a token and raw bits loses nothing.
- Given a sample's two costs, the cheaper predictor is chosen, and linear on a tie.

## What's only tested
- The whole round trip: that every predicted cell is checked against your limit, unless it's inside a hole and is just as predicted; that a rounded difference under the limit means an exact one within it; that the decoder makes the same predictions; and that codes and whole cells survive being packed, Huffman coded and stored. Tests measure every cell by exact arithmetic, on hostile grids of both widths, at limits from 0 to beyond any float. They also compare the cells with a plain version of the method, and bit for bit with the first release's, given the same predictors.
- That the quick check accepts ordinary cells, and gives them the codes that the full one would.
- That a sample's cost is what it takes to store, and that a level is stored with the predictor that was chosen.
- That damaged files are refused, by a CRC-32C, and that forged ones with a good checksum don't crash the decoder. Many of its indexes are checked at run time, and not proved.
- That a saved file in each version of the format still gives the same cells.

Speed and memory are only measured by hand.
