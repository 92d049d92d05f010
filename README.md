# gridpress
Shrinks three-dimensional simulation output, with a firm error limit on every cell, which is either absolute or relative to the cell. It stores a sparse lattice, and then fills in finer and finer levels by predicting each cell from those already rebuilt. Each level uses linear or cubic interpolation, whichever took fewer bits on a sample. The misses are rounded to whole steps and entropy coded, and a cell that this can't bring within the limit is stored whole.

Add it to a program with `stet add PATH_TO_THIS_FOLDER sim/gridpress`.

```stet
import sim/gridpress

fn main() {
  // The cell at (i, j, k) is item i + x * (j + y * k).
  shape = gridpress.Shape { x: 64, y: 64, z: 32 }
  var cells = List.filled_by(64 * 64 * 32, i => 280.0 + (F32(i % 64) / 9.0).sin())
  cells[5] = -9999.0

  stored = gridpress.compress(cells, shape, max_error: 0.01, missing: [-9999.0])
  grid = gridpress.decompress<F32>(stored)
  Console.print("{stored.size} bytes: {cells[7]} is now {grid.cells[7]}, and {grid.cells[5]} is kept")
}
```

| Call | What it does |
|-|-|
| `compress(cells, shape, max_error, missing = [])` | Returns the compressed bytes. `max_error` is absolute, and 0 keeps every bit. It fails if the shape doesn't match the cells, or the limit is negative or not finite. |
| `compress_relative(cells, shape, fraction, floor = 0, missing = [])` | The same, with a [relative limit](#a-relative-limit). It fails if the shape doesn't match the cells, the fraction isn't at least 0 and less than 1, or the floor is negative or not finite, and says which. |
| `compress_bounded(cells, shape, limit, lowest, highest, missing = [])` | The same, with either kind of limit, and with [bounds](#bounds), each of which is optional. It fails as those two do, or if the bounds are wrong, or if a cell is too far outside them. |
| `decompress<C>(stored, max_bytes)` | Returns the shape and the cells, whatever the kind of limit, and inside any bounds. It fails if the bytes are damaged, the cells aren't as wide as C, or they'd take more than `max_bytes`, which is optional. |
| `describe(stored)` | Returns the shape, the cells' width, the limit, any `lowest` and `highest`, the markers and each level's predictor, without rebuilding any cells. `limit` is `:absolute(max_error)` or `:relative(fraction, floor)`. The field `max_error` has an absolute limit's number, and is infinite for a relative one. |

- **Cells** are `F32` or `F64`. Stet's floats have only one NaN, so if yours have signs or payloads that matter, pass the floats' bit patterns as `u32` or `u64` cells, and read them back as those. They're always taken as floats' bits, so don't pass whole numbers that way.
- **Missing values** are every NaN, and each number that you list in `missing`. They and the infinities come back bit for bit, they aren't interpolated, and no real value comes back as one. A marker that you don't list is an ordinary cell, and only comes back within the limit.
- **For files that you don't trust,** set `max_bytes`, since a small file can stand for a huge grid. One that's over it is refused before its memory is taken. That limits the time too, along with the file's own size: a million forged markers make a grid of 128 × 128 × 128 take about a third of a second to open, or to compress again.

demo/main.stet is a longer example, which `stet build demo/main.stet -o tmp/demo && tmp/demo` builds and runs. The format is described at the top of codec/container.stet. Files with an absolute limit are written in its version 2, which the first release can't open. That release's own files still open, by the code in codec/v1. Files with a relative limit are in version 3, which earlier releases refuse. Files with bounds are in version 4, or 5 with a relative limit, and releases without bounds refuse those.

## A relative limit
For a density, a humidity or a tracer, whose values span many orders of magnitude, let each cell's error be a fraction of its own size.

```stet
import sim/gridpress

fn main() {
  // Cloud water, which is zero in clear air.
  shape = gridpress.Shape { x: 64, y: 64, z: 32 }
  water = List.filled_by(64 * 64 * 32, i => 0.001 * max(0.0, (F32(i % 64) / 9.0).sin()))

  // Each cell comes back within 1%, or within 0.000001 if that's more.
  stored = gridpress.compress_relative(water, shape, fraction: 0.01, floor: 1e-6)
  grid = gridpress.decompress<F32>(stored)
  Console.print("{stored.size} bytes: {water[7]} is now {grid.cells[7]}, and {grid.cells[40]} is kept")
}
```

Zeros come back bit for bit, and no cell crosses zero. A cell that's no larger in size than the floor may come back as a zero of either sign, unless you list 0 in `missing`. So a fraction of 0 with a floor is an absolute limit that keeps zeros and signs, and with both at 0 every bit is kept. Each level is interpolated either in its values or in their logarithms, whichever took fewer bits on its sample.

**Choosing a floor.** It's the largest error that you'd never care about, in the grid's units. The fraction takes over from it at `floor / fraction`, so divide by your fraction to see which cells get less than the fraction's precision.
- **Leave it out** if the smallest values matter as much as the largest. A density that's smooth in its logarithm gains little from one. If the file looks a twentieth smaller without the floor, it goes unused, so don't count on cells under it coming back as zeros.
- **Give one if the field has noise near zero,** and put it above the noise. Otherwise the noise is kept to the same fraction as the rest. Cloud water with noise of 1e-9 took 966,000 bytes with no floor, and 53,000 with a floor of 0.000001.
- **Give one if the field passes through zero,** as a wind does, or if it has scattered cells among zeros, as rain does. With no floor, a cell that has only zeros beside it is stored whole.
- **Listing 0 as missing** keeps small cells from turning into zeros, but then each one's sign has to be stored.

These grids have 96 × 96 × 96 F32s, or 3,538,944 bytes (tests/relative.tests). "By hand" is an absolute limit on logarithms.

| Field | Fraction | Floor | Bytes | By hand |
|-|-|-|-:|-:|
| A density, from 8.3e-7 to 1.2e6 | 0.01 | | 41,416 | 41,413 |
| Cloud water, three quarters zeros | 0.01 | | 64,673 | 126,555 |
| The same | 0 | 0.000001 | 52,867 | |
| A wind, from -30 to 30 | 0.01 | 0.01 | 34,875 | 183,170 |

## Bounds
A volume fraction lies between 0 and 1, and whole regions sit right on those bounds, so even a small error would take them past. Give a lowest value, a highest, or both, and no value comes back outside them. The file holds the bounds, and is opened as any other is.

```stet
import sim/gridpress

fn main() {
  shape = gridpress.Shape { x: 64, y: 64, z: 32 }
  shares = List.filled_by(64 * 64 * 32, i => (0.5 + 2.0 * (F32(i % 64) / 9.0).sin()).clamp(0.0, 1.0))

  // For a relative limit, pass :relative(fraction, floor).
  stored = gridpress.compress_bounded(shares, shape, :absolute(0.01), lowest: 0.0, highest: 1.0)
  grid = gridpress.decompress<F32>(stored)
  Console.print("{stored.size} bytes, all inside: {grid.cells.all(share => 0.0 <= share <= 1.0)}")
}
```

- **The bounds** are in the grid's units, even if the cells are bit patterns, and a value that's equal to one is inside it. Each has to be finite, and the lowest no more than the highest, or the call fails with `:invalid_bounds`. They add 16 bytes to the file.
- **The limit still holds.** A cell that has strayed outside the bounds by less than its allowed error comes back inside them. If one is further out, the call fails with `:cell_out_of_bounds(index)`, so trim such a grid first if that's what you want. A relative limit also refuses a zero that's outside the bounds, and a cell that would have to cross zero.
- **Missing values and infinities** still come back bit for bit, even outside the bounds, so list a fill value such as -9999 in `missing`. If a bound is itself a marker, values stop at the next float inside it.
- **32-bit cells** are compared with the bounds exactly. `F32(0.1)` is a little over 0.1, so with `highest: 0.1` it's a stray: it comes back lower, or is refused if no error is allowed. To have it inside, pass `F64(F32(0.1))`.

## Planning disk space
A large level's predictor is chosen on a sample, which passes over the parts of the grid that are flat. So a small feature among zeros, missing values or a constant takes about the same wherever it is: a puff in 256 × 256 × 256 cells took from 20,500 to 24,400 bytes at 36 places. But a sample can't always be right, and a looser limit isn't always cheaper. These are the worst that were found, on made-up grids of up to that size.

| What changed | The worst that was found |
|-|-|
| A feature moved, on a background that isn't flat | The puff among level layers took from 43,000 to 110,000 bytes at an absolute limit, since the sample can miss it. So can a feature that's under four cells thick. |
| A floor was added | Of 3,564 trials, 22 grew by over a third. The worst were plumes, from 2,560 to 5,902 bytes and from 19,897 to 44,012. A grid that's one long row always uses its floor, whatever that costs. |
| A floor went unused, though it would have helped | A plume took 61,446 bytes, where 45,725 would have done. If the floor hides noise that only the finest level has, and the sample misses that, the file is as large as with no floor. That has been three times the size. |
| The limit was loosened | Of 3,520 trials, the worst was a parabola in 144 × 144 × 144 cells, from 4,923 bytes at 0.02 to 18,552 at 0.025. Its misses are all alike, so their cost hangs on where they fall between two steps, with either predictor. No file of over 50,000 bytes had grown by more than 34%. |

## Speed and memory
These are from bench/main.stet, on made-up 512 × 512 × 512 grids of F32s, with four cores of a Xeon that has AVX-512. Apart from the ocean, they're about 1 in size.

| Field | Limit | Ratio | Compress | Decompress |
|-|-|-:|-:|-:|
| Smooth waves | 0.0001 | 156 | 5.8 GB/s | 6.3 GB/s |
| Turbulence | 0.01 | 56 | 6.1 GB/s | 6.8 GB/s |
| Turbulence | 0.0001 | 5.5 | 3.8 GB/s | 5.0 GB/s |
| An ocean's temperatures, with land marked as missing | 0.01 | 76 | 3.6 GB/s | 4.1 GB/s |
| Noise | 0.0001 | 2.5 | 2.9 GB/s | 5.0 GB/s |

One core is about a third as fast, and AVX2 without AVX-512 is about three quarters as fast. Blocks of 64 × 64 × 64, with a call for each, go in at about 1.7 GB/s and come out at 3.8 GB/s. Rows of only a few cells along x are about ten times slower than the table, or up to fifty times if you list a marker. Compressing a grid that's one long row is about ten times slower too. Each marker that you list adds a few comparisons for every cell. A list of more than 64 is searched by halves instead. bench/load.stet times a whole simulation's output.

A relative limit takes more arithmetic. The grids and the machine are the same.

| Field | Fraction | Floor | Ratio | Compress | Decompress |
|-|-|-|-:|-:|-:|
| A density, e to the power of 8 times the turbulence | 0.01 | | 14 | 1.3 GB/s | 1.8 GB/s |
| The same | 0.0001 | | 3.7 | 1.4 GB/s | 2.1 GB/s |
| Turbulent cloud water, mostly zeros | 0.01 | | 24 | 1.4 GB/s | 3.1 GB/s |
| The same | 0.01 | 0.000001 | 27 | 1.0 GB/s | 3.2 GB/s |
| Turbulence | 0.01 | | 16 | 2.0 GB/s | 2.8 GB/s |
| Turbulence | 0.01 | 0.001 | 19 | 1.3 GB/s | 2.6 GB/s |

With both a fraction and a floor, the coarser levels are encoded with the floor and without it. That adds from a fifth to nearly half to a large grid's time, and up to three quarters to a small one's. A file whose floor went unused opens as fast as one that had none.

Without AVX-512, the density is about three fifths as fast. A block of 64 × 64 × 64 goes in at about 0.3 GB/s, since so much of it is sampled four times, and comes out at 1 GB/s. A floor that's under the smallest normal float, such as 1e-40 for F32s, takes two or three times as long.

Bounds add a pass over the grid to each call, which takes up to about a quarter off its speed, and next to no memory.

No call copies the grid. Beyond its input and its result, compressing turbulence at 1024 × 1024 × 1024 needed a seventh of a grid, and decompressing it a fiftieth. The most that was measured is 1.3 grids, to compress a few very long rows of noise with no error allowed. With a relative limit, the density at 1024 × 1024 × 1024 needed a sixth of a grid and a fiftieth, and the most that was measured is 1.4 grids. A floor can add an eighth of a grid to compressing, or a quarter for a single plane.

## What's proved
No proof covers the whole round trip. The proofs cover its two ends, and [tests](#whats-only-tested) cover what's between. They hold for all four types of cell (proved.stet), and take on trust the few lines that read a cell as a float. They only rule out a panic where they say so.

**Which calls are accepted**
- `compress` accepts just those calls whose shape matches the cells and whose limit is finite and not negative.
- `compress_relative` accepts just those whose shape matches, whose fraction is at least 0 and less than 1, and whose floor is finite and not negative.
- `compress_bounded` refuses what those two do, and a bound that isn't finite, and a lowest that's over the highest. That it accepts every grid inside good bounds is only tested.
- Which failure is reported is only tested.

**The limit and the markers**

The encoder takes up to 1,024 cells at a time, which is called a *run*. For each cell it picks the value that's to come back, and a code that stands for that value.
- All three calls give the encoder your markers, and a limit that's no larger than yours. If it leaves your floor unused, it allows no value that your own limit wouldn't.
- The picked value is the cell bit for bit, or else it's within that limit, as floats compare them. Infinities, NaNs and markers are always picked bit for bit, and no other cell is turned into one.
- With a relative limit, a zero is picked bit for bit, and no picked value is across zero from its cell.
- If the decoder is given the same codes, predictions and steps, and the cells that were stored whole, it gives just the picked values. That leaves out the rows that need no codes, inside a region of markers or zeros, which are only tested.

**Bounds**
- Every value that `decompress` returns is inside the bounds that it read from the file, even a forged one. Infinities, NaNs and the file's markers are exempt. That those are the bounds that you gave is only tested.
- If a grid passes the check for cells that are too far outside the bounds, then trimming the picked values to the bounds keeps the limit, the markers, zeros and signs. That `compress_bounded` makes that check, and that `decompress` trims in that way and changes nothing else, are only tested.

**The predictor**
- Each level is encoded with the predictor whose cost came out lower, and with linear on a tie. With a relative limit, costs on the values and on their logarithms both count, and the level uses whichever had the lowest. Picking the sample, working out its costs, and what each predictor computes, are only tested.

**Damaged and forged files**

That `decompress` as a whole never panics is only tested. These parts of it are proved:
- Reading a file's header and finding its parts can't panic on any bytes, and refuses them unless their checksum matches. That's how `describe` starts too. That the checksum is a CRC-32C is only tested.
- No bytes can cause a panic while a run's codes are read and turned into cells, in version 2 or later. The proof leaves out running out of memory, or out of stack in one shallow recursion. For version 1, it only covers reading a block of codes, apart from building that block's table.
- A grid that `decompress` returns has as many cells as its shape says, and they fit in `max_bytes`. It never starts to rebuild a grid that doesn't. The proof doesn't otherwise limit the memory or the time that's spent on the way, or on a file that's refused.

## What's only checked at run time
The other indexes and sums would panic if they were wrong. They're in the encoder, the rest of version 1's reader, and the code that cuts a level into runs and predicts its cells.

## What's only tested
- **The rest of the round trip:** that each of your cells goes into a run or the lattice, and comes back in its place; that a rounded difference under a limit, which may be rounded too, means an exact one within it; that the decoder has the same steps, makes the same predictions, flips the same signs and skips the same rows; and that the header and the codes survive being packed, Huffman coded and stored. Tests measure every cell by exact arithmetic, on hostile grids of both widths and up to a million cells, at limits and floors from 0 to beyond any float, and fractions from 0 to just under 1. They also compare the cells with a plain version of the method. With an absolute limit, they compare them bit for bit with the first release's, given the same predictors.
- **That values stop at the nearest float** inside the bounds that isn't a marker. Generated grids, with bounds on and beside their cells and their markers, are compared with the same grids trimmed by hand.
- **That the quick check** accepts ordinary cells, and gives them the codes that the full one would.
- **That a grid shrinks,** and as well in any units that its floats can hold. With a relative limit, it's compared with taking logarithms by hand. The claims would let every cell be stored whole.
- **That sizes are steady.** test/sizes.stet holds the puff, plumes with floors, a wave and the table of relative limits above to their sizes. test/drawn_sizes.stet compares 260 drawn waves and features with the cheapest way to store their finest level, and 60 tracers with and without a floor.
- **That a sample's cost** is what it takes to store, and that the file names the predictor and the scale that were chosen. For a small level, the cost is compared with the file. For a large one, the boxes are copied out of the caller's grid and costed again.
- **That damaged files are refused,** and that forged ones with a good checksum don't crash the decoder as a whole. test/forged_files.stet tries 110,000 forgeries, of each version and both widths. Others claim a huge shape, or a fraction, a floor or a bound that's out of range.
- **That a million markers don't stall either call.**
- **That old files give the same cells.** Versions 1 and 2 each have ten saved files, which their own releases wrote. They have both widths, long lines, thin shapes and up to 38 million cells. Version 3 has four small ones, and versions 4 and 5 have two each.
- **That working memory stays near one grid,** on seven shapes of 16 million 32-bit cells, on four cores, on five of those with a relative limit, and on one with bounds. Refusing 512 MiB of cells as too large has to take under 64 MiB in all. The test needs Linux.
- **That the bytes and the cells are the same** on 1, 2, 3, 4 and 16 cores. With a relative limit, and with bounds, they're also compared as floats and as bit patterns, and between builds with AVX-512, with AVX2 and with no vectors. No other kind of processor was tried.

Speed is only measured by hand.
