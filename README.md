# gridpress
gridpress is a Stet package that shrinks three-dimensional grids of floats, such as a simulation's output. You say how much error you can accept, and every cell comes back within that limit. Infinities and missing values come back bit for bit.

## A first example
From the folder that holds this package as `gridpress`, make a program and add the package to it.

```sh
stet new trial tool empty
cd trial
stet add ../gridpress sim/gridpress
```

Put this in src/main.stet.

```stet
import sim/gridpress

fn main() {
  // The cell at (i, j, k) is item i + x * (j + y * k).
  shape = gridpress.Shape { x: 64, y: 64, z: 32 }
  var cells = List.filled_by(64 * 64 * 32, i => 280.0 + (F32(i % 64) / 9.0).sin())
  cells[5] = -9999.0

  stored = gridpress.compress(cells, shape, max_error: 0.01, missing: [-9999.0])
  grid = gridpress.decompress<F32>(stored)
  Console.print("{4 * cells.size} bytes became {stored.size}")
  Console.print("{cells[7]} came back as {grid.cells[7]}")
  Console.print("{cells[5]} came back as {grid.cells[5]}")
}
```

Then `stet run` prints this.

```text
524288 bytes became 464
280.7017 came back as 280.70514
-9999 came back as -9999
```

`stored` is a list of bytes, which this page calls a *file*, and it's yours to save. For real work, use `stet build`, since `stet run` doesn't optimize. demo/main.stet is a longer example, which `stet build demo/main.stet -o tmp/demo && tmp/demo` builds and runs in this package's folder.

## The calls
| Call | What it does |
|-|-|
| `compress(cells, shape, max_error, missing = [])` | It returns the file. `max_error` is an absolute limit, in the grid's own units, and 0 keeps every bit. |
| `compress_relative(cells, shape, fraction, floor = 0, missing = [])` | It does the same with a [relative limit](#a-relative-limit), which is a fraction of each cell's size. |
| `compress_bounded(cells, shape, limit, lowest, highest, missing = [])` | It takes either kind of limit, and keeps values inside [bounds](#bounds), each of which is optional. |
| `decompress<C>(stored, max_bytes)` | It returns the shape and the cells of any file. `max_bytes` is optional. |
| `describe(stored)` | It returns the shape, the cells' width, the limit, any bounds, the markers and [each level's predictor](#how-it-works), without rebuilding any cells. |

A `limit` is `:absolute(max_error)` or `:relative(fraction, floor)`, and `describe` gives the numbers that you gave. Its field `max_error` has an absolute limit's number, and is infinite for a relative one.

A call that fails reports the first thing that's wrong, in this order.
- **Compressing** fails if the shape doesn't match the cells, if the fraction isn't at least 0 and less than 1, if `max_error` or the floor is negative or not finite, if the bounds are wrong, or if a cell is too far outside them.
- **Opening** fails if the bytes aren't a compressed grid, if they're in an unknown version of the format, if they're damaged, if the cells aren't as wide as C, or if they'd take more than `max_bytes`.

## What every user should know
- **Cells are `F32` or `F64`.** Stet's floats have only one NaN, so if yours have signs or payloads that matter, pass the floats' bit patterns as `u32` or `u64` cells, and read them back as those. They're always taken as floats' bits, so don't pass whole numbers that way.
- **List your missing values.** Every NaN is missing, and so is each *marker*, which is a number that you list in `missing`. They and the infinities come back bit for bit, they aren't interpolated, and no real value comes back as one. A number that you don't list is an ordinary cell, and only comes back within the limit.
- **Compressing what came back adds error,** since each call only keeps to the cells that it's given. After a second pass at a fraction of 0.01, 6% of a wave's cells were over 1% from the original.
- **Set `max_bytes` for files that you don't trust.** There's no limit by default, and 436 bytes can stand for 4 GB of NaNs. A grid that's over the limit is refused before its memory is taken. That limits the time too, along with the file's own size, but more loosely for a thin shape. With a million markers, 2 × 524,288 × 2 cells took 1.7 s to open, and as many in a cube took 0.18 s.
- **Files last.** Those that earlier releases wrote still open, with the same cells. The same cells give the same file on any number of cores, with any processor, and as floats or as bit patterns.

## A relative limit
For a density, a humidity or a tracer, whose values span many orders of magnitude, let each cell's error be a fraction of its own size. The optional *floor* is an error that's allowed however small the cell is.

```stet
import sim/gridpress

fn main() {
  // This is cloud water, which is zero in clear air.
  shape = gridpress.Shape { x: 64, y: 64, z: 32 }
  water = List.filled_by(64 * 64 * 32, i => 0.001 * max(0.0, (F32(i % 64) / 9.0).sin()))

  // Each cell comes back within 1%, or within 0.000001 if that's more.
  stored = gridpress.compress_relative(water, shape, fraction: 0.01, floor: 1e-6)
  grid = gridpress.decompress<F32>(stored)
  Console.print("{stored.size} bytes: {water[7]} is now {grid.cells[7]}, and {grid.cells[40]} is kept")
}
```

Zeros come back bit for bit, and no cell crosses zero. A cell that's no larger in size than the floor may come back as a zero of either sign, unless you list 0 in `missing`. So a fraction of 0 with a floor is an absolute limit that keeps zeros and signs, and with both at 0 every bit is kept.

Choose as the floor the largest error that you'd never care about, in the grid's units. The fraction takes over from it at `floor / fraction`, so only the cells under that get less than the fraction's precision.
- **Leave it out** if the smallest values matter as much as the largest. A density that's smooth in its logarithm gains little from one. If the file looks a twentieth smaller without the floor, it goes unused, so don't count on cells under it coming back as zeros.
- **Give one if the field has noise near zero,** and put it above the noise. Otherwise the noise is kept to the same fraction as the rest. Cloud water with noise of 1e-9 took 966,000 bytes with no floor, and 53,000 with a floor of 0.000001.
- **Give one if the field passes through zero,** as a wind does, or if it has scattered cells among zeros, as rain does. With no floor, a cell that has only zeros beside it doesn't shrink.
- **Listing 0 as missing** keeps small cells from turning into zeros, but then each one's sign has to be stored.

## Bounds
A volume fraction lies between 0 and 1, and whole regions sit right on those bounds, so even a small error would take them past. Give a lowest value, a highest, or both, and no value comes back outside them. The file holds the bounds, and is opened as any other is.

```stet
import sim/gridpress

fn main() {
  shape = gridpress.Shape { x: 64, y: 64, z: 32 }
  shares = List.filled_by(64 * 64 * 32, i => (0.5 + 2.0 * (F32(i % 64) / 9.0).sin()).clamp(0.0, 1.0))

  // For a relative limit, pass :relative(fraction, floor).
  stored = gridpress.compress_bounded(shares, shape, :absolute(0.01), lowest: 0.0, highest: 1.0)
  grid = gridpress.decompress<F32>(stored)
  Console.print("{stored.size} bytes, all inside: {grid.cells.all(share => 0.0 <= share <= 1.0)}")
}
```

- **The bounds** are in the grid's units, even if the cells are bit patterns, and a value that's equal to one is inside it. Each has to be finite, and the lowest no more than the highest, or the call fails with `:invalid_bounds`. They add 16 bytes to the file.
- **The limit still holds.** A cell that has strayed outside the bounds by less than its allowed error comes back inside them. If one is further out, the call fails with `:cell_out_of_bounds(index)` for the first such cell, so trim the grid first if that's what you want. A relative limit also refuses a zero that's outside the bounds, and a cell that would have to cross zero.
- **Missing values and infinities** still come back bit for bit, even outside the bounds, so list a fill value such as -9999 in `missing`. If a bound is itself a marker, values stop at the next float inside it.
- **32-bit cells** are compared with the bounds exactly. `F32(0.1)` is a little over 0.1, so with `highest: 0.1` it has strayed. It comes back lower, or if no error is allowed, it's refused with a message that names this rounding. To have it inside, pass `F64(F32(0.1))`.

## How it works
The package first stores a *lattice* of a few cells that are far apart. It then fills in finer and finer *levels*, each with half the spacing of the last, by predicting each new cell from those already rebuilt. It rounds each prediction's miss to a whole number of *steps*, whose size suits the limit, and stores that number as a short *code*. It checks the value that each code gives, and a cell that would be past the limit is *stored whole* instead.

A level's *predictor* is linear or cubic interpolation, whichever took fewer bits on a *sample* of the level. A small level is its own sample, and a large one's is a number of boxes of cells. With a relative limit, each predictor is tried both on the values and on their logarithms.

## What's proved
No proof covers the whole round trip. The proofs cover its two ends, and [tests](#whats-only-tested) cover what's between. They hold for all four types of cell, and take on trust the few lines that read a cell as a float. They only rule out a panic where they say so.

**Which calls are accepted**
- `compress` accepts just those calls whose shape matches the cells and whose limit is finite and not negative.
- `compress_relative` accepts just those whose shape matches, whose fraction is at least 0 and less than 1, and whose floor is finite and not negative.
- `compress_bounded` refuses what those two do, and a bound that isn't finite, and a lowest that's over the highest. That it accepts every grid inside good bounds is only tested.
- Which failure is reported is only tested.

**The limit and the markers**

For each cell that it's given, the encoder picks the value that's to come back, and a code that stands for that value.
- All three calls give the encoder your markers, and a limit that's no larger than yours. If it leaves your floor unused, it allows no value that your own limit wouldn't.
- The picked value is the cell bit for bit, or else it's within that limit, as floats compare them. Infinities, NaNs and markers are always picked bit for bit, and no other cell is turned into one.
- With a relative limit, a zero is picked bit for bit, and no picked value is across zero from its cell.
- If the decoder is given the same codes, predictions and steps, and the cells that were stored whole, it gives just the picked values. That leaves out the cells that need no codes, inside a region of markers or zeros, which are only tested.

**Bounds**
- Every value that `decompress` returns is inside the bounds that it read from the file, even a forged one. Infinities, NaNs and the file's markers are exempt. That those are the bounds that you gave is only tested.
- If a grid passes the check for cells that are too far outside the bounds, then trimming the picked values to the bounds keeps the limit, the markers, zeros and signs. That `compress_bounded` makes that check, and that `decompress` trims in that way and changes nothing else, are only tested.

**The predictor**
- Each level is encoded with the predictor whose cost came out lower, and with linear on a tie. With a relative limit, costs on the values and on their logarithms both count, and the level uses whichever had the lowest.
- A level's sample has at least one box, and none of its boxes is empty. Which boxes are picked, how their costs are worked out, and what each predictor computes, are only tested.

**Damaged and forged files**

That `decompress` as a whole never panics is only tested. These parts of it are proved.
- Reading a file's header and finding its parts can't panic on any bytes, and refuses them unless their checksum matches. That's how `describe` starts too. That the checksum is a CRC-32C is only tested.
- No bytes can cause a panic while codes are read and turned into cells. The proof leaves out running out of memory, or out of stack in one shallow recursion. For the first release's files, it only covers reading a block of codes, apart from building that block's table.
- A grid that `decompress` returns has as many cells as its shape says, and they fit in `max_bytes`. It never starts to rebuild a grid that doesn't. The proof doesn't otherwise limit the memory or the time that's spent on the way, or on a file that's refused.

The other indexes and sums are only checked as the package runs, and would panic if they were wrong. They're in the encoder, the rest of the reader for the first release's files, and the code that walks through a level and predicts its cells.

## What's only tested
- **The rest of the round trip is tested.** Each of your cells has to reach the encoder or the lattice, and come back in its place. A rounded difference under a limit, which may be rounded too, has to mean an exact one within it. The decoder has to use the same steps, predictions and signs, and skip the same cells. The header and the codes have to survive being packed and stored.

  Tests measure every cell by exact arithmetic, on hostile grids of both widths and up to a million cells, at limits and floors from 0 to beyond any float, and fractions from 0 to just under 1. They also compare the cells with a plain version of the method. With an absolute limit, they compare them bit for bit with the first release's, given the same predictors.
- **Values stop at the nearest float** inside the bounds that isn't a marker. Generated grids, with bounds on and beside their cells and their markers, are compared with the same grids trimmed by hand.
- **The encoder's shortcut for ordinary cells** accepts them, and gives them the codes that its full check would.
- **A grid shrinks,** and as well in any units that its floats can hold. With a relative limit, it shrinks about as well as by taking logarithms by hand, zeros and signs included. The proofs would let every cell be stored whole.
- **Sizes are steady.** Tests hold a puff, plumes with floors, a wave and the first table below to their sizes, and a few other grids to their very bytes. They compare 260 random waves and features with the cheapest way to store their finest level, and 60 tracers with and without a floor.
- **A sample has about the right number of cells,** and its cost is what it takes to store. The file names the way of predicting that was chosen. For a small level, the cost is compared with the file. For a large one, the boxes are copied out of the caller's grid and costed again.
- **Damaged files are refused,** and forged ones with a good checksum don't crash the decoder. A script tries 110,000 forgeries, of each version and both widths. Others claim a huge shape, or a fraction, a floor or a bound that's out of range.
- **A million markers don't stall** compressing or opening.
- **Old files give the same cells.** There are 28 saved files, from all five versions of the format, which their own releases wrote. They have both widths, long lines, thin shapes and up to 38 million cells.
- **Working memory stays near one grid,** on seven shapes of 16 million 32-bit cells, on four cores, on five of those with a relative limit, and on one with bounds. Refusing 512 MiB of cells as too large has to take under 64 MiB in all. The test needs Linux.
- **The bytes and the cells are the same** on 1, 2, 3, 4 and 16 cores. With a relative limit, and with bounds, they're also compared as floats and as bit patterns, and between builds with AVX-512, with AVX2 and with no vectors. No other kind of processor was tried.

Speed is only measured by hand.

## Planning disk space
These grids have 96 × 96 × 96 F32s, or 3,538,944 bytes. "By hand" is what an absolute limit on their logarithms takes.

| Field | Fraction | Floor | Bytes | By hand |
|-|-|-|-:|-:|
| A density, from 8.3e-7 to 1.2e6 | 0.01 | | 41,416 | 41,413 |
| Cloud water, three quarters zeros | 0.01 | | 64,673 | 126,555 |
| The same | 0 | 0.000001 | 52,867 | |
| A wind, from -30 to 30 | 0.01 | 0.01 | 34,875 | 183,170 |

In 32-bit cells, a marker of -9999 can cost more than a NaN or 9.96921e36. At an absolute limit of 0.0001, the coast in tests/bells.tests, without its bounds, takes 43,885 bytes, against 15,622 with NaNs. On a rough ocean, -9999 cost 4% more at most.

A large level's sample passes over the parts of the grid that are flat. So a small feature among zeros, missing values or a constant takes about the same wherever it is. A puff in 256 × 256 × 256 cells took from 20,500 to 24,400 bytes at 36 places. But a sample can't always be right, and a looser limit isn't always cheaper. These are the worst that were found, on made-up grids of up to that size.

| What changed | The worst that was found |
|-|-|
| A feature moved, on a background that isn't flat | The puff among level layers took from 43,000 to 110,000 bytes at an absolute limit, since the sample can miss it. So can a feature that's under four cells thick. |
| A floor was added | Of 3,564 trials, 22 grew by over a third. The worst were plumes, from 2,560 to 5,902 bytes and from 19,897 to 44,012. A grid that's one long row always uses its floor, whatever that costs. |
| A floor went unused, though it would have helped | A plume took 61,446 bytes, where 45,725 would have done. If the floor hides noise that only the finest level has, and the sample misses that, the file is as large as with no floor. That has been three times the size. |
| The limit was loosened | Of 3,520 trials, the worst was a parabola in 144 × 144 × 144 cells, from 4,923 bytes at 0.02 to 18,552 at 0.025. Its misses are all alike, so their cost hangs on where they fall between two steps, with either predictor. No file of over 50,000 bytes had grown by more than 34%. |

## Speed and memory
These speeds are from bench/main.stet, on made-up 512 × 512 × 512 grids of F32s, with four cores of a Xeon that has AVX-512. Apart from the ocean, the cells are about 1 in size.

| Field | Limit | Ratio | Compress | Decompress |
|-|-|-:|-:|-:|
| Smooth waves | 0.0001 | 156 | 5.8 GB/s | 6.3 GB/s |
| Turbulence | 0.01 | 56 | 6.1 GB/s | 6.8 GB/s |
| Turbulence | 0.0001 | 5.5 | 3.8 GB/s | 5.0 GB/s |
| An ocean's temperatures, with land marked as missing | 0.01 | 76 | 3.6 GB/s | 4.1 GB/s |
| Noise | 0.0001 | 2.5 | 2.9 GB/s | 5.0 GB/s |

A relative limit takes more arithmetic. Each of these speeds is the median of nine tries, and a single try can differ from it by a quarter.

| Field | Fraction | Floor | Ratio | Compress | Decompress |
|-|-|-|-:|-:|-:|
| A density, e to the power of 8 times the turbulence | 0.01 | | 14 | 1.4 GB/s | 2.0 GB/s |
| The same | 0.0001 | | 3.7 | 1.2 GB/s | 1.9 GB/s |
| Turbulent cloud water, mostly zeros | 0.01 | | 24 | 1.1 GB/s | 2.5 GB/s |
| The same | 0.01 | 0.000001 | 27 | 0.8 GB/s | 2.7 GB/s |
| Turbulence | 0.01 | | 16 | 1.8 GB/s | 2.7 GB/s |
| Turbulence | 0.01 | 0.001 | 19 | 1.5 GB/s | 2.8 GB/s |

- **One core** is about a third as fast. AVX2 without AVX-512 is about three quarters as fast, or three fifths for the density.
- **Small grids** are slower. Blocks of 64 × 64 × 64, with a call for each, go in at about 1.7 GB/s and come out at 3.8 GB/s. With a relative limit, they go in at about 0.3 GB/s, since so much of each is sampled four times, and come out at 1 GB/s.
- **Thin grids** are much slower. Rows of only a few cells along x are about ten times slower than the first table, or up to fifty times if you list a marker. Compressing a grid that's one long row is about ten times slower too.
- **Each marker** that you list adds a few comparisons for every cell. A list of more than 64 is searched by halves instead, so with a million, a grid of 128 × 128 × 128 is compressed in about a third of a second.
- **A floor beside a fraction** has the coarser levels encoded twice, with it and without it. That adds from a fifth to nearly half to a large grid's time, and up to three quarters to a small one's. A file whose floor went unused opens as fast as one that had none. A floor that's under the smallest normal float, such as 1e-40 for F32s, takes two or three times as long.
- **Bounds** add a pass over the grid to each call, which takes up to about a quarter off its speed, and next to no memory.

No call copies the grid. Beyond its input and its result, compressing turbulence at 1024 × 1024 × 1024 needed a seventh of a grid, and decompressing it a fiftieth. The most that was measured is 1.3 grids, to compress a few very long rows of noise with no error allowed. With a relative limit, the density at 1024 × 1024 × 1024 needed a sixth of a grid and a fiftieth, and the most that was measured is 1.4 grids. A floor can add an eighth of a grid to compressing, or a quarter for a single plane.

## Working on the package
`stet test` runs the quick tests. Before a change lands, `stet prove --thorough` and `stet test --thorough --scripts` have to pass. NOTES.md has the rules that must always hold, and those that this page leaves out.

| Where | What's there |
|-|-|
| gridpress.stet | It has the calls, and proved.stet has them proved for each type of cell. |
| codec/ | It has the rest of the code. The format and its versions are described at the top of container.stet, and v1/ reads the first release's files. |
| tests/ | It has tests from a caller's side, the helpers that tests share, and the saved files. |
| test/ | It has the scripts, which try the built package on large grids. |
| bench/ | main.stet times one grid, and load.stet times a whole simulation's output. |
