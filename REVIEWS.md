# Reviews

## 2027-01-07, at 5964e4e
I found no lost data, panic or broken limit. The one bug is about a file's size.

### Bug: a floor can make a file nearly three times as large
- **Input.** A plume of 96 × 96 × 96 F32s, where the cell at (i, j, k) is
  exp(−((i − 48)² + (j − 48)² + (k − 48)²) / 100), worked out in 64 bits. It runs from 1e-30 to 1.
  Call `compress_relative` with a fraction of 0.01 and a floor of 1e-12.
- **The right answer.** About 10,000 to 15,000 bytes. NOTES.md says that with a relative limit a grid
  shrinks about as well as its logarithms would, and those take 9,826. A floor only loosens the limit,
  and the worst that README.md warns of is a file that's "a third larger".
- **What it did.** It wrote 29,627 bytes, which is 2.7 times the file with no floor. F64s give the
  same sizes, to within 40 bytes. Plumes of 80³ and 200³ grew 2.8 and 2.4 times at that floor.

  | Floor | none | 1e-20 | 1e-15 | 1e-12 | 1e-9 | 1e-6 | 0.001 |
  |-|-:|-:|-:|-:|-:|-:|-:|
  | Bytes | 10,947 | 21,998 | 30,260 | 29,627 | 25,232 | 17,029 | 8,682 |

With no floor, 35 trials on plumes of 128³ to 256³ took from 0.54 to 2.96 times the size of their
logarithms. I don't count that as a bug, since the logarithms' own size swings as widely from one
fraction to the next.

### For the owner to decide
README.md or NOTES.md names each of these, and each could still hurt a user.
- **An infinity comes back outside the bounds.** With bounds of 0 and 1, a grid of infinities is
  accepted and comes back as it was, and so does a listed −9999. A solver that trusts the bounds gets
  no warning. This is the first open question in NOTES.md.
- **A 32-bit grid that sits on its bound can be refused.** Cells of `F32(0.7)` with `lowest: 0.7` and a
  limit of 0 fail as `:cell_out_of_bounds(0)`. So do cells of `F32(0.1)` with `highest: 0.1` and a limit
  of 1e-9, or with both bounds at 0.1 and a limit of 1. The message doesn't point to the rounding.
- **Opening has no size limit by default.** A file of 1,855 bytes opened as 512 MiB of NaNs. You've
  accepted this before.
- **`max_bytes` bounds the time more loosely for a thin shape.** With a million markers, 128³ cells
  opened in 0.2 s, and as many in 2 × 524,288 × 2 took 2.6 s.

### What I tried
All of it was through a built caller, which isn't committed.
- **About 29,700 generated grids,** with each cell checked by a separate C program in 128-bit floats.
  They had all four types of cell, both kinds of limit, bounds and strays, up to 100 markers, holes,
  ties, and values from subnormal to the largest. Many were thin, or had sides just off a power of
  two, and 115 were large enough to be rebuilt in place. Each of the 54 refusals that I counted named a
  value that was outside its bounds. Compressing never worked in more than 1.25 grids on the large ones.
- **9,600 files from three earlier commits,** which wrote versions 1, 2 and 3. Each opened with the
  very cells that its own commit gave.
- **Very large grids:** 1301 × 1299 × 1290 and one row of 2,150,000,001 cells, both with bounds, and
  noise whose file is 5.1 GB. Every cell came back as promised.
- **Damage** to a file of each of versions 2 to 5: every flipped bit, every cut, and the file twice over.
  `describe` refused them all.
- **The edges of bounds:** equal, reversed, not finite, beyond any F32, on a marker and on zero. The
  ticket's cases 1 to 3 gave 104,917, 129,820 and 55,678 bytes.
- **Sizes** against logarithms by hand, on 23 kinds of field at both widths. The worst was 1.43
  times, for signs that alternate along x.

## 2027-01-07, at faa732a
A second look at the same code, where the first didn't go. I found no lost data, panic or broken
limit. There's one more bug about a file's size, and the one above is still open.

### Bug: moving a puff of tracer can make its file over nine times as large
- **Input.** A grid of 256 × 256 × 256 F32s. For the cell at (i, j, k), d is
  (i − 96)² + (j − 128)² + (k − 128)². The cell is exp(−d / 100), worked out in 64 bits, if d is under
  1,600, and otherwise 0. Call `compress_relative` with a fraction of 0.001 and no floor.
- **The right answer.** About 20,000 to 45,000 bytes. NOTES.md says that with a relative limit a grid
  shrinks about as well as its logarithms would, zeros included. Those take 41,607 bytes, with NaNs for
  the zeros and a limit of ln 1.001. NOTES.md accepts that a sample may pick the dearer predictor, but
  that doesn't excuse this, since the logarithms get the same predictor on every level.
- **What it did.** It wrote 194,779 bytes, which is 4.7 times the logarithms, and 9.5 times the same
  puff 32 cells further along x. F64s give the same sizes, to within 40 bytes.

  | The puff's center along x | 64 | 96 | 128 | 160 | 192 |
  |-|-:|-:|-:|-:|-:|
  | Bytes | 193,493 | 194,779 | 20,536 | 194,720 | 20,420 |
  | Its logarithms | 41,258 | 41,607 | 20,366 | 41,537 | 20,251 |

  Of 40 random places for the puff, 26 matched the logarithms, 6 took 1.8 to 2.5 times as much, and 8
  took 4.4 to 5.3 times. At a fraction of 0.01, the input above takes 95,291 bytes against 39,291.

### For the owner to decide
- **The dearer predictor can more than double a file,** even if the field fills the grid. You've
  accepted that it's picked "now and then", but NOTES.md doesn't say what that costs. Take 96³ F32s of
  10w, where w is sin(i / 9) × cos(j / 11) × cos(k / 13). A fraction of 0.0002 gives 115,500 bytes. The
  looser 0.0003 gives 284,500, with linear on the finest level, and even 0.001 gives 207,757.
- **Compressing worked in up to 1.42 grids,** where README.md's most is 1.3, or 1.2 with a relative
  limit. That was F32 Gaussian noise of 2,796,202 × 3 × 2 on four cores, with a fraction of 0. It varies
  by about 0.3 from run to run. I took it as still "near one grid".

### What I tried
All of it was through callers that got the package by `stet add`, and aren't committed.
- **3,563 generated grids in three builds:** with AVX-512, with AVX2 and with no vectors. They had both
  widths, both kinds of limit, bounds, markers, NaNs with payloads, and values from subnormal to the
  largest. The bytes and the cells were the same in each build, and a separate C program checked every
  cell. Each was written as bit patterns, opened as those and as floats, and then compressed again.
- **JavaScript and Wasm builds** gave the native build's bytes and cells, on 64 grids of all four types.
- **Callers at once, and calls cut short.** 32 tasks at once gave the answers that each did alone. Of
  200 round trips under limits on time or memory, 117 were stopped and the rest were right, as was
  the next. Memory didn't grow over 10,000 round trips.
- **Working memory** at both widths, on nine shapes of 16 million cells, with `STET_CORES` at 1, 4 and 32.
- **`max_bytes`** a byte short of a 256 MiB grid refused it in 3 ms, without taking its memory.
- **One argument at a time:** 44 limits of each kind on seven fields, units from 1e-312 to 1e307, and 1
  to 20,000 markers. Subnormal cells took up to 16 times as long, but never half a second for 8 million.
- **Compressing what came back.** Each call kept its own limit, but errors can add up. With 10w and a
  fraction of 0.01, 6% of the cells were over 1% from the original after a second pass. With an absolute
  limit of 0.01, none was past it after six. Nothing is promised about this.
- **README.md's three examples** run as they're written.
