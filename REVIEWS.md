# Reviews

## 2027-01-07, at 5964e4e
I found no lost data, panic or broken limit. The one bug is about a file's size.

### Bug: a floor can make a file nearly three times as large
- **Input.** A plume of 96 × 96 × 96 F32s, where the cell at (i, j, k) is
  exp(−((i − 48)² + (j − 48)² + (k − 48)²) / 100), worked out in 64 bits. It runs from 1e-30 to 1.
  Call `compress_relative` with a fraction of 0.01 and a floor of 1e-12.
- **The right answer.** About 10,000 to 15,000 bytes. NOTES.md says that with a relative limit a grid
  shrinks about as well as its logarithms would, and those take 9,826. A floor only loosens the limit,
  and the worst that README.md warns of is a file that's "a third larger".
- **What it did.** It wrote 29,627 bytes, which is 2.7 times the file with no floor. F64s give the
  same sizes, to within 40 bytes. Plumes of 80³ and 200³ grew 2.8 and 2.4 times at that floor.

  | Floor | none | 1e-20 | 1e-15 | 1e-12 | 1e-9 | 1e-6 | 0.001 |
  |-|-:|-:|-:|-:|-:|-:|-:|
  | Bytes | 10,947 | 21,998 | 30,260 | 29,627 | 25,232 | 17,029 | 8,682 |

With no floor, 35 trials on plumes of 128³ to 256³ took from 0.54 to 2.96 times the size of their
logarithms. I don't count that as a bug, since the logarithms' own size swings as widely from one
fraction to the next.

### For the owner to decide
README.md or NOTES.md names each of these, and each could still hurt a user.
- **An infinity comes back outside the bounds.** With bounds of 0 and 1, a grid of infinities is
  accepted and comes back as it was, and so does a listed −9999. A solver that trusts the bounds gets
  no warning. This is the first open question in NOTES.md.
- **A 32-bit grid that sits on its bound can be refused.** Cells of `F32(0.7)` with `lowest: 0.7` and a
  limit of 0 fail as `:cell_out_of_bounds(0)`. So do cells of `F32(0.1)` with `highest: 0.1` and a limit
  of 1e-9, or with both bounds at 0.1 and a limit of 1. The message doesn't point to the rounding.
- **Opening has no size limit by default.** A file of 1,855 bytes opened as 512 MiB of NaNs. You've
  accepted this before.
- **`max_bytes` bounds the time more loosely for a thin shape.** With a million markers, 128³ cells
  opened in 0.2 s, and as many in 2 × 524,288 × 2 took 2.6 s.

### What I tried
All of it was through a built caller, which isn't committed.
- **About 29,700 generated grids,** with each cell checked by a separate C program in 128-bit floats.
  They had all four types of cell, both kinds of limit, bounds and strays, up to 100 markers, holes,
  ties, and values from subnormal to the largest. Many were thin, or had sides just off a power of
  two, and 115 were large enough to be rebuilt in place. Each of the 54 refusals that I counted named a
  value that was outside its bounds. Compressing never worked in more than 1.25 grids on the large ones.
- **9,600 files from three earlier commits,** which wrote versions 1, 2 and 3. Each opened with the
  very cells that its own commit gave.
- **Very large grids:** 1301 × 1299 × 1290 and one row of 2,150,000,001 cells, both with bounds, and
  noise whose file is 5.1 GB. Every cell came back as promised.
- **Damage** to a file of each of versions 2 to 5: every flipped bit, every cut, and the file twice over.
  `describe` refused them all.
- **The edges of bounds:** equal, reversed, not finite, beyond any F32, on a marker and on zero. The
  ticket's cases 1 to 3 gave 104,917, 129,820 and 55,678 bytes.
- **Sizes** against logarithms by hand, on 23 kinds of field at both widths. The worst was 1.43
  times, for signs that alternate along x.
