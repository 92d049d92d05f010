// Builds a level from the coarser one below it, a line at a time, as version 1 of the format does.
// Old files are opened by it, and tests compare the current ../refine.stet with it.
//
// The coarser level has the cells whose coordinates are all even. The rest come in three passes:
//
//   along z   the cells with x and y even, and z odd
//   along y   the cells with x even, and y odd
//   along x   the cells with x odd
//
// In that order, a plane of the new level needs only the coarser level and itself. So planes can be
// built on separate threads, each while it's in the cache, and the encoder doesn't have to keep the
// finest level at all.

import ../cell { Cell }
import ../markers { Markers }
import ../predict { Neighbors, Predictor }
import ../shape { Shape }
import ./slab { Axis }

// The most cells that are predicted at once. A longer row is split into runs of this size.
pub const max_run = 512

// `coarse` is the coarser level as it was rebuilt, and its shape is `shape.halved()`.
pub data Level<C: Cell> {
  shape: Shape,
  coarse: [C],
  predictor: Predictor,
  markers: read Markers<C>,
}

// Where a run starts in its level. Its cells are at x, x + 2, x + 4…
pub data Run { axis: Axis, x: Size, y: Size, z: Size }

// Goes through the planes from `first` up to `end`, and has `resolve` turn each run's predictions
// into its rebuilt cells. The planes are written to `fine`, unless that's empty.
pub inline fn Level.refine<C: Cell, E>(
  self,
  first: Size,
  end: Size,
  edit fine: [C],
  resolve: fn(Run, [C], edit [C]) fails E,
) fails E {
  (width, height) = (@shape.x, @shape.y)
  half = @shape.halved()
  var scratch = Scratch<C>.new(@predictor, @markers, min(half.x, max_run))
  var odd_plane = List<C>(), odd_row = List<C>(), odd_cells = [cell.zero<C>(); max_run]
  for z in first..end {
    if z % 2 == 1 {
      odd_plane.grow_to(half.x * half.y, cell.zero<C>())
      planes = Lines { cells: @coarse, size: half.x * half.y, count: half.z }
      for row in 0..half.y {
        for from in 0..half.x by max_run {
          (at, size) = (row * half.x + from, min(half.x - from, max_run))
          scratch.predict_between(planes, z / 2, at, size)
          run = Run { axis: :z, x: 2 * from, y: 2 * row, z }
          resolve(run, scratch.predicted[..size], edit odd_plane[at..at + size])
        }
      }
    }

    plane = if z % 2 == 1 { odd_plane[..] } else { @coarse.chunk(z / 2, half.x * half.y) }
    for y in 0..height {
      if y % 2 == 1 {
        odd_row.grow_to(half.x, cell.zero<C>())
        rows = Lines { cells: plane, size: half.x, count: half.y }
        for from in 0..half.x by max_run {
          size = min(half.x - from, max_run)
          scratch.predict_between(rows, y / 2, from, size)
          run = Run { axis: :y, x: 2 * from, y, z }
          resolve(run, scratch.predicted[..size], edit odd_row[from..from + size])
        }
      }

      evens = if y % 2 == 1 { odd_row[..] } else { plane.chunk(y / 2, half.x) }
      row_start = ((z - first) * height + y) * width
      for from in 0..width / 2 by max_run {
        size = min(width / 2 - from, max_run)
        scratch.predict_along(evens, from, size)
        run = Run { axis: :x, x: 2 * from + 1, y, z }
        resolve(run, scratch.predicted[..size], edit odd_cells[..size])
        if not fine.is_empty() {
          at = row_start + 2 * from
          interleave(evens[from..from + size], odd_cells[..size], edit fine[at..at + 2 * size])
        }
      }

      if width % 2 == 1 and not fine.is_empty() { fine[row_start + width - 1] = evens[half.x - 1] }
    }
  }
}

// Rows or planes of one size, which are stored one after another.
data Lines<C: Cell> { cells: [C], size: Size, count: Size }

// Returns a piece of a line, or `outside` if there's no such line. The piece is as long as that is.
inline fn Lines.piece(self, line: Int, from: Size, outside: [C]) -> [C] {
  if 0 <= line < @count { @cells[line * @size + from..][..outside.size] } else { outside }
}

type Scratch<C: Cell> {
  predictor: Predictor,
  markers: read Markers<C>,
  predicted: List<C>,
  outside: List<C>,  // All NaNs.
  padded: List<C>,
}

fn Scratch.new(predictor: Predictor, markers: Markers<C>, longest_run: Size) -> Scratch<C> {
  Scratch {
    predictor,
    markers,
    predicted: List.filled(longest_run, cell.zero<C>()),
    outside: List.filled(longest_run, cell.nan<C>()),
    padded: List.filled(longest_run + 3, cell.nan<C>()),
  }
}

// Predicts a piece of the line that's halfway between `line` and the next.
fn Scratch.predict_between(edit self, lines: Lines<C>, line: Size, from: Size, size: Size) {
  outside = @outside[..size]
  neighbors = Neighbors {
    far_before: lines.piece(line - 1, from, outside),
    before: lines.piece(line, from, outside),
    after: lines.piece(line + 1, from, outside),
    far_after: lines.piece(line + 2, from, outside),
  }

  predict.predict_run(@predictor, neighbors, @markers, edit @predicted[..size])
}

// Predicts the cells that come just after `evens[from..from + size]`.
fn Scratch.predict_along(edit self, evens: [C], from: Size, size: Size) {
  @padded[0] = evens.get(from - 1) else cell.nan<C>()
  @padded[1..size + 1].copy_from(evens[from..from + size])
  @padded[size + 1] = evens.get(from + size) else cell.nan<C>()
  @padded[size + 2] = evens.get(from + size + 1) else cell.nan<C>()
  neighbors = Neighbors {
    far_before: @padded[..],
    before: @padded[1..],
    after: @padded[2..],
    far_after: @padded[3..],
  }

  predict.predict_run(@predictor, neighbors, @markers, edit @predicted[..size])
}

simd fn interleave<C: Cell>(evens: [C], odds: [C], edit row: [C]) {
  require odds.size == evens.size, row.size == 2 * evens.size

  for k in 0..evens.size {
    row[2 * k] = evens[k]
    row[2 * k + 1] = odds[k]
  }
}
