// Builds a level from the coarser one below it. The encoder and the decoder both go through here,
// so they make the same predictions in the same order.
//
// The coarser level has the cells whose coordinates are all even. The rest come in three passes:
//
//   along z   the cells with x and y even, and z odd
//   along y   the cells with x even, and y odd
//   along x   the cells with x odd
//
// In that order, a plane of the new level needs only the coarser level and itself. So planes can be
// built on separate threads, and the encoder doesn't have to keep the finest level at all.
//
// The passes take turns on a *tile*, which is a part of the coarser level that's small enough to
// stay in the cache. It's several whole planes, or else several whole lines of one plane, or else
// one line, which is then done in pieces. The order of the runs is part of the format.

import cpu/simd512
import ./cell { Cell }
import ./markers { Markers }
import ./packing { max_run }
import ./predict { Predictor, Scale }
import ./rows { Edges, Rows }
import ./shape { Shape }
import ./vectors { lanes }

// A list of known cells has this many spare ones at each end, since whole rows are read.
pub const margin = 2 * lanes

pub type Axis = x | y | z

// `coarse` is the coarser level as it was rebuilt, with margins. Its shape is `shape.halved()`, but
// it leaves out the planes before `coarse_from`.
pub data Level<C: Cell> {
  shape: Shape,
  coarse: [C],
  coarse_from: Size = 0,
  predictor: Predictor,
  scale: Scale = :plain,
  markers: read Markers<C>,  // The finite cells that aren't interpolated.
}

pub fn with_margins<C: Cell>(cells: [C]) -> List<C> {
  var padded = List.filled(cells.size + 2 * margin, cell.zero<C>())
  padded[margin..margin + cells.size].copy_from(cells)
  padded
}

// A box of a level's cells, which starts at (x, y, z) and has every second cell along each axis.
pub data Run { axis: Axis, x: Size, y: Size, z: Size, shape: Shape }

pub fn Run.size(self) -> Size { @shape.x * @shape.y * @shape.z }

pub data Predictions<C: Cell> {
  cells: [C],
  holes: u64,             // Bit n is set if row n of the cells is in a hole.
  destination: [C] = [],  // This run's share of where the next tile goes, to be loaded meanwhile.
}

// Goes through the planes from `first` up to `end`, and has `resolve` turn each run's predictions
// into its rebuilt cells. The planes are written to `fine`, unless that's empty.
pub inline fn Level.refine<C: Cell, E>(
  self,
  first: Size,
  end: Size,
  edit fine: [C],
  resolve: fn(Run, Predictions<C>, edit [C]) fails E,
) fails E {
  half = @shape.halved()
  plane_size = half.x * half.y
  (tile_lines, tile_planes) =
    ((max_run / half.x).clamp(1, half.y), (max_run / plane_size).clamp(1, half.z))
  longest = min(tile_planes * tile_lines * half.x, max_run)
  var scratch = Scratch<C>.new(self, longest)

  // These are what the passes along z, y and x rebuild.
  var odd_planes = List<C>()
  var odd_lines =
    List.filled(tile_planes * min(tile_lines, @shape.y / 2) * half.x + 2 * margin, cell.zero<C>())
  var odd_cells = List.filled(longest, cell.zero<C>())

  // Even planes and odd ones take turns.
  for turn in 0..2 * (end - first).ceil_div(2 * tile_planes) {
    z = first + turn / 2 * 2 * tile_planes + turn % 2
    if z >= end { continue }
    planes = min((end - z + 1) / 2, tile_planes)
    if z % 2 == 1 {
      odd_planes.grow_to(tile_planes * plane_size + 2 * margin, cell.zero<C>())
    }

    var ready = if z % 2 == 1 { 0 } else { half.y }
    for top in 0..half.y by tile_lines {
      // The pass along y looks two lines ahead, so the pass along z has to lead it.
      while ready < min(top + tile_lines + 2, half.y) {
        leading = Tile { y: 2 * ready, z, lines: min(tile_lines, half.y - ready), planes }
        @pass_along_z(leading, edit scratch, edit odd_planes, resolve)
        ready += leading.lines
      }

      known = if z % 2 == 1 {
        odd_planes[..]
      } else {
        @coarse[(z / 2 - @coarse_from) * plane_size..]
      }

      even = Tile { y: 2 * top, z, lines: min(tile_lines, half.y - top), planes }
      odd = Tile { y: 2 * top + 1, z, lines: min(tile_lines, @shape.y / 2 - top), planes }
      var ahead = ((z - first) * @shape.y + 2 * (top + tile_lines)) * @shape.x
      if odd.lines > 0 {
        @pass_along_y(odd, known, edit scratch, edit odd_lines, fine, edit ahead, resolve)
      }

      for y in even.y..min(even.y + 2, @shape.y) {
        tile = if y % 2 == 1 { odd } else { even }
        evens = if y % 2 == 1 { odd_lines[..] } else { known[top * half.x..] }
        @pass_along_x(
          tile,
          evens,
          edit scratch,
          edit odd_cells,
          first,
          edit fine,
          edit ahead,
          resolve,
        )
      }
    }
  }
}

// The lines that a pass works on in a tile: every second one from `y` on, in every second plane
// from `z` on.
data Tile { y: Size, z: Size, lines: Size, planes: Size }

// The tile's run that starts at `x`, where each line has `left` cells still to do.
inline fn Tile.run(self, axis: Axis, x: Size, left: Size) -> Run {
  Run { axis, x, y: @y, z: @z, shape: Shape { x: min(left, max_run), y: @lines, z: @planes } }
}

// Predicts a tile's odd planes from the coarser level.
inline fn Level.pass_along_z<C: Cell, E>(
  self,
  tile: Tile,
  edit scratch: Scratch<C>,
  edit odd_planes: [C],
  resolve: fn(Run, Predictions<C>, edit [C]) fails E,
) fails E {
  half = @shape.halved()
  plane_size = half.x * half.y
  for from in 0..half.x by max_run {
    run = tile.run(:z, 2 * from, half.x - from)
    at = margin + tile.y / 2 * half.x + from
    start = at - @coarse_from * plane_size
    gaps = Gaps { start, reach: plane_size, count: half.z, size: run.shape.x * tile.lines }
    scratch.predict_between(@coarse, gaps, tile.z / 2, tile.z / 2 + tile.planes)
    scratch.hand_over([], found => resolve(run, found, edit odd_planes[at..at + run.size()]))
  }
}

// Predicts a tile's odd lines from `known`, which has the even lines of its planes.
inline fn Level.pass_along_y<C: Cell, E>(
  self,
  tile: Tile,
  known: [C],
  edit scratch: Scratch<C>,
  edit odd_lines: [C],
  fine: [C],
  edit ahead: Int,
  resolve: fn(Run, Predictions<C>, edit [C]) fails E,
) fails E {
  half = @shape.halved()
  for from in 0..half.x by max_run {
    run = tile.run(:y, 2 * from, half.x - from)
    for plane in 0..tile.planes {
      start = margin + plane * half.x * half.y + from
      gaps = Gaps { start, reach: half.x, count: half.y, size: run.shape.x }
      scratch.predict_between(known, gaps, tile.y / 2, tile.y / 2 + tile.lines)
    }

    scratch.hand_over(
      next_share(fine, run, edit ahead),
      found => resolve(run, found, edit odd_lines[margin + from..][..run.size()]),
    )
  }
}

// Predicts the odd cells of a tile's lines from `evens`. Those lines are then whole, so it writes
// them to `fine`, which starts at the plane `first`.
inline fn Level.pass_along_x<C: Cell, E>(
  self,
  tile: Tile,
  evens: [C],
  edit scratch: Scratch<C>,
  edit odd_cells: [C],
  first: Size,
  edit fine: [C],
  edit ahead: Int,
  resolve: fn(Run, Predictions<C>, edit [C]) fails E,
) fails E {
  lines = Lines { count: tile.lines * tile.planes, size: @shape.halved().x }
  for from in 0..lines.size by max_run {
    run = tile.run(:x, 2 * from + 1, @shape.x / 2 - from)
    if run.size() > 0 {
      scratch.predict_along(evens, lines, from, run.shape.x)
      scratch.hand_over(
        next_share(fine, run, edit ahead),
        found => resolve(run, found, edit odd_cells[..run.size()]),
      )
    }

    if not fine.is_empty() {
      edit rest = fine[((tile.z - first) * @shape.y + tile.y) * @shape.x + 2 * from..]
      interleave(evens[margin + from..], odd_cells, run, @shape, edit rest)
    }
  }
}

// A tile's runs along y and x make three quarters of its cells, so between them they cover the
// next. `ahead` is how far into `fine` they've loaded.
inline fn next_share<C: Cell>(fine: [C], run: Run, edit ahead: Int) -> [C] {
  fine[min(replace(edit ahead, ahead + run.size() * 4 / 3), fine.size)..]
}

// The gaps between `count` lines or planes that are `reach` apart. The first starts at `start`, and
// `size` cells of each gap are to be predicted.
data Gaps { start: Int, reach: Size, count: Size, size: Size }

// Collects a run's predictions.
type Scratch<C: Cell> {
  predictor: Predictor,
  scale: Scale,
  markers: read Markers<C>,
  predicted: List<C>,
  filled: Size = 0,
  may_have_holes: Bool = false,
}

fn Scratch.new(level: Level<C>, longest_run: Size) -> Scratch<C> {
  Level { predictor, scale, markers, .. } = level
  Scratch { predictor, scale, markers, predicted: List.filled(longest_run + lanes, cell.zero<C>()) }
}

// Adds the gaps from `first` up to `end`. If there are several, each has to be predicted in full.
fn Scratch.predict_between(edit self, known: [C], gaps: Gaps, first: Size, end: Size) {
  var gap = first
  while gap < end {
    decreases end - gap

    // The gaps that have all of their neighbors are done together.
    count = if gap == 0 { 1 } else { max(min(end, gaps.count - 2) - gap, 1) }
    size = count * gaps.size
    start = gaps.start + gap * gaps.reach
    edges = Edges.between(gap, gaps.count)
    @predict(known, Rows { count: size.ceil_div(lanes), start, reach: gaps.reach, edges }, @filled)
    @filled += size
    gap += count
  }
}

// Lines of known cells that come one after another, after a margin.
data Lines { count: Size, size: Size }

// Predicts the `size` cells that come just after those from `from` on, in each line.
fn Scratch.predict_along(edit self, known: [C], lines: Lines, from: Size, size: Size) {
  // The rows in the middle of a line have no edges.
  last = max(size - lanes, 0)
  if last > lanes and size == lines.size {
    @predict(known, Rows { count: (lines.count * size) / lanes, start: margin, reach: 1 }, 0)
  } else if last > lanes {
    for line in 0..lines.count {
      start = margin + line * lines.size + from + lanes
      @predict(known, Rows { count: (last - 1) / lanes, start, reach: 1 }, line * size + lanes)
    }
  }

  // The last row of a line overlaps the one before, so that it has all of the cells near the end.
  for at in [0, last][..1 + Int(last > 0)] {
    column = Rows {
      count: lines.count,
      start: margin + from + at,
      reach: 1,
      edges: Edges.along(from + at, lines.size),
      pitch: lines.size,
      predicted_pitch: size,
    }

    @predict(known, column, at)
  }

  @filled = lines.count * size
}

inline fn Scratch.predict(edit self, known: [C], wanted: Rows, at: Size) {
  if @scale is :logarithmic {
    rows.predict_geometric(@predictor, known, wanted, @markers, edit @predicted[at..])
    @may_have_holes = true
  } else {
    @may_have_holes |= not rows.predict(@predictor, known, wanted, @markers, edit @predicted[at..])
  }
}

// Passes on the run that has been collected, and gets ready for the next.
inline fn Scratch.hand_over<C: Cell, E>(
  edit self,
  destination: [C],
  resolve: fn(Predictions<C>) fails E,
) fails E {
  cells = @predicted[..@filled]
  holes = if @may_have_holes { rows.find_holes(cells, @markers) } else { 0 }
  resolve(Predictions { cells, holes, destination })
  (@filled, @may_have_holes) = (0, false)
}

// Writes the lines of a run along x, each with the known cells that it was predicted from.
simd fn interleave<C: Cell>(evens: [C], odds: [C], run: Run, shape: Shape, edit fine: [C]) {
  simd512.enable()
  (size, known_size) = (run.shape.x, (shape.x + 1) / 2)
  has_last = run.x + 2 * size == shape.x
  (pitch, lines) = (2 * shape.x, run.shape.y)
  for plane in 0..run.shape.z {
    left = evens[plane * lines * known_size..]
    right = odds[plane * lines * size..]
    edit both = fine[plane * pitch * shape.y..]
    if size >= lanes {
      rows.each_row(size, lines, (line, at) => {
        interleave_row<C, lanes>(
          left,
          line * known_size + at,
          right,
          line * size + at,
          edit both,
          line * pitch + 2 * at,
        )
      })
    } else if size >= lanes / 2 {
      for at in [0, size - lanes / 2][..1 + Int(size > lanes / 2)] {
        for line in 0..lines {
          interleave_row<C, lanes / 2>(
            left,
            line * known_size + at,
            right,
            line * size + at,
            edit both,
            line * pitch + 2 * at,
          )
        }
      }
    } else {
      for at in 0..size {
        for line in 0..lines {
          interleave_row<C, 1>(
            left,
            line * known_size + at,
            right,
            line * size + at,
            edit both,
            line * pitch + 2 * at,
          )
        }
      }
    }

    if has_last {
      for line in 0..lines {
        both[line * pitch + 2 * size] = left[line * known_size + size]
      }
    }
  }
}

inline fn interleave_row<C: Cell, n>(
  evens: [C],
  even_at: Int,
  odds: [C],
  odd_at: Int,
  edit both: [C],
  at: Int,
) {
  (left, right) = (evens[even_at..even_at + n], odds[odd_at..odd_at + n])
  var a = [cell.zero<C>(); n], b = [cell.zero<C>(); n], row = [cell.zero<C>(); 2 * n]
  for k in 0..n { a[k] = left[k] }
  for k in 0..n { b[k] = right[k] }
  for k in 0..2 * n {
    row[k] = if k % 2 == 0 { a[k / 2] } else { b[k / 2] }
  }

  edit part = both[at..at + 2 * n]
  for k in 0..2 * n { part[k] = row[k] }
}
