// Encodes and decodes one level, with its slabs shared among threads. Slabs are cut by the level's
// shape alone, so the bytes are the same on any number of cores.

import parallel
import cpu/simd512
import ./cell { Cell }
import ./codes { Steps }
import ./packing { max_run }
import ./quantize { Quantizer }
import ./refine { Level, Run }
import ./rows
import ./shape { Shape, View }
import ./slab
import ./stream { Damaged }
import ./vectors { lanes }

// A slab is the fewest planes that have a 32nd of the level's cells, within these limits. Each has
// its own Huffman codes, which a small one would spend too much on.
const min_slab_cells = 1 << 16
const max_slab_cells = 1 << 20

// But a smaller level is still cut in two, down to halves of this size. With both predictors tried
// on it, that's work for four threads, and one that has none falls asleep and is slow to wake.
const min_half_cells = 1 << 13

fn planes_per_slab(shape: Shape) -> Size {
  least = (shape.count() / 2).clamp(min_half_cells, min_slab_cells)
  (shape.count() / 32).clamp(least, max_slab_cells).ceil_div(shape.x * shape.y)
}

pub fn slab_count(shape: Shape) -> Size { shape.z.ceil_div(planes_per_slab(shape)) }

// The first plane of a slab. For the slab after the last, that's the end of the level.
pub fn first_plane(shape: Shape, index: Size) -> Size {
  min(index * planes_per_slab(shape), shape.z)
}

// Where each slab starts in a list of the level's cells. If the list is empty, so is each part.
fn slab_offsets(shape: Shape, list_size: Size) -> List<Int> {
  List.filled_by(slab_count(shape) + 1, index => {
    if list_size == 0 { 0 } else { first_plane(shape, index) * shape.x * shape.y }
  })
}

// Returns the slabs that store the viewed cells. What the decoder will make of them is written to
// `rebuilt`, unless that's empty.
pub fn encode<C: Cell>(
  level: Level<C>,
  cells: [C],
  view: View,
  quantizer: Quantizer<C>,
  edit rebuilt: [C],
) -> List<List<u8>> {
  require view.shape == level.shape

  offsets = slab_offsets(level.shape, rebuilt.size)
  parallel.map_parts(edit rebuilt, offsets, (index, edit planes) => {
    var writer = slab.Writer.new(quantizer.is_relative())
    (first, end) = (first_plane(level.shape, index), first_plane(level.shape, index + 1))
    encode_planes(level, first, end, cells, view, quantizer, edit writer, edit planes)
    writer.finish()
  })
}

// Adds the planes from `first` up to `end` to a slab.
pub fn encode_planes<C: Cell>(
  level: Level<C>,
  first: Size,
  end: Size,
  cells: [C],
  view: View,
  quantizer: Quantizer<C>,
  edit writer: slab.Writer,
  edit planes: [C],
) {
  var wanted = [cell.zero<C>(); max_run + lanes]
  level.refine(first, end, edit planes, (run, predictions, edit rebuilt) => {
    gather(cells, view, run, edit wanted)
    start = upcoming_start(view, run)
    upcoming = if start < cells.size and view.x_stride == 1 {
      cells[start..]
    } else {
      predictions.destination
    }

    writer.put_run(run.axis, wanted[..rebuilt.size], predictions, quantizer, edit rebuilt, upcoming)
  })
}

// In the finest level, a tile's runs along y and x each load a third of the next tile's lines. If
// an odd plane has several, its pass along z is a tile ahead, so they load the one after that.
fn upcoming_start(view: View, run: Run) -> Size {
  third = if run.axis is :x { 1 + run.y % 2 } else { 0 }
  is_ahead = run.z % 2 == 1 and 2 * run.shape.y + 1 < view.shape.y
  lines = 2 * run.shape.y * (1 + Int(is_ahead))
  view.index(run.x, run.y / 2 * 2 + lines, run.z) + third * run.size() * 4 / 3
}

// Copies a run's cells, and may write up to a row more.
simd fn gather<C: Cell>(cells: [C], view: View, run: Run, edit gathered: [C]) {
  simd512.enable()
  (stride, pitch) = (2 * view.x_stride, 2 * view.y_stride)
  (size, lines) = (run.shape.x, run.shape.y)
  for plane in 0..run.shape.z {
    source = cells[view.index(run.x, run.y, run.z + 2 * plane)..]
    edit target = gathered[plane * lines * size..]

    // The two finest levels have all but one cell in 64, and only a constant stride is vectorized.
    has_room = (lines - 1) * pitch + stride * (max(size, lanes) - 1) < source.size
    if has_room and stride == 2 {
      gather_rows<C, 2>(source, pitch, size, lines, edit target)
    } else if has_room and stride == 4 {
      gather_rows<C, 4>(source, pitch, size, lines, edit target)
    } else {
      for line in 0..lines {
        for k in 0..size { target[line * size + k] = source[line * pitch + stride * k] }
      }
    }
  }
}

inline fn gather_rows<C: Cell, stride>(
  source: [C],
  pitch: Size,
  size: Size,
  lines: Size,
  edit target: [C],
) {
  rows.each_row(size, lines, (line, at) => {
    (from, to) = (line * pitch + stride * at, line * size + at)
    spread = source[from..from + stride * (lanes - 1) + 1]
    edit row = target[to..to + lanes]
    for k in 0..lanes { row[k] = spread[stride * k] }
  })
}

// Rebuilds the planes of some consecutive slabs, which start with slab `first`.
pub fn decode<C: Cell>(
  level: Level<C>,
  steps: Steps<C.Number>,
  slabs: [[u8]],
  first: Size,
  edit cells: [C],
) fails Damaged {
  shape = level.shape
  offsets = List.filled_by(slabs.size + 1, n => {
    (first_plane(shape, first + n) - first_plane(shape, first)) * shape.x * shape.y
  })

  parallel.parts(
    edit cells,
    offsets,
    (n, edit planes) => decode_slab(level, first + n, steps, slabs[n], edit planes),
  )
}

fn decode_slab<C: Cell>(
  level: Level<C>,
  index: Size,
  steps: Steps<C.Number>,
  stored: [u8],
  edit planes: [C],
) fails Damaged {
  var reader = slab.Reader.new(stored, planes.size, is_relative: steps is :growing(_))
  (first, end) = (first_plane(level.shape, index), first_plane(level.shape, index + 1))
  level.refine(first, end, edit planes, (run, predictions, edit rebuilt) => {
    reader.next_run(run.axis, predictions, steps, edit rebuilt)
  })

  if not reader.is_at_end() { fail Damaged {} }
}
