// Encodes and decodes one level, with its slabs shared among threads. Slabs are cut by the level's
// shape alone, so the bytes are the same on any number of cores.

import hint
import parallel
import cpu/simd512
import ./cell { Cell }
import ./packing { lanes, max_run }
import ./quantize { Quantizer }
import ./refine { Level, Run }
import ./shape { Shape, View }
import ./slab
import ./stream { Damaged }

// A slab is the fewest planes that have a 32nd of the level's cells, within these limits. Each has
// its own Huffman codes, which a small one would spend too much on.
pub const min_slab_cells = 1 << 16
const max_slab_cells = 1 << 20

fn planes_per_slab(shape: Shape) -> Size {
  (shape.count() / 32).clamp(min_slab_cells, max_slab_cells).ceil_div(shape.x * shape.y)
}

pub fn slab_count(shape: Shape) -> Size { shape.z.ceil_div(planes_per_slab(shape)) }

// The first plane of a slab. For the slab after the last, that's the end of the level.
fn first_plane(shape: Shape, index: Size) -> Size { min(index * planes_per_slab(shape), shape.z) }

// Where each slab starts in a list of the level's cells. If the list is empty, so is each part.
fn slab_bounds(shape: Shape, list_size: Size) -> List<Int> {
  List.filled_by(slab_count(shape) + 1, index => {
    if list_size == 0 { 0 } else { first_plane(shape, index) * shape.x * shape.y }
  })
}

// Returns the slabs that store the viewed cells. What the decoder will make of them is written to
// `rebuilt`, unless that's empty.
pub fn encode<C: Cell>(
  level: Level<C>,
  cells: [C],
  view: View,
  quantizer: Quantizer<C>,
  edit rebuilt: [C],
) -> List<List<u8>> {
  require view.shape == level.shape

  bounds = slab_bounds(level.shape, rebuilt.size)
  parallel.map_parts(edit rebuilt, bounds, (index, edit planes) => {
    var writer = slab.Writer.new()
    (first, end) = (first_plane(level.shape, index), first_plane(level.shape, index + 1))
    encode_planes(level, first, end, cells, view, quantizer, edit writer, edit planes)
    writer.finish()
  })
}

// Adds the planes from `first` up to `end` to a slab.
pub fn encode_planes<C: Cell>(
  level: Level<C>,
  first: Size,
  end: Size,
  cells: [C],
  view: View,
  quantizer: Quantizer<C>,
  edit writer: slab.Writer,
  edit planes: [C],
) {
  var wanted = [cell.zero<C>(); max_run + lanes]
  level.refine(first, end, edit planes, (run, predictions, edit rebuilt) => {
    gather(cells, view, run, edit wanted)
    writer.put_run(run.axis, wanted[..rebuilt.size], predictions, quantizer, edit rebuilt)
  })
}

// Copies a run's cells, and may write up to a row more.
simd fn gather<C: Cell>(cells: [C], view: View, run: Run, edit gathered: [C]) {
  hint.no_inline()
  simd512.enable()
  (stride, size, padded) = (2 * view.x_stride, run.shape.x, run.shape.x.round_up(lanes))
  var filled: Size = 0
  for plane in 0..run.shape.z {
    var start = view.index(run.x, run.y, run.z + 2 * plane)
    for _ in 0..run.shape.y {
      // The two finest levels have all but one cell in 64, and only a constant stride is
      // vectorized.
      edit line = gathered[filled..filled + padded]
      if stride == 2 and start + 2 * padded <= cells.size {
        gather_rows<C, 2>(cells[start..start + 2 * padded], edit line)
      } else if stride == 4 and start + 4 * padded <= cells.size {
        gather_rows<C, 4>(cells[start..start + 4 * padded], edit line)
      } else {
        for k in 0..size { line[k] = cells[start + stride * k] }
      }

      (start, filled) = (start + 2 * view.y_stride, filled + size)
    }
  }
}

inline fn gather_rows<C: Cell, stride>(cells: [C], edit line: [C]) {
  var at: Size = 0
  while at + lanes <= line.size {
    for k in 0..lanes { line[at + k] = cells[stride * (at + k)] }
    at += lanes
  }
}

pub fn decode<C: Cell>(level: Level<C>, step: C.Number, slabs: [[u8]], edit cells: [C])
    fails Damaged {
  require slabs.size == slab_count(level.shape), cells.size == level.shape.count()

  parallel.parts(edit cells, slab_bounds(level.shape, cells.size), (index, edit planes) => {
    decode_slab(level, index, step, slabs[index], edit planes)
  })
}

fn decode_slab<C: Cell>(
  level: Level<C>,
  index: Size,
  step: C.Number,
  stored: [u8],
  edit planes: [C],
) fails Damaged {
  var reader = slab.Reader.new(stored, planes.size)
  (first, end) = (first_plane(level.shape, index), first_plane(level.shape, index + 1))
  level.refine(first, end, edit planes, (run, predictions, edit rebuilt) => {
    reader.next_run(run.axis, predictions, step, edit rebuilt)
  })

  if not reader.is_at_end() { fail Damaged {} }
}
