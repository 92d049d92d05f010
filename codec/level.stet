// Encodes and decodes one level, with its slabs shared among threads. Slabs are cut by the level's
// shape alone, so the bytes are the same on any number of cores.

import hint
import parallel
import ./cell { Cell }
import ./packing { lanes }
import ./quantize { Quantizer }
import ./refine { Level, Place }
import ./rows { Row }
import ./shape { Shape }
import ./slab
import ./stream { Damaged }

// A slab is the fewest planes that have a 32nd of the level's cells, within these limits. Each has
// its own Huffman codes, which a small one would spend too much on.
pub const min_slab_cells = 1 << 16
const max_slab_cells = 1 << 20

fn planes_per_slab(shape: Shape) -> Size {
  (shape.count() / 32).clamp(min_slab_cells, max_slab_cells).ceil_div(shape.x * shape.y)
}

pub fn slab_count(shape: Shape) -> Size { shape.z.ceil_div(planes_per_slab(shape)) }

// The first plane of a slab. For the slab after the last, that's the end of the level.
fn first_plane(shape: Shape, index: Size) -> Size { min(index * planes_per_slab(shape), shape.z) }

// Where each slab starts in a list of the level's cells. If the list is empty, so is each part.
fn slab_bounds(shape: Shape, list_size: Size) -> List<Int> {
  List.filled_by(slab_count(shape) + 1, index => {
    if list_size == 0 { 0 } else { first_plane(shape, index) * shape.x * shape.y }
  })
}

// Returns the slabs that store the level's view of `cells`. What the decoder will make of them is
// written to `rebuilt`, unless that's empty.
pub fn encode<C: Cell>(
  level: Level<C>,
  cells: [C],
  quantizer: Quantizer<C>,
  edit rebuilt: [C],
) -> List<List<u8>> {
  shape = level.view.shape
  parallel.map_parts(edit rebuilt, slab_bounds(shape, rebuilt.size), (index, edit planes) => {
    var writer = slab.Writer.new()
    (first, end) = (first_plane(shape, index), first_plane(shape, index + 1))
    encode_planes(level, first, end, cells, quantizer, edit writer, edit planes)
    writer.finish()
  })
}

// Adds the planes from `first` up to `end` to a slab.
pub simd fn encode_planes<C: Cell>(
  level: Level<C>,
  first: Size,
  end: Size,
  cells: [C],
  quantizer: Quantizer<C>,
  edit writer: slab.Writer,
  edit planes: [C],
) {
  stride = 2 * level.view.x_stride
  level.refine(first, end, edit planes, (place, prediction) => {
    writer.put_row(place, gather(cells, place, stride), prediction, quantizer)
  })
}

// The two finest levels have all but one cell in 64, and only a constant stride is vectorized.
inline fn gather<C: Cell>(cells: [C], place: Place, stride: Size) -> Row<C> {
  var row = [cell.zero<C>(); lanes]
  if stride == 2 and place.index <= cells.size - 2 * lanes {
    part = cells[place.index..place.index + 2 * lanes]
    for k in 0..lanes { row[k] = part[2 * k] }
  } else if stride == 4 and place.index <= cells.size - 4 * lanes {
    part = cells[place.index..place.index + 4 * lanes]
    for k in 0..lanes { row[k] = part[4 * k] }
  } else {
    hint.cold_path()
    var part = [cell.zero<C>(); lanes]
    for k in 0..place.count { part[k] = cells[place.index + stride * k] }
    row = copy part
  }

  row
}

pub fn decode<C: Cell>(level: Level<C>, step: C.Number, slabs: [[u8]]) -> List<C> fails Damaged {
  shape = level.view.shape
  var cells = List.filled(shape.count(), cell.zero<C>())
  parallel.parts(edit cells, slab_bounds(shape, cells.size), (index, edit planes) => {
    decode_slab(level, index, step, slabs[index], edit planes)
  })

  cells
}

simd fn decode_slab<C: Cell>(
  level: Level<C>,
  index: Size,
  step: C.Number,
  stored: [u8],
  edit planes: [C],
) fails Damaged {
  shape = level.view.shape
  var reader = slab.Reader.new(stored, planes.size)
  (first, end) = (first_plane(shape, index), first_plane(shape, index + 1))
  level.refine(first, end, edit planes, (place, prediction) => {
    reader.next_row(place, prediction, step)
  })

  if not reader.is_at_end() { fail Damaged {} }
}
