// A level in version 1 of the format, which the first release wrote. The package only reads that
// version now, so only tests call the encoder in this folder: to make old files, and as a plain
// version to compare the current code with. So keep it apart from that code, however alike they
// look.
//
// A level's slabs are shared among threads, and are cut by its shape alone.

import parallel
import ../cell { Cell }
import ../codes { rebuild_run }
import ../quantize { Quantizer }
import ./refine { Level, max_run }
import ../shape { Shape, View }
import ./slab

// A slab is the fewest planes that have this many cells.
const min_slab_cells = 1 << 17

pub type DamagedSlab {}

fn planes_per_slab(shape: Shape) -> Size { min_slab_cells.ceil_div(shape.x * shape.y) }

pub fn slab_count(shape: Shape) -> Size { shape.z.ceil_div(planes_per_slab(shape)) }

// The first plane of a slab. For the slab after the last, that's the end of the level.
fn first_plane(shape: Shape, index: Size) -> Size { min(index * planes_per_slab(shape), shape.z) }

// Where each slab starts in a list of the level's cells. If the list is empty, so is each part.
fn slab_offsets(shape: Shape, list_size: Size) -> List<Int> {
  List.filled_by(slab_count(shape) + 1, index => {
    if list_size == 0 { 0 } else { first_plane(shape, index) * shape.x * shape.y }
  })
}

// Returns the slabs that store the viewed cells. What the decoder will make of them is written to
// `rebuilt`, unless that's empty.
pub fn encode<C: Cell>(
  level: Level<C>,
  cells: [C],
  view: View,
  quantizer: Quantizer<C>,
  edit rebuilt: [C],
) -> List<List<u8>> {
  require view.shape == level.shape

  offsets = slab_offsets(level.shape, rebuilt.size)
  parallel.map_parts(edit rebuilt, offsets, (index, edit planes) => {
    var writer = slab.Writer.new()
    (first, end) = (first_plane(level.shape, index), first_plane(level.shape, index + 1))
    encode_planes(level, first, end, cells, view, quantizer, edit writer, edit planes)
    writer.finish()
  })
}

// Adds the planes from `first` up to `end` to a slab.
pub fn encode_planes<C: Cell>(
  level: Level<C>,
  first: Size,
  end: Size,
  cells: [C],
  view: View,
  quantizer: Quantizer<C>,
  edit writer: slab.Writer,
  edit planes: [C],
) {
  var wanted = [cell.zero<C>(); max_run], codes = [u32(0); max_run]
  level.refine(first, end, edit planes, (run, predicted, edit rebuilt) => {
    size = predicted.size
    gather(cells[view.index(run.x, run.y, run.z)..], 2 * view.x_stride, edit wanted[..size])
    has_whole = quantizer.quantize_run(wanted[..size], predicted, edit codes[..size], edit rebuilt)
    writer.put_run(run.axis, codes[..size], wanted[..if has_whole { size } else { 0 }])
  })
}

simd fn gather<C: Cell>(cells: [C], stride: Size, edit gathered: [C]) {
  // The finest level has seven cells in eight, and only a constant stride is vectorized.
  if stride == 2 and 2 * gathered.size <= cells.size {
    for k in 0..gathered.size { gathered[k] = cells[2 * k] }
  } else {
    for k in 0..gathered.size { gathered[k] = cells[stride * k] }
  }
}

pub fn decode<C: Cell>(level: Level<C>, step: C.Number, slabs: [[u8]]) -> List<C> {
  require slabs.size == slab_count(level.shape)

  claim if succeeds { result.size == level.shape.volume() }

  var cells = List.filled(level.shape.count(), cell.zero<C>())
  offsets = slab_offsets(level.shape, cells.size)
  parallel.parts(edit cells, offsets, (index, edit planes) => {
    decode_slab(level, index, step, slabs[index], edit planes)
  })

  cells
}

fn decode_slab<C: Cell>(
  level: Level<C>,
  index: Size,
  step: C.Number,
  stored: [u8],
  edit planes: [C],
) {
  var reader = slab.Reader.new(stored) else fail DamagedSlab {}
  var buffer = [u32(0); max_run]
  (first, end) = (first_plane(level.shape, index), first_plane(level.shape, index + 1))
  level.refine(first, end, edit planes, (run, predicted, edit rebuilt) => {
    edit codes = buffer[..predicted.size]
    if not reader.read_codes(run.axis, edit codes) { fail DamagedSlab {} }
    has_whole = rebuild_run(step, predicted, codes, edit rebuilt)
    if has_whole and not reader.read_whole_cells(codes, edit rebuilt) { fail DamagedSlab {} }
  })

  if not reader.is_at_end() { fail DamagedSlab {} }
}
