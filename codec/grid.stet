// Rebuilds a whole grid from its stored levels.

import parallel
import ./cell { Cell }
import ./codes { Steps }
import ./container { Header, StoredLevel }
import ./ladder { Ladder }
import ./level
import ./markers { Markers }
import ./refine { Level, margin }
import ./v1/level as v1
import ./v1/refine as v1_refine

// A grid of this many cells takes long enough to clear that another thread is worth asking.
const min_shared = 1 << 17

// From this size on, a new list's memory is only cleared as it's first written.
const min_in_place = 1 << 23

// It fails if a slab is damaged. A large grid's memory is only asked for once its coarse levels
// have been decoded, so a header that merely claims a huge shape is refused.
pub fn rebuild<C: Cell>(
  header: Header,
  levels: [StoredLevel],
  in_place_from: Size = min_in_place,
) -> List<C> {
  claim if succeeds and header.is_filled_by(levels) { result.size == header.shape.volume() }

  step = C.Number(header.step)
  listed = header.markers.map(pattern => C.from_pattern(pattern))
  lattice = header.lattice.map(pattern => C.from_pattern(pattern))
  decoder = match header.limit {
    :absolute(_) => Decoder<C> { steps: :even(step), markers: Markers.new(listed), lattice }
    :relative(_, _) => Decoder<C> {
      steps: :growing(Ladder.new(step, C.Number(header.growth))),
      markers: Markers.with_zero(listed),
      lattice,
    }
  }

  finest = levels.last() else return decoder.lattice
  if header.version == 1 { return decoder.rebuild_v1(levels, step) }
  (count, coarser) = (finest.shape.count(), levels[..levels.size - 1])
  if count >= in_place_from and finest.slabs.size >= 2 * wave_multiple {
    return decoder.rebuild_in_place(coarser, finest)
  }

  // The first job runs on this thread and so starts at once, and decoding is the longer.
  var (coarse, cells) = if count < min_shared or count >= min_in_place {
    (decoder.with_margins(coarser), List.filled(count, cell.zero<C>()))
  } else {
    parallel.both_complete(
      () => decoder.with_margins(coarser),
      () => List.filled(count, cell.zero<C>()),
    )
  }

  decoder.decode(finest, coarse, edit cells)
  cells
}

type Decoder<C: Cell> { steps: Steps<C.Number>, markers: Markers<C>, lattice: List<C> }

// Returns the cells of the last of these levels, with margins.
fn Decoder.with_margins(self, levels: [StoredLevel]) -> List<C> {
  var coarse = refine.with_margins(@lattice)
  for stored in levels {
    count = stored.shape.count()
    var cells = List.filled(count + 2 * margin, cell.zero<C>())
    @decode(stored, coarse, edit cells[margin..margin + count])
    coarse = cells
  }

  coarse
}

fn Decoder.decode(self, stored: StoredLevel, coarse: [C], edit cells: [C]) {
  current = Level {
    shape: stored.shape,
    coarse,
    predictor: stored.predictor,
    scale: stored.scale,
    markers: @markers,
  }

  level.decode(current, @steps, stored.slabs, 0, edit cells)
}

// The first wave of slabs is a multiple of this, so that no thread is left waiting at its end.
const wave_multiple = 8

// Keeps the second finest level at the end of the grid's own list. A first wave of slabs stops
// short of it, and then only the planes that the rest are predicted from need a list of their own.
fn Decoder.rebuild_in_place(self, coarser: [StoredLevel], finest: StoredLevel) -> List<C> {
  claim if succeeds { result.size == finest.shape.volume() }

  StoredLevel { shape, predictor, scale, slabs } = finest
  half = shape.halved()
  var third = @with_margins(coarser[..coarser.size - 1])
  var cells = List.filled(shape.count(), cell.zero<C>())
  tail = cells.size - half.count() - 2 * margin
  second = coarser.last() else panic("a level that has several slabs isn't the coarsest")
  @decode(second, third.take(), edit cells[tail + margin..][..half.count()])

  plane_size = shape.x * shape.y
  wave = tail / (level.first_plane(shape, 1) * plane_size) / wave_multiple * wave_multiple
  middle = level.first_plane(shape, wave)
  cells.edit_split(tail, (edit front, edit coarse) => {
    current = Level { shape, coarse, predictor, scale, markers: @markers }
    level.decode(current, @steps, slabs[..wave], 0, edit front[..middle * plane_size])
  })

  coarse_from = max(middle / 2 - 1, 0)
  coarse = copied(cells[tail + coarse_from * half.x * half.y..])
  current = Level { shape, coarse, coarse_from, predictor, scale, markers: @markers }
  level.decode(current, @steps, slabs[wave..], wave, edit cells[middle * plane_size..])
  cells
}

fn copied<C: Cell>(cells: [C]) -> List<C> {
  var target = List.filled(cells.size, cell.zero<C>())
  target.parallel_chunks(1 << 19, (start, edit part) => part.copy_from(cells[start..][..part.size]))
  target
}

fn Decoder.rebuild_v1(self, levels: [StoredLevel], step: C.Number) -> List<C> {
  claim if succeeds and levels.last() is some(finest) { result.size == finest.shape.volume() }

  var cells = copy @lattice
  for StoredLevel { shape, predictor, slabs, .. } in levels {
    cells =
      v1.decode(v1_refine.Level { shape, coarse: cells, predictor, markers: @markers }, step, slabs)
  }

  cells
}
