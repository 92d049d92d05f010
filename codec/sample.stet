// Chooses a level's predictor, by really encoding a sample of the level with each of them.
//
// A small level is its own sample. A larger one's is a number of boxes (regions.stet), each of
// which is encoded as a little level of its own, from the cells that were rebuilt for the coarser
// one. The boxes are stored in a few slabs, so that threads can share them.
//
// Under a relative limit, each predictor is tried on both scales, and costs what it does on the
// better one. A density is smooth in its logarithm, and a wind in its own value, even through zero.

import parallel
import ./cell { Cell }
import ./container
import ./level
import ./predict { Predictor, Scale }
import ./quantize { Quantizer }
import ./refine { Level, margin }
import ./regions { Region, min_cells }
import ./shape { Shape, View }
import ./slab

// A sample has a slab for each `slab_cells`, up to `max_slabs`.
const slab_cells = 1 << 15
const max_slabs = 8

// A level with fewer cells than this takes less time than asking another thread would save.
const min_shared = 256

// The bits that a sample took to store, with its Huffman codes and its whole cells.
pub data Costs { linear: Size, cubic: Size }

pub fn Costs.cheapest(self) -> Predictor {
  claim @of(result) == min(@linear, @cubic)
  claim if @linear == @cubic { result == :linear }

  if @cubic < @linear { :cubic } else { :linear }
}

spec fn Costs.of(self, predictor: Predictor) -> Int {
  match predictor {
    :linear => @linear
    :cubic => @cubic
  }
}

// `rebuilt` is what the decoder will make of the slabs, if that was asked for. It has margins.
pub data Encoded<C: Cell> {
  predictor: Predictor,
  scale: Scale = :plain,
  slabs: List<List<u8>>,
  rebuilt: List<C>,
}

// Encodes a level with the predictor that's cheaper on its sample. `view` picks the level out of
// `cells`, and `coarse` is the coarser level as it was rebuilt, with margins.
pub fn encode_cheapest<C: Cell>(
  cells: [C],
  view: View,
  coarse: [C],
  quantizer: Quantizer<C>,
  is_kept: Bool,
) -> Encoded<C> {
  // What's stored is the level as it's encoded with the predictor and the scale that are reported.
  claim identical(
    result,
    encode_with(result.predictor, cells, view, coarse, quantizer, is_kept, result.scale),
  )

  claim quantizer.is_relative() or result.scale is :plain

  // No other predictor or scale was cheaper, and cubic was only taken if linear cost more.
  spec picked = regions.pick(view.shape, coarse, quantizer).boxes
  spec other = if quantizer.is_relative() { Scale.logarithmic } else { Scale.plain }
  claim if view.shape.count() > min_cells {
    is_best(
      result.predictor,
      costs(picked, cells, view, coarse, quantizer, result.scale).of(result.predictor),
      costs(picked, cells, view, coarse, quantizer, :plain),
      costs(picked, cells, view, coarse, quantizer, other),
    )
  } else {
    is_best(
      result.predictor,
      result.bits(),
      Costs {
        linear: encode_with(:linear, cells, view, coarse, quantizer, is_kept, :plain).bits(),
        cubic: encode_with(:cubic, cells, view, coarse, quantizer, is_kept, :plain).bits(),
      },
      Costs {
        linear: encode_with(:linear, cells, view, coarse, quantizer, is_kept, other).bits(),
        cubic: encode_with(:cubic, cells, view, coarse, quantizer, is_kept, other).bits(),
      },
    )
  }

  if view.shape.count() > min_cells {
    boxes = regions.pick(view.shape, coarse, quantizer).boxes
    plain = costs(boxes, cells, view, coarse, quantizer, :plain)
    logarithmic = if quantizer.is_relative() {
      costs(boxes, cells, view, coarse, quantizer, :logarithmic)
    } else {
      plain
    }

    predictor = Costs {
      linear: min(plain.linear, logarithmic.linear),
      cubic: min(plain.cubic, logarithmic.cubic),
    }.cheapest()

    saved = match predictor {
      :linear => plain.linear - logarithmic.linear
      :cubic => plain.cubic - logarithmic.cubic
    }

    scale: Scale = if saved > 0 { :logarithmic } else { :plain }
    return encode_with(predictor, cells, view, coarse, quantizer, is_kept, scale)
  }

  // The level is its own sample, so the winner needn't be encoded again.
  (linear, cubic) = if view.shape.count() < min_shared {
    (
      encode_on_best_scale(:linear, cells, view, coarse, quantizer, is_kept),
      encode_on_best_scale(:cubic, cells, view, coarse, quantizer, is_kept),
    )
  } else {
    parallel.both_complete(
      () => encode_on_best_scale(:linear, cells, view, coarse, quantizer, is_kept),
      () => encode_on_best_scale(:cubic, cells, view, coarse, quantizer, is_kept),
    )
  }

  match Costs { linear: linear.bits(), cubic: cubic.bits() }.cheapest() {
    :linear => linear
    :cubic => cubic
  }
}

// Whether a predictor that cost this much was the one to choose, given the costs on two scales.
spec fn is_best(chosen: Predictor, bits: Int, first: Costs, second: Costs) -> Bool {
  bits == min(min(first.linear, second.linear), min(first.cubic, second.cubic))
    and (chosen is :linear) == (bits == min(first.linear, second.linear))
}

fn encode_on_best_scale<C: Cell>(
  predictor: Predictor,
  cells: [C],
  view: View,
  coarse: [C],
  quantizer: Quantizer<C>,
  is_kept: Bool,
) -> Encoded<C> {
  plain = encode_with(predictor, cells, view, coarse, quantizer, is_kept, :plain)
  if not quantizer.is_relative() { return plain }
  logarithmic = encode_with(predictor, cells, view, coarse, quantizer, is_kept, :logarithmic)
  if logarithmic.bits() < plain.bits() { logarithmic } else { plain }
}

fn Encoded.bits(self) -> Size { 8 * @slabs.sum(stored => container.stored_size(stored)) }

fn encode_with<C: Cell>(
  predictor: Predictor,
  cells: [C],
  view: View,
  coarse: [C],
  quantizer: Quantizer<C>,
  is_kept: Bool,
  scale: Scale = :plain,
) -> Encoded<C> {
  // The predictor and the scale that are reported are read from the level that was encoded.
  claim result.predictor == predictor and result.scale == scale

  size = if is_kept { view.shape.count() } else { 0 }
  var rebuilt = List.filled(size + 2 * margin, cell.zero<C>())
  current = Level { shape: view.shape, coarse, predictor, scale, markers: quantizer.unknown() }
  slabs = level.encode(current, cells, view, quantizer, edit rebuilt[margin..margin + size])
  Encoded { predictor: current.predictor, scale: current.scale, slabs, rebuilt }
}

// About how many bits a whole level would take on this scale, going by its sample.
pub fn forecast<C: Cell>(
  cells: [C],
  view: View,
  coarse: [C],
  quantizer: Quantizer<C>,
  scale: Scale,
) -> Int {
  regions.Sample { boxes, population } = regions.pick(view.shape, coarse, quantizer)
  Costs { linear, cubic } = costs(boxes, cells, view, coarse, quantizer, scale)
  min(linear, cubic) * population / boxes.size
}

pub fn costs<C: Cell>(
  boxes: [Region],
  cells: [C],
  view: View,
  coarse: [C],
  quantizer: Quantizer<C>,
  scale: Scale = :plain,
) -> Costs {
  count = (boxes.sum(box => box.shape.count()) / slab_cells).clamp(1, min(boxes.size, max_slabs))
  bits = parallel.filled_by(2 * count, job => {
    part = boxes[job / 2 * boxes.size / count..(job / 2 + 1) * boxes.size / count]
    cost(Predictor.all[job % 2], scale, part, cells, view, coarse, quantizer)
  })

  Costs {
    linear: bits.chunks(2).map(pair => pair[0]).sum(),
    cubic: bits.chunks(2).map(pair => pair[1]).sum(),
  }
}

// The bits in a slab that has these boxes.
fn cost<C: Cell>(
  predictor: Predictor,
  scale: Scale,
  boxes: [Region],
  cells: [C],
  view: View,
  coarse: [C],
  quantizer: Quantizer<C>,
) -> Int {
  var writer = slab.Writer.new(quantizer.is_relative()), unkept = List<C>()
  var corners = List.filled(margin, cell.zero<C>())
  for box in boxes {
    view.box(box.x, box.y, box.z, box.shape).prefetch(cells)

    // The planes on either side of a box aren't encoded, but it's predicted from them.
    first = min(box.z, 2)
    (z, end) = (box.z - first, first + box.shape.z)
    shape = Shape { ..box.shape, z: min(end + 3, view.shape.z - z) }
    corners.truncate(margin)
    Region { ..box, z, shape }.in_coarse(view.shape).append_to(edit corners, coarse)
    corners.grow_by(margin, cell.zero<C>())
    part = Level { shape, coarse: corners, predictor, scale, markers: quantizer.unknown() }
    around = view.box(box.x, box.y, z, shape)
    level.encode_planes(part, first, end, cells, around, quantizer, edit writer, edit unkept)
  }

  8 * writer.finish().size
}
