// Chooses a level's predictor, by really encoding a sample of the level with each of them.
//
// A small level is its own sample. A larger one's is a number of boxes (regions.stet), each of
// which is encoded as a little level of its own, from the cells that were rebuilt for the coarser
// one. The boxes are stored in a few slabs, so that threads can share them.
//
// Under a relative limit, each predictor is tried on both scales, and costs what it does on the
// better one. A density is smooth in its logarithm, and a wind in its own value, even through zero.

import parallel
import ./cell { Cell }
import ./container { EncodedLevel }
import ./level
import ./predict { Predictor, Scale }
import ./quantize { Quantizer }
import ./refine { Level, margin }
import ./regions { Region, Sample, min_cells }
import ./shape { Shape, View }
import ./slab
import ./threads

// A sample has a slab for each `slab_cells`, up to `max_slabs`.
const slab_cells = 1 << 15
const max_slabs = 8

// A level with fewer cells than this takes less time than asking another thread would save.
const min_shared = 256

// An odd plane is predicted from planes that are up to three away (predict.stet). A box's second
// plane is odd, and so is its last, so it needs this many more on either side.
const planes_before = 2
const planes_after = 3

// The bits that a sample took to store, with its Huffman codes and its whole cells.
pub data Costs { linear: Size, cubic: Size }

pub fn Costs.cheapest(self) -> Predictor {
  claim @of(result) == min(@linear, @cubic)
  claim if @linear == @cubic { result == :linear }

  if @cubic < @linear { :cubic } else { :linear }
}

// A tie goes to the plain scale.
fn cheaper_scale(plain_bits: Size, logarithmic_bits: Size) -> Scale {
  if logarithmic_bits < plain_bits { :logarithmic } else { :plain }
}

spec fn Costs.of(self, predictor: Predictor) -> Int {
  match predictor {
    :linear => @linear
    :cubic => @cubic
  }
}

// A level that's to be encoded. `view` picks it out of `cells`, and `coarse` is the coarser level
// as it was rebuilt, with margins.
pub data Source<C: Cell> { cells: [C], view: View, coarse: [C], quantizer: read Quantizer<C> }

// `rebuilt` is what the decoder will make of the level, if that was asked for. It has margins.
pub data Encoded<C: Cell> { level: EncodedLevel, rebuilt: List<C> }

// Encodes the level with the predictor that's cheaper on its sample.
pub fn Source.encode_cheapest(self, is_kept: Bool) -> Encoded<C> {
  // What's stored is the level as it's encoded with the predictor and the scale that are reported.
  claim identical(result, @encode_with(result.level.predictor, result.level.scale, is_kept))
  claim @quantizer.is_relative() or result.level.scale is :plain

  // No other predictor or scale was cheaper, and cubic was only taken if linear cost more.
  spec picked = @pick_sample().boxes
  spec other = if @quantizer.is_relative() { Scale.logarithmic } else { Scale.plain }
  claim if @view.shape.count() > min_cells {
    is_best(
      result.level.predictor,
      @costs(picked, result.level.scale).of(result.level.predictor),
      @costs(picked, :plain),
      @costs(picked, other),
    )
  } else {
    is_best(
      result.level.predictor,
      result.level.bits(),
      Costs {
        linear: @encode_with(:linear, :plain, is_kept).level.bits(),
        cubic: @encode_with(:cubic, :plain, is_kept).level.bits(),
      },
      Costs {
        linear: @encode_with(:linear, other, is_kept).level.bits(),
        cubic: @encode_with(:cubic, other, is_kept).level.bits(),
      },
    )
  }

  if @view.shape.count() > min_cells { @encode_large(is_kept) } else { @encode_small(is_kept) }
}

// Whether a predictor that cost this much was the one to choose, given the costs on two scales.
spec fn is_best(chosen: Predictor, bits: Int, first: Costs, second: Costs) -> Bool {
  bits == min(min(first.linear, second.linear), min(first.cubic, second.cubic))
    and (chosen is :linear) == (bits == min(first.linear, second.linear))
}

// Tries each way on some boxes, and then encodes the level in the cheapest.
fn Source.encode_large(self, is_kept: Bool) -> Encoded<C> {
  boxes = @pick_sample().boxes
  plain = @costs(boxes, :plain)
  logarithmic = if @quantizer.is_relative() { @costs(boxes, :logarithmic) } else { plain }
  predictor = Costs {
    linear: min(plain.linear, logarithmic.linear),
    cubic: min(plain.cubic, logarithmic.cubic),
  }.cheapest()

  scale = match predictor {
    :linear => cheaper_scale(plain.linear, logarithmic.linear)
    :cubic => cheaper_scale(plain.cubic, logarithmic.cubic)
  }

  @encode_with(predictor, scale, is_kept)
}

// The level is its own sample, so the winner needn't be encoded again.
fn Source.encode_small(self, is_kept: Bool) -> Encoded<C> {
  (linear, cubic) = threads.both(
    is_at_once: @view.shape.count() >= min_shared,
    () => @encode_on_cheaper_scale(:linear, is_kept),
    () => @encode_on_cheaper_scale(:cubic, is_kept),
  )

  match Costs { linear: linear.level.bits(), cubic: cubic.level.bits() }.cheapest() {
    :linear => linear
    :cubic => cubic
  }
}

fn Source.encode_on_cheaper_scale(self, predictor: Predictor, is_kept: Bool) -> Encoded<C> {
  plain = @encode_with(predictor, :plain, is_kept)
  if not @quantizer.is_relative() { return plain }
  logarithmic = @encode_with(predictor, :logarithmic, is_kept)
  match cheaper_scale(plain.level.bits(), logarithmic.level.bits()) {
    :plain => plain
    :logarithmic => logarithmic
  }
}

fn Source.encode_with(self, predictor: Predictor, scale: Scale, is_kept: Bool) -> Encoded<C> {
  // The predictor and the scale that are reported are read from the level that was encoded.
  claim result.level.predictor == predictor and result.level.scale == scale

  size = if is_kept { @view.shape.count() } else { 0 }
  var rebuilt = List.filled(size + 2 * margin, cell.zero<C>())
  markers = @quantizer.uninterpolated
  current = Level { shape: @view.shape, coarse: @coarse, predictor, scale, markers }
  slabs = level.encode(current, @cells, @view, @quantizer, edit rebuilt[margin..margin + size])
  Encoded {
    level: EncodedLevel { predictor: current.predictor, scale: current.scale, slabs },
    rebuilt,
  }
}

// About how many bits the whole level would take on this scale, going by its sample.
pub fn Source.forecast(self, scale: Scale) -> Int {
  Sample { boxes, population } = @pick_sample()
  Costs { linear, cubic } = @costs(boxes, scale)
  min(linear, cubic) * population / boxes.size
}

fn Source.pick_sample(self) -> Sample { regions.pick(@view.shape, @coarse, @quantizer) }

pub fn Source.costs(self, boxes: [Region], scale: Scale) -> Costs {
  count = (boxes.sum(box => box.shape.count()) / slab_cells).clamp(1, min(boxes.size, max_slabs))

  // Each slab is a pair of jobs, one for each predictor.
  bits = parallel.filled_by(2 * count, job => {
    part = boxes[job / 2 * boxes.size / count..(job / 2 + 1) * boxes.size / count]
    @cost(part, Predictor.all[job % 2], scale)
  })

  Costs {
    linear: bits.chunks(2).map(pair => pair[0]).sum(),
    cubic: bits.chunks(2).map(pair => pair[1]).sum(),
  }
}

// The bits in a slab that has these boxes.
fn Source.cost(self, boxes: [Region], predictor: Predictor, scale: Scale) -> Int {
  var writer = slab.Writer.new(@quantizer.is_relative()), unkept = List<C>()
  var corners = List.filled(margin, cell.zero<C>())
  for box in boxes {
    @view.box(box.x, box.y, box.z, box.shape).prefetch(@cells)

    // The planes on either side of a box aren't encoded, but it's predicted from them.
    first = min(box.z, planes_before)
    (z, end) = (box.z - first, first + box.shape.z)
    shape = Shape { ..box.shape, z: min(end + planes_after, @view.shape.z - z) }
    corners.truncate(margin)
    Region { ..box, z, shape }.in_coarse(@view.shape).append_to(edit corners, @coarse)
    corners.grow_by(margin, cell.zero<C>())
    part = Level { shape, coarse: corners, predictor, scale, markers: @quantizer.uninterpolated }
    around = @view.box(box.x, box.y, z, shape)
    level.encode_planes(part, first, end, @cells, around, @quantizer, edit writer, edit unkept)
  }

  8 * writer.finish().size
}
