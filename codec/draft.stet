// Encodes a grid's levels, from coarse to fine.
//
// A floor only loosens the limit, but using it can cost more than it saves. The edge of the zeros
// that it makes has to be stored, and the cells just above it are too rough to predict from. So all
// but the finest level are drafted both with it and without it, and the better draft is finished.

import parallel
import ./cell { Cell }
import ./container { EncodedLevel }
import ./quantize { Quantizer }
import ./refine
import ./sample
import ./shape { View }

// A level of up to this many cells leaves threads idle, so its two drafts are made at once. Those
// of larger ones take turns, which needs less memory.
const max_small = 1 << 18

// `coarse` is the last of the levels as it was rebuilt, with margins.
pub data Draft<C: Cell> {
  quantizer: Quantizer<C>,
  levels: List<EncodedLevel> = [],
  coarse: List<C>,
}

// The views go from fine to coarse, and `corners` has the lattice's cells.
pub fn encode<C: Cell>(
  cells: [C],
  views: [View],
  corners: [C],
  quantizer: Quantizer<C>,
) -> Draft<C> {
  // The levels are never checked against a looser limit than the one that's given.
  claim result.quantizer.is_as_strict_as(quantizer)

  finest = views.first() else return Draft.of(cells, [], corners, quantizer)
  var draft = if can_draft_twice(views) and quantizer.without_floor() is some(stricter) {
    first_small = max(views.count(view => view.shape.count() > max_small), 1)
    var (with_floor, without) = parallel.both_complete(
      () => Draft.of(cells, views[first_small..], corners, quantizer),
      () => Draft.of(cells, views[first_small..], corners, stricter),
    )

    with_floor.add_all(cells, views[1..first_small])
    without.add_all(cells, views[1..first_small])
    (bits_with, bits_without) = parallel.both_complete(
      () => with_floor.forecast(cells, finest),
      () => without.forecast(cells, finest),
    )

    if bits_without < bits_with { without } else { with_floor }
  } else {
    Draft.of(cells, views[1..], corners, quantizer)
  }

  // Nothing is predicted from the finest level, so that isn't kept.
  draft.add(cells, finest, is_kept: false)
  draft
}

// The coarser levels have a seventh as many cells as a cube, and a third as many as a plane. But
// they have as many as a single row, where a second draft would take too much time and memory.
fn can_draft_twice(views: [View]) -> Bool {
  views.size >= 2 and views[1..].sum(view => view.shape.count()) <= views[0].shape.count() * 2 / 5
}

fn Draft.of(cells: [C], views: [View], corners: [C], quantizer: Quantizer<C>) -> Draft<C> {
  claim identical(result.quantizer, quantizer)

  var draft = Draft { quantizer, coarse: refine.with_margins(corners) }
  draft.add_all(cells, views)
  draft
}

fn Draft.add_all(edit self, cells: [C], views: [View]) {
  for view in reverse views { @add(cells, view, is_kept: true) }
}

fn Draft.add(edit self, cells: [C], view: View, is_kept: Bool) {
  sample.Encoded { predictor, scale, slabs, rebuilt } =
    sample.encode_cheapest(cells, view, @coarse, @quantizer, is_kept)
  @levels.push(EncodedLevel { predictor, scale, slabs })
  @coarse = rebuilt
}

// About how many bits the levels would take with the finest added, which may have noise that the
// others don't. To save time, that's only tried on the scale of the level before.
fn Draft.forecast(self, cells: [C], finest: View) -> Int {
  last = @levels.last() else panic("a draft is only judged if it has a level")
  8 * @levels.sum(level => level.slabs.sum(slab => container.stored_size(slab)))
    + sample.forecast(cells, finest, @coarse, @quantizer, last.scale)
}
