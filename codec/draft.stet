// Encodes a grid's levels, from coarse to fine.
//
// A floor only loosens the limit, but using it can cost more than it saves. The edge of the zeros
// that it makes has to be stored, and the cells just above it are too rough to predict from. So all
// but the finest level are drafted both with it and without it, and the better draft is finished.

import parallel
import ./cell { Cell }
import ./container { EncodedLevel }
import ./quantize { Quantizer }
import ./refine
import ./sample
import ./shape { View }

// `coarse` is the last of the levels as it was rebuilt, with margins.
pub data Draft<C: Cell> {
  quantizer: Quantizer<C>,
  levels: List<EncodedLevel> = [],
  coarse: List<C>,
}

// The views go from fine to coarse, and `corners` has the lattice's cells.
pub fn encode<C: Cell>(
  cells: [C],
  views: [View],
  corners: [C],
  quantizer: Quantizer<C>,
) -> Draft<C> {
  // The levels are never checked against a looser limit than the one that's given.
  claim result.quantizer.is_as_strict_as(quantizer)

  finest = views.first() else return Draft.of(cells, [], corners, quantizer)

  // The coarser levels have a seventh as many cells as a cube, and a third as many as a plane. But
  // they have as many as a single row, where a second draft would take too much time and memory.
  (fifth, coarser) = (finest.shape.count() / 5, views[1..].sum(view => view.shape.count()))
  var draft = if 0 < coarser <= 2 * fifth and quantizer.without_floor() is some(stricter) {
    // It's quicker to make both at once, but for a plane that takes too much memory.
    ((with_floor, bits_with), (without, bits_without)) = if coarser <= fifth {
      parallel.both_complete(
        () => with_forecast(cells, views, corners, quantizer),
        () => with_forecast(cells, views, corners, stricter),
      )
    } else {
      (
        with_forecast(cells, views, corners, quantizer),
        with_forecast(cells, views, corners, stricter),
      )
    }

    // A forecast is rough, so a close call goes to the floor.
    if bits_without < bits_with * 19 / 20 { without } else { with_floor }
  } else {
    Draft.of(cells, views[1..], corners, quantizer)
  }

  // Nothing is predicted from the finest level, so that isn't kept.
  draft.add(cells, finest, is_kept: false)
  draft
}

fn Draft.of(cells: [C], views: [View], corners: [C], quantizer: Quantizer<C>) -> Draft<C> {
  claim identical(result.quantizer, quantizer)

  var draft = Draft { quantizer, coarse: refine.with_margins(corners) }
  for view in reverse views { draft.add(cells, view, is_kept: true) }
  draft
}

fn Draft.add(edit self, cells: [C], view: View, is_kept: Bool) {
  sample.Encoded { predictor, scale, slabs, rebuilt } =
    sample.encode_cheapest(cells, view, @coarse, @quantizer, is_kept)
  @levels.push(EncodedLevel { predictor, scale, slabs })
  @coarse = rebuilt
}

// Drafts all but the finest level, and says about how many bits they would take with that added. It
// may have noise that the others don't. To save time, it's only tried on the scale of the one
// before.
fn with_forecast<C: Cell>(
  cells: [C],
  views: [View],
  corners: [C],
  quantizer: Quantizer<C>,
) -> (Draft<C>, Int) {
  claim identical(result.0.quantizer, quantizer)

  draft = Draft.of(cells, views[1..], corners, quantizer)
  last = draft.levels.last() else panic("a draft is only judged if it has a level")
  bits = 8 * draft.levels.sum(level => level.slabs.sum(slab => container.stored_size(slab)))
    + sample.forecast(cells, views[0], draft.coarse, quantizer, last.scale)
  (draft, bits)
}
