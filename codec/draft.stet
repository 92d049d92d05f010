// Encodes a grid's levels, from coarse to fine.
//
// A floor only loosens the limit, but using it can cost more than it saves. The edge of the zeros
// that it makes has to be stored, and the cells just above it are too rough to predict from. So all
// but the finest level are drafted both with it and without it, and the better draft is finished.

import ./cell { Cell }
import ./container { EncodedLevel }
import ./quantize { Quantizer }
import ./refine
import ./sample { Source }
import ./shape { View }
import ./threads

// What a second draft costs depends on the coarser levels' cells, which are counted in fifths of
// the finest's. A cube has under one fifth, so both drafts can be made at once. A plane has under
// two, and making them at once would take too much memory. A single row has five, and a second
// draft would take too much time and memory, even in turn.
const max_fifths_at_once = 1
const max_fifths_in_turn = 2

// A forecast is rough, so a close call goes to the floor. The file has to look smaller than this
// without it, as a percentage of its size with it.
const close_call_percent = 95

// `coarse` is the last of the levels as it was rebuilt, with margins.
pub data Draft<C: Cell> {
  quantizer: Quantizer<C>,
  levels: List<EncodedLevel> = [],
  coarse: List<C>,
}

// The views go from fine to coarse, and `corners` has the lattice's cells.
pub fn encode<C: Cell>(
  cells: [C],
  views: [View],
  corners: [C],
  quantizer: Quantizer<C>,
) -> Draft<C> {
  // The levels are never checked against a looser limit than the one that's given.
  claim result.quantizer.is_as_strict_as(quantizer)

  finest = views.first() else return Draft.of(cells, [], corners, quantizer)

  var draft = best_draft(cells, views, corners, quantizer)

  // Nothing is predicted from the finest level, so that isn't kept.
  draft.add(cells, finest, is_kept: false)
  draft
}

// Drafts all but the finest level, with the floor or without it.
fn best_draft<C: Cell>(
  cells: [C],
  views: [View],
  corners: [C],
  quantizer: Quantizer<C>,
) -> Draft<C> {
  claim result.quantizer.is_as_strict_as(quantizer)

  (fifth, coarser) = (views[0].shape.count() / 5, views[1..].sum(view => view.shape.count()))
  can_compare = 0 < coarser <= max_fifths_in_turn * fifth
  stricter = (if can_compare { quantizer.without_floor() } else { none })
    else return Draft.of(cells, views[1..], corners, quantizer)

  ((with_floor, bits_with), (without, bits_without)) = threads.both(
    is_at_once: coarser <= max_fifths_at_once * fifth,
    () => with_forecast(cells, views, corners, quantizer),
    () => with_forecast(cells, views, corners, stricter),
  )

  if bits_without < bits_with * close_call_percent / 100 { without } else { with_floor }
}

fn Draft.of(cells: [C], views: [View], corners: [C], quantizer: Quantizer<C>) -> Draft<C> {
  claim identical(result.quantizer, quantizer)

  var draft = Draft { quantizer, coarse: refine.with_margins(corners) }
  for view in reverse views { draft.add(cells, view, is_kept: true) }
  draft
}

fn Draft.add(edit self, cells: [C], view: View, is_kept: Bool) {
  sample.Encoded { level, rebuilt } = @source(cells, view).encode_cheapest(is_kept)
  @levels.push(level)
  @coarse = rebuilt
}

// The level that comes next.
fn Draft.source(self, cells: [C], view: View) -> Source<C> {
  Source { cells, view, coarse: @coarse, quantizer: @quantizer }
}

// Drafts all but the finest level, and says about how many bits they would take with that added. It
// may have noise that the others don't. To save time, it's only tried on the scale of the one
// before.
fn with_forecast<C: Cell>(
  cells: [C],
  views: [View],
  corners: [C],
  quantizer: Quantizer<C>,
) -> (Draft<C>, Int) {
  claim identical(result.0.quantizer, quantizer)

  draft = Draft.of(cells, views[1..], corners, quantizer)
  last = draft.levels.last() else panic("a draft is only judged if it has a level")
  bits =
    draft.levels.sum(level => level.bits()) + draft.source(cells, views[0]).forecast(last.scale)
  (draft, bits)
}
