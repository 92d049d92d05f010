// Writes a file in version 1 of the format, as the first release would have, given each level's
// predictor.

import gridpress { Cell, Predictor, Shape }
import ../codec/cell
import ../codec/container { Header }
import ../codec/quantize { Quantizer }
import ../codec/shape as shapes { View }
import ../codec/v1/level
import ../codec/v1/refine { Level }

pub fn compress<C: Cell>(
  cells: [C],
  shape: Shape,
  max_error: F64,
  missing: [C],
  predictors: [Predictor],
) -> List<u8> {
  quantizer = Quantizer<C>.new(:absolute(max_error), missing, cells)
  var views = View.of(shape.packed()).halvings()
  var coarse = (views.pop() else panic("the halvings end with the lattice")).gather(cells)
  header = Header {
    version: 1,
    float_bits: C.Number.float_bits(),
    shape,
    limit: :absolute(max_error),
    step: F64(quantizer.step()),
    markers: missing.map(marker => marker.pattern()),
    lattice: coarse.map(each_cell => each_cell.pattern()),
  }

  var levels = List<container.EncodedLevel>()
  for number, view in views.reversed() {
    current = Level {
      shape: view.shape,
      coarse,
      predictor: predictors[number],
      markers: quantizer.uninterpolated,
    }

    var rebuilt = List.filled(view.shape.count(), cell.zero<C>())
    slabs = level.encode(current, cells, view, quantizer, edit rebuilt)
    levels.push(container.EncodedLevel { predictor: predictors[number], slabs })
    coarse = rebuilt
  }

  container.assemble(header, levels)
}
