import ./predict { Predictor }
import ./refine { with_margins }
import ./v1/level as plain
import ./v1/refine as plain_refine

// Waves, with islands, and a scattering of infinities and of spikes that are too high to predict.
fn rough_cells(shape: Shape) -> List<F32> {
  List.filled_by(shape.count(), i => {
    wave = (F32(i) * 0.01).sin()
    if i % 997 == 3 {
      F32.infinity()
    } else if i % 89 == 5 {
      1e30
    } else if wave > 0.5 {
      -9999.0
    } else {
      wave
    }
  })
}

fn decoded(level: Level<F32>, step: F32, slabs: [[u8]]) -> List<F32> {
  var cells = List.filled(level.shape.count(), F32(0))
  decode(level, :even(step), slabs, 0, edit cells)
  cells
}

test "the decoder rebuilds just what the encoder checked, and what the plain version does" {
  shape = each(Shape { x: 7, y: 4, z: 3 }, Shape { x: 130, y: 101, z: 13 })
  (cells, view, predictor) = (rough_cells(shape), View.of(shape), each(Predictor.all))
  coarse = view.halved().gather(cells)
  quantizer = Quantizer<F32>.new(:absolute(1e-3), [-9999.0])
  level = Level {
    shape,
    coarse: with_margins(coarse),
    predictor,
    markers: quantizer.uninterpolated,
  }

  var rebuilt = List.filled(cells.size, F32(0)), unkept = List<F32>()
  slabs = encode(level, cells, view, quantizer, edit rebuilt)
  expect slabs.size == if shape.z == 3 { 1 } else { 3 }
  expect encode(level, cells, view, quantizer, edit unkept) == slabs
  expect decoded(level, quantizer.step(), slabs.map(stored => stored[..])) == rebuilt

  var expected = List.filled(cells.size, F32(0))
  plain_level = plain_refine.Level { shape, coarse, predictor, markers: quantizer.uninterpolated }
  _ = plain.encode(plain_level, cells, view, quantizer, edit expected)
  expect rebuilt == expected
}

test "a slab with too few or too many cells is refused" {
  shape = Shape { x: 8, y: 4, z: 4 }
  (cells, view) = (rough_cells(shape), View.of(shape))
  coarse = view.halved().gather(cells)
  quantizer = Quantizer<F32>.new(:absolute(1e-3), [])
  level = Level {
    shape,
    coarse: with_margins(coarse),
    predictor: :linear,
    markers: quantizer.uninterpolated,
  }

  smaller = Level { ..level, shape: Shape { ..shape, z: 3 } }

  var unkept = List<F32>()
  slabs = encode(level, cells, view, quantizer, edit unkept)
  expect decoded(smaller, quantizer.step(), [slabs[0][..]]) fails Damaged {}
  fewer = encode(smaller, cells, View.of(smaller.shape), quantizer, edit unkept)
  expect decoded(level, quantizer.step(), [fewer[0][..]]) fails Damaged {}
}
