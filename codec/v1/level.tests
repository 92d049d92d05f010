import ../predict { Predictor }

// Waves, with a scattering of infinities and of spikes that are too high to predict.
fn rough_cells(shape: Shape) -> List<F32> {
  List.filled_by(shape.count(), i => {
    if i % 97 == 3 { F32.infinity() } else if i % 89 == 5 { 1e30 } else { (F32(i) * 0.01).sin() }
  })
}

test "the decoder rebuilds just what the encoder checked" {
  shape = each(Shape { x: 7, y: 4, z: 3 }, Shape { x: 130, y: 101, z: 23 })
  (cells, view) = (rough_cells(shape), View.of(shape))
  coarse = view.halved().gather(cells)
  quantizer = Quantizer<F32>.new(:absolute(1e-3), [])
  level = Level { shape, coarse, predictor: each(Predictor.all), markers: quantizer.uninterpolated }

  var rebuilt = List.filled(cells.size, F32(0)), unkept = List<F32>()
  slabs = encode(level, cells, view, quantizer, edit rebuilt)
  expect slabs.size == if shape.z == 3 { 1 } else { 3 }
  expect encode(level, cells, view, quantizer, edit unkept) == slabs
  expect decode(level, quantizer.step(), slabs.map(stored => stored[..])) == rebuilt
}

test "a slab with too few or too many cells is refused" {
  shape = Shape { x: 8, y: 4, z: 4 }
  (cells, view) = (rough_cells(shape), View.of(shape))
  coarse = view.halved().gather(cells)
  quantizer = Quantizer<F32>.new(:absolute(1e-3), [])
  level = Level { shape, coarse, predictor: :linear, markers: quantizer.uninterpolated }
  smaller = Level { ..level, shape: Shape { ..shape, z: 3 } }

  var unkept = List<F32>()
  slabs = encode(level, cells, view, quantizer, edit unkept)
  expect decode(smaller, quantizer.step(), [slabs[0][..]]) fails DamagedSlab {}
  fewer = encode(smaller, cells, View.of(smaller.shape), quantizer, edit unkept)
  expect decode(level, quantizer.step(), [fewer[0][..]]) fails DamagedSlab {}
}
