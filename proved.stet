// A generic function is only proved for the types that it's called with, so this calls the package
// with each type of cell.

import ./codec/bounds { Bounds }
import ./codec/coder
import ./codec/quantize { Quantizer }
import ./codec/trim
import ./gridpress { Cell, Limit, Shape }

pub fn with_f32(cells: [F32], shape: Shape, limit: Limit, missing: [F32], stored: [u8]) {
  call_each(cells, shape, limit, missing, stored)
}

pub fn with_f64(cells: [F64], shape: Shape, limit: Limit, missing: [F64], stored: [u8]) {
  call_each(cells, shape, limit, missing, stored)
}

pub fn with_u32(cells: [u32], shape: Shape, limit: Limit, missing: [u32], stored: [u8]) {
  call_each(cells, shape, limit, missing, stored)
}

pub fn with_u64(cells: [u64], shape: Shape, limit: Limit, missing: [u64], stored: [u8]) {
  call_each(cells, shape, limit, missing, stored)
}

fn call_each<C: Cell>(cells: [C], shape: Shape, limit: Limit, missing: [C], stored: [u8]) {
  match limit {
    :absolute(max_error) => { _ = gridpress.compress(cells, shape, max_error, missing) }
    :relative(fraction, floor) => {
      _ = gridpress.compress_relative(cells, shape, fraction, floor, missing)
    }
  }

  _ = gridpress.compress_bounded(cells, shape, limit, 0.0, 1.0, missing)
  predicted = gridpress.decompress<C>(stored).cells

  quantizer = Quantizer<C>.new(limit, missing)
  var encoder = coder.Encoder.new(), decoder = coder.Decoder.new(stored)
  var codes = List.filled(cells.size, u32(0)), checked = copy cells, decoded = copy cells
  coder.stretch_comes_back(
    edit encoder,
    edit decoder,
    cells,
    predicted,
    quantizer,
    edit codes,
    edit checked,
    edit decoded,
  )

  _ = trim.trimming_keeps_the_limit(Bounds { lowest: 0.0 }, quantizer, cells, edit decoded)
}
