fn corrected(wanted: [F64], predicted: [F64], quantizer: Quantizer<F64>) -> List<F64> {
  var flips = List.filled(wanted.size.ceil_div(8), u8(0xff)), signed = copy predicted
  find_flips(wanted, predicted, quantizer, edit flips)
  flip(flips, predicted, edit signed)
  signed
}

test "each prediction gets its cell's sign, in a run of any size" (signs: List<(Bool, Bool)>) {
  run = signs + List.filled(each(0, 16), (true, false))
  wanted = run.map(((is_minus, _)) => if is_minus { -3.0 } else { 3.0 })
  predicted = run.map(((_, is_minus)) => if is_minus { -6.0 } else { 6.0 })
  expect corrected(wanted, predicted, Quantizer.new(:relative(0.1, 0.0), []))
    == wanted.map(x => 2.0 * x)
}

test "a predicted zero is flipped too" {
  found = corrected([-1.0, 1.0], [0.0, -0.0], Quantizer.new(:relative(0.1, 0.0), []))
  expect found.map(x => has_minus(x)) == [true, false]
}

test "nothing is flipped for a zero, a marker or a cell under the floor" {
  wanted = [-0.0, -0.4, -9999.0, -F64.infinity(), -0.6]
  expect corrected(wanted, [1.0; 5], Quantizer.new(:relative(0.1, 0.5), [-9999.0]))
    == [1.0, 1.0, 1.0, 1.0, -1.0]
  expect corrected([-0.4], [1.0], Quantizer.new(:relative(0.1, 0.5), [0.0])) == [-1.0]
}
