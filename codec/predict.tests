const nan = F64.nan()
const infinity = F64.infinity()

fn predict<C: Cell>(predictor: Predictor, line: [C], markers: [C] = []) -> C {
  neighbors = Neighbors {
    far_before: line[0..1],
    before: line[1..2],
    after: line[2..3],
    far_after: line[3..4],
  }

  var predicted = [line[0]]
  predict_run(predictor, neighbors, Markers<C>.new(markers), edit predicted)
  predicted[0]
}

test "linear takes the mean of the near neighbors" {
  expect predict(:linear, [100.0, 1.0, 4.0, -70.0]) == 2.5
}

test "cubic is exact on any cubic" (a: i8, b: i8, c: i8, d: i8) {
  line = [-3.0, -1.0, 1.0, 3.0].map(t => ((F64(a) * t + F64(b)) * t + F64(c)) * t + F64(d))
  expect predict(:cubic, line) == F64(d)
}

test "cubic is exact on a parabola that lacks a far neighbor" (a: i8, b: i8, c: i8) {
  var line = [-3.0, -1.0, 1.0, 3.0].map(t => (F64(a) * t + F64(b)) * t + F64(c))
  line[each(0, 3)] = nan
  expect predict(:cubic, line) == F64(c)
}

test "with one near neighbor, its side is carried on" {
  predictor = each(Predictor.all)
  hole = each(nan, infinity, -infinity)
  expect predict(predictor, [1.0, 3.0, hole, 50.0]) == 4.0
  expect predict(predictor, [50.0, hole, 3.0, 1.0]) == 4.0
  expect predict(predictor, [hole, 3.0, hole, 50.0]) == 3.0
  expect predict(predictor, [hole, 3.0, 5.0, hole]) == 4.0
}

test "a listed marker isn't interpolated" {
  expect predict(:cubic, [1.0, 3.0, -9999.0, -9999.0], [-9999.0]) == 4.0
  expect predict(:cubic, [1.0, 3.0, -9999.0, 1e20], [1e20, -9999.0]) == 4.0
  expect predict(:cubic, [1.0, -9999.0, -9999.0, 5.0], [-9999.0]) == -9999.0
}

test "inside a hole, a NaN's payload is carried on" {
  line: List<u32> = [0, 0xffc0_1234, 0x7f80_0000, 0]
  expect predict(each(Predictor.all), line) == 0xffc0_1234
}

test "the largest floats don't overflow where they're level" {
  expect predict(each(Predictor.all), [F32.max_value(); 4]) == F32.max_value()
}

test "a cell gets the same prediction in a block as by itself" (picks: [u8; 43], size: u8) {
  choices = [1.0, 2.5, -7.0, 0.1, 0.3, 1e308, -1e308, 11.0, 12.0, 13.0, -9999.0, 1e20, nan]
  line = picks.map(pick => choices[Int(pick) % choices.size].bits())
  markers = [(-9999.0).bits(), 1e20.bits()]
  neighbors = Neighbors {
    far_before: line,
    before: line[1..],
    after: line[2..],
    far_after: line[3..],
  }

  for predictor in Predictor.all {
    var predicted = List.filled(block_size + size % 25, u64(0))
    predict_run(predictor, neighbors, Markers<u64>.new(markers), edit predicted)
    for k, found in predicted { expect found == predict(predictor, line[k..k + 4], markers) }
  }
}
