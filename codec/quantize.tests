import math
import ./codes { rebuild, rebuild_run }

// Returns one cell's code and rebuilt value, having checked that the decoder would agree.
fn quantize<C: Cell>(wanted: C, predicted: C, max_error: F64, markers: [C] = []) -> (u32, C) {
  quantizer = Quantizer<C>.new(:absolute(max_error), markers)
  var codes = [u32(0)], rebuilt = [predicted], decoded = [predicted]
  has_whole = quantizer.quantize_run([wanted], [predicted], edit codes, edit rebuilt)
  expect has_whole == (codes[0] == whole)
  expect rebuild_run(quantizer.step(), [predicted], codes, edit decoded) == has_whole
  expect rebuilt[0].is_same(if has_whole { wanted } else { decoded[0] })
  (codes[0], rebuilt[0])
}

test "a miss is rounded to the nearest step" {
  codes = [10.0, 9.2, 11.1, 7.9, 12.4].map(wanted => quantize(wanted, 10.0, 0.5).0)
  expect codes == [2, 3, 4, 5, 6]
}

test "a miss of exactly the allowed error isn't stored whole" {
  expect quantize(3.0, 2.5, 0.5).0 == 4
}

test "a cell is stored whole if the final rounding takes it past the limit" {
  // Floats are 2 apart here. One step of 2.8 is near enough to 4, but it rounds to 2.
  expect quantize(F32(16777220.0), F32(16777216.0), 1.4) == (whole, 16777220.0)
}

test "a distance that only rounds to the limit isn't near" { expect not is_near(1.0, -1e-30, 1.0) }

fn narrow_limit(max_error: F64) -> F32 {
  :absolute(rule) = Quantizer<F32>.new(:absolute(max_error), []).rule else panic("it's absolute")
  rule.max_error
}

test "the limit for 32-bit cells is never above the one that was asked for" {
  expect F64(narrow_limit(0.1)) < 0.1
  expect narrow_limit(1e300) == F32.max_value()
  expect narrow_limit(1e-300) == 0.0
}

test "a huge miss is stored whole" {
  expect quantize(1e30, 0.0, 1.0) == (whole, 1e30)
  expect quantize(F64.max_value(), -F64.max_value(), 1.0).0 == whole
}

test "with no error allowed, only the same bits will do" {
  expect quantize(1.5, 1.5, 0.0).0 == 2
  expect quantize(-0.0, 0.0, 0.0).0 == whole
}

test "a marker is kept exactly, and nothing else becomes one" {
  expect quantize(-9999.0, -9999.0, 1.0, [-9999.0]) == (2, -9999.0)
  expect quantize(-9999.0, -9998.9, 1.0, [7.0, -9999.0]) == (whole, -9999.0)
  expect quantize(-9998.9, -9999.0, 1.0, [-9999.0, 7.0]) == (whole, -9998.9)
}

test "a long list of markers gives the codes that a short one does" {
  values = [-9999.0, -9998.9, 0.0, -0.0, 0.1, 7.0, F64.infinity(), F64.nan()]
  short: List<F64> = [0.0, F64.nan(), -9999.0]
  long = short + List.filled_by(max_few, n => 1e6 - F64(n))
  (wanted, predicted) = (each(values), each(values))
  (code, rebuilt) = quantize(wanted, predicted, 1.0, long)
  (expected_code, expected) = quantize(wanted, predicted, 1.0, short)
  expect code == expected_code and rebuilt.is_same(expected)
}

test "any 32-bit cell is rebuilt within the limit" (wanted: u32, predicted: u32, error: u32) {
  max_error = F64(F32.from_bits(error % 0x7f80_0000))
  (_, rebuilt) = quantize(wanted, predicted, max_error)
  if wanted.number().is_finite() {
    (a, b) = (F64(wanted.number()), F64(rebuilt.number()))
    expect math.exact_sum([max(a, b), -min(a, b), -max_error]) <= 0.0
  } else {
    expect rebuilt == wanted
  }
}

// Tries each cell by itself, since one that fails spoils its run.
fn expect_attempts_agree<C: Cell + Equal>(values: [C], max_error: F64) {
  quantizer = Quantizer<C>.new(:absolute(max_error), values[..1])
  for wanted in values {
    for predicted in values {
      var codes = [u32(0)], rebuilt = [predicted]
      if quantizer.attempt_run([wanted], [predicted], edit codes, edit rebuilt) {
        expect (codes[0], rebuilt[0]) == quantize(wanted, predicted, max_error, values[..1])
      }
    }
  }
}

test "an attempt that succeeds gives what the full check would" {
  values = [1.0, 0.0, -0.0, 1e-44, 1.0005, 0.3, 2145386.5, -7e8, 3e38, F64.infinity(), F64.nan()]
  max_error = each(0.0, 1e-44, 1e-9, 1e-3, 0.5, 1e38)
  expect_attempts_agree(values.map(x => x.bits()), max_error)
  expect_attempts_agree(values.map(x => F32(x).bits()), max_error)
}

test "an attempt succeeds on ordinary cells, and not if any is a marker" {
  quantizer = Quantizer<F32>.new(:absolute(0.01), [-9999.0])
  var wanted = [F32(10.3); 40], codes = [u32(0); 40], rebuilt = [F32(0); 40]
  expect quantizer.attempt_run(wanted, [9.0; 40], edit codes, edit rebuilt)
  wanted[each(0, 17, 39)] = -9999.0
  expect not quantizer.attempt_run(wanted, [9.0; 40], edit codes, edit rebuilt)
}

// Like `quantize`, for a relative limit.
fn climbed<C: Cell>(
  wanted: C,
  predicted: C,
  fraction: F64,
  floor: F64 = 0.0,
  markers: [C] = [],
) -> (u32, C) {
  quantizer = Quantizer<C>.new(:relative(fraction, floor), markers)
  var codes = [u32(0)], rebuilt = [predicted], decoded = [predicted]
  has_whole = quantizer.quantize_run([wanted], [predicted], edit codes, edit rebuilt)
  expect has_whole == (codes[0] == whole)
  expect rebuild(quantizer.steps(), [predicted], codes, edit decoded) == has_whole
  expect rebuilt[0].is_same(if has_whole { wanted } else { decoded[0] })
  (codes[0], rebuilt[0])
}

test "a relative miss takes the same steps at any size" {
  unit = each(1e-300, -1.0, 1e300)
  codes = [1.009, 0.98, 1.02, 0.96, 1.04].map(ratio => climbed(ratio * unit, unit, 0.01).0)
  expect codes == [2, 3, 4, 5, 6]
}

test "no number of steps is taken for a zero" {
  wanted = (0.01 * F64(each(-70..70))).exp()
  (code, rebuilt) = climbed(wanted, 1.0, 0.01)
  expect code >= first_steps and rebuilt.is_near(wanted, 0.01 * wanted)
}

test "a zero has a code that keeps its sign, whatever was predicted" {
  (wanted, predicted) = (each(0.0, -0.0), each(0.0, -0.0, 1e-9, -5.0, F64.nan()))
  (code, rebuilt) = climbed(wanted, predicted, 0.01, floor: each(0.0, 1.0))
  expect rebuilt.is_same(wanted) and code != whole
  expect (code == first_steps) == predicted.is_same(wanted)
}

test "a cell under the floor becomes a zero, unless that's a marker" {
  expect climbed(-1e-9, 3.0, 0.01, floor: 1e-6) == (plus_zero, 0.0)
  (code, rebuilt) = climbed(1e-9, 2e-6, 0.01, floor: 1e-6, markers: [0.0])
  expect code != whole and 0.0 < rebuilt <= 1e-6
}

test "leaving out a floor gives the rule that no floor would have" {
  (cells, markers) = ([F32(1e-9), 3.0, 1e30], [F32(0)][..each(0, 1)])
  stricter = Quantizer<F32>.new(:relative(0.01, 1e-6), markers, cells).without_floor()
  expect stricter?.rule == Quantizer<F32>.new(:relative(0.01, 0.0), markers, cells).rule
}

test "a product that only rounds up to the distance isn't near" {
  expect not is_relatively_near(4.0 * 5e-324, 3.0 * 5e-324, 0.25, 0.0)
}

test "any 32-bit cell is rebuilt within its own limit" (wanted: u32, miss: i32, limit: u32) {
  predicted = wanted +% u32.wrap(miss >> (limit % 32))
  fraction = F64(F32.from_bits(0x3f7f_ffff - (limit >> (2 + limit % 7)) % 0x3f80_0000))
  floor = if limit % 3 == 0 { F64(F32.from_bits(predicted % 0x7f80_0000)) } else { 0.0 }
  (_, rebuilt) = climbed(wanted, predicted, fraction, floor)
  (a, b) = (F64(wanted.number()), F64(rebuilt.number()))
  if a.is_finite() and a != 0.0 {
    // The product of two 32-bit floats is exact in 64 bits.
    expect math.exact_sum([max(a, b), -min(a, b), -max(fraction * a.abs(), floor)]) <= 0.0
    expect a * b >= 0.0
  } else {
    expect rebuilt == wanted
  }
}
