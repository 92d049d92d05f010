const quantizer = Quantizer<u64>.new(0.5, [])
const marker: u64 = 0x7ff8_0000_0000_07a2
const infinity: u64 = 0xfff0_0000_0000_0000
const zeros = Prediction<u64> { cells: [0; lanes], before: [0; lanes], is_in_hole: false }
const hole = Prediction<u64> { cells: [marker; lanes], before: [marker; lanes], is_in_hole: true }

// Stores one row, whose other lanes mustn't matter.
fn store(cells: [u64], prediction: Prediction<u64>) -> List<u8> {
  var writer = Writer.new(), row = [infinity + 1; lanes]
  row[..cells.size].copy_from(cells)
  _ = writer.put_row(Place { axis: :y, index: 0, count: cells.size }, row, prediction, quantizer)
  writer.finish()
}

fn read_back(stored: [u8], count: Size, prediction: Prediction<u64>) -> List<u64> fails Damaged {
  var reader = Reader.new(stored, count)
  row = reader.next_row(Place { axis: :y, index: 0, count }, prediction, quantizer.step)
  if not reader.is_at_end() { fail Damaged {} }
  row[..count]
}

test "a whole cell is stored once for as long as it repeats" {
  cells = [marker, 0, marker, infinity, 0]
  stored = store(cells, zeros)
  expect read_back(stored, 5, zeros) == cells
  expect stored.ends_with([u8(0)].list() + marker.le_bytes() + infinity.le_bytes())
}

test "a row in a hole has no codes if it's just as predicted" {
  expect store([marker; 3], hole) == [0, 0, 0, 1, 1, 0]
  expect read_back(store([marker; 3], hole), 3, hole) == [marker; 3]
  expect read_back(store([marker, 1.5.bits()], hole), 2, hole) == [marker, 1.5.bits()]
}

test "a repeat of nothing is refused" {
  expect read_back(one_code(2), 1, zeros) == [0]
  expect read_back(one_code(u8(repeat)), 1, zeros) fails Damaged {}
}

fn one_code(code: u8) -> List<u8> { [0, 6, 1, 0, 1, 1, code, 0, 0, 0] }

test "too many holes, or too few, are refused" {
  expect read_back(store([marker], hole), 1, zeros) fails Damaged {}
  expect read_back(store([0], zeros), 1, hole) fails Damaged {}
  expect Reader.new([0, 0, 0, 0xff, 0xff, 0xff, 0xff, 0x7f, 1, 0], 1000) fails Damaged {}
}

test "a slab that's cut short or has extra bytes is refused" {
  stored = store([marker, 1000.0.bits()], zeros)
  expect read_back(stored[..each(0..stored.size)], 2, zeros) fails Damaged {}
  expect read_back(stored + [0], 2, zeros) fails Damaged {}
}
