import ./codes { repeat }
import ./markers { Markers }
import ./rows

const quantizer = Quantizer<u64>.new(:absolute(0.5), [])
const marker: u64 = 0x7ff8_0000_0000_07a2
const infinity: u64 = 0xfff0_0000_0000_0000

// Every cell has the same prediction. If that's the marker, each whole row is in a hole.
fn holes_of(prediction: u64, count: Size) -> u64 {
  rows.find_holes(List.filled(count, prediction), Markers<u64>.new([]))
}

fn store(cells: [u64], prediction: u64) -> List<u8> {
  var writer = Writer.new(), rebuilt = List.filled(cells.size, u64(0))
  guesses = List.filled(cells.size, prediction)
  predictions = Predictions { cells: guesses, holes: holes_of(prediction, cells.size) }
  writer.put_run(:y, cells, predictions, quantizer, edit rebuilt)
  expect rebuilt == cells
  writer.finish()
}

fn read_back(stored: [u8], count: Size, prediction: u64) -> List<u64> fails Damaged {
  var reader = Reader.new(stored, count), rebuilt = List.filled(count, u64(0))
  guesses = List.filled(count, prediction)
  predictions = Predictions { cells: guesses, holes: holes_of(prediction, count) }
  reader.next_run(:y, predictions, quantizer.steps(), edit rebuilt)
  if not reader.is_at_end() { fail Damaged {} }
  rebuilt
}

test "a whole cell is stored once for as long as it repeats" {
  cells = [marker, 0, marker, infinity, 0]
  stored = store(cells, 0)
  expect read_back(stored, 5, 0) == cells
  expect stored.ends_with([u8(0)].list() + marker.le_bytes() + infinity.le_bytes())
}

test "rows in a hole have no codes if they're just as predicted" {
  expect store([marker; 1024], marker) == [0, 0, 0, 64, 1, 0]
  expect read_back([0, 0, 0, 64, 1, 0], 1024, marker) == [marker; 1024]
}

test "islands in a hole come back" (islands: List<u16>, is_whole: Bool) {
  var cells = List.filled(if is_whole { 1024 } else { 1000 }, marker)
  for at in islands { cells[at % cells.size] = F64(at % 3).bits() }
  expect read_back(store(cells, marker), cells.size, marker) == cells
}

test "a repeat of nothing is refused" {
  expect read_back(one_code(2), 1, 0) == [0]
  expect read_back(one_code(u8(repeat)), 1, 0) fails Damaged {}
}

fn one_code(code: u8) -> List<u8> { [0, 6, 1, 0, 1, 1, code, 0, 0, 0] }

test "too many holes, or too few, are refused" {
  expect read_back(store([marker; 16], marker), 16, 0) fails Damaged {}
  expect read_back(store([0; 16], 0), 16, marker) fails Damaged {}
  expect Reader.new([0, 0, 0, 0xff, 0xff, 0xff, 0xff, 0x7f, 1, 0], 1000) fails Damaged {}
}

test "a slab that's cut short or has extra bytes is refused" {
  stored = store([marker, (1000.0 * quantizer.step()).bits()], 0)
  expect read_back(stored[..each(0..stored.size)], 2, 0) fails Damaged {}
  expect read_back(stored + [0], 2, 0) fails Damaged {}
}

const relative = Quantizer<F64>.new(:relative(0.01, 0.0), [])

// Every cell is predicted to be 1.
fn store_signed(cells: [F64]) -> List<u8> {
  var writer = Writer.new(is_relative: true), rebuilt = copy cells
  guesses = List.filled(cells.size, 1.0)
  writer.put_run(:x, cells, Predictions { cells: guesses, holes: 0 }, relative, edit rebuilt)
  writer.finish()
}

fn read_signed(stored: [u8], count: Size) -> List<F64> fails Damaged {
  var reader = Reader.new(stored, count, is_relative: true), rebuilt = List.filled(count, 0.0)
  guesses = List.filled(count, 1.0)
  reader.next_run(:x, Predictions { cells: guesses, holes: 0 }, relative.steps(), edit rebuilt)
  if not reader.is_at_end() { fail Damaged {} }
  rebuilt
}

test "a sign that wasn't predicted costs about a bit" {
  cells = List.filled_by(1000, i => if i * i % 1009 % 2 == 0 { 1.0 } else { -1.0 })
  stored = store_signed(cells)
  expect read_signed(stored, 1000) == cells and stored.size <= 1000 / 8 + 20
}

test "too many signs, or too few, are refused" {
  // It ends with one byte of flips, in the form for symbols that are all the same.
  stored = store_signed([-1.0; 8])
  start = stored.strip_suffix([1, 1, 0xff]) else panic("all eight are flipped")
  expect read_signed(stored, 8) == [-1.0; 8]
  expect read_signed(concat([start, [0]]), 8) fails Damaged {}
  expect read_signed(concat([start, [each(2, 9), 1, 0xff]]), 8) fails Damaged {}
}
