fn store<C: Cell>(codes: [u32], cells: [C]) -> List<u8> {
  var writer = Writer.new()
  writer.put_run(:y, codes, cells)
  writer.finish()
}

fn reader_of(stored: [u8]) -> Reader { Reader.new(stored) else panic("it has its four streams") }

test "runs of codes come back along each axis" (runs: List<(Axis, u32, List<u32>)>) {
  var writer = Writer.new()
  for (axis, first, rest) in runs { writer.put_run<F32>(axis, [first].list() + rest, []) }
  stored = writer.finish()

  var reader = reader_of(stored)
  for (axis, first, rest) in runs {
    var codes = List.filled(1 + rest.size, u32(0))
    expect not reader.is_at_end()
    expect reader.read_codes(axis, edit codes) and codes == [first].list() + rest
  }

  expect reader.is_at_end()
}

test "a whole cell is stored once for as long as it repeats" {
  (marker, other): (u64, u64) = (0x7ff8_0000_0000_07a2, 0xfff0_0000_0000_0000)
  stored = store([whole, 1000, whole, whole, 2], [marker, 1, marker, other, 1])
  var reader = reader_of(stored), codes = [u32(0); 5], cells = [u64(9); 5]
  expect reader.read_codes(:y, edit codes) and codes == [whole, 1000, repeat, whole, 2]
  expect reader.read_whole_cells(codes, edit cells) and cells == [marker, 9, marker, other, 9]
  expect reader.is_at_end() and reader.raw.size == 1 + 8 + 8
}

test "a repeat of nothing is refused" {
  stored = store<F32>([repeat], [])
  var reader = reader_of(stored), cells = [F32(0)]
  expect not reader.read_whole_cells([repeat], edit cells)
}

test "missing raw bits are noticed" {
  stored = store<F32>([whole], [])
  var reader = reader_of(stored), codes = [u32(7)], cells = [F32(0)]
  expect reader.read_codes(:y, edit codes) and reader.read_whole_cells(codes, edit cells)
  expect not reader.is_at_end()
}

test "a slab that's cut short or has extra bytes is refused" {
  stored = store([whole, 1000], [1.5, 2.5])
  expect Reader.new(stored[..each(0..stored.size)]) is none
  expect Reader.new(stored + [0]) is none
}
