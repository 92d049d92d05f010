import random

data Packed { symbols: List<u8>, raw: List<u8>, escapes: List<u32> }

fn packed(layout: Layout, codes: [u32]) -> Packed {
  var chunk = [first_steps; chunk_size + max_run], escapes = [u32(0); chunk_size + lanes]
  chunk[..codes.size].copy_from(codes)
  var symbols = List.filled(layout.symbol_count(codes.size), u8(0))
  var raw = List.filled(layout.raw_size(codes.size), u8(0))
  found = layout.pack(chunk, codes.size, edit symbols, edit raw, edit escapes)
  Packed { symbols, raw, escapes: escapes[..found] }
}

fn unpacked(layout: Layout, parts: Packed, count: Count) -> List<u32>? {
  var codes = List.filled(chunk_size, u32(0))
  padded = parts.escapes + [u32(0); lanes]
  used = try layout.unpack(parts.symbols, parts.raw, padded, count, edit codes)
  expect used == parts.escapes.size
  codes.truncate(count)
  codes
}

test "quads, worked by hand" {
  parts = packed(:quads, [2, 3, 4, 9, 0, 1])
  expect parts == Packed { symbols: [0b11_10_01_00, 0b11_11], raw: [], escapes: [6, 0, 1] }
}

test "pairs, worked by hand" {
  // The ranks are 5, 8 and 70, which is 17 * 4 + 2.
  parts = packed(:pairs(2), [7, 10, 72])
  expect parts.symbols == [0x21, 0x0f] and parts.escapes == [4]
  expect parts.raw == [1, 0, 0, 0, 2, 0].map(n => u8(n)) + [u8(0); 26]
}

test "any codes come back from any layout" (layout: Layout, codes: List<u32>) {
  expect unpacked(layout, packed(layout, codes), codes.size) == codes
}

test "a whole chunk comes back, as does most of one" (layout: Layout, seed: u32) {
  var rng = random.new(seed)
  count = chunk_size - seed % 2 * rng.below(70)
  codes = List.filled_by(count, _ => u32(rng.below(1 << rng.below(layout.shift() + 7))))
  expect unpacked(layout, packed(layout, codes), count) == codes
}

test "too few escapes are refused" {
  layout = each(Layout.singles, :quads, :pairs(1))
  var parts = packed(layout, List.filled(40, u32(1000)))
  parts.escapes.truncate(each(0, 20, 39))
  expect unpacked(layout, parts, 40) is none
}

test "digits past the last code aren't taken for escapes" {
  parts = Packed { symbols: [0b11_11_01_11], raw: [], escapes: [6] }
  expect unpacked(:quads, parts, 2) == [9, 3]
}
