import random

type Run = Int where 1 <= it <= max_run

// Writes the codes in runs of this many.
fn encode(codes: [u32], run_size: Run = 100) -> List<u8> {
  var writer = Writer.new()
  for run in codes.chunks(run_size) { writer.put(run.size, (edit room) => room.copy_from(run)) }
  writer.finish()
}

fn decodes_as(stored: [u8], codes: [u32], run_size: Run = 100) -> Bool {
  var reader = Reader.new(stored)
  for run in codes.chunks(run_size) {
    edit found = reader.next(run.size) catch _ { return false }
    if found != run { return false }
  }

  reader.is_at_end()
}

fn normal_codes(count: Size, spread: F64, edit rng: random.Rng) -> List<u32> {
  List.filled_by(count, _ => {
    miss = (spread * rng.normal()).round().to_int_clamped(-(1 << 30), 1 << 30)
    u32(if miss < 0 { 1 - 2 * miss } else { 2 + 2 * miss })
  })
}

fn entropy_in_bytes(codes: [u32]) -> F64 {
  var counts = Map<u32, Int>()
  for code in codes { counts.increment(code) }
  counts.values().sum(count => F64(count) * (F64(codes.size) / F64(count)).log2()) / 8.0
}

test "decoding undoes encoding" (codes: List<u32>, written: Run, read: Run) {
  expect decodes_as(encode(codes, written), codes, read)
}

test "calm and rough stretches come back" (seed: u32, written: Run, read: Run) {
  var rng = random.new(seed), codes = List<u32>()
  for _ in 0..3 {
    codes.append(normal_codes(rng.below(5000), 3.0.powi(rng.below(20) - 3), edit rng))
  }

  for _ in 0..rng.below(codes.size / 50 + 1) {
    codes.insert(rng.below(codes.size), u32(rng.below(2)))
  }

  expect decodes_as(encode(codes, written), codes, read)
}

test "codes of any size take close to their entropy" {
  var rng = random.new(1)
  codes = normal_codes(150_000, each(0.3, 0.5, 0.8, 2.0, 5.0, 40.0), edit rng)
  stored = encode(codes)
  expect decodes_as(stored, codes) and F64(stored.size) < 1.035 * entropy_in_bytes(codes)
}

test "a block of one code takes no bits for each" {
  codes = List.filled(max_block + 1, first_steps)
  stored = encode(codes)
  expect decodes_as(stored, codes) and stored.size == 8 + 6
}

test "a stream that's cut short, or asked for too many codes or too few, is refused" {
  var rng = random.new(1)
  codes = normal_codes(1100, each(0.5, 9.0, 1e7), edit rng)
  stored = encode(codes)
  expect not decodes_as(stored, codes + [2]) and not decodes_as(stored, codes[..codes.size - 1])
  for size in 0..stored.size by 7 { expect not decodes_as(stored[..size], codes) }
}

test "a block that has no codes, too many, or escapes to spare is refused" {
  expect decodes_as([1, 1, 1, 0, 0, 0], [2])
  expect not decodes_as([0, 1, 0, 0, 1, 1, 1, 0, 0, 0], [2])
  expect not decodes_as([0x81, 0x80, 0x10, 1, 1, 0, 0, 0], List.filled(max_block + 1, first_steps))
  expect not decodes_as([1, 1, 1, 0, 1, 1, 5, 0], [2])
}

test "no damage crashes the reader" (seed: u32) {
  var rng = random.new(seed)
  codes = normal_codes(2500, 3.0.powi(rng.below(6) - 2), edit rng)
  stored = encode(codes)
  expect decodes_as(stored, codes)
  for _ in 0..10 {
    var damaged = copy stored
    damaged[rng.below(min(stored.size, 1 << rng.below(13)))] = u8.wrap(rng.next())
    _ = decodes_as(damaged, codes)
  }
}
