import random

fn encode(runs: [List<u8>]) -> List<u8> {
  var writer = Writer.new()
  for run in runs { writer.put(run) }
  writer.finish()
}

fn decodes_as(stream: [u8], runs: [List<u8>]) -> Bool {
  var reader = Reader.new(stream)
  for run in runs {
    if reader.next_run(run.size) != run[..] { return false }
  }

  reader.is_at_end()
}

fn random_runs(count: Size, draw: fn(edit random.Rng) -> Int) -> List<List<u8>> {
  var rng = random.new(1)
  List.filled_by(count, _ => List.filled_by(1000, _ => u8(draw(edit rng))))
}

test "decoding undoes encoding" (any_runs: List<List<u8>>) {
  runs = any_runs.filter(run => not run.is_empty())
  expect decodes_as(encode(runs), runs)
}

test "every number of tokens that's left over from the lanes" {
  run = List.filled_by(each(1..=13), i => u8(i * i % 5))
  expect decodes_as(encode([run]), [run])
}

test "noise takes little more than its own size, across several blocks" {
  runs = random_runs(70, (edit rng) => rng.below(256))
  stream = encode(runs)
  expect decodes_as(stream, runs) and stream.size < 71_000
}

test "a likely token takes far less than a bit" {
  // The entropy is 0.081 bits a token, or 707 bytes.
  runs = random_runs(70, (edit rng) => Int(rng.chance(0.01)))
  stream = encode(runs)
  expect decodes_as(stream, runs) and stream.size < 780
}

test "a block of one token takes no bits for each" {
  runs = random_runs(32, (edit _) => 2)
  stream = encode(runs)
  expect decodes_as(stream, runs) and stream.size == 7
}

test "a stream that's cut short, or asked for too much, is refused" {
  run = List.filled_by(100, i => u8(i % 7))
  stream = encode([run])
  var long_reader = Reader.new(stream), short_reader = Reader.new(stream[..each(0..stream.size)])
  expect long_reader.next_run(101) is none
  expect short_reader.next_run(100) is none
}

test "a flip in the coded bits is refused, or gives other tokens" {
  run = List.filled_by(40, i => u8(i % 3))
  var stream = encode([run])

  // The coded bits come after two sizes and the frequencies.
  stream[each(2 + Frequencies.of(run).bytes().size..stream.size)] ^= u8(1) << each(0..8)
  expect not decodes_as(stream, [run])
}
