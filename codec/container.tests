import crc

const header = Header {
  version: 2,
  float_bits: 32,
  shape: Shape { x: 1, y: 3, z: 3 },
  limit: :absolute(0.5),
  step: 1.0,
  markers: [0xc61c_3c00],
  lattice: [1, 2, 3, 4],
}

const relative = Header { ..header, version: 3, limit: :relative(0.01, 1e300), growth: 0.02 }

const bounded = Header { ..header, version: 4, bounds: Bounds { lowest: -1.8, highest: 1e300 } }

fn stored(first: Header = header) -> List<u8> {
  assemble(first, [EncodedLevel { predictor: :cubic, slabs: [[7, 8]] }])
}

fn resealed(body: [u8]) -> List<u8> {
  var output = copy body
  output.put_le32(crc.crc32c(0, body))
  output
}

test "the parts are found as they were written" {
  bytes = stored()
  contents = parse(bytes)
  expect contents.header == header
  [only] = contents.levels else panic("nine cells make one level")
  expect only.shape == Shape { x: 3, y: 1, z: 3 } and only.predictor == :cubic
  expect only.slabs.size == 1 and only.slabs[0] == [7, 8]
}

test "a relative limit is stored with its own numbers" {
  expect parse(stored(relative)).header == relative
  expect version_for(relative.limit) == 3 and version_for(header.limit) == 2
}

test "bounds are stored with either kind of limit, in versions of their own" {
  (plain, version) = each((header, 4), (relative, 5))
  bounds = each(bounded.bounds, Bounds { lowest: 0.0 }, Bounds { highest: -5e-324 })
  expect version_for(plain.limit, has_bounds: true) == version

  given = Header { ..plain, version, bounds }
  expect parse(stored(given)).header == given
  expect stored(given).size == stored(plain).size + 16
}

test "large slabs are laid out as small ones are" {
  slab = List.filled_by(min_shared, i => u8.wrap(i / 3))
  bytes = assemble(header, [EncodedLevel { predictor: :cubic, slabs: [slab] }])
  expect parse(bytes).levels[0].slabs[0] == slab
  expect bytes == resealed(bytes[..bytes.size - checksum_size])
}

test "pieces are joined in order, in batches of any size" {
  pieces = List.filled_by(9, n => List.filled(n % 4 * min_shared / 8, u8(n)))
  var output = List.filled(pieces.flatten().size, u8(99))
  move_pieces(pieces, edit output, each(0, min_shared / 3, batch_size))
  expect output == pieces.flatten()
}

test "other files and other versions are told apart from damage" {
  expect parse("") fails :not_a_grid
  expect parse("CDF\u{1} and so on") fails :not_a_grid
  expect parse("GRDP\u{0} and so on") fails :unknown_version(0)
  expect parse("GRDP\u{6} and so on") fails :unknown_version(6)
}

test "a flipped bit, a lost end or an extra byte is noticed" {
  bytes = stored(each(header, relative, bounded))
  for at in 5..bytes.size {
    expect parse(bytes[..at - 1]) fails :damaged
    for bit in 0..8 {
      var flipped = copy bytes
      flipped[at] ^= u8(1) << bit
      expect parse(flipped) fails :damaged
    }
  }

  expect parse(bytes + [0]) fails :damaged
}

test "a good checksum doesn't excuse an impossible layout" {
  body = copy stored()[..stored().size - checksum_size]
  expect parse(resealed(body[..each(5..body.size)])) fails :damaged
  expect parse(resealed(body + [0])) fails :damaged

  // These are the bits in a cell, and the predictor.
  for at in [5, body.size - 4] {
    var changed = copy body
    changed[at] = 2
    expect parse(resealed(changed)) fails :damaged
  }
}

test "a good checksum doesn't excuse an impossible header" {
  bad = each(
    Header { ..header, step: F64.nan() },
    Header { ..header, limit: :absolute(-1.0) },
    Header { ..header, shape: Shape { x: 1 << 40, y: 1 << 40, z: 1 } },
    Header { ..header, shape: Shape { x: 1 << 18, y: 1 << 18, z: 1 << 18 } },
  )

  expect parse(stored(bad)) fails :damaged
}

test "a good checksum doesn't excuse an impossible relative limit" {
  number = each(-0.01, F64.infinity(), F64.nan())
  bad = each(
    Header { ..relative, limit: :relative(1.0, 0.0) },
    Header { ..relative, limit: :relative(number, 0.0) },
    Header { ..relative, limit: :relative(0.5, number) },
    Header { ..relative, growth: number },
  )

  expect parse(stored(bad)) fails :damaged
}

test "a good checksum doesn't excuse impossible bounds" {
  (nan, infinity) = (F64.nan(), F64.infinity())
  bounds = each(
    Bounds { lowest: 1.0, highest: 0.0 },
    Bounds { lowest: nan },
    Bounds { highest: nan },
    Bounds { lowest: infinity },
    Bounds { highest: -infinity },
    Bounds { lowest: -infinity, highest: infinity },  // This is how no bounds at all would look.
  )

  expect parse(stored(Header { ..bounded, bounds })) fails :damaged
}

test "only a relative limit has levels on the logarithmic scale" {
  levels: List<EncodedLevel> = [
    EncodedLevel { predictor: each(Predictor.all), scale: :logarithmic, slabs: [[7]] },
  ]
  bytes = assemble(relative, levels)
  found = parse(bytes).levels[0]
  expect found.predictor == levels[0].predictor and found.scale == :logarithmic
  expect parse(assemble(each(header, bounded), levels)) fails :damaged

  var body = copy bytes[..bytes.size - checksum_size]
  body[body.size - 3] = 4
  expect parse(resealed(body)) fails :damaged
}
