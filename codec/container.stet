// The layout of a compressed grid. Fixed-width numbers are little-endian, varints are LEB128, a
// float has 8 bytes, and a cell is its bit pattern in 4 or 8 bytes.
//
// A file's version says what it has, so that a release that lacks one of those things refuses it:
//
//   1   an absolute limit, in the first release's slabs (v1/level.stet). It's no longer written
//   2   an absolute limit
//   3   a relative limit
//   4   an absolute limit, and bounds
//   5   a relative limit, and bounds
//
// Its parts are:
//
//   4 bytes    "GRDP"
//   1 byte     the version
//   1 byte     the bits in a cell, 32 or 64
//   3 varints  the shape: x, y and z
//   1 float    with an absolute limit, the allowed error
//   3 floats   with a relative limit, the fraction, the caller's floor, and the growth of a step
//              (ladder.stet)
//   1 float    the step, which is 0 if a floor went unused
//   2 floats   with bounds, the lowest and the highest value. One that was left out is the infinity
//              on its side
//   varint     the number of missing-value markers, and then those cells
//   cells      the lattice, which is the last of `shape.packed().halvings()`
//   levels     the other halvings, from coarse to fine. Each has a byte, which is 0 for linear or 1
//              for cubic, plus 2 for the logarithmic scale, which only a relative limit has. Then
//              come its slabs (slab.stet), each after a varint size
//   4 bytes    the CRC-32C of all that comes before

import cursor
import leb128
import parallel
import ./bounds { Bounds }
import ./cell { Cell }
import ./checksum
import ./level
import ./limit as limits { Limit, is_distance }
import ./predict { Predictor, Scale }
import ./shape { Shape }
import ./v1/level as v1

const magic = "GRDP"
const latest = 5
const checksum_size = 4

// Fewer bytes than this are copied on one thread, and so stay in its cache for the checksum.
const min_shared = 1 << 20
const batch_size = 1 << 25

pub type Version = Int where 1 <= it <= latest
pub type FloatBits = Int where it == 32 or it == 64

pub type Unreadable =
  | not_a_grid                  // The bytes don't start as a compressed grid does.
  | unknown_version(u8)         // They're in a format that this release doesn't know.
  | damaged                     // They were changed, cut short or added to.
  | wrong_precision(FloatBits)  // The cells have this many bits, and not those asked for.
  | too_large(Shape)            // A grid of this shape is over the caller's limit.

Unreadable is Shown {
  fn text(self) -> Text {
    match self {
      :not_a_grid => "this isn't a compressed grid"
      :unknown_version(found) => "the grid is in version {found} of the format, and not {latest}"
      :damaged => "the compressed grid is damaged"
      :wrong_precision(bits) => "the grid has {bits}-bit cells, and has to be read as those"
      :too_large(Shape { x, y, z }) => "a grid of {x} by {y} by {z} cells is more than max_bytes"
    }
  }
}

// The markers and the lattice are bit patterns.
pub data Header {
  version: Version,
  float_bits: FloatBits,
  shape: Shape,
  limit: Limit,
  growth: F64 = 0.0,  // Only a relative limit has one.
  step: F64,
  bounds: Bounds = Bounds {},
  markers: List<u64>,
  lattice: List<u64>,
}

pub data StoredLevel {
  shape: Shape,
  predictor: Predictor,
  scale: Scale = :plain,
  slabs: List<[u8]>,
}

// The levels go from coarse to fine.
pub data Contents { header: Header, levels: List<StoredLevel> }

// Whether the finest level, or else the lattice, has as many cells as the header says.
pub spec fn Header.is_filled_by(self, levels: [StoredLevel]) -> Bool {
  @shape.volume()
    == if levels.last() is some(finest) { finest.shape.volume() } else { @lattice.size }
}

// Whether a cell is inside the bounds, or else is a marker or isn't finite.
pub spec fn Header.allows<C: Cell>(self, found: C) -> Bool {
  number = found.number()
  not number.is_finite()
    or (any marker in @markers { C.from_pattern(marker).number() == number })
    or ((if @bounds.lowest is some(lowest) { lowest <= F64(number) })
      and (if @bounds.highest is some(highest) { F64(number) <= highest }))
}

// The version that's written.
pub table version_for(limit: Limit, has_bounds: Bool = false) -> Version {
  :absolute(_)    | false => 2
  :relative(_, _) | false => 3
  :absolute(_)    | true  => 4
  :relative(_, _) | true  => 5
}

fn header_bytes(header: Header) -> List<u8> {
  var output = copy magic.bytes
  output.extend([u8(header.version), u8(header.float_bits)])
  for side in [header.shape.x, header.shape.y, header.shape.z] {
    leb128.put(edit output, u64(side))
  }

  match header.limit {
    :absolute(max_error) => output.put_le64(max_error.bits())
    :relative(fraction, floor) => {
      for number in [fraction, floor, header.growth] { output.put_le64(number.bits()) }
    }
  }

  output.put_le64(header.step.bits())
  if header.bounds.has_any() {
    for number in [header.bounds.low(), header.bounds.high()] { output.put_le64(number.bits()) }
  }

  leb128.put(edit output, u64(header.markers.size))
  for pattern in header.markers + header.lattice {
    output.extend(pattern.le_bytes()[..header.float_bits / 8])
  }

  output
}

pub data EncodedLevel { predictor: Predictor, scale: Scale = :plain, slabs: List<List<u8>> }

// The bits that its slabs take in the file.
pub fn EncodedLevel.bits(self) -> Size {
  8 * @slabs.sum(slab => size_prefix(slab).size + slab.size)
}

// The levels go from coarse to fine.
pub fn assemble(header: Header, take levels: List<EncodedLevel>) -> List<u8> {
  var pieces: List<List<u8>> = [header_bytes(header)]
  for EncodedLevel { predictor, scale, slabs } in take levels {
    pieces.push([u8(Int(predictor) + 2 * Int(scale))])
    for stored in take slabs {
      pieces.push(size_prefix(stored))
      pieces.push(stored)
    }
  }

  end = pieces.sum(piece => piece.size)
  var output = List.filled(end + checksum_size, u8(0))
  move_pieces(pieces, edit output[..end], batch_size)
  output.store_le32(end, checksum.of(output[..end]))
  output
}

fn size_prefix(slab: [u8]) -> List<u8> {
  var prefix = List<u8>()
  leb128.put(edit prefix, u64(slab.size))
  prefix
}

// A large output only takes memory as it's written, so the pieces are dropped a batch at a time.
fn move_pieces(take pieces: List<List<u8>>, edit output: [u8], batch: Size) {
  var offsets: List<Int> = [0], remaining = take pieces
  for piece in remaining { offsets.push(offsets[offsets.size - 1] + piece.size) }
  if output.size < min_shared {
    for n, piece in remaining { output[offsets[n]..offsets[n + 1]].copy_from(piece) }
    return
  }

  while not remaining.is_empty() {
    decreases remaining.size

    end = remaining.size
    first = min(offsets.partition_point(start => start < offsets[end] - batch), end - 1)
    parallel.parts(
      edit output,
      offsets[first..=end],
      (n, edit part) => part.copy_from(remaining[first + n]),
    )
    remaining.truncate(first)
  }
}

// Checks the checksum and finds the parts. It doesn't look inside the slabs.
pub fn parse(bytes: [u8]) -> Contents fails Unreadable {
  claim never panics
  claim if succeeds { result.header.is_filled_by(result.levels) }
  claim if succeeds {
    bytes.size >= checksum_size
      and bytes.le32(bytes.size - checksum_size) == checksum.of(bytes[..bytes.size - checksum_size])
  }

  rest = bytes.strip_prefix(magic) else fail :not_a_grid
  found = rest.first() else fail :damaged
  version = Version.of(found) else fail :unknown_version(found)

  end = bytes.size - checksum_size
  body = bytes.slice(magic.size + 1, end) else fail :damaged
  if checksum.of(bytes[..end]) != bytes.load_le32(end) { fail :damaged }
  parse_body(version, body) catch cursor.Error(_) { fail :damaged }
}

fn parse_body(version: Version, body: [u8]) -> Contents {
  claim if succeeds { result.header.is_filled_by(result.levels) }

  (is_relative, has_bounds) = (version is 3 | 5, version is 4 | 5)
  var input = cursor.new(body)
  float_bits = FloatBits.of(input.u8()) else fail Unreadable.damaged
  shape = Shape { x: input.varint_size(), y: input.varint_size(), z: input.varint_size() }
  (limit, growth) = if is_relative {
    (Limit.relative(read_float(edit input), read_float(edit input)), read_float(edit input))
  } else {
    (Limit.absolute(read_float(edit input)), 0.0)
  }

  step = read_float(edit input)
  if shape.checked_count() is none or not limit.is_valid() { fail Unreadable.damaged }
  if not is_distance(growth) or not is_distance(step) { fail Unreadable.damaged }

  bounds = if has_bounds {
    Bounds.between(read_float(edit input), read_float(edit input))
  } else {
    Bounds {}
  }

  if not bounds.is_valid() or bounds.has_any() != has_bounds { fail Unreadable.damaged }

  marker_count = input.varint_size()
  markers = read_patterns(edit input, marker_count, float_bits)
  var shapes = shape.packed().halvings()
  lattice_shape = shapes.pop() else panic("the halvings end with the lattice")
  lattice = read_patterns(edit input, lattice_shape.count(), float_bits)

  var levels = List<StoredLevel>()
  for depth, level_shape in reverse shapes {
    invariant levels.size == shapes.size - depth
    invariant levels.is_empty() or levels[levels.size - 1].shape == shapes[depth]

    prove 0 < level_shape.volume() <= 1 << 56
    prove level_shape.z > 0
    prove 0 < level_shape.x * level_shape.y <= 1 << 56
    method = input.u8()
    if method >= (if is_relative { 4 } else { 2 }) { fail Unreadable.damaged }
    (predictor, scale) = (Predictor.all[method % 2], Scale.all[method / 2])
    var slabs = List<[u8]>()
    count = if version == 1 { v1.slab_count(level_shape) } else { level.slab_count(level_shape) }
    for _ in 0..count { slabs.push(input.length_prefixed()) }
    levels.push(StoredLevel { shape: level_shape, predictor, scale, slabs })
  }

  if not input.is_at_end() { fail Unreadable.damaged }
  Contents {
    header: Header { version, float_bits, shape, limit, growth, step, bounds, markers, lattice },
    levels,
  }
}

fn read_float(edit input: cursor.Cursor) -> F64 { F64.from_bits(input.le64()) }

fn read_patterns(edit input: cursor.Cursor, count: Size, float_bits: FloatBits) -> List<u64> {
  claim if succeeds { result.size == count }

  stored = input.bytes(count * (float_bits / 8))
  stored.chunks(float_bits / 8).map(pattern => pattern.load_le64_padded())
}
