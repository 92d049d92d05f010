// Forges saved files of each version and both widths, each with a checksum to match, and opens
// them in the built package. A forgery may be refused or give a grid, but it mustn't crash, or
// give a value that's outside its own bounds.

import crc
import gridpress { Cell, Shape }
import random
import ../codec/bounds { Bounds }
import ../codec/container { EncodedLevel, Header }
import ../tests/forgery { take_apart }
import ../tests/promise
import ../tests/saved/files

// A file gets as many forgeries as come to this many cells, up to `max_forgeries`.
const cell_budget = 150_000_000
const max_forgeries = 10_000
const max_bytes = 1 << 28

const odd_steps = [0.0, 5e-324, 1e-45, 3e38, 1e39, F64.max_value()]
const odd_cells = [0.0, -0.0, 1.5, F64.nan(), F64.infinity(), 3e38, -F64.max_value()]

type Forgery =
  | slab_bytes
  | swapped_slabs
  | predictor
  | scale
  | shape
  | step
  | growth
  | bounds
  | cells
  | width
  | version

fn forge(stored: [u8], edit rng: random.Rng) -> List<u8> {
  if rng.chance(0.1) {
    var bytes = copy stored[..stored.size - 4]
    damage(edit bytes, edit rng)
    bytes.put_le32(crc.crc32c(0, bytes))
    return bytes
  }

  // Putting the parts together again keeps the sizes right, so that the damage gets past the
  // parser.
  var (header, levels) = take_apart(stored)
  for _ in 0..1 + rng.below(2) {
    forgery = if rng.chance(0.7) { :slab_bytes } else { pick(Forgery.all, edit rng) }
    apply(forgery, edit header, edit levels, edit rng)
  }

  container.assemble(header, levels)
}

fn apply(forgery: Forgery, edit header: Header, edit levels: [EncodedLevel], edit rng: random.Rng) {
  other_slab = pick(levels[rng.below(levels.size)].slabs, edit rng)
  edit level = levels[if rng.chance(0.5) { levels.size - 1 } else { rng.below(levels.size) }]
  index = rng.below(level.slabs.size)
  match forgery {
    :slab_bytes => damage(edit level.slabs[index], edit rng)
    :swapped_slabs => level.slabs[index] = other_slab
    :predictor => level.predictor = if level.predictor is :linear { :cubic } else { :linear }
    :scale => level.scale = if level.scale is :plain { :logarithmic } else { :plain }
    :shape => {
      Shape { x, y, z } = header.shape
      header.shape = Shape { x: nudge(x, edit rng), y: nudge(y, edit rng), z: nudge(z, edit rng) }
    }
    :step => header.step = pick(odd_steps, edit rng)
    :growth => header.growth = pick(odd_steps, edit rng)
    :bounds => {
      header.bounds = Bounds.between(pick(odd_cells, edit rng), pick(odd_steps, edit rng))
      header.version = container.version_for(header.limit, has_bounds: true)
    }
    :cells => {
      number = pick(odd_cells, edit rng)
      pattern = if header.float_bits == 64 { number.bits() } else { u64(F32(number).bits()) }
      header.lattice[rng.below(header.lattice.size)] = pattern
      header.markers.grow_by(pick([0, 1, 100], edit rng), pattern)
    }
    :width => header.float_bits = if header.float_bits == 64 { 32 } else { 64 }
    :version => header.version = 1 + (header.version + rng.below(4)) % 5
  }
}

// It favors the start, where the sizes and the tables are.
fn damage(edit bytes: List<u8>, edit rng: random.Rng) {
  if bytes.is_empty() { return }
  at = rng.below(min(bytes.size, 4 << rng.below(16)))
  match rng.below(8) {
    0 => bytes.truncate(at)
    1 => { _ = bytes.remove(at) }
    2 => for _ in 0..1 + rng.below(9) { bytes.insert(at, 0xff) }  // This makes a size huge.
    3 => bytes[at] = pick([u8(0), 1, 2, 3, 0x7f, 0x80, 0xff], edit rng)
    4 => bytes[at] = u8.wrap(rng.next())
    else => bytes[at] ^= u8(1) << rng.below(8)
  }
}

fn pick<T: Copy>(choices: [T], edit rng: random.Rng) -> T { choices[rng.below(choices.size)] }

fn nudge(side: Size, edit rng: random.Rng) -> Size { max(side + rng.below(3) - 1, 0) }

// Returns whether the file gave a grid.
fn opens<C: Cell>(stored: [u8]) -> Bool {
  grid = gridpress.decompress<C>(stored, max_bytes) catch _ { return false }
  if grid.cells.size != grid.shape.count() { panic("the cells don't match the shape") }
  gridpress.Description { lowest, highest, missing, .. } = gridpress.describe(stored) catch _ {
    panic("a file that opens can be described")
  }

  if grid.cells.any(found => promise.is_outside(F64(found.number()), lowest, highest, missing)) {
    panic("a value is outside the bounds")
  }

  true
}

// An argument is a seed, for a search by hand.
fn main() -> u8 {
  var rng = random.new(Env.args().first()?.to_int() else 1), tried = 0, parsed = 0, opened = 0
  for files.File { stored, .. } in files.all() {
    for _ in 0..min(cell_budget / gridpress.describe(stored).shape.count(), max_forgeries) {
      forged = forge(stored, edit rng)
      tried += 1
      opened += Int(opens<F32>(forged) or opens<F64>(forged))
      _ = gridpress.describe(forged) catch _ { continue }
      parsed += 1
    }
  }

  // The search shows little unless most forgeries reach the slabs, and some get through them.
  Console.print("{tried} forgeries, of which {parsed} were parsed and {opened} opened")
  if parsed > tried / 2 and opened > tried / 100 { 0 } else { 1 }
}
