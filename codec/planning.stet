// Chooses how codes are packed, and when they've changed enough to need a new block. Any choice can
// be decoded, so these only decide a grid's size and speed.

import ./codes { first_steps }
import ./packing { Chunk, Count, Layout, chunk_size }
import ./vectors { lanes }

// A chunk is judged by one row in this many.
const sparseness = 3

// About twice the bits that it takes to start a block.
const max_regret = 1600.0

// Chunks that waste fewer bits than this on each code only differ by chance.
const noise = 0.01

// Returns the quickest layout that wastes few bits on these codes.
pub fn choose_layout(codes: Chunk, count: Count) -> Layout {
  require count > 0

  if share_under(3, codes, count) >= 0.9 { return :quads }

  // A code for pairs takes longer to describe, and a few codes don't repay that.
  if count < chunk_size / 2 { return :singles }

  // Each bit that's stored raw makes for fewer escapes, but is only cheap if it's close to random.
  var shift = 0
  while shift < 16 and share_under(15 << shift, codes, count) < 0.97 {
    lowest = share_under(1 << shift, codes, count)
    if wasted_bits(lowest, share_under(2 << shift, codes, count) - lowest) > 0.04 { break }
    shift += 1
  }

  // If the misses aren't mostly small, they have some pattern, and their low bits may have it too.
  is_centered = share_under(4 << shift, codes, count) >= 0.15
  fits = share_under(15 << shift, codes, count) >= 0.6
  if is_centered and fits and not have_pattern(shift, codes, count) {
    :pairs(shift)
  } else {
    :singles
  }
}

// Whether over a third of the ranks' low bits would be wasted if they were stored raw. That's so if
// the misses are nearly all alike, even though a few large ones may make those look small.
fn have_pattern(shift: Size, codes: Chunk, count: Count) -> Bool {
  // Singles have the low bits of larger ranks stored raw too (tokens.stet).
  if not (1 <= shift <= 5) { return false }

  mask = (u32(1) << shift) - 1
  var entropy = 0.0
  for low in 0..=mask {
    share = mean_of(codes, count, rank => u32(rank & mask == low))
    if share > 0.0 { entropy -= share * share.log2() }
  }

  entropy < F64(shift) * 2.0 / 3.0
}

// What it costs to tell two outcomes apart by a raw bit, if they have these shares of the codes.
fn wasted_bits(first: F64, second: F64) -> F64 {
  [first, second].sum(share => {
    if share > 0.0 { share * (2.0 * share / (first + second)).log2() } else { 0.0 }
  })
}

// About what share of the codes have a rank that's under the limit.
fn share_under(limit: Int, codes: Chunk, count: Count) -> F64 {
  bound = u32(limit)
  mean_of(codes, count, rank => u32(rank < bound))
}

simd fn mean_of(codes: Chunk, count: Count, measure: fn(u32) -> u32) -> F64 {
  var sums = [u32(0); lanes], seen = 0
  for at in 0..count by lanes * sparseness {
    for k in 0..lanes { sums[k] +%= measure(codes[at + k] -% first_steps) }
    seen += lanes
  }

  var sum = u32(0)
  for k in 0..lanes { sum +%= sums[k] }
  F64(sum) / F64(seen)
}

// Follows the mean rank of a block's chunks. The recent ones are the last few that were all above
// the mean of the rest, or all below it.
pub type Trend { settled: Tally = Tally {}, recent: Tally = Tally {} }

type Tally { sum: F64 = 0.0, chunks: F64 = 0.0 }

pub fn Trend.new() -> Trend { Trend {} }

// Adds a chunk to a block that has this layout. Returns false if it would be better in a new one.
pub fn Trend.follow(edit self, layout: Layout, codes: Chunk, count: Count) -> Bool {
  require count > 0

  // A few huge misses mustn't hide the rest, and the mean mustn't be 0.
  ceiling = if layout is :singles { u32(1) << 20 } else { (2 * layout.escape()) << layout.shift() }
  mean = mean_of(codes, count, rank => min(rank, ceiling)) + 0.002
  if @settled.chunks == 0.0 {
    @settled = Tally { sum: mean, chunks: 1.0 }
    return true
  }

  if @recent.chunks > 0.0 and (mean > @settled.mean()) != (@recent.mean() > @settled.mean()) {
    @settle()
  }

  @recent.add(Tally { sum: mean, chunks: 1.0 })
  wasted = regret(@recent.mean(), @settled.mean())
  if wasted < noise { @settle() }
  wasted * @recent.chunks * F64(count) <= max_regret
}

fn Trend.settle(edit self) { @settled.add(replace(edit @recent, Tally {})) }

fn Tally.mean(self) -> F64 { @sum / @chunks }

fn Tally.add(edit self, other: Tally) {
  @sum += other.sum
  @chunks += other.chunks
}

// The bits that a rank wastes in a code that was made for another mean, if ranks are geometric.
fn regret(mean: F64, expected: F64) -> F64 {
  mean * (mean / expected).log2() - (mean + 1.0) * ((mean + 1.0) / (expected + 1.0)).log2()
}
