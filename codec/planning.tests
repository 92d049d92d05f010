import random
import ./packing { max_run }

// The codes for misses of this many steps, give or take.
fn chunk_of(steps: fn(Int) -> F64) -> Chunk {
  var chunk = [first_steps; chunk_size + max_run]
  for i in 0..chunk_size {
    miss = steps(i).round().to_int_clamped()
    chunk[i] = u32(if miss < 0 { 1 - 2 * miss } else { 2 + 2 * miss })
  }

  chunk
}

fn normal_chunk(spread: F64, edit rng: random.Rng) -> Chunk { chunk_of(_ => spread * rng.normal()) }

test "larger misses have more of their bits stored raw" {
  var rng = random.new(1)
  layouts = [0.0, 0.6, 2.0, 20.0, 5000.0, 1e7].map(spread => {
    choose_layout(normal_chunk(spread, edit rng), chunk_size)
  })

  expect layouts == [:quads, :quads, :pairs(0), :pairs(3), :pairs(11), :singles]
}

test "a few huge misses don't change the layout" {
  var rng = random.new(1)
  chunk = chunk_of(i => if i % 101 == 0 { 1e8 } else { 2.0 * rng.normal() })
  expect choose_layout(chunk, chunk_size) == :pairs(0)
}

test "bits that aren't random aren't stored raw" {
  var rng = random.new(1)
  half_calm = chunk_of(i => if i % 2 == 0 { 0.0 } else { 300.0 * rng.normal() })
  expect choose_layout(half_calm, chunk_size) == :singles
  expect choose_layout(chunk_of(_ => 20.0), chunk_size) == :singles
}

test "a block lasts while its codes are alike, and ends when they change" {
  var rng = random.new(1), trend = Trend.new()
  spread = each(0.5, 2.0, 20.0)
  layout = choose_layout(normal_chunk(spread, edit rng), chunk_size)
  for _ in 0..30 {
    expect trend.follow(layout, normal_chunk(spread, edit rng), chunk_size)
  }

  changed = spread * each(0.4, 2.5)
  expect not [0; 4].all(_ => trend.follow(layout, normal_chunk(changed, edit rng), chunk_size))
}

type Miss = Int where -30 <= it <= 30
type Outlier = Int where -3000 <= it <= 3000
type Spacing = Int where 12 <= it <= 100

test "misses that are nearly all alike have no bits stored raw" (
  usual: Miss,
  outlier: Outlier,
  spacing: Spacing,
) {
  chunk = chunk_of(i => F64(if i % spacing == 0 { outlier } else { usual }))
  expect choose_layout(chunk, chunk_size).raw_size(chunk_size) == 0
}
