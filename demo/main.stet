// Compresses the temperatures of a small made-up sea, which has an island in it.

import gridpress { Shape }

const land: F32 = -9999.0

// In degrees. The water is colder with depth, and the island is wider.
fn temperature(x: F32, y: F32, depth: F32) -> F32 {
  if (x - 40.0).hypot(y - 30.0) < 8.0 + depth / 4.0 { return land }
  4.0 + (14.0 + 3.0 * (x / 15.0).sin() * (y / 11.0).cos()) * (-depth / 12.0).exp()
}

fn main() {
  shape = Shape { x: 96, y: 64, z: 32 }
  var cells = List<F32>()
  for z in 0..shape.z {
    for y in 0..shape.y {
      for x in 0..shape.x { cells.push(temperature(F32(x), F32(y), F32(z))) }
    }
  }

  Console.print("{4 * cells.size} bytes, with {cells.count(cell => cell == land)} cells of land")
  for max_error in [0.1, 0.01, 0.001] {
    stored = gridpress.compress(cells, shape, max_error, missing: [land])
    returned = gridpress.decompress<F32>(stored).cells

    var worst = 0.0
    for i, cell in cells { worst = max(worst, (F64(returned[i]) - F64(cell)).abs()) }
    Console.print("within {max_error}: {stored.size} bytes, worst error {worst.to_fixed(6)}")
    Console.print("  {returned.count(cell => cell == land)} cells of land")
    Console.print("  predictors, coarse to fine: {gridpress.describe(stored).predictors}")
  }
}
