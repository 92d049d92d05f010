import random

const oddities = [0.0, -0.0, F64.nan(), F64.infinity(), -F64.infinity(), 5e-324, F64.max_value()]

fn draw(edit rng: random.Rng) -> F64 {
  if rng.chance(0.1) { oddities[rng.below(oddities.size)] } else { F64(rng.between(-150, 150)) }
}

test "just the listed numbers are hidden, however many there are" (seed: u32) {
  var rng = random.new(seed)
  for count in [0, 1, 3, max_few, max_few + 1, 3 * max_few] {
    listed = List.filled_by(count, _ => draw(edit rng))
    markers = Markers<F64>.new(listed)
    for number in listed + oddities + List.filled_by(50, _ => draw(edit rng)) {
      var rows = [[0.5, 0.5], [0.5, number]]
      markers.hide(edit rows)
      expected = if listed.any(marker => marker == number) { F64.nan() } else { number }
      expect rows[1][1].is_same(expected) and rows[1][0] == 0.5 and rows[0] == [0.5, 0.5]
    }
  }
}
