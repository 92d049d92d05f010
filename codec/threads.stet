// Runs two jobs on one thread or on two.

import parallel

pub inline fn both<A: Owned, B: Owned>(
  is_at_once: Bool,
  first: pure fn() -> A,
  second: pure fn() -> B,
) -> (A, B) {
  if is_at_once { parallel.both_complete(first, second) } else { (first(), second()) }
}
