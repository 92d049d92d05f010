// What trimming does to a cell, and why that keeps it within the limit.

part of trim

// Whether it has just these markers, and its ends are inside these bounds.
pub spec fn Trimmer.is_for(self, bounds: Bounds, listed: [C]) -> Bool {
  @markers.has_all(listed)
    and @markers.has_only(listed)
    and (@is_empty() or (bounds.low() <= F64(@low) and F64(@high) <= bounds.high()))
}

pub spec fn Trimmer.is_inside(self, found: C) -> Bool {
  not is_value(found.number(), @markers) or @low <= found.number() <= @high
}

pub spec fn Trimmer.trimmed(self, found: C) -> C {
  if @is_inside(found) {
    found
  } else {
    C.from_number(if found.number() < @low { @low } else { @high })
  }
}

// The cells before `done` are trimmed, and the rest are still as they were `given`.
spec fn Trimmer.has_trimmed(self, given: [C], cells: [C], done: Int) -> Bool {
  cells.size == given.size and every k in 0..cells.size {
    identical(cells[k], if k < done { @trimmed(given[k]) } else { given[k] })
  }
}

spec fn Trimmer.is_first_refused(self, first: Int?, cells: [C], quantizer: Quantizer<C>) -> Bool {
  (if first is some(at) { 0 <= at < cells.size and not @admits(cells[at], quantizer) })
    and every k in 0..(first else cells.size) { @admits(cells[k], quantizer) }
}

proof fn keeps_the_limit<C: Cell>(
  trimmer: Trimmer<C>,
  quantizer: Quantizer<C>,
  bounds: Bounds,
  given: C,
  rebuilt: C,
) {
  require trimmer.is_for(bounds, quantizer.listed_markers), trimmer.admits(given, quantizer)
  require quantizer.allows(given, rebuilt)
  claim quantizer.allows(given, trimmer.trimmed(rebuilt))

  // A value that's moved ends up between the two, or else at the end that `admits` measured to.
  spec (a, b, moved) = (given.number(), rebuilt.number(), trimmer.trimmed(rebuilt).number())
  if a.is_finite() and b.is_finite() and (a <= moved <= b or b <= moved <= a) {
    is_nearer(a, moved, b)
  }
}

proof fn is_nearer<N: Float + Ordered + Plain>(from: N, near: N, far: N) {
  require from.is_finite(), far.is_finite(), from <= near <= far or far <= near <= from
  claim (near - from).abs() <= (far - from).abs()
}

// Nothing calls this, which is here for its claim. If no cell is refused, then trimming what the
// encoder kept spoils nothing that it checked.
pub fn trimming_keeps_the_limit<C: Cell>(
  bounds: Bounds,
  quantizer: Quantizer<C>,
  given: [C],
  edit rebuilt: [C],
) -> Bool {
  require bounds.is_valid(), rebuilt.size == given.size

  claim if result and every k in 0..given.size { quantizer.allows(given[k], (old rebuilt)[k]) } {
    every k in 0..given.size { quantizer.allows(given[k], rebuilt[k]) }
  }

  trimmer = Trimmer<C>.new(bounds, quantizer.listed_markers)
  if trimmer.find_refused(given, quantizer) is not none { return false }
  prove every k in 0..given.size {
    if quantizer.allows(given[k], rebuilt[k]) {
      quantizer.allows(given[k], trimmer.trimmed(rebuilt[k]))
    }
  } by {
    keeps_the_limit(trimmer, quantizer, bounds, given[k], rebuilt[k])
  }

  trimmer.trim(edit rebuilt)
}
