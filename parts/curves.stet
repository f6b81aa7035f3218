// The curves: how each is computed, how a recipe writes it, and what a user gets from those words.

part of examiner

// A rising function that shrinks long distances more than short ones, and gives floats.
pub table Curve | formula: Str {
  square_root   | "sqrt(d)"
  fourth_root   | "sqrt(sqrt(d))"
  logarithm     | "ln(1 + d)"
  saturation    | "d / (1 + d)"
  angle         | "acos(1 - d)"
}

// Returns none for a negative distance, or for an angle of one that's above 2.
pub fn Curve.apply(self, distance: F64) -> F64? {
  if not (distance >= 0.0) { return none }
  match self {
    :square_root => distance.sqrt()
    :fourth_root => distance.sqrt().sqrt()
    :logarithm => distance.log1p()
    :saturation => if distance.is_finite() { distance / (1.0 + distance) } else { 1.0 }

    // This turns a cosine distance into its angle. It's acos(1 - d), without the loss near zero.
    :angle => if distance <= 2.0 { 2.0 * (distance / 2.0).sqrt().asin() } else { none }
  }
}

// The formula that a recipe gives. A careful one spells out what `apply` does where the usual one
// goes wrong.
fn Curve.written(self, needs_care: Bool) -> Str {
  if not needs_care { return @formula }
  match self {
    :square_root | :fourth_root => @formula
    :logarithm => "ln(1 + d) (computed as log1p(d))"
    :saturation => "d / (1 + d) (1 if d is infinite)"
    :angle => "acos(1 - d) (computed as 2 * asin(sqrt(d / 2)))"
  }
}

// What a user gets from that formula, by computing it just as it's written.
fn Curve.apply_as_written(self, distance: F64, needs_care: Bool) -> F64? {
  if needs_care { return @apply(distance) }
  match self {
    :square_root | :fourth_root => @apply(distance)
    :logarithm => (1.0 + distance).ln()
    :saturation => distance / (1.0 + distance)
    :angle => (1.0 - distance).acos()
  }
}

pub fn Table.curved(self, curve: Curve) -> Table<F64> fails OutOfRange {
  claim if succeeds {
    result.has_items_of(self) and every a in 0..@rows.size {
      every b in 0..@rows.size {
        identical(some(result.rows[a][b]), curve.apply(F64(@rows[a][b])))
      }
    }
  }

  @transformed((a, b) => curve.apply(F64(@rows[a][b])))
}

// The floats that a user gets from the formula that a recipe gives for its curve, if it has one.
fn Table.curved_as_written(self, curve: Curve?, needs_care: Bool) -> Table<F64> {
  @transformed((a, b) => {
    distance = F64(@rows[a][b])
    if curve is some(chosen) { chosen.apply_as_written(distance, needs_care) } else { distance }
  })
}
