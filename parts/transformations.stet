// Common changes to a distance function, applied to its table.

part of examiner

// A change that keeps whole numbers whole, and so exact.
pub type Adjustment<D: Distance> =
  | longer_direction
  | shorter_direction
  | sum_of_directions
  | zero_for_copies
  | zero_within(D)   // Any distance that's at most this far from zero becomes zero.
  | add_constant(D)  // Only distances between different items get it.

// A rising function that shrinks long distances more than short ones, and gives floats.
pub table Curve | formula: Str {
  square_root   | "sqrt(d)"
  fourth_root   | "sqrt(sqrt(d))"
  logarithm     | "ln(1 + d)"
  saturation    | "d / (1 + d)"
  angle         | "acos(1 - d)"
}

// A transformation has no result for this distance, or none that fits its type.
pub data OutOfRange { from: Size, to: Size }

OutOfRange is Shown {
  fn text(self) -> LogLine {
    "the distance from item {@from} to item {@to} is out of the transformation's range"
  }
}

pub fn Table.adjusted(self, adjustment: Adjustment<D>) -> Table<D> fails OutOfRange {
  claim if succeeds {
    result.has_items_of(self) and every a in 0..@rows.size {
      every b in 0..@rows.size {
        identical(
          some(result.rows[a][b]),
          adjustment.apply(@rows[a][b], @rows[b][a], @is_same(a, b)),
        )
      }
    }
  }

  @transformed((a, b) => adjustment.apply(@rows[a][b], @rows[b][a], @is_same(a, b)))
}

// Returns the new distance from one item to another, or none if that doesn't fit its type.
fn Adjustment.apply(self, there: D, back: D, are_copies: Bool) -> D? {
  match self {
    :longer_direction => some(max(there, back))
    :shorter_direction => min(there, back)
    :sum_of_directions => ordinary_sum(there, back)
    :zero_for_copies => if are_copies { zero<D>() } else { there }
    :zero_within(limit) => if is_within(there, limit) { zero<D>() } else { there }
    :add_constant(constant) => if are_copies { there } else { ordinary_sum(there, constant) }
  }
}

// The step that a reader gets from a recipe that's rounded this way. It's none if that overflows.
fn Adjustment.rounded(self, rounding: Rounding) -> Adjustment<D>? {
  match self {
    :zero_within(limit) =>
      some(:zero_within(try unless_overflowed(limit, limit.rounded(rounding.digits))))
    :add_constant(constant) =>
      some(:add_constant(try unless_overflowed(constant, rounding.apply(constant))))
    else => self
  }
}

fn unless_overflowed<D: Distance>(number: D, rounded: D) -> D? {
  if F64(rounded).is_finite() == F64(number).is_finite() { rounded } else { none }
}

// A trial has to judge the floats that the user's own `+` will give, so this doesn't round down as
// `plus` does.
fn ordinary_sum<D: Distance>(a: D, b: D) -> D? { D.narrowed(a.widened() + b.widened()) }

pub fn Table.curved(self, curve: Curve) -> Table<F64> fails OutOfRange {
  claim if succeeds {
    result.has_items_of(self) and every a in 0..@rows.size {
      every b in 0..@rows.size {
        identical(some(result.rows[a][b]), curve.apply(F64(@rows[a][b])))
      }
    }
  }

  @transformed((a, b) => curve.apply(F64(@rows[a][b])))
}

// Returns none for a negative distance, or for an angle of one that's above 2.
pub fn Curve.apply(self, distance: F64) -> F64? {
  if not (distance >= 0.0) { return none }
  match self {
    :square_root => distance.sqrt()
    :fourth_root => distance.sqrt().sqrt()
    :logarithm => distance.log1p()
    :saturation => if distance.is_finite() { distance / (1.0 + distance) } else { 1.0 }

    // This turns a cosine distance into its angle. It's acos(1 - d), without the loss near zero.
    :angle => if distance <= 2.0 { 2.0 * (distance / 2.0).sqrt().asin() } else { none }
  }
}

fn Table.transformed<D: Distance, To: Distance>(self, change: fn(Size, Size) -> To?) -> Table<To>
    fails OutOfRange {
  claim if succeeds {
    result.has_items_of(self) and every a in 0..@rows.size {
      every b in 0..@rows.size { identical(some(result.rows[a][b]), change(a, b)) }
    }
  }

  var rows = List<List<To>>()
  for from in 0..@size() {
    invariant rows.size == from and every a in 0..from {
      rows[a].size == @rows.size
        and every b in 0..@rows.size { identical(some(rows[a][b]), change(a, b)) }
    }

    rows.push(List.filled_by(@size(), to => change(from, to) else fail OutOfRange { from, to }))
  }

  table_of(rows, copy @originals) catch UnusableDistance { from, to } {
    fail OutOfRange { from, to }
  }
}
