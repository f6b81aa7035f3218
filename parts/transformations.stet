// Common changes to a distance function, applied to its table. The curves are in curves.stet.

part of examiner

// A change that keeps whole numbers whole, and so exact.
pub type Adjustment<D: Distance> =
  | longer_direction
  | shorter_direction
  | sum_of_directions
  | zero_for_copies
  | zero_within(D)   // Any distance that's at most this far from zero becomes zero.
  | add_constant(D)  // Only distances between different items get it.

// A transformation has no result for this distance, or none that fits its type.
pub data OutOfRange { from: Size, to: Size }

OutOfRange is Shown {
  fn text(self) -> LogLine {
    "the distance from item {@from} to item {@to} is out of the transformation's range"
  }
}

pub fn Table.adjusted(self, adjustment: Adjustment<D>) -> Table<D> fails OutOfRange {
  claim if succeeds {
    result.has_items_of(self) and every a in 0..@rows.size {
      every b in 0..@rows.size {
        identical(
          some(result.rows[a][b]),
          adjustment.apply(@rows[a][b], @rows[b][a], @is_same(a, b)),
        )
      }
    }
  }

  @transformed((a, b) => adjustment.apply(@rows[a][b], @rows[b][a], @is_same(a, b)))
}

// Returns the new distance from one item to another, or none if that doesn't fit its type.
fn Adjustment.apply(self, there: D, back: D, are_copies: Bool) -> D? {
  match self {
    :longer_direction => some(max(there, back))
    :shorter_direction => min(there, back)
    :sum_of_directions => ordinary_sum(there, back)
    :zero_for_copies => if are_copies { zero<D>() } else { there }
    :zero_within(limit) => if is_within(there, limit) { zero<D>() } else { there }
    :add_constant(constant) => if are_copies { there } else { ordinary_sum(there, constant) }
  }
}

// A trial has to judge the floats that the user's own `+` will give, so this doesn't round down as
// `plus` does.
fn ordinary_sum<D: Distance>(a: D, b: D) -> D? { D.narrowed(a.widened() + b.widened()) }

fn Table.transformed<D: Distance, To: Distance>(self, change: fn(Size, Size) -> To?) -> Table<To>
    fails OutOfRange {
  claim if succeeds {
    result.has_items_of(self) and every a in 0..@rows.size {
      every b in 0..@rows.size { identical(some(result.rows[a][b]), change(a, b)) }
    }
  }

  var rows = List<List<To>>()
  for from in 0..@size() {
    invariant rows.size == from and every a in 0..from {
      rows[a].size == @rows.size
        and every b in 0..@rows.size { identical(some(rows[a][b]), change(a, b)) }
    }

    rows.push(List.filled_by(@size(), to => change(from, to) else fail OutOfRange { from, to }))
  }

  table_of(rows, copy @originals) catch UnusableDistance { from, to } {
    fail OutOfRange { from, to }
  }
}
