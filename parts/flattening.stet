// Finds a remedy that puts every pair at one distance, which leaves no search any use.

part of examiner

// Whether the pairs that count had three or more distinct distances, and the remedy gives them one.
fn Table.is_flattened_by<D: Distance, To: Distance>(
  self,
  remedy: Table<To>,
  tolerance: Tolerance,
) -> Bool {
  require remedy.rows.size == @rows.size

  largest = @largest_between_items() else return false
  remedy.count_distinct(2, tolerance, (a, b) => @is_graded(a, b, largest, tolerance)) == 1
    and @count_distinct(3, tolerance, (a, b) => @is_graded(a, b, largest, tolerance)) == 3
}

// A pair at zero, or with "no route", can stay where it is while all the rest are flattened. So
// those don't count, and nor do copies.
fn Table.is_graded(self, a: Size, b: Size, largest: D, tolerance: Tolerance) -> Bool {
  (there, back) = (@rows[a][b], @rows[b][a])
  not @is_same(a, b)
    and not (counts_as_zero(there, tolerance) and counts_as_zero(back, tolerance))
    and (is_above(largest, there, tolerance) or is_above(largest, back, tolerance))
}

// This is none if all the items are copies.
fn Table.largest_between_items(self) -> D? {
  var largest: D? = none
  for a, row in @rows {
    for b, distance in row {
      if not @is_same(a, b) { largest = max(largest else distance, distance) }
    }
  }

  largest
}

// Counts the distances of the pairs that are wanted, up to `most`. It goes up from the least, and
// passes over any that's within the tolerance of the last one that it counted.
fn Table.count_distinct(
  self,
  most: Size,
  tolerance: Tolerance,
  is_wanted: fn(Size, Size) -> Bool,
) -> Size {
  var last: D? = none
  for count in 0..most {
    next = @least_where((a, b) => {
      is_wanted(a, b) and (last.map(floor => is_above(@rows[a][b], floor, tolerance)) else true)
    })

    if next is none { return count }
    last = next
  }

  most
}

fn Table.least_where(self, is_wanted: fn(Size, Size) -> Bool) -> D? {
  var least: D? = none
  for a, row in @rows {
    for b, distance in row {
      if is_wanted(a, b) { least = min(least else distance, distance) }
    }
  }

  least
}
