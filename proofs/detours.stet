// Why a survey and a repair may skip the detours that they do. That's plain for whole numbers, but
// floats round, and have two zeros that are equal without being identical.

part of examiner

// In a symmetric table, a detour breaks a property in one direction only if it does in the other.
proof fn way_back_is_the_same<D: Distance>(
  distances: Table<D>,
  limit_of: fn(D, D) -> D.Wide,
  tolerance: Tolerance,
) {
  spec d = distances.rows
  claim every a in 0..d.size {
    every b in 0..d.size {
      every stop in 0..d.size {
        (there, back) = (limit_of(d[a][stop], d[stop][b]), limit_of(d[b][stop], d[stop][a]))
        if d[a][b] == d[b][a] and d[a][stop] == d[stop][a] and d[stop][b] == d[b][stop] {
          there == back
            and (not is_too_long(d[a][b], there, tolerance)
              or is_too_long(d[b][a], back, tolerance))
        }
      }
    }
  } by {
    (there, back) = (limit_of(d[a][stop], d[stop][b]), limit_of(d[b][stop], d[stop][a]))
    sum_is_the_same_backward(d[a][stop], d[stop][b], d[b][stop], d[stop][a])
    equal_distances_exceed_alike(d[a][b], d[b][a], there, tolerance)
    lower_limit_is_exceeded(d[b][a], back, there, tolerance)
  }
}

// If a distance is too long for any detour, then it is for the best one.
proof fn best_stop_decides<D: Distance>(
  distances: Table<D>,
  columns: [List<D>],
  limit_of: fn(D, D) -> D.Wide,
  tolerance: Tolerance,
) {
  spec d = distances.rows

  require columns.size == d.size, is_square(columns)

  claim every a in 0..d.size {
    every b in 0..d.size {
      every other in 0..d.size {
        if best_stop(d[a], columns[b], a, b, limit_of) returns some(stop)
            and a != b
            and other != a
            and other != b
            and is_too_long(d[a][b], limit_of(d[a][other], columns[b][other]), tolerance) {
          is_too_long(d[a][b], limit_of(d[a][stop], columns[b][stop]), tolerance)
        }
      }
    }
  } by {
    if best_stop(d[a], columns[b], a, b, limit_of) returns some(stop) {
      lower_limit_is_exceeded(
        d[a][b],
        limit_of(d[a][stop], columns[b][stop]),
        limit_of(d[a][other], columns[b][other]),
        tolerance,
      )
    }
  }
}

// A repair only looks at each pair in one direction.
proof fn half_the_pairs_are_enough<D: Distance>(rows: [List<D>]) {
  require is_repair(rows)
  claim has_no_shorter_detour(rows)
}

// A detour is as long in one direction as in the other, if each of its legs is.
proof fn sum_is_the_same_backward<D: Distance>(first: D, second: D, first_back: D, second_back: D) {
  require first.is_usable(), second.is_usable()
  claim if first == second_back and second == first_back {
    first.plus(second) == first_back.plus(second_back)
  }

  sum_commutes(first, second)

  // Only zeros are equal without being identical,
  prove if first == second_back and first != 0 { identical(first, second_back) }

  // and a zero of either sign adds nothing to the other leg.
  prove if second == first_back and second != 0 { identical(second, first_back) }
}

proof fn sum_commutes<D: Distance>(a: D, b: D) {
  require a.is_usable(), b.is_usable()
  claim a.plus(b) == b.plus(a)
}

// A distance that's too long for one limit is too long for any lower one.
proof fn lower_limit_is_exceeded<D: Distance>(
  distance: D,
  low: D.Wide,
  high: D.Wide,
  tolerance: Tolerance,
) {
  claim if low <= high and is_too_long(distance, high, tolerance) {
    is_too_long(distance, low, tolerance)
  }
}

proof fn equal_distances_exceed_alike<D: Distance>(
  distance: D,
  equal: D,
  limit: D.Wide,
  tolerance: Tolerance,
) {
  claim if distance == equal {
    is_too_long(distance, limit, tolerance) == is_too_long(equal, limit, tolerance)
  }
}
