// The rules for the searches that a report rehearses.

part of proved

// Each lost neighbor that's listed is within its search's radius, and its pivot rules it out.
pub fn losses_are_real(distances: Table<Int>, options: Options) -> Searches<Int> {
  claim identical(result, distances.searches(options)) and has_losses_to_show(result)
  claim every search in result.worst {
    every skip in search.lost {
      is_part_of(distances, result, search, skip)
        and skip.far.distance - skip.near.distance > search.radius
    }
  }

  distances.examine(options).searches
}

// With floats it does so as the user's own search subtracts, and by more than the tolerance.
pub fn float_losses_are_real(distances: Table<F64>, options: Options) -> Searches<F64> {
  claim identical(result, distances.searches(options)) and has_losses_to_show(result)
  claim every search in result.worst {
    every skip in search.lost {
      is_part_of(distances, result, search, skip)
        and skip.far.distance - skip.near.distance > search.radius
        and exceeds(
          skip.far.distance,
          Distance.plus(skip.near.distance, search.radius),
          options.tolerance,
        )
    }
  }

  distances.examine(options).searches
}

// Only a broken triangle can lose a neighbor.
pub fn triangles_lose_nothing(distances: Table<Int>, options: Options) -> Report<Int> {
  claim if result.findings.triangles.holds() { loses_nothing(result.searches) }

  report = distances.examine(options)

  // A lost neighbor, its query and its pivot would be the corners of a broken triangle.
  prove if report.searches.worst.first() is some(search) and search.lost.first() is not none {
    not obeys_triangles(distances.rows)
  }

  report
}

// The same goes for floats whose triangles only hold within the tolerance. The prover can't follow
// the rounding of a negative or a huge distance, so tables that have one are left to the tests.
pub fn float_triangles_lose_nothing(distances: Table<F64>, options: Options) -> Report<F64> {
  claim if result.findings.triangles.holds() and are_ordinary(distances.rows) {
    loses_nothing(result.searches)
  }

  report = distances.examine(options)
  proof if report.searches.worst.first() is some(search)
      and search.lost.first() is some(skip)
      and are_ordinary(distances.rows) {
    loss_breaks_a_triangle(distances, skip, options.tolerance)
  }

  report
}

spec fn is_ordinary(distance: F64) -> Bool { 0.0 <= distance < 1e50 or distance == F64.infinity() }

spec fn are_ordinary(d: [List<F64>]) -> Bool {
  every a in 0..d.size {
    every b in 0..d[a].size { is_ordinary(d[a][b]) }
  }
}

// The neighbor is no farther than the radius, so a bound that's too long for the radius is too long
// for the detour between the query and the neighbor.
proof fn loss_breaks_a_triangle(
  distances: Table<F64>,
  skip: SkippedNeighbor<F64>,
  tolerance: Tolerance,
) {
  spec (far, near) = (skip.far.distance, skip.near.distance)

  require are_ordinary(distances.rows), is_wanted(distances, skip), joins_pivot(distances, skip)
  require exceeds(far, Distance.plus(near, skip.radius), tolerance)

  claim exceeds(far, Distance.plus(near, skip.distance), tolerance)
  claim exceeds(far, Distance.plus(skip.distance, near), tolerance)

  sum_rises(near, skip.distance, skip.radius)
}

// A sum that's rounded down never falls as one of its legs rises.
proof fn sum_rises(leg: F64, short: F64, long: F64) {
  require is_ordinary(leg), is_ordinary(short), short <= long
  claim Distance.plus(leg, short) <= Distance.plus(leg, long)
  claim Distance.plus(short, leg) == Distance.plus(leg, short)

  if leg.is_finite() and long.is_finite() {
    prove leg + short <= leg + long
    if leg + short == leg + long {
      prove long <= leg + long
      prove if short < 1e50 { leg + short < 1e51 }
      prove leg + long < 1e51 or not (short < 1e50)
      if short < 1e50 { rounding_up_carries_over(leg, short, long) }
    } else {
      prove leg + short <= (leg + long).nextafter(-F64.infinity())
    }
  }
}

// If the two sums round alike, and the longer was rounded up, then so was the shorter.
proof fn rounding_up_carries_over(leg: F64, short: F64, long: F64) {
  require 0.0 <= leg < 1e51, 0.0 <= short <= long < 1e51, leg + short == leg + long
  claim Distance.plus(leg, short) <= Distance.plus(leg, long)

  sum = leg + long
  prove if sum - long > leg { sum - leg >= long }
  prove if sum - long > leg { sum - short > leg }
}

spec fn loses_nothing<D: Distance>(searches: Searches<D>) -> Bool {
  searches.wrong_searches.count == 0
    and searches.lost_neighbors.count == 0
    and searches.worst.is_empty()
}

spec fn has_losses_to_show<D: Distance>(searches: Searches<D>) -> Bool {
  (loses_nothing(searches) or not searches.worst.is_empty())
    and every search in searches.worst { not search.lost.is_empty() }
}

// The search should have found the neighbor, and it has the pivot and the legs that rule that out.
spec fn is_part_of<D: Distance>(
  distances: Table<D>,
  searches: Searches<D>,
  search: WrongSearch<D>,
  skip: SkippedNeighbor<D>,
) -> Bool {
  skip.query == search.query
    and identical(skip.radius, search.radius)
    and is_wanted(distances, skip)
    and joins_pivot(distances, skip)
    and searches.pivots.has(skip.pivot)
    and not searches.pivots.has(skip.neighbor)
}
