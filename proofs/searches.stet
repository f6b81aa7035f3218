// The rules for the searches that a report rehearses.

part of proved

// Each lost neighbor that's listed is within its search's radius, and its pivot rules it out.
pub fn losses_are_real(distances: Table<Int>, options: Options) -> Searches<Int> {
  claim identical(result, distances.searches(options)) and has_losses_to_show(result)
  claim every search in result.worst {
    every skip in search.lost {
      is_part_of(distances, result, search, skip)
        and skip.far.distance - skip.near.distance > search.radius
    }
  }

  distances.examine(options).searches
}

// With floats it does so as the user's own search subtracts, and by more than the tolerance.
pub fn float_losses_are_real(distances: Table<F64>, options: Options) -> Searches<F64> {
  claim identical(result, distances.searches(options)) and has_losses_to_show(result)
  claim every search in result.worst {
    every skip in search.lost {
      is_part_of(distances, result, search, skip)
        and skip.far.distance - skip.near.distance > search.radius
        and exceeds(
          skip.far.distance,
          Distance.plus(skip.near.distance, search.radius),
          options.tolerance,
        )
    }
  }

  distances.examine(options).searches
}

// Only a broken triangle can lose a neighbor.
pub fn triangles_lose_nothing(distances: Table<Int>, options: Options) -> Report<Int> {
  claim if result.findings.triangles.holds() { loses_nothing(result.searches) }

  report = distances.examine(options)
  prove if report.searches.worst.first() is some(search) and search.lost.first() is not none {
    not obeys_triangles(distances.rows)
  }

  report
}

spec fn loses_nothing<D: Distance>(searches: Searches<D>) -> Bool {
  searches.wrong_searches.count == 0
    and searches.lost_neighbors.count == 0
    and searches.worst.is_empty()
}

spec fn has_losses_to_show<D: Distance>(searches: Searches<D>) -> Bool {
  (loses_nothing(searches) or not searches.worst.is_empty())
    and every search in searches.worst { not search.lost.is_empty() }
}

// The search should have found the neighbor, and it has the pivot and the legs that rule that out.
spec fn is_part_of<D: Distance>(
  distances: Table<D>,
  searches: Searches<D>,
  search: WrongSearch<D>,
  skip: SkippedNeighbor<D>,
) -> Bool {
  skip.query == search.query
    and identical(skip.radius, search.radius)
    and is_wanted(distances, skip)
    and joins_pivot(distances, skip)
    and searches.pivots.has(skip.pivot)
    and not searches.pivots.has(skip.neighbor)
}
