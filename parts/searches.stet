// Rehearses a search from each item, as an index that prunes by pivots would make it.

part of examiner

pub data Share { count: Size, total: Size }

// This is rounded down, and is none for 0 of 0.
pub fn Share.percentage(self) -> Int? {
  if @total == 0 { none } else { 100 * @count / @total }
}

pub data Searches<D: Distance> {
  pivots: List<Size>,
  // Each position is the query of one search, which is wrong if it loses a neighbor.
  wrong_searches: Share,
  lost_neighbors: Share,
  // These are out of the distances from each query to every other position.
  skipped_distances: Share,
  // The search that loses most comes first, and equal ones are in the sample's order.
  worst: List<WrongSearch<D>>,
}

// The lost neighbors are in the sample's order, each with the first pivot that rules it out.
pub data WrongSearch<D: Distance> { query: Size, radius: D, lost: List<SkippedNeighbor<D>> }

// Searches from each position for its nearest neighbors, and counts what pruning saves and loses.
pub fn Table.searches(self, options: Options = Options {}) -> Searches<D> {
  claim every search in result.worst {
    not search.lost.is_empty() and @really_loses(search, result.pivots, options.tolerance)
  }

  claim (result.wrong_searches.count == 0) == result.worst.is_empty()
  claim (result.lost_neighbors.count == 0) == result.worst.is_empty()

  pivots = @pivots(options.pivot_count)
  var worst = List<WrongSearch<D>>()
  var wrong: Size = 0, neighbors: Size = 0, lost: Size = 0, skipped: Size = 0
  for query, row in @rows {
    invariant every search in worst {
      not search.lost.is_empty() and @really_loses(search, pivots, options.tolerance)
    }

    radius = @radius(query, options.neighbor_count) else continue
    var search = WrongSearch { query, radius, lost: [] }
    for item, distance in row {
      invariant @really_loses(search, pivots, options.tolerance)

      is_neighbor = item != query and distance <= radius
      if is_neighbor { neighbors += 1 }
      skip = @skip(query, item, radius, pivots, options.tolerance) else continue
      skipped += 1
      if is_neighbor { search.lost.push(skip) }
    }

    if search.lost.is_empty() { continue }
    wrong += 1
    lost += search.lost.size
    worst.push(search)

    // Waiting until the list has doubled spreads the cost of sorting it.
    if worst.size / 2 > options.worst_count { keep_most_lost(edit worst, options.worst_count) }
  }

  keep_most_lost(edit worst, options.worst_count)
  Searches {
    pivots,
    wrong_searches: Share { count: wrong, total: @size() },
    lost_neighbors: Share { count: lost, total: neighbors },
    skipped_distances: Share { count: skipped, total: @size() * (@size() - 1) },
    worst,
  }
}

fn keep_most_lost<D: Distance>(edit searches: List<WrongSearch<D>>, count: WorstCount) {
  searches.sort_with((a, b) => a.lost.size > b.lost.size)
  searches.truncate(count)
}

// The first items, passing over copies of earlier ones.
fn Table.pivots(self, count: PivotCount) -> List<Size> {
  var pivots = List<Size>()
  for item in 0..@size() {
    if pivots.size < count and not pivots.any(pivot => @is_same(pivot, item)) { pivots.push(item) }
  }

  pivots
}

// The distance to the last of the `count` nearest other positions. It's none if there's no other.
fn Table.radius(self, query: Size, count: NeighborCount) -> D? {
  var others = copy @rows[query]
  _ = others.swap_remove(query)
  sorted.smallest(others, min(count, others.size), (a, b) => a < b).last()
}

// If the search skips this item, says why, by the first pivot that rules it out.
fn Table.skip(
  self,
  query: Size,
  item: Size,
  radius: D,
  pivots: [Size],
  tolerance: Tolerance,
) -> SkippedNeighbor<D>? {
  claim if result is some(skip) {
    skip.neighbor == item and @is_skip_of(skip, query, radius, pivots, tolerance)
  }

  if item == query or pivots.has(item) { return none }
  for pivot in pivots {
    if pivot == query { continue }
    (far, near) = @pruning_legs(query, item, pivot, radius, tolerance) else continue
    return SkippedNeighbor {
      query,
      neighbor: item,
      pivot,
      distance: @rows[query][item],
      radius,
      far,
      near,
      returned_instead: none,
    }
  }

  none
}

spec fn Table.really_loses(
  self,
  search: WrongSearch<D>,
  pivots: [Size],
  tolerance: Tolerance,
) -> Bool {
  every skip in search.lost {
    skip.distance <= search.radius
      and @is_skip_of(skip, search.query, search.radius, pivots, tolerance)
  }
}

spec fn Table.is_skip_of(
  self,
  skip: SkippedNeighbor<D>,
  query: Int,
  radius: D,
  pivots: [Size],
  tolerance: Tolerance,
) -> Bool {
  @is_ruled_out(skip, tolerance)
    and skip.query == query
    and identical(skip.radius, radius)
    and identical(skip.distance, @rows[query][skip.neighbor])
    and skip.returned_instead is none
    and pivots.has(skip.pivot)
    and not pivots.has(skip.neighbor)
}
