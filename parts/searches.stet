// Rehearses a search from each item, as an index that prunes by pivots would make it.

part of examiner

pub data Share { count: Size, total: Size }

// This is rounded down, and is none for 0 of 0.
pub fn Share.percentage(self) -> Int? {
  if @total == 0 { none } else { 100 * @count / @total }
}

pub data Searches<D: Distance> {
  pivots: List<Size>,
  // Each position is the query of one search, which is wrong if it loses a neighbor.
  wrong_searches: Share,
  lost_neighbors: Share,
  // These are out of the distances from each query to every other position.
  skipped_distances: Share,
  // The search that loses most comes first, and equal ones are in the sample's order.
  worst: List<WrongSearch<D>>,
}

// The lost neighbors are in the sample's order, each with the first pivot that rules it out.
pub data WrongSearch<D: Distance> { query: Size, radius: D, lost: List<SkippedNeighbor<D>> }

// What a remedy does to the sample. Its searches have the same pivots, and its own radii.
pub data Cost {
  skipped_distances: Share,
  // A search is changed if a neighbor that it had is now beyond its radius by more than the
  // tolerance. Gaining a tied neighbor is no change. This is judged before any curve, and for
  // different items it's also judged before any constant.
  changed_searches: Share,
  // The pairs of different items that it puts at zero, though at least one of their two measured
  // distances isn't zero. Each pair of positions counts once.
  merged_pairs: Size,
  // Whether it gives one distance to pairs that had three or more. That leaves aside copies, and
  // pairs whose two measured distances are both zero, or both the largest.
  flattens: Bool,
}

// Searches from each position for its nearest neighbors, and counts what pruning saves and loses.
pub fn Table.searches(self, options: Options = Options {}) -> Searches<D> {
  claim every search in result.worst {
    not search.lost.is_empty() and @really_loses(search, result.pivots, options.tolerance)
  }

  claim (result.wrong_searches.count == 0) == result.worst.is_empty()
  claim (result.lost_neighbors.count == 0) == result.worst.is_empty()

  pivots = @pivots(options.pivot_count)
  var worst = List<WrongSearch<D>>()
  var wrong: Size = 0, neighbors: Size = 0, lost: Size = 0, skipped: Size = 0
  for query, row in @rows {
    invariant every search in worst {
      not search.lost.is_empty() and @really_loses(search, pivots, options.tolerance)
    }

    radius = @radius(query, options.neighbor_count) else continue
    var search = WrongSearch { query, radius, lost: [] }
    for item, distance in row {
      invariant @really_loses(search, pivots, options.tolerance)

      is_neighbor = item != query and distance <= radius
      if is_neighbor { neighbors += 1 }
      skip = @skip(query, item, radius, pivots, options.tolerance) else continue
      skipped += 1
      if is_neighbor { search.lost.push(skip) }
    }

    if search.lost.is_empty() { continue }
    wrong += 1
    lost += search.lost.size
    worst.push(search)

    // Waiting until the list has doubled spreads the cost of sorting it.
    if worst.size / 2 > options.worst_count { keep_most_lost(edit worst, options.worst_count) }
  }

  keep_most_lost(edit worst, options.worst_count)
  Searches {
    pivots,
    wrong_searches: Share { count: wrong, total: @size() },
    lost_neighbors: Share { count: lost, total: neighbors },
    skipped_distances: Share { count: skipped, total: @size() * (@size() - 1) },
    worst,
  }
}

fn keep_most_lost<D: Distance>(edit searches: List<WrongSearch<D>>, count: WorstCount) {
  searches.sort_with((a, b) => a.lost.size > b.lost.size)
  searches.truncate(count)
}

// `uncurved` is the remedy before its curve, or the remedy itself if it has none. A curve keeps
// distances in order, so it can't put a neighbor back. It can only hide a change, by squeezing it
// to within the tolerance or rounding it away.
fn Table.cost_of<D: Distance, To: Distance>(
  self,
  before_constants: [Table<D>],
  uncurved: Table<D>,
  remedy: Table<To>,
  options: Options,
) -> Cost {
  Cost {
    skipped_distances: remedy.searches(options).skipped_distances,
    changed_searches: @searches_changed_by(before_constants, uncurved, options),
    merged_pairs: @pairs_merged_by(remedy, options.tolerance),
    flattens: @is_flattened_by(remedy, options.tolerance),
  }
}

// `before_constants` has the distances that each of the remedy's constants was added to. A constant
// can hide a change as a curve can, and the only neighbor that it can put back is a copy of the
// query, which doesn't get it.
fn Table.searches_changed_by(
  self,
  before_constants: [Table<D>],
  remedy: Table<D>,
  options: Options,
) -> Share {
  var changed: Size = 0
  for query, row in @rows {
    radius = @radius(query, options.neighbor_count) else continue
    is_changed = remedy.leaves_out_any(query, options, item => row[item] <= radius)
      or before_constants.any(before => {
        before.leaves_out_any(
          query,
          options,
          item => row[item] <= radius and not @is_same(query, item),
        )
      })

    if is_changed { changed += 1 }
  }

  Share { count: changed, total: @size() }
}

// Whether another position that's wanted is beyond this search's radius by more than the tolerance.
fn Table.leaves_out_any(self, query: Size, options: Options, is_wanted: fn(Size) -> Bool) -> Bool {
  radius = @radius(query, options.neighbor_count) else return false
  for item, distance in @rows[query] {
    if item != query and is_wanted(item) and is_above(distance, radius, options.tolerance) {
      return true
    }
  }

  false
}

fn Table.pairs_merged_by<D: Distance, To: Distance>(
  self,
  remedy: Table<To>,
  tolerance: Tolerance,
) -> Size {
  require remedy.rows.size == @rows.size
  claim (result == 0) == @is_kept_apart_by(remedy, tolerance)

  var merged: Size = 0
  for a in 0..@size() {
    for b in 0..a {
      invariant (merged == 0)
        == ((every i in 0..a {
          every j in 0..i { not @is_merged_by(remedy, i, j, tolerance) }
        }) and every j in 0..b { not @is_merged_by(remedy, a, j, tolerance) })

      // As for separation, one direction is enough to put a pair at zero.
      is_at_zero =
        counts_as_zero(remedy.rows[a][b], tolerance) or counts_as_zero(remedy.rows[b][a], tolerance)
      if not is_at_zero or @is_same(a, b) { continue }
      if not counts_as_zero(@rows[a][b], tolerance) or not counts_as_zero(@rows[b][a], tolerance) {
        merged += 1
      }
    }
  }

  merged
}

// The first items, passing over copies of earlier ones.
fn Table.pivots(self, count: PivotCount) -> List<Size> {
  var pivots = List<Size>()
  for item in 0..@size() {
    if pivots.size < count and not pivots.any(pivot => @is_same(pivot, item)) { pivots.push(item) }
  }

  pivots
}

// The distance to the last of the `count` nearest other positions. It's none if there's no other.
fn Table.radius(self, query: Size, count: NeighborCount) -> D? {
  var others = copy @rows[query]
  _ = others.swap_remove(query)
  sorted.smallest(others, min(count, others.size), (a, b) => a < b).last()
}

// If the search skips this item, says why, by the first pivot that rules it out.
fn Table.skip(
  self,
  query: Size,
  item: Size,
  radius: D,
  pivots: [Size],
  tolerance: Tolerance,
) -> SkippedNeighbor<D>? {
  claim if result is some(skip) {
    skip.neighbor == item and @is_skip_of(skip, query, radius, pivots, tolerance)
  }

  if item == query or pivots.has(item) { return none }
  for pivot in pivots {
    if pivot == query { continue }
    (far, near) = @pruning_legs(query, item, pivot, radius, tolerance) else continue
    return SkippedNeighbor {
      query,
      neighbor: item,
      pivot,
      distance: @rows[query][item],
      radius,
      far,
      near,
      returned_instead: none,
    }
  }

  none
}

spec fn Table.is_kept_apart_by<D: Distance, To: Distance>(
  self,
  remedy: Table<To>,
  tolerance: Tolerance,
) -> Bool {
  remedy.rows.size == @rows.size and every a in 0..@rows.size {
    every b in 0..a { not @is_merged_by(remedy, a, b, tolerance) }
  }
}

spec fn Table.is_merged_by<D: Distance, To: Distance>(
  self,
  remedy: Table<To>,
  a: Size,
  b: Size,
  tolerance: Tolerance,
) -> Bool {
  require a < @rows.size, b < @rows.size, remedy.rows.size == @rows.size

  not @is_same(a, b)
    and (is_off_zero(@rows[a][b], tolerance) or is_off_zero(@rows[b][a], tolerance))
    and not (is_off_zero(remedy.rows[a][b], tolerance)
      and is_off_zero(remedy.rows[b][a], tolerance))
}

spec fn is_off_zero<D: Distance>(distance: D, tolerance: Tolerance) -> Bool {
  is_too_long(distance, zero<D>().widened(), tolerance)
    or is_too_long(zero<D>(), distance.widened(), tolerance)
}

spec fn Table.really_loses(
  self,
  search: WrongSearch<D>,
  pivots: [Size],
  tolerance: Tolerance,
) -> Bool {
  every skip in search.lost {
    skip.distance <= search.radius
      and @is_skip_of(skip, search.query, search.radius, pivots, tolerance)
  }
}

spec fn Table.is_skip_of(
  self,
  skip: SkippedNeighbor<D>,
  query: Int,
  radius: D,
  pivots: [Size],
  tolerance: Tolerance,
) -> Bool {
  @is_ruled_out(skip, tolerance)
    and skip.query == query
    and identical(skip.radius, radius)
    and identical(skip.distance, @rows[query][skip.neighbor])
    and skip.returned_instead is none
    and pivots.has(skip.pivot)
    and not pivots.has(skip.neighbor)
}
