// Works out what a remedy costs, and recommends the trial that costs least. A remedy is the repair,
// or a trial that passes.

part of examiner

// What a remedy does to the sample. Its searches have the same pivots, and its own radii.
pub data Cost {
  skipped_distances: Share,
  // A search is changed if a neighbor that it had is now beyond its radius by more than the
  // tolerance. Gaining a tied neighbor is no change. This is judged before any curve, and for
  // different items it's also judged before any constant.
  changed_searches: Share,
  // The pairs of different items that it puts at zero, though at least one of their two measured
  // distances isn't zero. Each pair of positions counts once.
  merged_pairs: Size,
  // Whether it gives one distance to pairs that had three or more. That leaves aside copies, and
  // pairs whose two measured distances are both zero, or both the largest.
  flattens: Bool,
}

// Whether it's no worse in any figure.
fn Cost.is_as_good_as(self, other: Cost) -> Bool {
  @skipped_distances.count >= other.skipped_distances.count
    and @changed_searches.count <= other.changed_searches.count
    and @merged_pairs <= other.merged_pairs
    and (other.flattens or not @flattens)
}

// The best trial that passes, or none if they all fail. One that merges no items beats any that
// does. Among equals it's one that doesn't flatten the distances, then the one that changes the
// fewest searches, then the one that skips most, then a metric, and then the first.
pub fn Report.recommended(self) -> read Trial<D>? {
  claim if result is some(trial) { trial.is_pseudometric() }
  claim (result is none) == every trial in @trials { not trial.is_pseudometric() }
  claim if result is some(chosen) {
    any at, trial in @trials {
      identical(trial, chosen) and every other, rival in @trials {
        if rival.is_pseudometric() {
          if other < at { is_better(trial, rival) } else { not is_better(rival, trial) }
        }
      }
    }
  }

  best = try @trials.filter_map(trial => trial.rank()).min()
  @trials[try @trials.find_where(trial => trial.rank() == best)]
}

// Lower is better. A failing trial has no rank.
fn Trial.rank(self) -> (Bool, Bool, Int, Int, Bool)? {
  cost = try @cost
  (
    cost.merged_pairs > 0,
    cost.flattens,
    cost.changed_searches.count,
    -cost.skipped_distances.count,
    not @is_metric(),
  )
}

fn Table.cost_of_repair(self, repaired: Table<D>, options: Options) -> Cost {
  @cost_of(repaired, @searches_changed_by(repaired, options), options)
}

// `remedy` has the trial's distances after its curve, if it has one. A curve keeps distances in
// order, so it can't put a neighbor back. It can only hide a change, by squeezing it to within the
// tolerance or rounding it away. So the changed searches are judged before it.
fn Table.cost_of_trial<D: Distance, To: Distance>(
  self,
  adjusted: Adjusted<D>,
  remedy: Table<To>,
  options: Options,
) -> Cost {
  changed = @searches_changed_by(adjusted.distances, options, adjusted.before_constants)
  @cost_of(remedy, changed, options)
}

fn Table.cost_of<D: Distance, To: Distance>(
  self,
  remedy: Table<To>,
  changed_searches: Share,
  options: Options,
) -> Cost {
  Cost {
    skipped_distances: remedy.searches(options).skipped_distances,
    changed_searches,
    merged_pairs: @pairs_merged_by(remedy, options.tolerance),
    flattens: @is_flattened_by(remedy, options.tolerance),
  }
}

// `before_constants` has the distances that each of the remedy's constants was added to. A constant
// can hide a change as a curve can, and the only neighbor that it can put back is a copy of the
// query, which doesn't get it.
fn Table.searches_changed_by(
  self,
  remedy: Table<D>,
  options: Options,
  before_constants: [Table<D>] = [],
) -> Share {
  var changed: Size = 0
  for query, row in @rows {
    radius = @radius(query, options.neighbor_count) else continue
    is_changed = remedy.leaves_out_any(query, options, item => row[item] <= radius)
      or before_constants.any(before => {
        before.leaves_out_any(
          query,
          options,
          item => row[item] <= radius and not @is_same(query, item),
        )
      })

    if is_changed { changed += 1 }
  }

  Share { count: changed, total: @size() }
}

// Whether another position that's wanted is beyond this search's radius by more than the tolerance.
fn Table.leaves_out_any(self, query: Size, options: Options, is_wanted: fn(Size) -> Bool) -> Bool {
  radius = @radius(query, options.neighbor_count) else return false
  for item, distance in @rows[query] {
    if item != query and is_wanted(item) and is_above(distance, radius, options.tolerance) {
      return true
    }
  }

  false
}

fn Table.pairs_merged_by<D: Distance, To: Distance>(
  self,
  remedy: Table<To>,
  tolerance: Tolerance,
) -> Size {
  require remedy.rows.size == @rows.size
  claim (result == 0) == @is_kept_apart_by(remedy, tolerance)

  var merged: Size = 0
  for a in 0..@size() {
    for b in 0..a {
      invariant (merged == 0)
        == ((every i in 0..a {
          every j in 0..i { not @is_merged_by(remedy, i, j, tolerance) }
        }) and every j in 0..b { not @is_merged_by(remedy, a, j, tolerance) })

      // As for separation, one direction is enough to put a pair at zero.
      is_at_zero =
        counts_as_zero(remedy.rows[a][b], tolerance) or counts_as_zero(remedy.rows[b][a], tolerance)
      if not is_at_zero or @is_same(a, b) { continue }
      if not counts_as_zero(@rows[a][b], tolerance) or not counts_as_zero(@rows[b][a], tolerance) {
        merged += 1
      }
    }
  }

  merged
}

// Whether the pairs that count had three or more distinct distances, and the remedy gives them one,
// which leaves no search any use.
fn Table.is_flattened_by<D: Distance, To: Distance>(
  self,
  remedy: Table<To>,
  tolerance: Tolerance,
) -> Bool {
  require remedy.rows.size == @rows.size

  largest = @largest_between_items() else return false
  remedy.count_distinct(2, tolerance, (a, b) => @is_graded(a, b, largest, tolerance)) == 1
    and @count_distinct(3, tolerance, (a, b) => @is_graded(a, b, largest, tolerance)) == 3
}

// A pair at zero, or with "no route", can stay where it is while all the rest are flattened. So
// those don't count, and nor do copies.
fn Table.is_graded(self, a: Size, b: Size, largest: D, tolerance: Tolerance) -> Bool {
  (there, back) = (@rows[a][b], @rows[b][a])
  not @is_same(a, b)
    and not (counts_as_zero(there, tolerance) and counts_as_zero(back, tolerance))
    and (is_above(largest, there, tolerance) or is_above(largest, back, tolerance))
}

// This is none if all the items are copies.
fn Table.largest_between_items(self) -> D? {
  var largest: D? = none
  for a, row in @rows {
    for b, distance in row {
      if not @is_same(a, b) { largest = max(largest else distance, distance) }
    }
  }

  largest
}

// Counts the distances of the pairs that are wanted, up to `most`. It goes up from the least, and
// passes over any that's within the tolerance of the last one that it counted.
fn Table.count_distinct(
  self,
  most: Size,
  tolerance: Tolerance,
  is_wanted: fn(Size, Size) -> Bool,
) -> Size {
  var last: D? = none
  for count in 0..most {
    next = @least_where((a, b) => {
      is_wanted(a, b) and (last.map(floor => is_above(@rows[a][b], floor, tolerance)) else true)
    })

    if next is none { return count }
    last = next
  }

  most
}

fn Table.least_where(self, is_wanted: fn(Size, Size) -> Bool) -> D? {
  var least: D? = none
  for a, row in @rows {
    for b, distance in row {
      if is_wanted(a, b) { least = min(least else distance, distance) }
    }
  }

  least
}

spec fn is_better<D: Distance>(trial: Trial<D>, rival: Trial<D>) -> Bool {
  mine = trial.cost else return false
  theirs = rival.cost else return false
  if (mine.merged_pairs == 0) != (theirs.merged_pairs == 0) {
    mine.merged_pairs == 0
  } else if mine.flattens != theirs.flattens {
    not mine.flattens
  } else if mine.changed_searches.count != theirs.changed_searches.count {
    mine.changed_searches.count < theirs.changed_searches.count
  } else if mine.skipped_distances.count != theirs.skipped_distances.count {
    mine.skipped_distances.count > theirs.skipped_distances.count
  } else {
    trial.is_metric() and not rival.is_metric()
  }
}

spec fn Table.is_kept_apart_by<D: Distance, To: Distance>(
  self,
  remedy: Table<To>,
  tolerance: Tolerance,
) -> Bool {
  remedy.rows.size == @rows.size and every a in 0..@rows.size {
    every b in 0..a { not @is_merged_by(remedy, a, b, tolerance) }
  }
}

spec fn Table.is_merged_by<D: Distance, To: Distance>(
  self,
  remedy: Table<To>,
  a: Size,
  b: Size,
  tolerance: Tolerance,
) -> Bool {
  require a < @rows.size, b < @rows.size, remedy.rows.size == @rows.size

  not @is_same(a, b)
    and (is_off_zero(@rows[a][b], tolerance) or is_off_zero(@rows[b][a], tolerance))
    and not (is_off_zero(remedy.rows[a][b], tolerance)
      and is_off_zero(remedy.rows[b][a], tolerance))
}

spec fn is_off_zero<D: Distance>(distance: D, tolerance: Tolerance) -> Bool {
  is_too_long(distance, zero<D>().widened(), tolerance)
    or is_too_long(zero<D>(), distance.widened(), tolerance)
}
