// Tests a measure of difference, on sample items, for the properties that indexes and clustering
// methods assume.

pub module

part parts/numbers
part parts/options
part parts/rounding
part parts/numerals
part parts/tables
part parts/findings
part parts/pairs
part parts/triangles
part parts/checks
part parts/repair
part parts/pruning
part parts/searches
part parts/flattening
part parts/transformations
part parts/trials
part parts/recipes
part parts/digits
part parts/wording
part proofs/detours

import big
import sorted

// All that was learned about a sample. It names each item by its position there.
pub data Report<D: Distance> {
  measured: Table<D>,
  findings: Findings<D>,
  // This is none if the triangles hold.
  skipped_neighbor: SkippedNeighbor<D>?,
  searches: Searches<D>,
  // This is none if a distance is negative by more than the tolerance.
  repaired: Table<D>?,
  // This is none if there's no repair.
  repair_cost: Cost?,
  // This is empty if an index can rely on the distances as they are, or if the options decline
  // transformations.
  trials: List<Trial<D>>,
  // The one in the options. The words need it, to round no violation away.
  tolerance: Tolerance = Tolerance {},
}

// A passing trial that merges no items, if there is one. Among equals it's one that doesn't flatten
// the distances, then the one that changes the fewest searches, then the one that skips most, then
// a metric before a pseudometric, and then the first.
pub fn Report.recommended(self) -> read Trial<D>? {
  claim if result is some(trial) { trial.is_pseudometric() }
  claim (result is none) == every trial in @trials { not trial.is_pseudometric() }
  claim if result is some(chosen) {
    any at, trial in @trials {
      identical(trial, chosen) and every other, rival in @trials {
        if rival.is_pseudometric() {
          if other < at { is_better(trial, rival) } else { not is_better(rival, trial) }
        }
      }
    }
  }

  best = try @trials.filter_map(trial => trial.rank()).min()
  @trials[try @trials.find_where(trial => trial.rank() == best)]
}

// Lower is better. A failing trial has no rank.
fn Trial.rank(self) -> (Bool, Bool, Int, Int, Bool)? {
  cost = try @cost
  (
    cost.merged_pairs > 0,
    cost.flattens,
    cost.changed_searches.count,
    -cost.skipped_distances.count,
    not @is_metric(),
  )
}

spec fn is_better<D: Distance>(trial: Trial<D>, rival: Trial<D>) -> Bool {
  mine = trial.cost else return false
  theirs = rival.cost else return false
  if (mine.merged_pairs == 0) != (theirs.merged_pairs == 0) {
    mine.merged_pairs == 0
  } else if mine.flattens != theirs.flattens {
    not mine.flattens
  } else if mine.changed_searches.count != theirs.changed_searches.count {
    mine.changed_searches.count < theirs.changed_searches.count
  } else if mine.skipped_distances.count != theirs.skipped_distances.count {
    mine.skipped_distances.count > theirs.skipped_distances.count
  } else {
    trial.is_metric() and not rival.is_metric()
  }
}

// Examines a distance function on a sample. Items that are equal should be at zero from each other.
// It takes time in proportion to the cube of the sample's size, and memory to its square.
pub fn examine<T: Equal, D: Distance, E>(
  items: [T],
  distance: fn(T, T) -> D fails E,
  options: Options = Options {},
) -> Report<D> fails E | UnusableDistance {
  measure(items, distance).examine(options)
}

pub fn Table.examine(take self, options: Options = Options {}) -> Report<D> {
  findings = @check(options)
  skipped_neighbor =
    findings.triangles.worst.first().map(broken => @skipped_neighbor(broken, options.tolerance))
  repaired = some(@repaired(options.tolerance)) catch NegativeDistance(_) { none }
  repair_cost = repaired.map(remedy => @cost_of([], remedy, remedy, options))
  trials = if options.tries_transformations { @trials(findings, options) } else { [] }
  Report {
    measured: self,
    findings,
    skipped_neighbor,
    searches: @searches(options),
    repaired,
    repair_cost,
    trials,
    tolerance: options.tolerance,
  }
}
