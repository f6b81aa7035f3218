// Tests a measure of difference, on sample items, for the properties that indexes and clustering
// methods assume.

pub module

part parts/numbers
part parts/tables
part parts/findings
part parts/pairs
part parts/triangles
part parts/checks
part parts/repair
part parts/pruning
part parts/searches
part parts/transformations
part parts/trials
part parts/wording
part proofs/detours

import sorted

// All that was learned about a sample. It names each item by its position there.
pub data Report<D: Distance> {
  measured: Table<D>,
  findings: Findings<D>,
  // This is none if the triangles hold.
  skipped_neighbor: SkippedNeighbor<D>?,
  searches: Searches<D>,
  // This is none if a distance is negative by more than the tolerance.
  repaired: Table<D>?,
  // This is none if there's no repair.
  repair_cost: Cost?,
  // This is empty if an index can rely on the distances as they are.
  trials: List<Trial<D>>,
}

// The first trial that made a metric, or else the first that made a pseudometric.
pub fn Report.recommended(self) -> read Trial<D>? {
  claim if result is some(trial) { trial.is_pseudometric() }
  claim (result is none) == every trial in @trials { not trial.is_pseudometric() }
  claim if result is some(chosen) {
    any at, trial in @trials {
      identical(trial, chosen) and every other, rival in @trials {
        if trial.is_metric() {
          other >= at or not rival.is_metric()
        } else {
          not rival.is_metric() and (other >= at or not rival.is_pseudometric())
        }
      }
    }
  }

  @trials[try find_recommended(@trials)]
}

fn find_recommended<D: Distance>(trials: [Trial<D>]) -> Size? {
  trials.find_where(trial => trial.is_metric())
    else trials.find_where(trial => trial.is_pseudometric())
}

// Examines a distance function on a sample. Items that are equal should be at zero from each other.
// It takes time in proportion to the cube of the sample's size, and memory to its square.
pub fn examine<T: Equal, D: Distance, E>(
  items: [T],
  distance: fn(T, T) -> D fails E,
  options: Options = Options {},
) -> Report<D> fails E | UnusableDistance {
  measure(items, distance).examine(options)
}

pub fn Table.examine(take self, options: Options = Options {}) -> Report<D> {
  findings = @check(options)
  skipped_neighbor =
    findings.triangles.worst.first().map(broken => @skipped_neighbor(broken, options.tolerance))
  repaired = some(@repaired(options.tolerance)) catch NegativeDistance(_) { none }
  repair_cost = repaired.map(remedy => @cost_of(remedy, options))
  var trials = if options.tries_transformations { @trials(findings, options) } else { [] }

  // This can take another check, so it's only asked of the recipe that the user is told to follow.
  if find_recommended(trials) is some(at) and @is_spoiled_by_usual_formula(trials[at], options) {
    trials[at].needs_care = true
  }

  Report {
    measured: self,
    findings,
    skipped_neighbor,
    searches: @searches(options),
    repaired,
    repair_cost,
    trials,
  }
}
