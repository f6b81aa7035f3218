// Tests a measure of difference, on sample items, for the properties that indexes and clustering
// methods assume.

pub module

part parts/numbers
part parts/options
part parts/rounding
part parts/numerals
part parts/tables
part parts/findings
part parts/pairs
part parts/triangles
part parts/checks
part parts/repair
part parts/pruning
part parts/searches
part parts/transformations
part parts/curves
part parts/trials
part parts/planning
part parts/constants
part parts/costs
part parts/recipes
part parts/digits
part parts/wording
part proofs/detours

import big
import sorted

// All that was learned about a sample. It names each item by its position there.
pub data Report<D: Distance> {
  measured: Table<D>,
  findings: Findings<D>,
  // This is none if the triangles hold.
  skipped_neighbor: SkippedNeighbor<D>?,
  searches: Searches<D>,
  // This is none if a distance is negative by more than the tolerance.
  repaired: Table<D>?,
  // This is none if there's no repair.
  repair_cost: Cost?,
  // This is empty if an index can rely on the distances as they are, or if the options decline
  // transformations.
  trials: List<Trial<D>>,
  // The one in the options. The words need it, to round no violation away.
  tolerance: Tolerance = Tolerance {},
}

// Examines a distance function on a sample. Items that are equal should be at zero from each other.
// It takes time in proportion to the cube of the sample's size, and memory to its square.
pub fn examine<T: Equal, D: Distance, E>(
  items: [T],
  distance: fn(T, T) -> D fails E,
  options: Options = Options {},
) -> Report<D> fails E | UnusableDistance {
  measure(items, distance).examine(options)
}

pub fn Table.examine(take self, options: Options = Options {}) -> Report<D> {
  findings = @check(options)
  skipped_neighbor =
    findings.triangles.worst.first().map(broken => @skipped_neighbor(broken, options.tolerance))
  repaired = some(@repaired(options.tolerance)) catch NegativeDistance(_) { none }
  repair_cost = repaired.map(repair => @cost_of_repair(repair, options))
  trials = if options.tries_transformations { @trials(findings, options) } else { [] }
  Report {
    measured: self,
    findings,
    skipped_neighbor,
    searches: @searches(options),
    repaired,
    repair_cost,
    trials,
    tolerance: options.tolerance,
  }
}
