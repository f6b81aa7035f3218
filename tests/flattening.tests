// Remedies that put every pair at one distance.

import examiner { Distance, Options, Report, Table, Tolerance }
import ./reading { flattening }
import ./samples { hours_until, positions, uphill }

test "on a clock, only the line for the sum of directions says that it flattens" {
  text = examiner.examine(positions(24), hours_until).describe(positions(24))
  expect text.count("flattened") == 1
  expect text.contains(
    "\n  d(a, b) + d(b, a): a metric; distances skipped: 0 of 552 (0%), "
      + "searches changed: 0 of 24, distances flattened\n"
  )
}

test "pairs that were at zero don't hide flattening, and nor do copies" {
  items = each(positions(48), positions(24) + positions(24))
  report = examiner.examine(items, hours_until)
  expect flattening(report) == ["d(a, b) + d(b, a)"]
  expect report.recommended()?.recipe() == "min(d(a, b), d(b, a))"
}

test "a remedy only flattens distances that had three distinct values" {
  (hours, marked) = each((3, 0), (4, 1))
  report = examiner.examine(positions(hours), (a, b) => (b - a).floor_mod(hours))
  expect report.describe(positions(hours)).count("flattened") == marked
}

test "a remedy that merges every pair flattens the distances too, and so can the repair" {
  text = examiner.examine(positions(5), uphill).describe(positions(5))
  expect text.contains(
    "pairs merged: 10, distances flattened\n  Recommended: max(d(a, b), d(b, a))\n"
  )
  expect text.ends_with("pairs merged: 10, distances flattened.")
}

fn with_no_route(no_route: F64) -> Report<F64> {
  Table<F64>.from_rows([
    [0.0, 0.1, no_route, 0.3],
    [0.1, 0.0, 0.2, 0.25],
    [no_route, 0.2, 0.0, 0.15],
    [0.3, 0.25, 0.15, 0.0],
  ]).examine(Options { neighbor_count: 1 })
}

test "a constant that swamps the real distances is marked, and recommended if nothing else passes" {
  text = with_no_route(1e18).describe(positions(4))
  expect text.count("flattened") == 1
  expect text.contains(
    "searches changed: 0 of 4, distances flattened\n"
      + "  Recommended: d + 1000000000000000000 for different items\n"
  )

  expect not with_no_route(100.0).describe(positions(4)).contains("flattened")
}

test "the largest distance that flattening leaves aside is that between different items" {
  var rows = copy with_no_route(1e18).measured.rows
  rows[0][0] = F64.infinity()
  expect Table<F64>.from_rows(rows).examine().recommended()?.cost?.flattens == true
}

fn is_swamped_by<D: Distance>(distances: Table<D>, constant: D, relative: F64) -> Bool? {
  options = Options { tolerance: Tolerance { relative } }
  distances.trial([:add_constant(constant)], none, options).cost?.flattens
}

test "floats are flattened if they're within the tolerance, and whole numbers only if they're equal" {
  // Three pairs are at 1, 2 and 3, and the others are at the largest distance.
  whole = examiner.measure([0, 1, 3, 12], (a, b) => min((a - b).abs(), 9))
  floats = examiner.measure(positions(4), (a, b) => F64(whole.rows[a][b]))
  expect is_swamped_by(floats, 2.1e9, 1e-9) == true and is_swamped_by(floats, 1.9e9, 1e-9) == false
  expect is_swamped_by(floats, 2.1e9, 0.0) == false
  expect is_swamped_by(whole, 2.pow(61), 0.5) == false
}

test "floats within the tolerance count as one of the three distances that flattening takes" {
  (middle, flattens) = each((1.0 + 1e-10, false), (1.0 + 1e-8, true), (3.0 - 1e-10, false))
  rows: List<List<F64>> = [[0.0, 1.0, middle], [3.0, 0.0, 1.0], [3.0, 3.0, 0.0]]
  expect Table<F64>.from_rows(rows).trial([:longer_direction]).cost?.flattens == flattens
}
