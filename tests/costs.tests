// What each remedy costs.

import examiner { Adjustment, Curve, Options, Table, Tolerance }
import random
import ./model { Model, model_of }
import ./reading { merged, skipped_and_changed }
import ./remedy_model { best_recipe, cost_of, dropped_neighbors, trial_cost }
import ./samples {
  cosines, no_route_sample, one_each, one_way, one_way_sample, positions, searched_sample,
  squared_difference, squares, three, uphill,
}

test "each remedy for squared differences has its figures, and a failing trial has none" {
  report = squares().examine(one_each)
  expect report.trials.map(trial => (trial.recipe(), skipped_and_changed(trial.cost))) == [
    ("sqrt(d)", (9, 0)),
    ("sqrt(sqrt(d))", (4, 0)),
    ("ln(1 + d)", (6, 0)),
    ("d / (1 + d)", (0, 0)),
    ("acos(1 - d)", none),
    ("d + 48 for different items", (5, 0)),
  ]

  expect skipped_and_changed(report.repair_cost) == (9, 0)
}

test "the repair can change a search, and says so even if transformations are declined" {
  options = Options { ..one_each, neighbor_count: 2 }
  report = squares().examine(Options { ..options, tries_transformations: each(true, false) })
  expect skipped_and_changed(report.repair_cost) == (6, 2)
  expect report.searches == report.measured.searches(options)
}

test "a report with no repair has no cost for one" {
  expect three(1, -1, 1).examine().repair_cost is none
}

test "making a distance symmetric can change a search" {
  passing = one_way()
    .examine(one_each).trials
    .filter(trial => trial.adjustments.size == 1)
    .filter(trial => trial.curve is none)
  expect passing.map(trial => (trial.adjustments[0], skipped_and_changed(trial.cost)))
    == [(:longer_direction, (2, 1)), (:sum_of_directions, (2, 1)), (:shorter_direction, (1, 0))]
}

test "a trial that's run alone has its figures, if it passes" {
  expect skipped_and_changed(one_way().trial([:longer_direction], none, one_each).cost) == (2, 1)
  expect one_way().trial([], :square_root, one_each).cost is none
}

test "the angle skips more cosine distances than the constant or a root" {
  trials = cosines().trials
  expect trials[6].adjustments.last() is some(:add_constant(_)) and trials[6].is_metric()
  expect [6, 7, 8, 11].map(at => (trials[at].curve, skipped_and_changed(trials[at].cost)))
    == [(none, (4, 0)), (:square_root, (4, 0)), (:fourth_root, (4, 0)), (:angle, (7, 0))]
}

test "gaining a tied neighbor doesn't change a search" {
  expect three(1, 2, 3).trial([:zero_within(3)], none, one_each).cost?.changed_searches.count == 0
}

// The first item's two neighbors tie, until the longer direction moves one away by `gap`.
fn changed_by<D: examiner.Distance>(distance: D, gap: D) -> Size? {
  var rows = copy three(distance, distance, distance).rows
  rows[2][0] += gap
  Table<D>.from_rows(rows).trial([:longer_direction], none, one_each).cost?.changed_searches.count
}

test "losing a neighbor by more than the tolerance changes a search, and whole numbers get none" {
  expect changed_by(10.0, 0.9e-8) == 0 and changed_by(10.0, 1.1e-8) == 1
  expect changed_by(2.pow(62), 1) == 1
}

test "the shorter direction of a climb merges every pair, and so does the repair" {
  report = examiner.examine(positions(30), uphill)
  expect report.trials.map(trial => (trial.adjustments[0], skipped_and_changed(trial.cost))) == [
    (:longer_direction, (509, 26)),
    (:sum_of_directions, (509, 26)),
    (:shorter_direction, (0, 0)),
  ]

  expect merged(report) == [0, 0, 435]
  expect skipped_and_changed(report.repair_cost) == (0, 0)
    and report.repair_cost?.merged_pairs == 435
  expect report.measured.trial([:shorter_direction]).cost?.merged_pairs == 435
}

test "two copies are never merged, but each counts in a pair with another item" {
  expect merged(examiner.examine([0, 0, 1, 3, 6, 10], uphill, one_each)) == [0, 0, 14]
  expect merged(examiner.examine([7, 7], (_, _) => 1)) == [0]
}

test "a negative distance isn't zero, so lifting it to zero merges its pair" {
  report = three(-1, 2, 2).examine()
  expect merged(report) == [1]
  expect report.recommended()?.adjustments == [:add_constant(1)]
}

test "a pair that was already at zero isn't merged" {
  report = three(0, 0, 5).examine()
  expect report.recommended()?.adjustments == [:add_constant(5)]
  expect merged(report) == [0] and report.repair_cost?.merged_pairs == 1
}

test "a pair that was within the tolerance of zero isn't merged" {
  report = cosines()
  expect merged(report) == [0, 0, 0, 0] and report.repair_cost?.merged_pairs == 0
}

test "a float within the tolerance of zero is merged, even in just one direction" {
  options = Options { tolerance: Tolerance { absolute: 1.0 } }
  rows: List<List<F64>> = each([[0.0, 1.0], [1.5, 0.0]], [[0.0, 1.5], [1.0, 0.0]])
  expect Table<F64>.from_rows(rows).trial([], none, options).cost?.merged_pairs == 1
}

test "a curve gives floats, so it can merge whole numbers that have no tolerance themselves" {
  options = Options { tolerance: Tolerance { absolute: 0.6 } }
  expect three(1, 2, 3).trial([], none, options).cost?.merged_pairs == 0
  expect three(1, 2, 3).trial([], :saturation, options).cost?.merged_pairs == 1
}

test "each remedy's line ends with its figures, and a failing trial's has none" {
  lines = one_way().examine(one_each).describe(["a", "b", "c", "d"]).lines().map(line => copy line)
  expect lines.has(
    "  max(d(a, b), d(b, a)): a metric; distances skipped: 2 of 12 (16%), searches changed: 1 of 4"
  )

  expect lines.has(
    "  min(d(a, b), d(b, a)): a metric; distances skipped: 1 of 12 (8%), searches changed: 0 of 4"
  )

  text = squares().examine(Options { ..one_each, neighbor_count: 2 }).describe([0, 1, 3, 6, 10])
  expect text.contains("\n  acos(1 - d): out of range for d(0, 3)\n")
  expect text.ends_with("entries; distances skipped: 6 of 20 (30%), searches changed: 2 of 5.")
}

test "a remedy's figures end with the pairs merged, if there are any" {
  text = examiner.examine(positions(30), uphill).describe(positions(30))
  expect text.contains(
    "a metric; distances skipped: 509 of 870 (58%), searches changed: 26 of 30\n"
  )
  expect text.contains("(0%), searches changed: 0 of 30, pairs merged: 435, distances flattened\n")

  expect three(0, 0, 5)
    .examine()
    .describe(["a", "b", "c"])
    .ends_with(
      "  Shortest paths lower 2 of the table's 9 entries; "
        + "distances skipped: 0 of 6 (0%), searches changed: 0 of 3, pairs merged: 1."
    )

  expect examiner.examine(positions(50), uphill)
    .describe(positions(50))
    .ends_with("merged: 1,225, distances flattened.")
  expect not cosines().describe([1, 2, 3, 4, 5]).contains("merged")
}

test "the repair of one item, or of none, has no percentage" {
  items = List.filled(each(0, 1), 7)
  expect examiner.examine(items, squared_difference)
    .describe(items)
    .ends_with("; distances skipped: 0 of 0, searches changed: 0 of {items.size}.")
}

fn no_route() -> Table<F64> {
  Table<F64>.from_rows([
    [0.0, 1.0, 1.0, 1e12],
    [1.0, 0.0, 1.0, 1.0],
    [2.0, 1.0, 0.0, 1.0],
    [1e12, 1.0, 1.0, 0.0],
  ])
}

test "a huge constant doesn't hide the searches that earlier steps change" {
  report = no_route().examine(Options { neighbor_count: 1 })
  expect report.trials
      .filter(trial => trial.adjustments.last() is some(:add_constant(_)))
      .map(trial => (trial.adjustments[0], skipped_and_changed(trial.cost)?.1))
    == [(:longer_direction, 1), (:sum_of_directions, 1), (:shorter_direction, 0)]

  expect report.recommended()?.recipe() == "min(d(a, b), d(b, a)), then d / (1 + d)"
}

test "a huge constant hides no changed search in a trial that's run alone, whatever follows it" {
  rest: List<Adjustment<F64>> = each([], [:add_constant(1.0)], [:zero_for_copies])
  steps: List<Adjustment<F64>> = [:longer_direction, :add_constant(1e12)]
  trial = no_route().trial(steps + rest, each(none, some(Curve.square_root)), one_each)
  expect trial.cost?.changed_searches.count == 1
}

// The searches changed among two copies and a third item, with these distances.
fn changed_with_copies(
  apart: F64,
  outward: F64,
  inward: F64,
  steps: List<Adjustment<F64>>,
) -> Size? {
  distances = examiner.measure([0, 0, 1], (a, b) => {
    if a == b { apart } else if a == 0 { outward } else { inward }
  })

  distances.trial(steps, none, one_each).cost?.changed_searches.count
}

test "a constant can still change a search, since copies don't get it" {
  expect changed_with_copies(0.0, 0.0, 0.0, [:add_constant(5.0)]) == 2
}

test "a search that's changed both before a constant and after it counts once" {
  expect changed_with_copies(2.0, 1.0, 1.0, [:zero_for_copies, :add_constant(5.0)]) == 2
}

test "a constant can put back a neighbor that's a copy of the query" {
  expect changed_with_copies(0.0, 1.0, -1.0, [:shorter_direction, :add_constant(2.0)]) == 0
}

// Whether fewer than `count` other items are nearer to the query than this one.
fn is_neighbor(rows: [List<Int>], query: Int, item: Int, count: Int) -> Bool {
  var nearer = 0
  for other, distance in rows[query] {
    if other != query and distance < rows[query][item] { nearer += 1 }
  }

  item != query and nearer < count
}

test "whole numbers of any size change just the searches that the steps before the curve do" {
  var rng = random.new(u32(each(0..300)))
  (items, count) = (positions(2 + rng.below(6)), 1 + rng.below(3))

  // Floats can't tell the distances above the larger base apart.
  (base, unit) = ([0, 2.pow(60)][rng.below(2)], 10.pow(rng.below(4) * 5))
  own = examiner.measure(items, (a, b) => if a == b { 0 } else { base + unit * (1 + rng.below(9)) })
  directions: List<Adjustment<Int>> = [:longer_direction, :sum_of_directions, :shorter_direction]
  direction = directions[rng.below(3)]
  adjusted = own.adjusted(direction)
  changed = items.count(query => items.any(item => {
    is_neighbor(own.rows, query, item, count) and not is_neighbor(adjusted.rows, query, item, count)
  }))

  options = Options { neighbor_count: count }
  expect own.trial([direction], :saturation, options).is_pseudometric()
  for curve in Curve.all {
    if own.trial([direction], curve, options).cost is some(cost) {
      expect cost.changed_searches.count == changed
    }

    if adjusted.trial([], curve, options).cost is some(cost) {
      expect cost.changed_searches.count == 0
    }
  }
}

test "each remedy costs what the user's own searches would find, and the best is recommended" {
  seed = each(0..2000)
  sample = match seed {
    0..=999 => searched_sample(seed)
    1000..=1499 => no_route_sample(seed)
    else => one_way_sample(seed)
  }

  report = sample.examine()
  for trial in report.trials { expect trial.cost == trial_cost(sample, trial) }

  expect report.repair_cost == report.repaired.map(repair => {
    remedy = Model { ..model_of(sample), rows: repair.rows }
    cost_of(sample, dropped_neighbors(sample, remedy), remedy)
  })

  expect report.recommended()?.recipe() == best_recipe(report)
}
