import examiner { Options, Table, Tolerance }
import random
import ./samples { Count, Small, allows_noise, small_rows, three, two }

test "a square root mends squared differences" {
  report = examiner.examine([0, 1, 5, 10], (a, b) => (a - b) * (a - b))
  expect report.trials.map(trial => (trial.curve, trial.is_metric())) == [
    (:square_root, true),
    (:fourth_root, true),
    (:logarithm, true),
    (:saturation, true),
    (:angle, false),
    (none, true),
  ]

  expect report.trials[4].outcome is :out_of_range(_)
  expect report.trials[5].adjustments == [:add_constant(50)]
  expect report.recommended()?.curve == :square_root
}

test "a trial that doesn't help has violations of its own" {
  report = three(1, 1, 9).examine()
  :curved(findings) = report.trials[0].outcome else panic("the first trial is a square root")
  expect findings.triangles.worst[0].direct.distance == 3.0
  expect report.recommended()?.curve == :fourth_root
}

test "cosine distance is mended in spite of its noise around zero" {
  points = [(1.0, 0.1), (3.0, 2.0), (1.0, 1.0), (0.1, 0.7), (-2.0, 3.0)]
  report = examiner.examine(
    points,
    (a, b) => 1.0 - (a.0 * b.0 + a.1 * b.1) / (a.0.hypot(a.1) * b.0.hypot(b.1)),
    allows_noise,
  )

  expect report.findings.identity.verdict() == :holds_within_tolerance
  expect report.trials.any(trial => trial.curve == :angle and trial.is_metric())
  expect report.recommended()?.adjustments == [:zero_for_copies]
}

test "a one-way distance is made symmetric in a way that keeps items apart" {
  report = examiner.examine([1, 4, 6], (a, b) => max(b - a, 0))
  expect report.trials.map(trial => trial.is_metric()) == [true, true, false]
  expect report.recommended()?.adjustments == [:longer_direction]
}

test "a metric is preferred to an earlier pseudometric that costs the same" {
  // No curve can separate 1 from -1, but a constant does.
  report = examiner.examine([0, 1, -1, 2], (a, b) => (a.abs() - b.abs()).pow(2))
  expect report.trials[0].is_pseudometric() and not report.trials[0].is_metric()
  expect report.recommended()?.adjustments == [:add_constant(2)]
}

test "copies are still copies after a curve" {
  report = examiner.examine([0, 1, 1, 2], (a, b) => (a - b).pow(2))
  expect report.trials[0].curve == :square_root and report.trials[0].is_metric()
}

test "a curve is judged with the caller's tolerance" {
  nearly_squared = three(1000, 1000, 4001)
  lenient = Options { tolerance: Tolerance { relative: 1e-3 } }
  expect nearly_squared.examine(lenient).recommended()?.curve == :square_root
  expect nearly_squared.examine().recommended()?.curve == :fourth_root
}

test "nothing is tried on a pseudometric, or if the caller declines" {
  expect three(0, 2, 2).examine().trials.is_empty()
  noisy = Table<F64>.from_rows([[1e-16, 0.0], [0.0, 0.0]])
  expect noisy.examine(allows_noise).trials.is_empty()
  expect three(1, 1, 9).examine(Options { tries_transformations: false }).trials.is_empty()
}

test "no constant is offered if the excess can't be a distance" {
  expect three(1.0, 1.0, F64.infinity()).examine().trials.all(trial => trial.curve is not none)
  expect three(-1, -1, Int.max_value()).examine().recommended() is none
}

test "no constant is tried after a curve, even if nothing else passes" {
  report = three(0.0, 1.0, F64.infinity()).examine()
  expect report.trials.size == 5 and report.trials.all(trial => trial.curve is not none)
  expect report.describe(["a", "b", "c"]).contains("\n  Recommended: none of these\n")
}

test "a trial with no adjustment and no curve leaves the distances as they are" {
  trial = three(3, 4, 5).trial([])
  expect trial.recipe() == "d" and trial.is_metric() and trial.cost?.changed_searches.count == 0
}

test "a copy in the sample doesn't raise the constant for negative distances" {
  items: List<Int> = each([1, 2, 3], [1, 2, 3, 3])
  expect examiner.examine(items, (a, b) => -(a * b)).recommended()?.adjustments
    == [:zero_for_copies, :add_constant(7)]
}

test "a negative distance gets a constant even if it breaks no triangle" {
  expect two(-1, -1).examine().recommended()?.adjustments == [:add_constant(1)]

  expect three(-1e-16, 1.0, 1.0).examine().recommended()?.adjustments == [:add_constant(1e-16)]
}

fn is_pseudometric<D: examiner.Distance>(rows: [List<D>], slack: D) -> Bool {
  for a, row in rows {
    for b, distance in row {
      if row[a] != 0 or distance < 0 or distance != rows[b][a] { return false }
      for c in 0..rows.size {
        if row[c] > distance + rows[b][c] + slack { return false }
      }
    }
  }

  true
}

fn expect_remedy(distances: Table<Int>) {
  report = distances.examine()
  expect (report.recommended() is none) == is_pseudometric(distances.rows, 0)
  for trial in report.trials {
    if trial.outcome is :out_of_range(_) { continue }

    var adjusted = copy report.measured
    for adjustment in trial.adjustments { adjusted = adjusted.adjusted(adjustment) }
    expect trial.is_pseudometric() == match trial.curve {
      some(curve) => is_pseudometric(adjusted.curved(curve).rows, 1e-12)
      none => is_pseudometric(adjusted.rows, 0)
    }

    // No smaller constant would have done.
    if trial.adjustments.last() is some(:add_constant(_)) {
      expect trial.is_pseudometric()
        and not is_pseudometric(adjusted.adjusted(:add_constant(-1)).rows, 0)
    }
  }
}

test "small whole distances have a remedy that works" (grid: [[Small; 6]; 6], size: Count) {
  expect_remedy(Table<Int>.from_rows(small_rows(grid, size)))
}

test "small whole distances have a remedy with copies in the sample, however many are negative" {
  var rng = random.new(u32(each(0..1000)))
  lowest = -rng.below(10)
  grid = List.filled_by(4, _ => List.filled_by(4, _ => lowest + rng.below(10)))
  items = List.filled_by(rng.below(7), _ => rng.below(4))
  expect_remedy(examiner.measure(items, (a, b) => grid[a][b]))
}
