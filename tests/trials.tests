// Which trials are run, and what each finds.

import examiner { Options, Table, Tolerance }
import random
import ./model { model_of }
import ./reading { constant_of }
import ./remedy_model {
  best_recipe, expected_trials, followed, trial_cost, unrounded_steps, words_for, words_for_cost,
}
import ./samples { Count, Small, allows_noise, float_or_noisy_sample, small_rows, three }

test "a square root mends squared differences" {
  report = examiner.examine([0, 1, 5, 10], (a, b) => (a - b) * (a - b))
  expect report.trials.map(trial => (trial.curve, trial.is_metric())) == [
    (:square_root, true),
    (:fourth_root, true),
    (:logarithm, true),
    (:saturation, true),
    (:angle, false),
    (none, true),
  ]

  expect report.trials[4].outcome is :out_of_range(_)
  expect report.trials[5].adjustments == [:add_constant(50)]
  expect report.recommended()?.curve == :square_root
}

test "a trial that doesn't help has violations of its own" {
  report = three(1, 1, 9).examine()
  :curved(findings) = report.trials[0].outcome else panic("the first trial is a square root")
  expect findings.triangles.worst[0].direct.distance == 3.0
  expect report.recommended()?.curve == :fourth_root
}

test "cosine distance is mended in spite of its noise around zero" {
  points = [(1.0, 0.1), (3.0, 2.0), (1.0, 1.0), (0.1, 0.7), (-2.0, 3.0)]
  report = examiner.examine(
    points,
    (a, b) => 1.0 - (a.0 * b.0 + a.1 * b.1) / (a.0.hypot(a.1) * b.0.hypot(b.1)),
    allows_noise,
  )

  expect report.findings.identity.verdict() == :holds_within_tolerance
  expect report.trials.any(trial => trial.curve == :angle and trial.is_metric())
  expect report.recommended()?.adjustments == [:zero_for_copies]
}

test "copies are still copies after a curve" {
  report = examiner.examine([0, 1, 1, 2], (a, b) => (a - b).pow(2))
  expect report.trials[0].curve == :square_root and report.trials[0].is_metric()
}

test "a curve is judged with the caller's tolerance" {
  nearly_squared = three(1000, 1000, 4001)
  lenient = Options { tolerance: Tolerance { relative: 1e-3 } }
  expect nearly_squared.examine(lenient).recommended()?.curve == :square_root
  expect nearly_squared.examine().recommended()?.curve == :fourth_root
}

test "nothing is tried on a pseudometric, or if the caller declines" {
  expect three(0, 2, 2).examine().trials.is_empty()
  noisy = Table<F64>.from_rows([[1e-16, 0.0], [0.0, 0.0]])
  expect noisy.examine(allows_noise).trials.is_empty()
  expect three(1, 1, 9).examine(Options { tries_transformations: false }).trials.is_empty()
}

test "a trial with no adjustment and no curve leaves the distances as they are" {
  trial = three(3, 4, 5).trial([])
  expect trial.recipe() == "d" and trial.is_metric() and trial.cost?.changed_searches.count == 0
}

fn is_pseudometric<D: examiner.Distance>(rows: [List<D>], slack: D) -> Bool {
  for a, row in rows {
    for b, distance in row {
      if row[a] != 0 or distance < 0 or distance != rows[b][a] { return false }
      for c in 0..rows.size {
        if row[c] > distance + rows[b][c] + slack { return false }
      }
    }
  }

  true
}

fn expect_remedy(distances: Table<Int>) {
  report = distances.examine()
  expect (report.recommended() is none) == is_pseudometric(distances.rows, 0)
  for trial in report.trials {
    if trial.outcome is :out_of_range(_) { continue }

    var adjusted = copy report.measured
    for adjustment in trial.adjustments { adjusted = adjusted.adjusted(adjustment) }
    expect trial.is_pseudometric() == match trial.curve {
      some(curve) => is_pseudometric(adjusted.curved(curve).rows, 1e-12)
      none => is_pseudometric(adjusted.rows, 0)
    }

    // No smaller constant would have done.
    if trial.adjustments.last() is some(:add_constant(_)) {
      expect trial.is_pseudometric()
        and not is_pseudometric(adjusted.adjusted(:add_constant(-1)).rows, 0)
    }
  }
}

test "small whole distances have a remedy that works" (grid: [[Small; 6]; 6], size: Count) {
  expect_remedy(Table<Int>.from_rows(small_rows(grid, size)))
}

test "small whole distances have a remedy with copies in the sample, however many are negative" {
  var rng = random.new(u32(each(0..1000)))
  lowest = -rng.below(10)
  grid = List.filled_by(4, _ => List.filled_by(4, _ => lowest + rng.below(10)))
  items = List.filled_by(rng.below(7), _ => rng.below(4))
  expect_remedy(examiner.measure(items, (a, b) => grid[a][b]))
}

test "a trial says what the user would find, and the best one is recommended" {
  sample = float_or_noisy_sample(each(0..2000))
  report = sample.examine()
  results = report.trials.map(trial => followed(sample, trial))
  for at, trial in report.trials {
    expect (trial.outcome is :out_of_range(_)) == (results[at] is none)
    expect trial.is_pseudometric() == (results[at]?.is_pseudometric() else false)
    expect trial.is_metric() == (results[at]?.is_metric() else false)
  }

  expect report.recommended()?.recipe() == best_recipe(report)
}

test "a trial's words promise just what the user would find" {
  set_time_limit(120s)
  sample = float_or_noisy_sample(each(0..2000))
  report = sample.examine()
  lines = report.describe(sample.items).lines()
  for trial in report.trials {
    after = followed(sample, trial) else continue
    expected = "  {trial.recipe()}: {words_for(after)}"
    ending = trial_cost(sample, trial).map(words_for_cost) else ""
    expect lines.any(line => {
      line == expected + ending
        or (line.starts_with("{expected} (") and line.ends_with("){ending}"))
    })
  }
}

test "symmetry and identity are mended first, and curves are tried with and without any noise" {
  sample = float_or_noisy_sample(each(0..2000))
  trials = sample.examine().trials
  expect trials
      .filter(trial => constant_of(trial) is none)
      .map(trial => (unrounded_steps(trial).join(", then "), trial.curve))
    == expected_trials(model_of(sample))

  // A constant comes straight after the first five curves.
  for at, trial in trials {
    if constant_of(trial) is not none {
      expect trials[at - 1].curve == :angle
      expect trials[at - 1].adjustments == trial.adjustments[..trial.adjustments.size - 1]
    }
  }
}
