// The trials, recipes and costs of float samples, judged by remedy_model.tests.

import examiner { Distance, Options, Table, Tolerance, Trial }
import random
import ./model { Model, miss_of, model_of }
import ./remedy_model {
  before_constant, before_curve, best_recipe, cost_of, dropped_neighbors, expected_trials, followed,
  least_constant, trial_cost, unrounded_steps, words_for, words_for_cost,
}
import ./samples {
  Sample, downhill_sample, float_or_noisy_sample, no_route_sample, one_way_sample, rounded_sample,
  searched_sample, strict, three, two,
}

test "each remedy costs what the user's own searches would find, and the best is recommended" {
  seed = each(0..2000)
  sample = match seed {
    0..=999 => searched_sample(seed)
    1000..=1499 => no_route_sample(seed)
    else => one_way_sample(seed)
  }

  report = sample.examine()
  for trial in report.trials { expect trial.cost == trial_cost(sample, trial) }

  expect report.repair_cost == report.repaired.map(repair => {
    remedy = Model { ..model_of(sample), rows: repair.rows }
    cost_of(sample, dropped_neighbors(sample, remedy), remedy)
  })

  expect report.recommended()?.recipe() == best_recipe(report)
}

test "a trial says what the user would find, and the best one is recommended" {
  sample = float_or_noisy_sample(each(0..2000))
  report = sample.examine()
  results = report.trials.map(trial => followed(sample, trial))
  for at, trial in report.trials {
    expect (trial.outcome is :out_of_range(_)) == (results[at] is none)
    expect trial.is_pseudometric() == (results[at]?.is_pseudometric() else false)
    expect trial.is_metric() == (results[at]?.is_metric() else false)
  }

  expect report.recommended()?.recipe() == best_recipe(report)
}

// Whether the trial passes, and keeps apart all the items that the user's own distances do.
fn keeps_items_apart(sample: Sample, trial: Trial<F64>) -> Bool {
  after = followed(sample, trial) else return false
  after.is_pseudometric() and model_of(sample).pairs_merged_by(after) == 0
}

test "the recommendation keeps the items apart if any trial does, though some ways cost nothing" {
  sample = downhill_sample(each(0..1000))
  report = sample.examine()
  if report.trials.any(trial => keeps_items_apart(sample, trial)) {
    expect report.recommended() is some(trial) and keeps_items_apart(sample, trial)
  }

  expect report.recommended()?.recipe() == best_recipe(report)
}

// Whether it does that, and also leaves a search something to tell near from far.
fn keeps_searches_useful(sample: Sample, trial: Trial<F64>) -> Bool {
  after = followed(sample, trial) else return false
  keeps_items_apart(sample, trial) and not model_of(sample).is_flattened_by(after)
}

test "the recommendation tells near from far if any trial that keeps the items apart does" {
  seed = each(0..1000)
  sample = if seed < 700 { one_way_sample(seed) } else { no_route_sample(seed) }
  report = sample.examine()
  if report.trials.any(trial => keeps_searches_useful(sample, trial)) {
    expect report.recommended() is some(trial) and keeps_searches_useful(sample, trial)
  }
}

test "a trial's words promise just what the user would find" {
  set_time_limit(120s)
  sample = float_or_noisy_sample(each(0..2000))
  report = sample.examine()
  lines = report.describe(sample.items).lines()
  for trial in report.trials {
    after = followed(sample, trial) else continue
    expected = "  {trial.recipe()}: {words_for(after)}"
    ending = trial_cost(sample, trial).map(words_for_cost) else ""
    expect lines.any(line => {
      line == expected + ending
        or (line.starts_with("{expected} (") and line.ends_with("){ending}"))
    })
  }
}

fn constant_of(trial: Trial<F64>) -> F64? {
  if trial.adjustments.last() is some(:add_constant(constant)) { constant } else { none }
}

test "symmetry and identity are mended first, and curves are tried with and without any noise" {
  sample = float_or_noisy_sample(each(0..2000))
  trials = sample.examine().trials
  expect trials
      .filter(trial => constant_of(trial) is none)
      .map(trial => (unrounded_steps(trial).join(", then "), trial.curve))
    == expected_trials(model_of(sample))

  // A constant comes straight after the first five curves.
  for at, trial in trials {
    if constant_of(trial) is not none {
      expect trials[at - 1].curve == :angle
      expect trials[at - 1].adjustments == trial.adjustments[..trial.adjustments.size - 1]
    }
  }
}

test "a float constant works, and only rounding takes it above the least" {
  seed = each(0..3000)
  sample = if seed < 2000 { float_or_noisy_sample(seed) } else { rounded_sample(seed) }
  sizes = sample.rows().flat_map(row => row.map(distance => distance.abs()))
  room = 1e-12 * (sizes.filter(size => size.is_finite()).max() else 0.0)
  for trial in sample.examine().trials {
    constant = constant_of(trial) else continue
    expect before_curve(sample, trial).has([:nonnegativity, :triangles])
    expect constant - least_constant(before_constant(sample, trial)) <= room
  }
}

test "a constant that passes isn't raised" {
  var rng = random.new(u32(each(0..1000)))
  (first, second) = (F64(rng.below(50)) / 10.0, F64(rng.below(50)) / 10.0)
  direct = 10.0 + F64(rng.below(50)) / 10.0
  miss = direct - Distance.plus(first, second)
  passes = miss_of(direct + miss, [first + miss, second + miss]) <= 0.0
  expect (constant_of(three(first, second, direct).examine(strict).trials[5]) == miss) == passes
}

test "a constant is raised if adding it rounds a triangle open" {
  expect not three(0.0 + 0.1, 0.1 + 0.1, 0.2 + 0.1).check(strict).is_pseudometric()

  report = three(0.0, 0.1, 0.2).examine(strict)
  trial = report.recommended() else panic("a slightly larger constant works")
  expect trial.is_metric()
    and constant_of(trial) is some(raised)
    and 0.1 < raised <= 0.1000000000002
  expect three(0.0, 0.1, 0.2).examine().recommended()?.adjustments == [:add_constant(0.1)]
}

test "a constant is raised for a tolerated asymmetry that adding it magnifies" {
  (long, least) = (1.3000000000000003, 0.7000000000000003)
  lopsided = Table<F64>.from_rows([[0.0, 0.3, long], [0.1 + 0.2, 0.0, 0.3], [long, 0.3, 0.0]])
  options = Options { tolerance: Tolerance { relative: 0.0, absolute: 1e-16 } }
  expect long - 0.6 == least
  expect not lopsided.adjusted(:add_constant(least)).check(options).symmetry.holds()
  expect lopsided.examine(options).trials[5].is_metric()
}

test "a constant that fails for more than rounding stays as it is" {
  // The two zeros are copies, so no constant makes up for their different distances from 1.
  report = examiner.examine([0.0, -0.0, 1.0], (a, b) => {
    if a == b { 0.0 } else if (a * b).bits() == 0 { 1.0 } else { 1.5 }
  })

  expect constant_of(report.trials[5]) == 0.5 and not report.trials[5].is_pseudometric()
}

test "negative floats get their worst triangle's miss as the constant, with no further rounding" {
  expect three(-0.1, -0.2, -0.4).examine(strict).recommended()?.adjustments
    == [:add_constant(0.5000000000000001)]
}

test "a sum of floats overflows in a trial as it would for the user" {
  lopsided = two(1e308, 1.5e308)
  expect lopsided.adjusted(:sum_of_directions).rows[0][1] == F64.infinity()
}
