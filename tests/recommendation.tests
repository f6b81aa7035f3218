// Which trial is recommended.

import examiner { Options, Report, Table, Trial }
import ./model { model_of }
import ./reading { flattening, merged, skipped_and_changed }
import ./remedy_model { best_recipe, followed }
import ./samples {
  Sample, cosines, downhill_sample, hours_until, no_route_sample, one_each, one_way, one_way_sample,
  positions, squared_difference, squares, three, uphill,
}

test "the trial that changes no search is recommended, though others skip more" {
  expect one_way().examine(one_each).recommended()?.adjustments == [:shorter_direction]
}

test "of trials that change as few searches, the one that skips most wins, even a pseudometric" {
  report = cosines()
  trial = report.recommended() else panic("several trials pass")
  expect trial.curve == :angle and not trial.is_metric()
  expect report.describe([1, 2, 3, 4, 5])
    .contains("Recommended: 0 for equal items, then 0 if |d| <= 1e-12, then acos(1 - d)\n")
}

test "a square root is recommended for squared differences, whether or not anything is skipped" {
  expect squares().examine(each(one_each, Options {})).recommended()?.recipe() == "sqrt(d)"
}

test "a trial that puts every item at zero changes no search, but isn't recommended" {
  report = examiner.examine([1, 4, 6], uphill, one_each)
  expect report.trials.map(trial => trial.is_metric()) == [true, true, false]
  expect skipped_and_changed(report.trials[2].cost) == (0, 0)
  expect report.recommended()?.adjustments == [:longer_direction]
}

test "the longer direction is recommended for a climb, though it changes most searches" {
  expect examiner.examine(positions(30), uphill).recommended()?.adjustments == [:longer_direction]
}

test "the longer direction is recommended for a climb if nothing is skipped" {
  report = examiner.examine(positions(8), uphill)
  expect report.trials.map(trial => skipped_and_changed(trial.cost)) == [(0, 4), (0, 4), (0, 0)]
  expect merged(report) == [0, 0, 28]
  expect report.recommended()?.adjustments == [:longer_direction]
}

test "the longer direction is recommended for a climb with copies in the sample" {
  report = examiner.examine([0, 0, 1, 3, 6, 10], uphill, one_each)
  expect skipped_and_changed(report.trials[0].cost) == (16, 3)
  expect report.recommended()?.adjustments == [:longer_direction]
}

test "if every passing trial merges something, the recommendation ignores how much" {
  report = Table<Int>.from_rows([[0, -1, 3], [3, 0, -1], [-1, -1, 0]]).examine(one_each)
  expect merged(report) == [1, 1, 3]
  expect report.trials.filter_map(trial => skipped_and_changed(trial.cost)?.1) == [1, 1, 0]
  expect report.recommended()?.adjustments == [:shorter_direction, :add_constant(1)]
}

test "if every passing trial merges something, one that doesn't flatten is recommended" {
  report = Table<Int>.from_rows([[0, -1, 3], [3, 0, -1], [-1, 0, 0]]).examine(one_each)
  expect merged(report) == [1, 1, 3]
  expect report.trials.filter_map(trial => skipped_and_changed(trial.cost)?.1) == [1, 1, 0]
  expect report.trials.filter_map(trial => trial.cost?.flattens) == [false, false, true]
  expect report.recommended()?.adjustments == [:longer_direction]
}

test "a one-way distance is made symmetric in a way that keeps items apart" {
  report = examiner.examine([1, 4, 6], (a, b) => max(b - a, 0))
  expect report.trials.map(trial => trial.is_metric()) == [true, true, false]
  expect report.recommended()?.adjustments == [:longer_direction]
}

test "a metric is preferred to an earlier pseudometric that costs the same" {
  // No curve can separate 1 from -1, but a constant does.
  report = examiner.examine([0, 1, -1, 2], (a, b) => (a.abs() - b.abs()).pow(2))
  expect report.trials[0].is_pseudometric() and not report.trials[0].is_metric()
  expect report.recommended()?.adjustments == [:add_constant(2)]
}

test "the shorter way around a clock is recommended, and not the sum, which is always 24" {
  expect examiner.examine(positions(24), hours_until).recommended()?.recipe()
    == "min(d(a, b), d(b, a))"
}

test "a one-way street isn't put out of reach, though that would change no search" {
  report =
    examiner.examine(positions(12), (a, b) => if a <= b { F64(b - a) } else { F64.infinity() })
  expect flattening(report) == ["max(d(a, b), d(b, a))", "d(a, b) + d(b, a)"]
  expect report.recommended()?.recipe() == "min(d(a, b), d(b, a))"
  expect report.recommended()?.cost?.changed_searches.count == 11
}

test "a trial that flattens is recommended over one that merges" {
  // The shorter direction only merges the first pair, and the longer is always 9.
  rows: List<List<Int>> = [[0, 0, 1], [9, 0, 1], [9, 9, 0]]
  report = Table<Int>.from_rows(rows).examine()
  expect flattening(report) == ["max(d(a, b), d(b, a))"]
  expect report.trials[2].cost?.merged_pairs == 1

  rivals = Report { ..report, trials: [report.trials[2], report.trials[0]] }
  expect rivals.recommended()?.recipe() == "max(d(a, b), d(b, a))"
}

// A squared difference that's doubled going down.
fn delay(a: Int, b: Int) -> Int {
  squared_difference(a, b) * if b < a { 2 } else { 1 }
}

fn expect_advice_for_delays<D: examiner.Distance>(distances: Table<D>) {
  report = distances.examine(one_each)
  expect report.recommended()?.recipe() == "max(d(a, b), d(b, a)), then sqrt(d)"
  expect skipped_and_changed(report.recommended()?.cost) == (9, 2)
  expect report.trials.filter_map(trial => skipped_and_changed(trial.cost)?.1) == List.filled(15, 2)
  expect skipped_and_changed(distances.trial([:longer_direction], :saturation, one_each).cost)
    == (0, 2)
}

test "a change of units doesn't change the advice, for whole numbers or for floats" {
  unit = each(1, 1_000_000_000)
  expect_advice_for_delays(examiner.measure([0, 2, 5, 9, 14], (a, b) => unit * delay(a, b)))
  expect_advice_for_delays(examiner.measure([0, 2, 5, 9, 14], (a, b) => F64(unit * delay(a, b))))
}

test "if no trial works, none is recommended" {
  text = three(-1, -1, Int.max_value()).examine().describe(["A", "B", "C"])
  expect text.contains("Recommended: none of these\n")
}

// Whether the trial passes, and keeps apart all the items that the user's own distances do.
fn keeps_items_apart(sample: Sample, trial: Trial<F64>) -> Bool {
  after = followed(sample, trial) else return false
  after.is_pseudometric() and model_of(sample).pairs_merged_by(after) == 0
}

test "the recommendation keeps the items apart if any trial does, though some ways cost nothing" {
  sample = downhill_sample(each(0..1000))
  report = sample.examine()
  if report.trials.any(trial => keeps_items_apart(sample, trial)) {
    expect report.recommended() is some(trial) and keeps_items_apart(sample, trial)
  }

  expect report.recommended()?.recipe() == best_recipe(report)
}

// Whether it does that, and also leaves a search something to tell near from far.
fn keeps_searches_useful(sample: Sample, trial: Trial<F64>) -> Bool {
  after = followed(sample, trial) else return false
  keeps_items_apart(sample, trial) and not model_of(sample).is_flattened_by(after)
}

test "the recommendation tells near from far if any trial that keeps the items apart does" {
  seed = each(0..1000)
  sample = if seed < 700 { one_way_sample(seed) } else { no_route_sample(seed) }
  report = sample.examine()
  if report.trials.any(trial => keeps_searches_useful(sample, trial)) {
    expect report.recommended() is some(trial) and keeps_searches_useful(sample, trial)
  }
}
