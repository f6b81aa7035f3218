// Follows each trial's recipe as a user would, in their own arithmetic, and judges the result by
// the model.

import examiner { Adjustment, Curve, Options, Table, Tolerance, Trial }
import ./model { Model, model_of }
import ./samples { Sample, float_sample, three }

fn adjusted(before: Model, adjustment: Adjustment<F64>) -> Model {
  rows = List.filled_by(before.items.size, a => List.filled_by(before.items.size, b => {
    (there, back) = (before.rows[a][b], before.rows[b][a])
    is_copy = before.items[a] == before.items[b]
    match adjustment {
      :longer_direction => max(there, back)
      :shorter_direction => min(there, back)
      :sum_of_directions => there + back
      :zero_for_copies => if is_copy { 0.0 } else { there }
      :add_constant(constant) => if is_copy { there } else { there + constant }
    }
  }))

  Model { ..before, rows }
}

// Returns none if the curve has no value for some distance.
fn followed(sample: Sample, trial: Trial<F64>) -> Model? {
  var after = model_of(sample)
  for adjustment in trial.adjustments { after = adjusted(after, adjustment) }
  curve = trial.curve else return after
  for edit row in after.rows {
    for edit distance in row { distance = try curve.apply(distance) }
  }

  after
}

test "a trial says what the user would find, and the best one is recommended" {
  sample = float_sample(each(0..1000))
  report = sample.examine()
  results = report.trials.map(trial => followed(sample, trial))
  for at, trial in report.trials {
    expect (trial.outcome is :out_of_range(_)) == (results[at] is none)
    expect trial.is_pseudometric() == (results[at]?.is_pseudometric() else false)
    expect trial.is_metric() == (results[at]?.is_metric() else false)
  }

  best = results.find_where(after => after?.is_metric() else false)
    else results.find_where(after => after?.is_pseudometric() else false)
  expect report.recommended()?.recipe() == best.map(at => report.trials[at].recipe())
}

fn words_for(after: Model) -> Text {
  if not after.is_pseudometric() { return "fails" }
  kind = if after.is_metric() { "a metric" } else { "a pseudometric" }
  if Model { ..after, tolerance: Tolerance { relative: 0.0 } }.is_pseudometric() { return kind }
  "{kind} within the tolerance"
}

test "a trial's words promise just what the user would find" {
  sample = float_sample(each(0..1000))
  report = sample.examine()
  lines = report.describe(sample.items).lines()
  for trial in report.trials {
    after = followed(sample, trial) else continue
    expected = "  {trial.recipe()}: {words_for(after)}"
    expect lines.any(line => line == expected or line.starts_with("{expected} ("))
  }
}

// What NOTES.md says is tried, apart from the constant.
fn expected_trials(before: Model) -> List<(List<Adjustment<F64>>, Curve?)> {
  if before.is_pseudometric() { return [] }

  identity = before.tally(:identity)
  is_at_zero = identity.misses.is_empty() and identity.tolerated_pairs == 0
  zeroing: List<Adjustment<F64>> = if is_at_zero { [] } else { [:zero_for_copies] }
  openings: List<List<Adjustment<F64>>> = if before.has([:symmetry]) {
    [zeroing]
  } else {
    [zeroing + [:longer_direction], zeroing + [:sum_of_directions], zeroing + [:shorter_direction]]
  }

  var expected = List<(List<Adjustment<F64>>, Curve?)>()
  for steps in openings {
    if not steps.is_empty() { expected.push((steps, none)) }
    var after = copy before
    for step in steps { after = adjusted(after, step) }
    if after.has([:nonnegativity, :triangles]) { continue }
    for curve in Curve.all { expected.push((steps, curve)) }
  }

  expected
}

test "symmetry and identity are mended first, and curves are tried on what's left" {
  sample = float_sample(each(0..1000))
  trials =
    sample.examine().trials.filter(trial => trial.adjustments.last() is not some(:add_constant(_)))
  expect trials.map(trial => (trial.adjustments, trial.curve)) == expected_trials(model_of(sample))
}

test "a constant isn't recommended if adding it rounds a triangle open" {
  strict = Options { tolerance: Tolerance { relative: 0.0 } }
  expect not three(0.0 + 0.1, 0.1 + 0.1, 0.2 + 0.1).check(strict).is_pseudometric()

  report = three(0.0, 0.1, 0.2).examine(strict)
  expect report.trials.last()?.adjustments == [:add_constant(0.1)]
  expect report.recommended() is none
}

test "negative floats get their worst triangle's miss as the constant, with no further rounding" {
  strict = Options { tolerance: Tolerance { relative: 0.0 } }
  expect three(-0.1, -0.2, -0.4).examine(strict).recommended()?.adjustments
    == [:add_constant(0.5000000000000001)]
}

test "a sum of floats overflows in a trial as it would for the user" {
  lopsided = Table<F64>.from_rows([[0.0, 1e308], [1.5e308, 0.0]])
  expect lopsided.adjusted(:sum_of_directions).rows[0][1] == F64.infinity()
}
