// Follows each trial's recipe as a user would, in their own arithmetic, and judges the result by
// the model.

import examiner { Adjustment, Curve, Options, Table, Tolerance, Trial }
import ./model { Model }
import ./samples { Sample, float_sample, three }

fn adjusted(before: Model, adjustment: Adjustment<F64>) -> Model {
  rows = List.filled_by(before.items.size, a => List.filled_by(before.items.size, b => {
    (there, back) = (before.rows[a][b], before.rows[b][a])
    is_copy = before.items[a] == before.items[b]
    match adjustment {
      :longer_direction => max(there, back)
      :shorter_direction => min(there, back)
      :sum_of_directions => there + back
      :zero_for_copies => if is_copy { 0.0 } else { there }
      :add_constant(constant) => if is_copy { there } else { there + constant }
    }
  }))

  Model { ..before, rows }
}

// Returns none if the curve has no value for some distance.
fn followed(sample: Sample, trial: Trial<F64>) -> Model? {
  var after = Model {
    items: sample.items,
    rows: sample.rows(),
    tolerance: sample.options.tolerance,
  }

  for adjustment in trial.adjustments { after = adjusted(after, adjustment) }
  curve = trial.curve else return after
  for edit row in after.rows {
    for edit distance in row { distance = try curve.apply(distance) }
  }

  after
}

test "a trial says what the user would find, and the best one is recommended" {
  sample = float_sample(each(0..1000))
  report = sample.examine()
  results = report.trials.map(trial => followed(sample, trial))
  for at, trial in report.trials {
    expect (trial.outcome is :out_of_range(_)) == (results[at] is none)
    expect trial.is_pseudometric() == (results[at]?.is_pseudometric() else false)
    expect trial.is_metric() == (results[at]?.is_metric() else false)
  }

  best = results.find_where(after => after?.is_metric() else false)
    else results.find_where(after => after?.is_pseudometric() else false)
  expect report.recommended()?.recipe() == best.map(at => report.trials[at].recipe())
}

test "a constant isn't recommended if adding it rounds a triangle open" {
  strict = Options { tolerance: Tolerance { relative: 0.0 } }
  expect not three(0.0 + 0.1, 0.1 + 0.1, 0.2 + 0.1).check(strict).is_pseudometric()

  report = three(0.0, 0.1, 0.2).examine(strict)
  expect report.trials.last()?.adjustments == [:add_constant(0.1)]
  expect report.recommended() is none
}

test "a sum of floats overflows in a trial as it would for the user" {
  lopsided = Table<F64>.from_rows([[0.0, 1e308], [1.5e308, 0.0]])
  expect lopsided.adjusted(:sum_of_directions).rows[0][1] == F64.infinity()
}
