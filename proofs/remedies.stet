// The rules that transformations are tried when they're needed, and that one is only recommended if
// the sample passes the checks after it, and no other that passes costs less.

part of proved

// Without a curve, the recommended steps give a pseudometric when they're taken in plain
// arithmetic. It's a metric if the trial says so.
pub fn adjustments_work(distances: Table<Int>, options: Options) -> Report<Int> {
  claim if result.recommended() is some(trial) and trial.curve is none {
    any adjusted: Table<Int> {
      is_result_of(adjusted, distances, trial.adjustments)
        and is_pseudometric(adjusted)
        and trial.is_metric() == has_separation(adjusted)
    }
  }

  report = distances.examine(options)
  proof if report.recommended() is some(trial) { trial_is_exact(distances, options, trial) }
  report
}

// With a curve or with floats, the recommended trial's findings say that it's a pseudometric. They
// come from checking the transformed table, which has the sample's copies, with the caller's
// options. A report's own findings come from `check` too, so the laws about those apply.
pub fn curves_are_checked(distances: Table<Int>, options: Options) -> Report<Int> {
  claim if result.recommended() is some(trial) { has_passed(distances, options, trial) }
  claim identical(result.findings, distances.check(options))

  distances.examine(options)
}

pub fn float_trials_are_checked(distances: Table<F64>, options: Options) -> Report<F64> {
  claim if result.recommended() is some(trial) { has_passed(distances, options, trial) }
  claim identical(result.findings, distances.check(options))

  distances.examine(options)
}

// Unless the caller declines them, a report only has no trials if none are needed.
pub fn trials_are_made(distances: Table<Int>, options: Options) -> Report<Int> {
  claim result.trials.is_empty()
    == (has_first_four(result.findings) or not options.tries_transformations)

  distances.examine(options)
}

pub fn float_trials_are_made(distances: Table<F64>, options: Options) -> Report<F64> {
  claim result.trials.is_empty()
    == (has_first_four(result.findings) or not options.tries_transformations)

  distances.examine(options)
}

// The recommended trial only merges items if every passing trial does, and doesn't flatten the
// distances if a passing trial does neither. Of those that are like it in both, none changes fewer
// searches, or changes as few and skips more.
pub fn recommendation_costs_least(distances: Table<Int>, options: Options) -> Report<Int> {
  claim has_no_needless_merge(result)
  claim has_no_needless_flattening(result)
  claim has_no_cheaper_trial(result)

  distances.examine(options)
}

pub fn float_recommendation_costs_least(distances: Table<F64>, options: Options) -> Report<F64> {
  claim has_no_needless_merge(result)
  claim has_no_needless_flattening(result)
  claim has_no_cheaper_trial(result)

  distances.examine(options)
}

// Passing trials that differ only in their curve, or in having one, change as many searches as each
// other.
pub fn curves_change_no_search(distances: Table<Int>, options: Options) -> Report<Int> {
  claim every one in result.trials {
    every other in result.trials { is_change_due_to_adjustments(one, other) }
  }

  distances.examine(options)
}

pub fn float_curves_change_no_search(distances: Table<F64>, options: Options) -> Report<F64> {
  claim every one in result.trials {
    every other in result.trials { is_change_due_to_adjustments(one, other) }
  }

  distances.examine(options)
}

spec fn is_change_due_to_adjustments<D: Distance>(one: Trial<D>, other: Trial<D>) -> Bool {
  mine = one.cost else return true
  theirs = other.cost else return true
  if identical(one.adjustments, other.adjustments) {
    mine.changed_searches.count == theirs.changed_searches.count
  } else {
    true
  }
}

spec fn has_no_needless_merge<D: Distance>(report: Report<D>) -> Bool {
  every rival in report.trials {
    if rival.cost?.merged_pairs == 0 { report.recommended()?.cost?.merged_pairs == 0 }
  }
}

spec fn has_no_needless_flattening<D: Distance>(report: Report<D>) -> Bool {
  every rival in report.trials {
    if rival.cost?.flattens == false and rival.cost?.merged_pairs == 0 {
      report.recommended()?.cost?.flattens == false
    }
  }
}

spec fn has_no_cheaper_trial<D: Distance>(report: Report<D>) -> Bool {
  every rival in report.trials {
    if rival.is_pseudometric() {
      report.recommended()?.cost is some(best)
        and rival.cost is some(other)
        and if (best.merged_pairs == 0) != (other.merged_pairs == 0) {
          true
        } else if best.flattens != other.flattens {
          other.flattens
        } else {
          best.changed_searches.count <= other.changed_searches.count
            and (best.changed_searches.count < other.changed_searches.count
              or best.skipped_distances.count >= other.skipped_distances.count)
        }
    } else {
      rival.cost is none
    }
  }
}

spec fn has_passed<D: Distance>(distances: Table<D>, options: Options, trial: Trial<D>) -> Bool {
  distances.leads_to(trial.adjustments, trial.curve, options, trial.outcome)
    and match trial.outcome {
      :adjusted(findings) => has_first_four(findings)
      :curved(findings) => has_first_four(findings)
      :out_of_range(_) => false
    }
}

spec fn has_first_four<D: Distance>(findings: Findings<D>) -> Bool {
  findings.nonnegativity.holds()
    and findings.identity.holds()
    and findings.symmetry.holds()
    and findings.triangles.holds()
}

spec fn is_result_of(
  adjusted: Table<Int>,
  distances: Table<Int>,
  steps: [Adjustment<Int>],
) -> Bool {
  n = distances.rows.size
  adjusted.rows.size == n and every a in 0..n {
    every b in 0..n {
      adjusted.rows[a][b] == after(distances, steps, a, b)
        and adjusted.is_same(a, b) == distances.is_same(a, b)
    }
  }
}

// The distance from `a` to `b` after these steps, by the formulas that a recipe prints.
spec fn after(distances: Table<Int>, steps: [Adjustment<Int>], a: Size, b: Size) -> Int {
  require a < distances.rows.size, b < distances.rows.size

  last = steps.last() else return distances.rows[a][b]
  there = after(distances, steps[..steps.size - 1], a, b)
  back = after(distances, steps[..steps.size - 1], b, a)
  match last {
    :longer_direction => max(there, back)
    :shorter_direction => min(there, back)
    :sum_of_directions => there + back
    :zero_for_copies => if distances.is_same(a, b) { 0 } else { there }
    :zero_within(limit) => if -limit <= there <= limit { 0 } else { there }
    :add_constant(constant) => if distances.is_same(a, b) { there } else { there + constant }
  }
}

proof fn trial_is_exact(distances: Table<Int>, options: Options, trial: Trial<Int>) {
  require distances.leads_to(trial.adjustments, trial.curve, options, trial.outcome)
  claim if trial.is_pseudometric() and trial.curve is none {
    any adjusted: Table<Int> {
      is_result_of(adjusted, distances, trial.adjustments)
        and is_pseudometric(adjusted)
        and trial.is_metric() == has_separation(adjusted)
    }
  }

  prove every adjusted: Table<Int> {
    if adjusted.is_adjusted_from(distances, trial.adjustments)
        and adjusted.check(options) returns _ {
      is_result_of(adjusted, distances, trial.adjustments)
        and adjusted.check(options).is_pseudometric() == is_pseudometric(adjusted)
        and adjusted.check(options).separation.holds() == has_separation(adjusted)
    }
  } by {
    check_is_exact(adjusted, options)
    prove every a in 0..distances.rows.size {
      every b in 0..distances.rows.size {
        if distances.distance_after(trial.adjustments, a, b) is some(distance) {
          distance == after(distances, trial.adjustments, a, b)
        }
      }
    } by {
      steps_are_exact(distances, trial.adjustments, a, b)
    }
  }
}

proof fn check_is_exact(distances: Table<Int>, options: Options) {
  claim if distances.check(options) returns findings {
    findings.is_pseudometric() == is_pseudometric(distances)
      and findings.separation.holds() == has_separation(distances)
  }
}

proof fn steps_are_exact(distances: Table<Int>, steps: [Adjustment<Int>], a: Size, b: Size) {
  require a < distances.rows.size, b < distances.rows.size
  claim if distances.distance_after(steps, a, b) is some(distance) {
    distance == after(distances, steps, a, b)
  }

  if not steps.is_empty() {
    steps_are_exact(distances, steps[..steps.size - 1], a, b)
    steps_are_exact(distances, steps[..steps.size - 1], b, a)
  }
}
