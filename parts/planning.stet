// Chooses the trials to run on a table that an index couldn't rely on.

part of examiner

// Mends symmetry and identity first, since no curve can, and then whatever is left.
fn Table.trials(self, findings: Findings<D>, options: Options) -> List<Trial<D>> {
  claim result.is_empty() == findings.is_pseudometric()
  claim every trial in result {
    @leads_to(trial.adjustments, trial.curve, options, trial.outcome)
      and @accounts_for(trial.adjustments, trial.curve, options, trial.cost)
  }

  if findings.is_pseudometric() { return [] }
  if findings.symmetry.holds() and findings.identity.verdict() == :holds {
    return @later_trials([], findings, @denoising(options.tolerance), options)
  }

  var trials = List<Trial<D>>()
  for adjustments in first_steps(findings) {
    mended = @after(adjustments) catch e {
      trials.push(out_of_range_trial(adjustments, none, e))
      continue
    }

    denoising = mended.distances.denoising(options.tolerance)
    trial = @finish_trial(adjustments, mended, none, options)
    trials.push(trial)
    if trial.outcome is :adjusted(left) {
      trials.append(@later_trials(adjustments, left, denoising, options))
    }
  }

  trials
}

fn first_steps<D: Distance>(findings: Findings<D>) -> List<List<Adjustment<D>>> {
  // Even noise that's tolerated is zeroed, since a root would magnify it, or refuse it if negative.
  zeroing: List<Adjustment<D>> = if findings.identity.verdict() == :holds {
    []
  } else {
    [:zero_for_copies]
  }

  if findings.symmetry.holds() { return [zeroing] }

  directions: List<Adjustment<D>> = [:longer_direction, :sum_of_directions, :shorter_direction]
  directions.map(direction => zeroing + [direction])
}

// Tries the curves, the constant, and then the curves without any noise around zero. `findings` and
// `denoising` are those of the table after `adjustments`.
fn Table.later_trials(
  self,
  adjustments: [Adjustment<D>],
  findings: Findings<D>,
  denoising: Adjustment<D>?,
  options: Options,
) -> List<Trial<D>> {
  claim result.is_empty() == (findings.nonnegativity.holds() and findings.triangles.holds())
  claim every trial in result {
    @leads_to(trial.adjustments, trial.curve, options, trial.outcome)
      and @accounts_for(trial.adjustments, trial.curve, options, trial.cost)
  }

  if findings.nonnegativity.holds() and findings.triangles.holds() { return [] }
  var trials = Curve.all.map(curve => @trial(copy adjustments, curve, options))
  if @closing_constant(adjustments, findings, options) is some(constant) {
    trials.push(@constant_trial(adjustments, constant, options))
  }

  // A root would magnify the noise, and no curve takes it if it's negative.
  if denoising is some(step) {
    trials.append(Curve.all.map(curve => @trial(adjustments + [step], curve, options)))
  }

  trials
}

// The step that takes away the noise around zero. It's none unless two different items are within
// the tolerance of zero, but not at zero.
fn Table.denoising(self, tolerance: Tolerance) -> Adjustment<D>? {
  limit = D.noise_limit(tolerance)
  for a, row in @rows {
    for b, distance in row {
      if distance != 0 and is_within(distance, limit) and not @is_same(a, b) {
        return :zero_within(limit)
      }
    }
  }

  none
}
