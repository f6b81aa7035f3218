// Tries transformations on a table that an index couldn't rely on.

part of examiner

// What came of making these adjustments in order, and then applying the curve.
pub data Trial<D: Distance> { adjustments: List<Adjustment<D>>, curve: Curve?, outcome: Outcome<D> }

pub type Outcome<D: Distance> =
  | adjusted(Findings<D>)
  | curved(Findings<F64>)
  | out_of_range(OutOfRange)

pub fn Trial.is_pseudometric(self) -> Bool {
  match @outcome {
    :adjusted(findings) => findings.is_pseudometric()
    :curved(findings) => findings.is_pseudometric()
    :out_of_range(_) => false
  }
}

pub fn Trial.is_metric(self) -> Bool {
  match @outcome {
    :adjusted(findings) => findings.is_metric()
    :curved(findings) => findings.is_metric()
    :out_of_range(_) => false
  }
}

// Makes the adjustments in order, applies the curve if there is one, and checks the result.
pub fn Table.trial(
  self,
  take adjustments: List<Adjustment<D>>,
  curve: Curve? = none,
  options: Options = Options {},
) -> Trial<D> {
  outcome = @outcome(adjustments, curve, options) catch e { Outcome<D>.out_of_range(e) }
  Trial { adjustments, curve, outcome }
}

fn Table.outcome(
  self,
  adjustments: [Adjustment<D>],
  curve: Curve?,
  options: Options,
) -> Outcome<D> {
  var adjusted = copy self
  for adjustment in adjustments { adjusted = adjusted.adjusted(adjustment) }
  match curve {
    some(chosen) => :curved(adjusted.curved(chosen).check(options))
    none => :adjusted(adjusted.check(options))
  }
}

// Mends symmetry and identity first, since no curve can, and then any triangles that are left.
fn Table.trials(self, findings: Findings<D>, options: Options) -> List<Trial<D>> {
  if findings.is_pseudometric() { return [] }
  if findings.symmetry.holds() and findings.identity.verdict() == :holds {
    return @triangle_trials([], findings, options)
  }

  var trials = List<Trial<D>>()
  for adjustments in first_steps(findings) {
    trial = @trial(adjustments, none, options)
    trials.push(trial)
    if trial.outcome is :adjusted(left) {
      trials.append(@triangle_trials(adjustments, left, options))
    }
  }

  trials
}

fn first_steps<D: Distance>(findings: Findings<D>) -> List<List<Adjustment<D>>> {
  // Even noise that's tolerated is zeroed, since a root would magnify it, or refuse it if negative.
  zeroing: List<Adjustment<D>> = if findings.identity.verdict() == :holds {
    []
  } else {
    [:zero_for_copies]
  }

  if findings.symmetry.holds() { return [zeroing] }

  directions: List<Adjustment<D>> = [:longer_direction, :sum_of_directions, :shorter_direction]
  directions.map(direction => zeroing + [direction])
}

// `findings` are those of the table after `adjustments`.
fn Table.triangle_trials(
  self,
  adjustments: [Adjustment<D>],
  findings: Findings<D>,
  options: Options,
) -> List<Trial<D>> {
  worst = findings.triangles.worst.first() else return []
  var trials = Curve.all.map(curve => @trial(copy adjustments, curve, options))
  if closing_constant(worst) is some(constant) {
    trials.push(@trial(adjustments + [:add_constant(constant)], none, options))
  }

  trials
}

// A detour gains a constant twice and the direct way only once, so the worst triangle's excess is
// the least constant that mends them all. This is none if that's too large to be a distance.
fn closing_constant<D: Distance>(worst: Triangle<D>) -> D? {
  excess = worst.direct.distance.widened() - worst.first.distance.plus(worst.second.distance)
  if F64(excess).is_finite() { D.narrowed(excess) } else { none }
}
