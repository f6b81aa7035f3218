// Tries transformations on a table that an index couldn't rely on.

part of examiner

// What came of making these adjustments in order, and then applying the curve.
pub data Trial<D: Distance> {
  adjustments: List<Adjustment<D>>,
  curve: Curve?,
  outcome: Outcome<D>,
  // The curve's usual formula won't do for these distances, so the recipe has a more careful one.
  needs_care: Bool = false,
  // How many the recipe gives its floats. One that passes has more than usual if it needs them.
  digits: Digits = usual_digits,
  // The recipe has the next constant up from the nearest, since the nearest won't do.
  rounds_up: Bool = false,
  cost: Cost?,
} where (cost is not none) == outcome.is_pseudometric()

pub type Outcome<D: Distance> =
  | adjusted(Findings<D>)
  | curved(Findings<F64>)
  | out_of_range(OutOfRange)

pub fn Trial.is_pseudometric(self) -> Bool { @outcome.is_pseudometric() }

fn Outcome.is_pseudometric(self) -> Bool {
  match self {
    :adjusted(findings) => findings.is_pseudometric()
    :curved(findings) => findings.is_pseudometric()
    :out_of_range(_) => false
  }
}

pub fn Trial.is_metric(self) -> Bool {
  match @outcome {
    :adjusted(findings) => findings.is_metric()
    :curved(findings) => findings.is_metric()
    :out_of_range(_) => false
  }
}

// Makes the adjustments in order, applies the curve if there is one, and checks the result. If that
// passes, it rehearses the searches too, and sees that its recipe works as it's printed.
pub fn Table.trial(
  self,
  take adjustments: List<Adjustment<D>>,
  curve: Curve? = none,
  options: Options = Options {},
) -> Trial<D> {
  claim identical(result.adjustments, adjustments) and result.curve == curve
  claim @leads_to(adjustments, curve, options, result.outcome)
  claim @accounts_for(adjustments, curve, options, result.cost)

  (outcome, cost) = @outcome_and_cost(adjustments, curve, options) catch e {
    (Outcome<D>.out_of_range(e), none)
  }

  needs_care = curve == :saturation and @has_infinity_after(adjustments)
  var trial = Trial { adjustments, curve, outcome, needs_care, cost }
  if not trial.is_pseudometric() { return trial }

  if @is_spoiled_by_usual_formula(trial, options) { trial.needs_care = true }
  Rounding { digits, rounds_up } = @recipe_rounding(trial, options)
  Trial { ..trial, digits, rounds_up }
}

fn Table.has_infinity_after(self, adjustments: [Adjustment<D>]) -> Bool {
  // An adjustment that's out of range ends the trial before its curve.
  adjusted = @after(adjustments) catch _ { return false }
  adjusted.rows.any(row => row.any(distance => not F64(distance).is_finite()))
}

fn Table.outcome_and_cost(
  self,
  adjustments: [Adjustment<D>],
  curve: Curve?,
  options: Options,
) -> (Outcome<D>, Cost?) {
  claim if succeeds { @leads_to(adjustments, curve, options, result.0) }
  claim if succeeds { @accounts_for(adjustments, curve, options, result.1) }

  adjusted = @after(adjustments)
  match curve {
    some(chosen) => {
      (findings, cost) = @assess(adjustments, adjusted, adjusted.curved(chosen), options)
      (:curved(findings), cost)
    }
    none => {
      (findings, cost) = @assess(adjustments, adjusted, adjusted, options)
      (:adjusted(findings), cost)
    }
  }
}

fn Table.assess<D: Distance, To: Distance>(
  self,
  adjustments: [Adjustment<D>],
  uncurved: Table<D>,
  transformed: Table<To>,
  options: Options,
) -> (Findings<To>, Cost?) {
  findings = transformed.check(options)
  if not findings.is_pseudometric() { return (findings, none) }
  (findings, @cost_of_trial(@before_constants(adjustments), uncurved, transformed, options))
}

// The distances that each constant among the adjustments is added to.
fn Table.before_constants(self, adjustments: [Adjustment<D>]) -> List<Table<D>> {
  var tables = List<Table<D>>()
  for at, adjustment in adjustments {
    if adjustment is :add_constant(_) { tables.push(@after(adjustments[..at])) }
  }

  tables
}

fn Table.after(self, adjustments: [Adjustment<D>]) -> Table<D> {
  claim if succeeds { result.is_adjusted_from(self, adjustments) }

  var adjusted = copy self
  for adjustment in adjustments { adjusted = adjusted.adjusted(adjustment) }

  adjusted
}

// Mends symmetry and identity first, since no curve can, and then whatever is left.
fn Table.trials(self, findings: Findings<D>, options: Options) -> List<Trial<D>> {
  claim result.is_empty() == findings.is_pseudometric()
  claim every trial in result {
    @leads_to(trial.adjustments, trial.curve, options, trial.outcome)
      and @accounts_for(trial.adjustments, trial.curve, options, trial.cost)
  }

  if findings.is_pseudometric() { return [] }
  if findings.symmetry.holds() and findings.identity.verdict() == :holds {
    return @later_trials([], findings, options)
  }

  var trials = List<Trial<D>>()
  for adjustments in first_steps(findings) {
    trial = @trial(adjustments, none, options)
    trials.push(trial)
    if trial.outcome is :adjusted(left) { trials.append(@later_trials(adjustments, left, options)) }
  }

  trials
}

fn first_steps<D: Distance>(findings: Findings<D>) -> List<List<Adjustment<D>>> {
  // Even noise that's tolerated is zeroed, since a root would magnify it, or refuse it if negative.
  zeroing: List<Adjustment<D>> = if findings.identity.verdict() == :holds {
    []
  } else {
    [:zero_for_copies]
  }

  if findings.symmetry.holds() { return [zeroing] }

  directions: List<Adjustment<D>> = [:longer_direction, :sum_of_directions, :shorter_direction]
  directions.map(direction => zeroing + [direction])
}

// Tries the curves, the constant, and then the curves without any noise around zero. `findings` are
// those of the table after `adjustments`.
fn Table.later_trials(
  self,
  adjustments: [Adjustment<D>],
  findings: Findings<D>,
  options: Options,
) -> List<Trial<D>> {
  claim result.is_empty() == (findings.nonnegativity.holds() and findings.triangles.holds())
  claim every trial in result {
    @leads_to(trial.adjustments, trial.curve, options, trial.outcome)
      and @accounts_for(trial.adjustments, trial.curve, options, trial.cost)
  }

  if findings.nonnegativity.holds() and findings.triangles.holds() { return [] }
  var trials = Curve.all.map(curve => @trial(copy adjustments, curve, options))
  if @closing_constant(adjustments, findings, options) is some(constant) {
    trials.push(@constant_trial(adjustments, constant, options))
  }

  // A root would magnify the noise, and no curve takes it if it's negative.
  limit = D.noise_limit(options.tolerance)
  if @has_noise_after(adjustments, limit) {
    trials.append(
      Curve.all.map(curve => @trial(adjustments + [:zero_within(limit)], curve, options))
    )
  }

  trials
}

// Whether the adjustments leave two different items within the limit of zero, but not at zero.
fn Table.has_noise_after(self, adjustments: [Adjustment<D>], limit: D) -> Bool {
  adjusted = @after(adjustments) catch _ { panic("these adjustments have been made before") }
  for a, row in adjusted.rows {
    for b, distance in row {
      if distance != 0 and is_within(distance, limit) and not @is_same(a, b) { return true }
    }
  }

  false
}

// The least constant that leaves no distance negative and no triangle broken. A detour gains it
// twice and the direct way only once, so a triangle needs as much as it misses by. This is none if
// the constant is out of range.
fn Table.closing_constant(
  self,
  adjustments: [Adjustment<D>],
  findings: Findings<D>,
  options: Options,
) -> D? {
  lowest = findings.nonnegativity.worst.first()?.distance else zero<D>()
  lift = try as_constant<D>(zero<D>().widened() - lowest.widened())
  if findings.triangles.worst.first() is some(worst)
      and @is_same(worst.direct.from, worst.direct.to) {
    // The direct way between two copies gains nothing, so this triangle would ask for too much.
    // Only a negative leg can break it, so the misses are taken again with the lowest lifted to
    // zero.
    trial = @trial(adjustments + [:add_constant(lift)], none, options)
    :adjusted(lifted) = trial.outcome else return none
    return as_constant<D>(lift.widened() + worst_miss(lifted))
  }

  as_constant<D>(max(lift.widened(), worst_miss(findings)))
}

// How far rounding may raise a constant, as a share of the sample's largest finite distance.
const most_raise = 1e-12

// Tries the least constant. Adding it to floats can round a triangle open again, and then it's
// raised until it passes. If no small raise helps, the least constant's trial stands.
fn Table.constant_trial(
  self,
  adjustments: [Adjustment<D>],
  least: D,
  options: Options,
) -> Trial<D> {
  claim @leads_to(result.adjustments, result.curve, options, result.outcome)
  claim @accounts_for(result.adjustments, result.curve, options, result.cost)

  first = @trial(adjustments + [:add_constant(least)], none, options)
  if D.is_whole or first.is_pseudometric() { return first }

  limit = most_raise * @largest_finite_size()
  var latest = copy first, raise = least.last_digit()
  while latest.outcome is :adjusted(findings) {
    if findings.is_pseudometric() { return latest }

    // Each try is a whole check, so the raise starts at what's still missing, and at least doubles.
    raise = max(raise, worst_miss(findings))
    raised = as_constant<D>(least.widened() + raise) else break
    if F64(raised) - F64(least) > limit { break }
    latest = @trial(adjustments + [:add_constant(raised)], none, options)
    raise += raise
  }

  first
}

fn Table.largest_finite_size(self) -> F64 {
  var largest = 0.0
  for row in @rows {
    for distance in row {
      if F64(distance).is_finite() { largest = max(largest, F64(distance).abs()) }
    }
  }

  largest
}

// How far the worst broken triangle misses by, or zero if there's none.
fn worst_miss<D: Distance>(findings: Findings<D>) -> D.Wide {
  worst = findings.triangles.worst.first() else return 0
  worst.direct.distance.widened() - worst.first.distance.plus(worst.second.distance)
}

fn as_constant<D: Distance>(amount: D.Wide) -> D? {
  if F64(amount).is_finite() { D.narrowed(amount) } else { none }
}

// Any findings in the outcome come from checking the transformed table with these options.
pub spec fn Table.leads_to(
  self,
  adjustments: [Adjustment<D>],
  curve: Curve?,
  options: Options,
  outcome: Outcome<D>,
) -> Bool {
  opaque
  match outcome {
    :adjusted(findings) => curve is none and any adjusted: Table<D> {
      adjusted.is_adjusted_from(self, adjustments)
        and adjusted.check(options) returns _
        and identical(findings, adjusted.check(options))
    }
    :curved(findings) => curve is some(chosen) and any adjusted: Table<D> {
      adjusted.is_adjusted_from(self, adjustments)
        and adjusted.curved(chosen) returns curved
        and curved.check(options) returns _
        and identical(findings, curved.check(options))
    }
    :out_of_range(_) => true
  }
}

// If there's a cost, its changed searches are those of the adjustments alone. It counts a merged
// pair exactly when there's one after the curve.
spec fn Table.accounts_for(
  self,
  adjustments: [Adjustment<D>],
  curve: Curve?,
  options: Options,
  cost: Cost?,
) -> Bool {
  known = cost else return true
  @after(adjustments) returns adjusted
    and @before_constants(adjustments) returns earlier
    and @searches_changed_by(adjusted, options, earlier) returns _
    and known.changed_searches == @searches_changed_by(adjusted, options, earlier)
    and match curve {
      some(chosen) => adjusted.curved(chosen) returns curved
        and (known.merged_pairs == 0) == @is_kept_apart_by(curved, options.tolerance)
      none => (known.merged_pairs == 0) == @is_kept_apart_by(adjusted, options.tolerance)
    }
}

pub spec fn Table.is_adjusted_from(self, before: Table<D>, adjustments: [Adjustment<D>]) -> Bool {
  @has_items_of(before) and every a in 0..@rows.size {
    every b in 0..@rows.size {
      identical(some(@rows[a][b]), before.distance_after(adjustments, a, b))
    }
  }
}

pub spec fn Table.distance_after(self, adjustments: [Adjustment<D>], a: Size, b: Size) -> D? {
  require a < @rows.size, b < @rows.size

  last = adjustments.last() else return @rows[a][b]
  earlier = adjustments[..adjustments.size - 1]
  last.apply(try @distance_after(earlier, a, b), try @distance_after(earlier, b, a), @is_same(a, b))
}
