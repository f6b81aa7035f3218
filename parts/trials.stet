// Runs one trial of a transformation.

part of examiner

// What came of making these adjustments in order, and then applying the curve.
pub data Trial<D: Distance> {
  adjustments: List<Adjustment<D>>,
  curve: Curve?,
  outcome: Outcome<D>,
  // The curve's usual formula won't do for these distances, so the recipe has a more careful one.
  needs_care: Bool = false,
  // How many the recipe gives its floats. One that passes has more than usual if it needs them.
  digits: Digits = usual_digits,
  // The recipe has the next constant up from the nearest, since the nearest won't do.
  rounds_up: Bool = false,
  cost: Cost?,
} where (cost is not none) == outcome.is_pseudometric()

pub type Outcome<D: Distance> =
  | adjusted(Findings<D>)
  | curved(Findings<F64>)
  | out_of_range(OutOfRange)

pub fn Trial.is_pseudometric(self) -> Bool { @outcome.is_pseudometric() }

fn Outcome.is_pseudometric(self) -> Bool {
  match self {
    :adjusted(findings) => findings.is_pseudometric()
    :curved(findings) => findings.is_pseudometric()
    :out_of_range(_) => false
  }
}

pub fn Trial.is_metric(self) -> Bool {
  match @outcome {
    :adjusted(findings) => findings.is_metric()
    :curved(findings) => findings.is_metric()
    :out_of_range(_) => false
  }
}

// Makes the adjustments in order, applies the curve if there is one, and checks the result. If that
// passes, it rehearses the searches too, and sees that its recipe works as it's printed.
pub fn Table.trial(
  self,
  take adjustments: List<Adjustment<D>>,
  curve: Curve? = none,
  options: Options = Options {},
) -> Trial<D> {
  claim identical(result.adjustments, adjustments) and result.curve == curve
  claim @leads_to(adjustments, curve, options, result.outcome)
  claim @accounts_for(adjustments, curve, options, result.cost)

  (outcome, cost) = @outcome_and_cost(adjustments, curve, options) catch e {
    (Outcome<D>.out_of_range(e), none)
  }

  needs_care = curve == :saturation and @has_infinity_after(adjustments)
  var trial = Trial { adjustments, curve, outcome, needs_care, cost }
  if not trial.is_pseudometric() { return trial }

  if @is_spoiled_by_usual_formula(trial, options) { trial.needs_care = true }
  Rounding { digits, rounds_up } = @recipe_rounding(trial, options)
  Trial { ..trial, digits, rounds_up }
}

fn Table.has_infinity_after(self, adjustments: [Adjustment<D>]) -> Bool {
  // An adjustment that's out of range ends the trial before its curve.
  adjusted = @after(adjustments) catch _ { return false }
  adjusted.rows.any(row => row.any(distance => not F64(distance).is_finite()))
}

fn Table.outcome_and_cost(
  self,
  adjustments: [Adjustment<D>],
  curve: Curve?,
  options: Options,
) -> (Outcome<D>, Cost?) {
  claim if succeeds { @leads_to(adjustments, curve, options, result.0) }
  claim if succeeds { @accounts_for(adjustments, curve, options, result.1) }

  adjusted = @after(adjustments)
  match curve {
    some(chosen) => {
      (findings, cost) = @assess(adjustments, adjusted, adjusted.curved(chosen), options)
      (:curved(findings), cost)
    }
    none => {
      (findings, cost) = @assess(adjustments, adjusted, adjusted, options)
      (:adjusted(findings), cost)
    }
  }
}

fn Table.assess<D: Distance, To: Distance>(
  self,
  adjustments: [Adjustment<D>],
  uncurved: Table<D>,
  transformed: Table<To>,
  options: Options,
) -> (Findings<To>, Cost?) {
  findings = transformed.check(options)
  if not findings.is_pseudometric() { return (findings, none) }
  (findings, @cost_of_trial(@before_constants(adjustments), uncurved, transformed, options))
}

// The distances that each constant among the adjustments is added to.
fn Table.before_constants(self, adjustments: [Adjustment<D>]) -> List<Table<D>> {
  var tables = List<Table<D>>()
  for at, adjustment in adjustments {
    if adjustment is :add_constant(_) { tables.push(@after(adjustments[..at])) }
  }

  tables
}

fn Table.after(self, adjustments: [Adjustment<D>]) -> Table<D> {
  claim if succeeds { result.is_adjusted_from(self, adjustments) }

  var adjusted = copy self
  for adjustment in adjustments { adjusted = adjusted.adjusted(adjustment) }

  adjusted
}

// Any findings in the outcome come from checking the transformed table with these options.
pub spec fn Table.leads_to(
  self,
  adjustments: [Adjustment<D>],
  curve: Curve?,
  options: Options,
  outcome: Outcome<D>,
) -> Bool {
  opaque
  match outcome {
    :adjusted(findings) => curve is none and any adjusted: Table<D> {
      adjusted.is_adjusted_from(self, adjustments)
        and adjusted.check(options) returns _
        and identical(findings, adjusted.check(options))
    }
    :curved(findings) => curve is some(chosen) and any adjusted: Table<D> {
      adjusted.is_adjusted_from(self, adjustments)
        and adjusted.curved(chosen) returns curved
        and curved.check(options) returns _
        and identical(findings, curved.check(options))
    }
    :out_of_range(_) => true
  }
}

// If there's a cost, its changed searches are those of the adjustments alone. It counts a merged
// pair exactly when there's one after the curve.
spec fn Table.accounts_for(
  self,
  adjustments: [Adjustment<D>],
  curve: Curve?,
  options: Options,
  cost: Cost?,
) -> Bool {
  known = cost else return true
  @after(adjustments) returns adjusted
    and @before_constants(adjustments) returns earlier
    and @searches_changed_by(adjusted, options, earlier) returns _
    and known.changed_searches == @searches_changed_by(adjusted, options, earlier)
    and match curve {
      some(chosen) => adjusted.curved(chosen) returns curved
        and (known.merged_pairs == 0) == @is_kept_apart_by(curved, options.tolerance)
      none => (known.merged_pairs == 0) == @is_kept_apart_by(adjusted, options.tolerance)
    }
}

pub spec fn Table.is_adjusted_from(self, before: Table<D>, adjustments: [Adjustment<D>]) -> Bool {
  @has_items_of(before) and every a in 0..@rows.size {
    every b in 0..@rows.size {
      identical(some(@rows[a][b]), before.distance_after(adjustments, a, b))
    }
  }
}

pub spec fn Table.distance_after(self, adjustments: [Adjustment<D>], a: Size, b: Size) -> D? {
  require a < @rows.size, b < @rows.size

  last = adjustments.last() else return @rows[a][b]
  earlier = adjustments[..adjustments.size - 1]
  last.apply(try @distance_after(earlier, a, b), try @distance_after(earlier, b, a), @is_same(a, b))
}
