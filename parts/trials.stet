// Runs one trial of a transformation.

part of examiner

// What came of making these adjustments in order, and then applying the curve.
pub data Trial<D: Distance> {
  adjustments: List<Adjustment<D>>,
  curve: Curve?,
  outcome: Outcome<D>,
  // The curve's usual formula won't do for these distances, so the recipe has a more careful one.
  needs_care: Bool = false,
  // The digits of the recipe's floats. One that passes has more than usual if it needs them. This
  // and `rounds_up` make a Rounding, but stay two fields since callers read and set them.
  digits: Digits = usual_digits,
  // The recipe has the next constant up from the nearest, since the nearest won't do.
  rounds_up: Bool = false,
  // This is none if the trial fails.
  cost: Cost?,
} where (cost is not none) == outcome.is_pseudometric()

pub type Outcome<D: Distance> =
  | adjusted(Findings<D>)
  | curved(Findings<F64>)
  | out_of_range(OutOfRange)

pub fn Trial.is_pseudometric(self) -> Bool { @outcome.is_pseudometric() }

pub fn Trial.is_metric(self) -> Bool { @outcome.is_metric() }

fn Outcome.is_pseudometric(self) -> Bool {
  match self {
    :adjusted(findings) => findings.is_pseudometric()
    :curved(findings) => findings.is_pseudometric()
    :out_of_range(_) => false
  }
}

fn Outcome.is_metric(self) -> Bool {
  match self {
    :adjusted(findings) => findings.is_metric()
    :curved(findings) => findings.is_metric()
    :out_of_range(_) => false
  }
}

fn Outcome.needs_tolerance(self) -> Bool {
  match self {
    :adjusted(findings) => findings.needs_tolerance()
    :curved(findings) => findings.needs_tolerance()
    :out_of_range(_) => false
  }
}

// Makes the adjustments in order, applies the curve if there is one, and checks the result. If that
// passes, it rehearses the searches too, and sees that its recipe works as it's printed.
pub fn Table.trial(
  self,
  take adjustments: List<Adjustment<D>>,
  curve: Curve? = none,
  options: Options = Options {},
) -> Trial<D> {
  claim identical(result.adjustments, adjustments) and result.curve == curve
  claim @leads_to(adjustments, curve, options, result.outcome)
  claim @accounts_for(adjustments, curve, options, result.cost)

  adjusted = @after(adjustments) catch e { return out_of_range_trial(adjustments, curve, e) }
  @finish_trial(adjustments, adjusted, curve, options)
}

// The distances after a trial's adjustments, and those that each of its constants was added to.
data Adjusted<D: Distance> { distances: Table<D>, before_constants: List<Table<D>> }

fn Table.after(self, adjustments: [Adjustment<D>]) -> Adjusted<D> {
  claim if succeeds { result.distances.is_adjusted_from(self, adjustments) }

  var distances = copy self, before_constants = List<Table<D>>()
  for adjustment in adjustments {
    next = distances.adjusted(adjustment)
    if adjustment is :add_constant(_) { before_constants.push(distances) }
    distances = next
  }

  Adjusted { distances, before_constants }
}

// A trial whose adjustments couldn't be made.
fn out_of_range_trial<D: Distance>(
  take adjustments: List<Adjustment<D>>,
  curve: Curve?,
  problem: OutOfRange,
) -> Trial<D> {
  Trial { adjustments, curve, outcome: :out_of_range(problem), cost: none }
}

// The rest of a trial, once its adjustments have been made.
fn Table.finish_trial(
  self,
  take adjustments: List<Adjustment<D>>,
  take adjusted: Adjusted<D>,
  curve: Curve?,
  options: Options,
) -> Trial<D> {
  proved require @after(adjustments) returns expected and identical(adjusted, expected)
  claim identical(result.adjustments, adjustments) and result.curve == curve
  claim @leads_to(adjustments, curve, options, result.outcome)
  claim @accounts_for(adjustments, curve, options, result.cost)

  (outcome, cost) = @outcome_and_cost(adjusted, curve, options) catch e {
    (Outcome<D>.out_of_range(e), none)
  }

  promise = promise_of(outcome, cost)
  needs_care = @needs_careful_formula(adjusted, curve, promise, options)
  Rounding { digits, rounds_up } =
    @recipe_rounding(adjustments, curve, needs_care, promise, options)
  Trial { adjustments, curve, outcome, needs_care, digits, rounds_up, cost }
}

fn Table.outcome_and_cost(
  self,
  adjusted: Adjusted<D>,
  curve: Curve?,
  options: Options,
) -> (Outcome<D>, Cost?) {
  match curve {
    some(chosen) => {
      (findings, cost) = @assess(adjusted, adjusted.distances.curved(chosen), options)
      (:curved(findings), cost)
    }
    none => {
      (findings, cost) = @assess(adjusted, adjusted.distances, options)
      (:adjusted(findings), cost)
    }
  }
}

fn Table.assess<D: Distance, To: Distance>(
  self,
  adjusted: Adjusted<D>,
  transformed: Table<To>,
  options: Options,
) -> (Findings<To>, Cost?) {
  findings = transformed.check(options)
  if not findings.is_pseudometric() { return (findings, none) }
  (findings, @cost_of_trial(adjusted, transformed, options))
}

// Any findings in the outcome come from checking the transformed table with these options.
pub spec fn Table.leads_to(
  self,
  adjustments: [Adjustment<D>],
  curve: Curve?,
  options: Options,
  outcome: Outcome<D>,
) -> Bool {
  opaque
  match outcome {
    :adjusted(findings) => curve is none and any adjusted: Table<D> {
      adjusted.is_adjusted_from(self, adjustments)
        and adjusted.check(options) returns _
        and identical(findings, adjusted.check(options))
    }
    :curved(findings) => curve is some(chosen) and any adjusted: Table<D> {
      adjusted.is_adjusted_from(self, adjustments)
        and adjusted.curved(chosen) returns curved
        and curved.check(options) returns _
        and identical(findings, curved.check(options))
    }
    :out_of_range(_) => true
  }
}

// If there's a cost, its changed searches are those of the adjustments alone. It counts a merged
// pair exactly when there's one after the curve.
spec fn Table.accounts_for(
  self,
  adjustments: [Adjustment<D>],
  curve: Curve?,
  options: Options,
  cost: Cost?,
) -> Bool {
  known = cost else return true
  @after(adjustments) returns Adjusted { distances: adjusted, before_constants: earlier }
    and @searches_changed_by(adjusted, options, earlier) returns _
    and known.changed_searches == @searches_changed_by(adjusted, options, earlier)
    and match curve {
      some(chosen) => adjusted.curved(chosen) returns curved
        and (known.merged_pairs == 0) == @is_kept_apart_by(curved, options.tolerance)
      none => (known.merged_pairs == 0) == @is_kept_apart_by(adjusted, options.tolerance)
    }
}

pub spec fn Table.is_adjusted_from(self, before: Table<D>, adjustments: [Adjustment<D>]) -> Bool {
  @has_items_of(before) and every a in 0..@rows.size {
    every b in 0..@rows.size {
      identical(some(@rows[a][b]), before.distance_after(adjustments, a, b))
    }
  }
}

pub spec fn Table.distance_after(self, adjustments: [Adjustment<D>], a: Size, b: Size) -> D? {
  require a < @rows.size, b < @rows.size

  last = adjustments.last() else return @rows[a][b]
  earlier = adjustments[..adjustments.size - 1]
  last.apply(try @distance_after(earlier, a, b), try @distance_after(earlier, b, a), @is_same(a, b))
}
