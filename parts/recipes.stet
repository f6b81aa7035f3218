// Writes a trial's recipe, and makes sure that a passing one does as well as its line says when
// it's followed just as it's printed.

part of examiner

// The steps as formulas, in which d is the distance so far.
pub fn Trial.recipe(self) -> Text {
  rounding = Rounding { digits: @digits, rounds_up: @rounds_up }
  var steps = @adjustments.map(adjustment => adjustment.formula(rounding))
  if @curve is some(curve) { steps.push(curve.written(@needs_care)) }

  if steps.is_empty() { "d" } else { steps.join(", then ") }
}

fn Adjustment.formula(self, rounding: Rounding) -> Text {
  match self {
    :longer_direction => "max(d(a, b), d(b, a))"
    :shorter_direction => "min(d(a, b), d(b, a))"
    :sum_of_directions => "d(a, b) + d(b, a)"
    :zero_for_copies => "0 for equal items"
    :zero_within(limit) => "0 if |d| <= {limit.in_words(rounding.digits)}"
    :add_constant(constant) => "d + {rounding.in_words(constant)} for different items"
  }
}

// The step that a reader gets from a recipe that's rounded this way. It's none if that overflows.
fn Adjustment.rounded(self, rounding: Rounding) -> Adjustment<D>? {
  match self {
    :zero_within(limit) =>
      some(:zero_within(try unless_overflowed(limit, limit.rounded(rounding.digits))))
    :add_constant(constant) =>
      some(:add_constant(try unless_overflowed(constant, rounding.apply(constant))))
    else => self
  }
}

fn unless_overflowed<D: Distance>(number: D, rounded: D) -> D? {
  if F64(rounded).is_finite() == F64(number).is_finite() { rounded } else { none }
}

// Whether the curve would let the user down if it were computed just as it's usually written.
fn Table.is_spoiled_by_usual_formula(self, trial: Trial<D>, options: Options) -> Bool {
  if trial.curve is not some(:logarithm | :angle) { return false }

  var suspects = List<Triangle<F64>>()
  not @keeps_promises(trial, trial.adjustments, options, edit suspects)
}

// A constant that's rounded down can leave a triangle broken, and one that's rounded up can skip
// fewer distances.
fn Table.recipe_rounding(self, trial: Trial<D>, options: Options) -> Rounding {
  var suspects = List<Triangle<F64>>()
  shortest_rounding(rounding => {
    steps = trial.adjustments.filter_map(adjustment => adjustment.rounded(rounding))
    steps.size == trial.adjustments.size
      and (steps == trial.adjustments or @keeps_promises(trial, steps, options, edit suspects))
  })
}

// Whether these steps, in place of a passing trial's own, are as good as its line says. Checking
// the triangles takes cubic time, so that comes last, and `suspects` keeps the broken ones for the
// next call to try first.
fn Table.keeps_promises(
  self,
  trial: Trial<D>,
  steps: [Adjustment<D>],
  options: Options,
  edit suspects: List<Triangle<F64>>,
) -> Bool {
  promised = trial.cost else panic("a trial that passed has a cost")
  adjusted = @after(steps) catch _ { return false }
  followed = adjusted.curved_as_written(trial.curve, trial.needs_care) catch _ { return false }

  // A line that doesn't mention the tolerance promises to pass without it.
  claimed = if trial.outcome.needs_tolerance() {
    options
  } else {
    Options { ..options, tolerance: Tolerance { relative: 0.0 } }
  }

  if suspects.any(suspect => followed.breaks(suspect, claimed.tolerance))
      or not followed.check_nonnegativity(claimed).holds()
      or not followed.check_identity(claimed).holds()
      or not followed.check_symmetry(claimed).holds()
      or (trial.is_metric() and not followed.check_separation(options).holds()) {
    return false
  }

  before_constants = @before_constants(steps) catch _ { panic("these steps have just been taken") }
  if not @cost_of_trial(before_constants, adjusted, followed, options).is_as_good_as(promised) {
    return false
  }

  triangles = followed.check_triangles(claimed)
  suspects.append(triangles.worst)
  triangles.holds()
}

fn Outcome.needs_tolerance(self) -> Bool {
  match self {
    :adjusted(findings) => findings.needs_tolerance()
    :curved(findings) => findings.needs_tolerance()
    :out_of_range(_) => false
  }
}

// Whether these distances break the triangle of the same three items.
fn Table.breaks(self, triangle: Triangle<D>, tolerance: Tolerance) -> Bool {
  Triangle { direct, first, second } =
    @triangle(triangle.direct.from, triangle.first.to, triangle.direct.to)
  is_above_sum(direct.distance, first.distance, second.distance, tolerance)
}
