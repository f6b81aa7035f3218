// Writes a trial's recipe, and makes sure that a passing one does as well as its line says when
// it's followed just as it's printed.

part of examiner

// The steps as formulas, in which d is the distance so far.
pub fn Trial.recipe(self) -> Text {
  rounding = Rounding { digits: @digits, rounds_up: @rounds_up }
  var steps = @adjustments.map(adjustment => adjustment.formula(rounding))
  if @curve is some(curve) { steps.push(curve.written(@needs_care)) }

  if steps.is_empty() { "d" } else { steps.join(", then ") }
}

fn Adjustment.formula(self, rounding: Rounding) -> Text {
  match self {
    :longer_direction => "max(d(a, b), d(b, a))"
    :shorter_direction => "min(d(a, b), d(b, a))"
    :sum_of_directions => "d(a, b) + d(b, a)"
    :zero_for_copies => "0 for equal items"
    :zero_within(limit) => "0 if |d| <= {limit.in_words(rounding.digits)}"
    :add_constant(constant) => "d + {rounding.in_words(constant)} for different items"
  }
}

// The step that a reader gets from a recipe that's rounded this way. It's none if that overflows.
fn Adjustment.rounded(self, rounding: Rounding) -> Adjustment<D>? {
  match self {
    :zero_within(limit) =>
      some(:zero_within(try unless_overflowed(limit, limit.rounded(rounding.digits))))
    :add_constant(constant) =>
      some(:add_constant(try unless_overflowed(constant, rounding.apply(constant))))
    else => self
  }
}

fn unless_overflowed<D: Distance>(number: D, rounded: D) -> D? {
  if F64(rounded).is_finite() == F64(number).is_finite() { rounded } else { none }
}

// What a passing trial's line says.
data Promise { is_metric: Bool, needs_tolerance: Bool, cost: Cost }

// A trial that fails has no cost, and promises nothing.
fn promise_of<D: Distance>(outcome: Outcome<D>, cost: Cost?) -> Promise? {
  Promise {
    is_metric: outcome.is_metric(),
    needs_tolerance: outcome.needs_tolerance(),
    cost: try cost,
  }
}

// Whether the curve's usual formula would let the user down, if it were computed as it's written.
fn Table.needs_careful_formula(
  self,
  take adjusted: Adjusted<D>,
  curve: Curve?,
  promise: Promise?,
  options: Options,
) -> Bool {
  match curve {
    none | some(:square_root | :fourth_root) => false

    // The usual formula has no value at infinity, whether or not the trial passes.
    some(:saturation) => adjusted.distances.has_infinity()

    // These two lose digits near zero, which only matters if it breaks a promise.
    some(:logarithm | :angle) => {
      promised = promise else return false
      var suspects = List<Triangle<F64>>()
      not @keeps_promise(promised, adjusted, curve, needs_care: false, options, edit suspects)
    }
  }
}

fn Table.has_infinity(self) -> Bool {
  @rows.any(row => row.any(distance => not F64(distance).is_finite()))
}

// A constant that's rounded down can leave a triangle broken, and one that's rounded up can skip
// fewer distances.
fn Table.recipe_rounding(
  self,
  adjustments: [Adjustment<D>],
  curve: Curve?,
  needs_care: Bool,
  promise: Promise?,
  options: Options,
) -> Rounding {
  promised = promise else return Rounding { digits: usual_digits, rounds_up: false }
  var suspects = List<Triangle<F64>>()
  shortest_rounding(rounding => {
    steps = adjustments.filter_map(adjustment => adjustment.rounded(rounding))
    if steps.size < adjustments.size { return false }
    if steps == adjustments { return true }

    // Rounded steps can be out of range where the trial's own weren't.
    adjusted = @after(steps) catch _ { return false }
    @keeps_promise(promised, adjusted, curve, needs_care, options, edit suspects)
  })
}

// Whether a user who has made these adjustments, and computes the curve as it's written, does as
// well as promised. Checking the triangles takes cubic time, so that comes last, and `suspects`
// keeps the broken ones for the next call to try first.
fn Table.keeps_promise(
  self,
  promise: Promise,
  take adjusted: Adjusted<D>,
  curve: Curve?,
  needs_care: Bool,
  options: Options,
  edit suspects: List<Triangle<F64>>,
) -> Bool {
  followed = adjusted.distances.curved_as_written(curve, needs_care) catch _ { return false }
  promised = promise.options_to_pass(options)
  is_good_so_far = not suspects.any(suspect => followed.breaks(suspect, promised.tolerance))
    and followed.has_sound_pairs(promised)
    and (not promise.is_metric or followed.check_separation(options).holds())
    and @cost_of_trial(adjusted, followed, options).is_as_good_as(promise.cost)

  // Tables can be large, and checking the triangles makes another.
  drop(adjusted)
  is_good_so_far and followed.has_sound_triangles(promised, edit suspects)
}

// A line that doesn't mention the tolerance promises to pass without it.
fn Promise.options_to_pass(self, options: Options) -> Options {
  if @needs_tolerance { return options }
  Options { ..options, tolerance: Tolerance { relative: 0.0 } }
}

// Whether it has all that a pseudometric needs, apart from the triangles.
fn Table.has_sound_pairs(self, options: Options) -> Bool {
  @check_nonnegativity(options).holds()
    and @check_identity(options).holds()
    and @check_symmetry(options).holds()
}

// The worst that are broken are added to `suspects`.
fn Table.has_sound_triangles(self, options: Options, edit suspects: List<Triangle<D>>) -> Bool {
  triangles = @check_triangles(options)
  suspects.append(triangles.worst)
  triangles.holds()
}

// Whether these distances break the triangle of the same three items.
fn Table.breaks(self, triangle: Triangle<D>, tolerance: Tolerance) -> Bool {
  Triangle { direct, first, second } =
    @triangle(triangle.direct.from, triangle.first.to, triangle.direct.to)
  is_above_sum(direct.distance, first.distance, second.distance, tolerance)
}
