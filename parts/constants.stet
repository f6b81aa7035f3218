// Searches for the constant that mends a table when it's added between different items.

part of examiner

// The least constant that leaves no distance negative and no triangle broken. A detour gains it
// twice and the direct way only once, so a triangle needs as much as it misses by. This is none if
// the constant is out of range.
fn Table.closing_constant(
  self,
  adjustments: [Adjustment<D>],
  findings: Findings<D>,
  options: Options,
) -> D? {
  lowest = findings.nonnegativity.worst.first()?.distance else zero<D>()
  lift = try as_constant<D>(zero<D>().widened() - lowest.widened())
  if findings.triangles.worst.first() is some(worst)
      and @is_same(worst.direct.from, worst.direct.to) {
    // The direct way between two copies gains nothing, so this triangle would ask for too much.
    // Only a negative leg can break it, so the misses are taken again with the lowest lifted to
    // zero.
    trial = @trial(adjustments + [:add_constant(lift)], none, options)
    :adjusted(lifted) = trial.outcome else return none
    return as_constant<D>(lift.widened() + worst_miss(lifted))
  }

  as_constant<D>(max(lift.widened(), worst_miss(findings)))
}

// How far rounding may raise a constant, as a share of the sample's largest finite distance.
const most_raise = 1e-12

// Tries the least constant. Adding it to floats can round a triangle open again, and then it's
// raised until it passes. If no small raise helps, the least constant's trial stands.
fn Table.constant_trial(
  self,
  adjustments: [Adjustment<D>],
  least: D,
  options: Options,
) -> Trial<D> {
  claim @leads_to(result.adjustments, result.curve, options, result.outcome)
  claim @accounts_for(result.adjustments, result.curve, options, result.cost)

  first = @trial(adjustments + [:add_constant(least)], none, options)
  if D.is_whole or first.is_pseudometric() { return first }

  limit = most_raise * @largest_finite_size()
  var latest = copy first, raise = least.last_digit()
  while latest.outcome is :adjusted(findings) {
    if findings.is_pseudometric() { return latest }

    // Each try is a whole check, so the raise starts at what's still missing, and at least doubles.
    raise = max(raise, worst_miss(findings))
    raised = as_constant<D>(least.widened() + raise) else break
    if F64(raised) - F64(least) > limit { break }
    latest = @trial(adjustments + [:add_constant(raised)], none, options)
    raise += raise
  }

  first
}

fn Table.largest_finite_size(self) -> F64 {
  var largest = 0.0
  for row in @rows {
    for distance in row {
      if F64(distance).is_finite() { largest = max(largest, F64(distance).abs()) }
    }
  }

  largest
}

// How far the worst broken triangle misses by, or zero if there's none.
fn worst_miss<D: Distance>(findings: Findings<D>) -> D.Wide {
  worst = findings.triangles.worst.first() else return 0
  worst.direct.distance.widened() - worst.first.distance.plus(worst.second.distance)
}

fn as_constant<D: Distance>(amount: D.Wide) -> D? {
  if F64(amount).is_finite() { D.narrowed(amount) } else { none }
}
