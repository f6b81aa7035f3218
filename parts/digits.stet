// Chooses how many digits the words give a float. They get more than usual wherever fewer would
// make them untrue.

part of examiner

// All the digits are the float itself, so they need no test.
fn fewest_digits(are_enough: fn(Digits) -> Bool) -> Digits {
  for digits in usual_digits..all_digits {
    if are_enough(digits) { return digits }
  }

  all_digits
}

// Tries the nearest number and then the next one up, before it adds a digit.
fn shortest_rounding(keeps_line_true: fn(Rounding) -> Bool) -> Rounding {
  for digits in usual_digits..all_digits {
    for rounds_up in [false, true] {
      rounding = Rounding { digits, rounds_up }
      if keeps_line_true(rounding) { return rounding }
    }
  }

  Rounding { digits: all_digits, rounds_up: false }
}

// The digits with which this distance still doesn't count as zero, or still does.
fn Leg.digits(self, tolerance: Tolerance) -> Digits {
  fewest_digits(digits => {
    counts_as_zero(@distance.rounded(digits), tolerance) == counts_as_zero(@distance, tolerance)
  })
}

fn Asymmetry.digits(self, tolerance: Tolerance) -> Digits {
  digits_to_exceed(@there.distance, @back.distance, tolerance)
}

fn Triangle.hierarchy_digits(self, tolerance: Tolerance) -> Digits {
  digits_to_exceed(@direct.distance, max(@first.distance, @second.distance), tolerance)
}

fn digits_to_exceed<D: Distance>(distance: D, limit: D, tolerance: Tolerance) -> Digits {
  fewest_digits(digits => is_above(distance.rounded(digits), limit.rounded(digits), tolerance))
}

// How to round a height or a radius so that it takes in one distance and leaves out another, both
// as that is and as it's printed with these digits.
fn rounding_between<D: Distance>(inside: D, outside: D, digits: Digits) -> Rounding {
  shortest_rounding(
    rounding => inside <= rounding.apply(inside) < min(outside, outside.rounded(digits))
  )
}

// The digits of the floats' exact values that show the miss.
fn Triangle.digits(self, tolerance: Tolerance) -> Size {
  for digits in usual_digits..all_exact_digits {
    if shows_miss(
      on_paper(@direct.distance, digits),
      on_paper(@first.distance, digits),
      on_paper(@second.distance, digits),
      tolerance,
    ) {
      return digits
    }
  }

  all_exact_digits
}

// Whether a real miss still shows once its numbers are on paper. No rounding can hide one between
// whole numbers, or one by an infinite distance.
fn shows_miss(direct: Numeral?, first: Numeral?, second: Numeral?, tolerance: Tolerance) -> Bool {
  (some(long), some(one), some(other)) = (direct, first, second) else return true
  long.is_above_sum(one, other, tolerance)
}

// How to round a search's radius so that it still loses each of its neighbors. A radius that's
// rounded down can leave one outside, and one that's rounded up can be too wide for either of its
// pivot's bounds.
fn WrongSearch.rounding(self, measured: Table<D>, tolerance: Tolerance) -> Rounding {
  shortest_rounding(rounding => {
    radius = rounding.apply(@radius)
    @lost.all(skip => {
      skip.distance <= radius
        and measured.pruning_legs(@query, skip.neighbor, skip.pivot, radius, tolerance) is not none
    })
  })
}

// The same for one neighbor, which has to be ruled out by the distances that the words show.
fn SkippedNeighbor.rounding(self, tolerance: Tolerance) -> Rounding {
  shortest_rounding(rounding => {
    radius = rounding.apply(@radius)
    is_wanted = if @returned_instead is none {
      @distance <= radius
    } else {
      // The words give this radius as the runner-up's distance, so it has to be the nearest number.
      not rounding.rounds_up and @distance.rounded(rounding.digits) < radius
    }

    (far, near) = (@far.distance, @near.distance)
    is_wanted
      and is_above_sum(far, near, radius, tolerance)
      and (bound_exceeds(far, near, radius) or not @survives_rounding())
  })
}

// The digits of a radius that has been rounded, and of the two distances to the pivot, with which
// they rule the neighbor out on paper. The radius only needs more than it takes to type it if
// rounding can hide the skip, since otherwise the bound is beyond every number that reads as it.
fn SkippedNeighbor.bound_digits(self, radius: D, tolerance: Tolerance) -> (Size, Size) {
  if D.is_whole { return (usual_digits, usual_digits) }

  for radius_digits in usual_digits..=all_exact_digits {
    printed = on_paper(radius, radius_digits)
    if printed?.typed() != F64(radius) { continue }
    for digits in usual_digits..=all_exact_digits {
      (far, near) = (on_paper(@far.distance, digits), on_paper(@near.distance, digits))
      if shows_miss(far, near, printed, tolerance) and @subtracts_to_skip(far, near, F64(radius)) {
        return (radius_digits, digits)
      }
    }
  }

  (all_exact_digits, all_exact_digits)
}

// Floats only needn't subtract to a skip if the words warn of that, or if a number isn't one.
fn SkippedNeighbor.subtracts_to_skip(self, far: Numeral?, near: Numeral?, radius: F64) -> Bool {
  (some(long), some(short)) = (far?.typed(), near?.typed()) else return true
  bound_exceeds(long, short, radius) or not @survives_rounding()
}
