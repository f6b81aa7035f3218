// Chooses how many digits the words give a float. They get more than usual wherever fewer would
// make them untrue.

part of examiner

// All the digits are the float itself, so they need no test.
fn fewest_digits(are_enough: fn(Digits) -> Bool) -> Digits {
  for digits in usual_digits..all_digits {
    if are_enough(digits) { return digits }
  }

  all_digits
}

// Tries the nearest number and then the next one up, before it adds a digit.
fn shortest_rounding(keeps_line_true: fn(Rounding) -> Bool) -> Rounding {
  for digits in usual_digits..all_digits {
    for rounds_up in [false, true] {
      rounding = Rounding { digits, rounds_up }
      if keeps_line_true(rounding) { return rounding }
    }
  }

  Rounding { digits: all_digits, rounds_up: false }
}

// The digits with which this distance still doesn't count as zero, or still does.
fn Leg.digits(self, tolerance: Tolerance) -> Digits {
  fewest_digits(digits => {
    counts_as_zero(@distance.rounded(digits), tolerance) == counts_as_zero(@distance, tolerance)
  })
}

fn Asymmetry.digits(self, tolerance: Tolerance) -> Digits {
  digits_to_exceed(@there.distance, @back.distance, tolerance)
}

fn Triangle.hierarchy_digits(self, tolerance: Tolerance) -> Digits {
  digits_to_exceed(@direct.distance, max(@first.distance, @second.distance), tolerance)
}

fn digits_to_exceed<D: Distance>(distance: D, limit: D, tolerance: Tolerance) -> Digits {
  fewest_digits(digits => {
    fit(distance.rounded(digits), limit.rounded(digits).widened(), tolerance) is :exceeds_by(_)
  })
}

// How to round a height or a radius so that it takes in one distance and leaves out another, both
// as that is and as it's printed with these digits.
fn rounding_between<D: Distance>(inside: D, outside: D, digits: Digits) -> Rounding {
  shortest_rounding(
    rounding => inside <= rounding.apply(inside) < min(outside, outside.rounded(digits))
  )
}

fn Triangle.digits(self, tolerance: Tolerance) -> Digits {
  fewest_digits(digits => {
    direct = @direct.distance.rounded(digits)
    (first, second) = (@first.distance.rounded(digits), @second.distance.rounded(digits))
    fit(direct, first.plus(second), tolerance) is :exceeds_by(_)
      and is_longer_on_paper(F64(direct), F64(first), F64(second))
  })
}

// How to round a search's radius so that it still loses each of its neighbors. A radius that's
// rounded down can leave one outside, and one that's rounded up can be too wide for either of its
// pivot's bounds.
fn WrongSearch.rounding(self, measured: Table<D>, tolerance: Tolerance) -> Rounding {
  shortest_rounding(rounding => {
    radius = rounding.apply(@radius)
    @lost.all(skip => {
      skip.distance <= radius
        and measured.pruning_legs(@query, skip.neighbor, skip.pivot, radius, tolerance) is not none
    })
  })
}

// The same for one neighbor, which has to be ruled out by the distances that the words show.
fn SkippedNeighbor.rounding(self, tolerance: Tolerance) -> Rounding {
  shortest_rounding(rounding => {
    radius = rounding.apply(@radius)
    is_wanted = if @returned_instead is none {
      @distance <= radius
    } else {
      // The words give this radius as the runner-up's distance, so it has to be the nearest number.
      not rounding.rounds_up and @distance.rounded(rounding.digits) < radius
    }

    is_wanted and @is_ruled_out_by(@far.distance, @near.distance, radius, tolerance)
  })
}

// The digits of the two distances to the pivot, with which they rule out the radius that's printed.
fn SkippedNeighbor.bound_digits(self, radius: D, tolerance: Tolerance) -> Digits {
  fewest_digits(digits => {
    (far, near) = (@far.distance.rounded(digits), @near.distance.rounded(digits))
    @is_ruled_out_by(far, near, radius, tolerance)
      and is_longer_on_paper(F64(far), F64(near), F64(radius))
  })
}

// Floats only needn't subtract to a skip if the words warn of that.
fn SkippedNeighbor.is_ruled_out_by(self, far: D, near: D, radius: D, tolerance: Tolerance) -> Bool {
  fit(far, near.plus(radius), tolerance) is :exceeds_by(_)
    and (bound_exceeds(far, near, radius) or not @survives_rounding())
}

// Adds up the decimals that these floats print as. With no tolerance, 0.8 is longer than 0.1 and
// 0.7 as floats, but no reader would see that. An infinity leaves nothing in doubt.
fn is_longer_on_paper(direct: F64, first: F64, second: F64) -> Bool {
  decimals = [direct, first, second].filter_map(distance => distance.decimal_digits())
  if decimals.size < 3 { return true }

  lowest = min(decimals[0].1, min(decimals[1].1, decimals[2].1))
  wholes = decimals.map(((whole, exponent)) => scaled(whole, 0, exponent - lowest))
  wholes[0].compare(wholes[1].add(wholes[2])) > 0
}
