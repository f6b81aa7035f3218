// Chooses how many digits the words give a float. They get more than usual wherever fewer would
// make them untrue.

part of examiner

// All the digits are the float itself, so they need no test.
fn fewest_digits(are_enough: fn(Digits) -> Bool) -> Digits {
  for digits in usual_digits..all_digits {
    if are_enough(digits) { return digits }
  }

  all_digits
}

// The digits with which this distance still doesn't count as zero, or still does.
fn Leg.digits(self, tolerance: Tolerance) -> Digits {
  fewest_digits(digits => {
    counts_as_zero(@distance.rounded(digits), tolerance) == counts_as_zero(@distance, tolerance)
  })
}

fn Asymmetry.digits(self, tolerance: Tolerance) -> Digits {
  digits_to_exceed(@there.distance, @back.distance, tolerance)
}

fn Triangle.hierarchy_digits(self, tolerance: Tolerance) -> Digits {
  digits_to_exceed(@direct.distance, max(@first.distance, @second.distance), tolerance)
}

fn digits_to_exceed<D: Distance>(distance: D, limit: D, tolerance: Tolerance) -> Digits {
  fewest_digits(digits => {
    fit(distance.rounded(digits), limit.rounded(digits).widened(), tolerance) is :exceeds_by(_)
  })
}

fn Triangle.digits(self, tolerance: Tolerance) -> Digits {
  fewest_digits(digits => {
    is_plainly_longer(
      @direct.distance.rounded(digits),
      @first.distance.rounded(digits),
      @second.distance.rounded(digits),
      tolerance,
    )
  })
}

// Whether a distance is longer than two legs, both as floats and on paper. With no tolerance, 0.8
// is longer than 0.1 and 0.7 as floats, but no reader would see that.
fn is_plainly_longer<D: Distance>(direct: D, first: D, second: D, tolerance: Tolerance) -> Bool {
  fit(direct, first.plus(second), tolerance) is :exceeds_by(_)
    and is_longer_on_paper(F64(direct), F64(first), F64(second))
}

// Adds up the decimals that these floats print as. An infinite one leaves nothing in doubt.
fn is_longer_on_paper(direct: F64, first: F64, second: F64) -> Bool {
  decimals = [direct, first, second].filter_map(distance => distance.decimal_digits())
  if decimals.size < 3 { return true }

  lowest = min(decimals[0].1, min(decimals[1].1, decimals[2].1))
  wholes = decimals.map(((whole, exponent)) => scaled(whole, 0, exponent - lowest))
  wholes[0].compare(wholes[1].add(wholes[2])) > 0
}
