// Chooses the digits of each distance in the report's words. A float gets more than usual wherever
// fewer would make its line untrue.

part of examiner

// With the most digits a float isn't changed, so those need no test.
fn fewest_digits(most: Size, are_enough: fn(Size) -> Bool) -> Size {
  for digits in usual_digits..most {
    if are_enough(digits) { return digits }
  }

  most
}

// Tries the nearest number and then the next one up, before it adds a digit.
fn shortest_rounding(keeps_line_true: fn(Rounding) -> Bool) -> Rounding {
  var rounds_up = false
  digits = fewest_digits(all_digits, count => {
    if keeps_line_true(Rounding { digits: count, rounds_up: false }) { return true }
    rounds_up = keeps_line_true(Rounding { digits: count, rounds_up: true })
    rounds_up
  })

  Rounding { digits, rounds_up }
}

// The distance, with the digits by which it still doesn't count as zero, or still does.
fn Leg.printed(self, tolerance: Tolerance) -> Text {
  @distance.in_words(fewest_digits(all_digits, digits => {
    counts_as_zero(@distance.rounded(digits), tolerance) == counts_as_zero(@distance, tolerance)
  }))
}

data PrintedAsymmetry { there: Text, back: Text }

fn Asymmetry.printed(self, tolerance: Tolerance) -> PrintedAsymmetry {
  digits = digits_to_exceed(@there.distance, @back.distance, tolerance)
  PrintedAsymmetry {
    there: @there.distance.in_words(digits),
    back: @back.distance.in_words(digits),
  }
}

data PrintedTriangle { direct: Text, first: Text, second: Text }

// The reader has to add up the legs to see this miss.
fn Triangle.printed(self, tolerance: Tolerance) -> PrintedTriangle {
  digits = fewest_digits(all_exact_digits, count => {
    shows_miss(
      on_paper(@direct.distance, count),
      on_paper(@first.distance, count),
      on_paper(@second.distance, count),
      tolerance,
    )
  })

  @printed_by(distance => words_on_paper(distance, digits))
}

// Here the reader only has to compare distances.
fn Triangle.printed_for_hierarchy(self, tolerance: Tolerance) -> PrintedTriangle {
  digits = digits_to_exceed(@direct.distance, @longer_leg(), tolerance)
  @printed_by(distance => distance.in_words(digits))
}

fn Triangle.printed_by(self, in_words: fn(D) -> Text) -> PrintedTriangle {
  PrintedTriangle {
    direct: in_words(@direct.distance),
    first: in_words(@first.distance),
    second: in_words(@second.distance),
  }
}

fn digits_to_exceed<D: Distance>(distance: D, limit: D, tolerance: Tolerance) -> Digits {
  fewest_digits(
    all_digits,
    digits => is_above(distance.rounded(digits), limit.rounded(digits), tolerance),
  )
}

// Whether a real miss still shows once its numbers are on paper. No rounding can hide one between
// whole numbers, or one by an infinite distance.
fn shows_miss(direct: Numeral?, first: Numeral?, second: Numeral?, tolerance: Tolerance) -> Bool {
  (some(long), some(one), some(other)) = (direct, first, second) else return true
  long.is_above_sum(one, other, tolerance)
}

// A height or a radius that takes in one distance and leaves out a longer one, both as that is and
// as its violation prints it.
fn printed_limit<D: Distance>(inside: D, outside: D, tolerance: Tolerance) -> Text {
  ceiling = min(outside, outside.rounded(digits_to_exceed(outside, inside, tolerance)))
  shortest_rounding(rounding => inside <= rounding.apply(inside) < ceiling).in_words(inside)
}

// A radius at which the search still loses each of its neighbors. One that's rounded down can leave
// a neighbor outside, and one that's rounded up can be too wide for either of its pivot's bounds.
fn WrongSearch.printed_radius(self, measured: Table<D>, tolerance: Tolerance) -> Text {
  chosen = shortest_rounding(rounding => {
    radius = rounding.apply(@radius)
    @lost.all(skip => {
      skip.distance <= radius
        and measured.pruning_legs(@query, skip.neighbor, skip.pivot, radius, tolerance) is not none
    })
  })

  chosen.in_words(@radius)
}

// The same for one neighbor, which has to be ruled out by the distances that the words show.
fn SkippedNeighbor.printed_radius(self, tolerance: Tolerance) -> Text {
  @radius_rounding(tolerance).in_words(@radius)
}

fn SkippedNeighbor.radius_rounding(self, tolerance: Tolerance) -> Rounding {
  shortest_rounding(rounding => {
    radius = rounding.apply(@radius)
    is_wanted = if @returned_instead is none {
      @distance <= radius
    } else {
      // The words give this radius as the runner-up's distance, so it has to be the nearest number.
      not rounding.rounds_up and @distance.rounded(rounding.digits) < radius
    }

    (far, near) = (@far.distance, @near.distance)
    is_wanted
      and is_above_sum(far, near, radius, tolerance)
      and (bound_exceeds(far, near, radius) or not @survives_rounding())
  })
}

// The numbers under Pruning, where the reader has to subtract `near` from `far`.
data PrintedSkip { radius: Text, distance: Text, far: Text, near: Text }

fn SkippedNeighbor.printed(self, tolerance: Tolerance) -> PrintedSkip {
  rounding = @radius_rounding(tolerance)
  rounded = rounding.apply(@radius)

  // The radius only needs more digits than it takes to type it if rounding can hide the skip, since
  // otherwise the bound is beyond every number that reads as it.
  radius_digits = fewest_digits(all_exact_digits, count => {
    written = on_paper(rounded, count) else return true
    written.typed() == F64(rounded)
      and @shows_skip(written, @bound_digits(written, tolerance), tolerance)
  })

  radius = words_on_paper(rounded, radius_digits)
  digits = @bound_digits(on_paper(rounded, radius_digits), tolerance)

  // A neighbor that's at the radius mustn't be written another way, which could look beyond it.
  is_at_radius = @distance.rounded(rounding.digits) == rounded
  distance = if is_at_radius { copy radius } else { @distance.in_words(rounding.digits) }
  PrintedSkip {
    radius,
    distance,
    far: words_on_paper(@far.distance, digits),
    near: words_on_paper(@near.distance, digits),
  }
}

fn SkippedNeighbor.bound_digits(self, radius: Numeral?, tolerance: Tolerance) -> Size {
  fewest_digits(all_exact_digits, digits => @shows_skip(radius, digits, tolerance))
}

// Whether the two distances to the pivot, with these digits, rule the neighbor out.
fn SkippedNeighbor.shows_skip(self, radius: Numeral?, digits: Size, tolerance: Tolerance) -> Bool {
  (far, near) = (on_paper(@far.distance, digits), on_paper(@near.distance, digits))
  if not shows_miss(far, near, radius, tolerance) { return false }

  // If they can be typed, they have to do so as floats subtract too, unless the words warn of that.
  (some(long), some(short), some(limit)) =
    (far?.typed(), near?.typed(), radius?.typed()) else return true
  bound_exceeds(long, short, limit) or not @survives_rounding()
}
