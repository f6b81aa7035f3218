// The arithmetic on distances, and how they're compared within the tolerance. Code elsewhere asks
// `is_whole` where it has extra work to do for floats, since only they round.

part of examiner

pub type Allowance = F64 where 0.0 <= it < F64.infinity()

// How far a float may miss before that counts as a violation: `absolute`, plus `relative` times
// the distance that's too long. Whole numbers get no tolerance.
pub data Tolerance { relative: Allowance = 1e-9, absolute: Allowance = 0.0 }

// What a distance function may return, which is an Int or an F64.
pub trait Distance: Number + Ordered + Plain {
  // Holds any distance, and the sum of any two.
  type Wide: Number + Ordered + Plain

  const is_whole: Bool

  // Whether sums and comparisons with this value have a meaning.
  is_usable(self) -> Bool

  widened(self) -> Self.Wide

  // Returns none if the value is too large to be a distance.
  narrowed(value: Self.Wide) -> Self?

  // The length of two legs. If that can't be held exactly it's rounded down, so a distance is
  // greater than the result exactly when it's greater than the true sum.
  plus(self, other: Self) -> Self.Wide

  // Whether it's only by a tolerable amount that this distance is above the limit.
  is_tolerably_above(self, limit: Self.Wide, tolerance: Tolerance) -> Bool

  // The farthest from zero that a distance can be, and still count as zero.
  noise_limit(tolerance: Tolerance) -> Self

  // The gap from this distance up to the next one.
  last_digit(self) -> Self.Wide

  // A float is written with this many significant digits, and a whole number in full.
  in_words(self, digits: Digits) -> Text

  // The distance that a reader gets from those words.
  rounded(self, digits: Digits) -> Self

  // The next number up from that one, with as many digits. What needs no rounding stays as it is.
  next_up(self, digits: Digits) -> Self
}

pub Int is Distance {
  Wide = i128
  is_whole = true

  fn is_usable(self) -> Bool { true }
  fn widened(self) -> i128 { self }
  fn narrowed(value: i128) -> Int? { Int.of(value) }
  fn plus(self, other: Int) -> i128 { i128(self) + other }
  fn is_tolerably_above(self, _limit: i128, _tolerance: Tolerance) -> Bool { false }
  fn noise_limit(_tolerance: Tolerance) -> Int { 0 }
  fn last_digit(self) -> i128 { 1 }
  fn in_words(self, _digits: Digits) -> Text { "{self}" }
  fn rounded(self, _digits: Digits) -> Int { self }
  fn next_up(self, _digits: Digits) -> Int { self }
}

pub F64 is Distance {
  Wide = F64
  is_whole = false

  // Infinity means "out of reach". Its negative is refused, since the two have no sum.
  fn is_usable(self) -> Bool { self > -F64.infinity() }
  fn widened(self) -> F64 { self }
  fn narrowed(value: F64) -> F64? { value }
  fn plus(self, other: F64) -> F64 { sum_rounded_down(self, other) }

  fn is_tolerably_above(self, limit: F64, tolerance: Tolerance) -> Bool {
    excess = self - limit
    excess.is_finite() and excess <= tolerance.absolute + tolerance.relative * @abs()
  }

  fn noise_limit(tolerance: Tolerance) -> F64 { tolerance.absolute }
  fn last_digit(self) -> F64 { @nextafter(F64.infinity()) - self }
  fn in_words(self, digits: Digits) -> Text { float_in_words(self, digits) }
  fn rounded(self, digits: Digits) -> F64 { rounded_float(self, digits) }
  fn next_up(self, digits: Digits) -> F64 { next_float_up(self, digits) }
}

fn sum_rounded_down(a: F64, b: F64) -> F64 {
  claim if (a + b).is_nan() { result.is_nan() } else { result <= a + b }
  claim if a == 0.0 and not b.is_nan() { result == b }
  claim if b == 0.0 and not a.is_nan() { result == a }

  sum = a + b

  // Taking the operand of larger magnitude from the sum is exact (Dekker's Fast2Sum). If finite
  // operands overflowed, this leaves infinity, and so the sum steps down to the largest float.
  was_rounded_up = if a.abs() >= b.abs() { sum - a > b } else { sum - b > a }
  if was_rounded_up { sum.nextafter(-F64.infinity()) } else { sum }
}

// How a distance compares with the limit that a property sets for it.
type Fit<D: Distance> = fits | tolerated | exceeds_by(D.Wide)

fn fit<D: Distance>(distance: D, limit: D.Wide, tolerance: Tolerance) -> Fit<D> {
  if not (distance.widened() > limit) { return :fits }
  if distance.is_tolerably_above(limit, tolerance) { return :tolerated }
  :exceeds_by(distance.widened() - limit)
}

// Whether a distance is longer than another by more than the tolerance.
fn is_above<D: Distance>(distance: D, other: D, tolerance: Tolerance) -> Bool {
  fit(distance, other.widened(), tolerance) is :exceeds_by(_)
}

// Whether it's longer than two legs together, by more than the tolerance.
fn is_above_sum<D: Distance>(distance: D, first: D, second: D, tolerance: Tolerance) -> Bool {
  fit(distance, first.plus(second), tolerance) is :exceeds_by(_)
}

fn fit_to_zero<D: Distance>(distance: D, tolerance: Tolerance) -> Fit<D> {
  fit(max(distance, zero<D>()), min(distance, zero<D>()).widened(), tolerance)
}

fn counts_as_zero<D: Distance>(distance: D, tolerance: Tolerance) -> Bool {
  fit_to_zero(distance, tolerance) is not :exceeds_by(_)
}

spec fn is_too_long<D: Distance>(distance: D, limit: D.Wide, tolerance: Tolerance) -> Bool {
  distance.widened() > limit and not distance.is_tolerably_above(limit, tolerance)
}

fn Fit.is_worse_than(self, other: Fit<D>) -> Bool {
  match (self, other) {
    (:exceeds_by(mine), :exceeds_by(theirs)) => mine > theirs
    (:exceeds_by(_), _) | (:tolerated, :fits) => true
    else => false
  }
}

fn zero<D: Distance>() -> D { 0 }

fn is_within<D: Distance>(distance: D, limit: D) -> Bool {
  zero<D>().widened() - limit.widened() <= distance.widened() <= limit.widened()
}
