// The arithmetic on distances. Whole numbers and floats differ only here.

part of examiner

// What a distance function may return, which is an Int or an F64.
pub trait Distance: Number + Ordered + Plain {
  // Holds any distance, and the sum of any two.
  type Wide: Number + Ordered + Plain

  // Whether sums and comparisons with this value have a meaning.
  is_usable(self) -> Bool

  widened(self) -> Self.Wide

  // Returns none if the value is too large to be a distance.
  narrowed(value: Self.Wide) -> Self?

  // The length of two legs. If that can't be held exactly it's rounded down, so a distance is
  // greater than the result exactly when it's greater than the true sum.
  plus(self, other: Self) -> Self.Wide
}

pub Int is Distance {
  Wide = i128

  fn is_usable(self) -> Bool { true }
  fn widened(self) -> i128 { self }
  fn narrowed(value: i128) -> Int? { Int.of(value) }
  fn plus(self, other: Int) -> i128 { i128(self) + other }
}

pub F64 is Distance {
  Wide = F64

  // Infinity means "out of reach". Its negative is refused, since the two have no sum.
  fn is_usable(self) -> Bool { self > -F64.infinity() }
  fn widened(self) -> F64 { self }
  fn narrowed(value: F64) -> F64? { value }
  fn plus(self, other: F64) -> F64 { sum_rounded_down(self, other) }
}

fn sum_rounded_down(a: F64, b: F64) -> F64 {
  sum = a + b

  // Taking the operand of larger magnitude from the sum is exact (Dekker's Fast2Sum). If finite
  // operands overflowed, this leaves infinity, and so the sum steps down to the largest float.
  was_rounded_up = if a.abs() >= b.abs() { sum - a > b } else { sum - b > a }
  if was_rounded_up { sum.nextafter(-F64.infinity()) } else { sum }
}
