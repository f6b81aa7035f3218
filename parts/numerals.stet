// A number as it's written on paper. Every float that the words round is rounded to one of these.

part of examiner

// A whole number, and the power of ten to multiply it by.
data Numeral { whole: big.Integer, exponent: Int }

// A float's exact value, rounded to that many digits. This is none if it can be typed with no more
// than those, or isn't finite.
fn nearest_numeral(value: F64, digits: Size) -> Numeral? {
  (shortest, exponent) = try value.decimal_digits()
  if shortest == 0 { return none }
  dropped = shortest.abs().ilog10() + 1 - digits
  if dropped <= 0 { return none }

  // The digits that a float prints as are much quicker to round, and give the same number unless
  // they end in just a half. The float 1.0005 is a little below one, for example.
  unit = 10.pow(dropped)
  if 2 * (shortest.abs() % unit) == unit {
    return exact_numeral(value).rounded_to_unit(exponent + dropped)
  }

  whole = (shortest + shortest.sign() * (unit / 2)) / unit
  Numeral { whole: big.Integer.from_int(whole), exponent: exponent + dropped }
}

// All the digits of a finite float, so 0.3 is 0.299999999999999988897769753748…
fn exact_numeral(value: F64) -> Numeral {
  (fraction, power) = value.frexp()
  (bits, twos) = (fraction.ldexp(53).to_int() else panic("a finite float has 53 bits"), power - 53)

  // A negative power of two is a power of five, with the point moved.
  whole = big.Integer.from_int(5).pow(max(-twos, 0)).mul_int(bits).shl(max(twos, 0))
  Numeral { whole, exponent: min(twos, 0) }
}

fn Numeral.rounded(self, digits: Size) -> Numeral {
  @rounded_to_unit(@exponent + max(@whole.magnitude.decimal().size - digits, 0))
}

// The nearest multiple of ten to this exponent, which can't be below its own. An exact half goes to
// the even digit.
fn Numeral.rounded_to_unit(self, exponent: Int) -> Numeral {
  unit = power_of_ten(exponent - @exponent)
  Numeral { whole: @whole.div_rounded(unit, :half_even) else panic("a unit isn't zero"), exponent }
}

fn power_of_ten(exponent: Size) -> big.Integer { big.Integer.from_int(10).pow(exponent) }

// The float that a reader gets by typing it. The largest floats round to a number that no float
// holds, such as 1.798e+308, and for that it's none.
fn Numeral.typed(self) -> F64? {
  whole = @whole.to_int() else return @words().to_float()
  value = F64.from_decimal(whole, @exponent)
  if value.is_finite() { value } else { none }
}

// It's laid out as any float is.
fn Numeral.words(self) -> Text {
  if @whole.is_zero() { return "0" }

  padded = @whole.magnitude.decimal()
  (digits, point) = (padded.trim_chars(ascii_set("0")), padded.size + @exponent)
  unsigned = if point > 21 or point <= -6 {
    "{with_point(digits, 1)}e{if point > 0 { "+" } else { "" }}{point - 1}"
  } else if point > 0 {
    with_point(digits, point)
  } else {
    "0.{"0".repeat(-point)}{digits}"
  }

  if @whole.negative { "-{unsigned}" } else { unsigned }
}

fn with_point(digits: Str, at: Size) -> Text {
  if digits.size <= at { digits.pad_end(at, '0') } else { "{digits[..at]}.{digits[at..]}" }
}

// Whether it's longer than two legs, both on paper and as floats are judged. With no tolerance,
// 0.8 is longer than 0.1 and 0.7 as floats, but no reader would see that.
fn Numeral.is_above_sum(self, first: Numeral, second: Numeral, tolerance: Tolerance) -> Bool {
  unit = min(@exponent, min(first.exponent, second.exponent))
  if @in_units(unit).compare(first.in_units(unit).add(second.in_units(unit))) <= 0 { return false }
  if @is_above_sum_as_typed(first, second, tolerance) is some(is_longer) { return is_longer }

  // If a number is too large to be typed, a tenth of it isn't.
  smaller = Tolerance { ..tolerance, absolute: tolerance.absolute / 10.0 }
  @tenth().is_above_sum_as_typed(first.tenth(), second.tenth(), smaller) == true
}

fn Numeral.is_above_sum_as_typed(
  self,
  first: Numeral,
  second: Numeral,
  tolerance: Tolerance,
) -> Bool? {
  is_above_sum(try @typed(), try first.typed(), try second.typed(), tolerance)
}

fn Numeral.tenth(self) -> Numeral { Numeral { ..self, exponent: @exponent - 1 } }

// How many times it holds ten to this exponent, which can't be above its own.
fn Numeral.in_units(self, exponent: Int) -> big.Integer {
  @whole.mul(power_of_ten(@exponent - exponent))
}
