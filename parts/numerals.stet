// Numbers as they're written on paper. A float's usual digits are only the fewest that read back as
// it, so 0.3 stands for 0.299999999999999988897769753748…

part of examiner

// A finite one is a whole number and the power of ten to multiply it by.
type Numeral = finite(big.Integer, Int) | infinite

// A float's exact value has at most 767 significant digits.
type ExactDigits = Int where usual_digits <= it <= all_exact_digits

const all_exact_digits = 767

// A float's exact value, rounded to that many digits. An exact half goes to the even digit.
fn numeral(value: F64, digits: ExactDigits) -> Numeral {
  if not value.is_finite() { return :infinite }

  // This only differs for the smallest floats, and keeps 5e-324 from being 4.941e-324.
  if digits == usual_digits and rounded_float(value, digits) == value {
    (printed, exponent) = value.decimal_digits() else panic("it's finite")
    return :finite(big.Integer.from_int(printed), exponent)
  }

  // A negative power of two is a power of five, with the point moved.
  (bits, twos) = binary_parts(value)
  whole = big.Integer.from_int(5).pow(max(-twos, 0)).mul_int(bits).shl(max(twos, 0))
  dropped = max(whole.abs().decimal().size - digits, 0)
  kept = whole.div_rounded(power_of_ten(dropped), :half_even) else panic("the divisor isn't zero")
  :finite(kept, min(twos, 0) + dropped)
}

// A whole number is written in full.
fn in_exact_words<D: Distance>(distance: D, digits: ExactDigits) -> Text {
  if D.is_whole { distance.in_words(usual_digits) } else { numeral(F64(distance), digits).words() }
}

// It's laid out as any float is.
fn Numeral.words(self) -> Text {
  :finite(whole, exponent) = self else return "Infinity"
  if whole.is_zero() { return "0" }

  padded = whole.abs().decimal()
  (digits, point) = (padded.trim_chars(ascii_set("0")), padded.size + exponent)
  unsigned = if point > 21 or point <= -6 {
    "{with_point(digits, 1)}e{if point > 0 { "+" } else { "" }}{point - 1}"
  } else if point > 0 {
    with_point(digits, point)
  } else {
    "0.{"0".repeat(-point)}{digits}"
  }

  if whole.negative { "-{unsigned}" } else { unsigned }
}

fn with_point(digits: Str, at: Size) -> Text {
  if digits.size <= at { digits.pad_end(at, '0') } else { "{digits[..at]}.{digits[at..]}" }
}

// The float that a reader gets by typing it. This is none if it's too large to be one.
fn Numeral.typed(self) -> F64? {
  if self is :infinite { F64.infinity() } else { @words().to_float() }
}

fn Numeral.tenth(self) -> Numeral {
  if self is :finite(whole, exponent) { :finite(whole, exponent - 1) } else { :infinite }
}

fn Numeral.is_above_sum(self, first: Numeral, second: Numeral) -> Bool {
  :finite(a, a_exponent) = first else return false
  :finite(b, b_exponent) = second else return false
  :finite(whole, exponent) = self else return true
  lowest = min(exponent, min(a_exponent, b_exponent))
  sum = a.mul(power_of_ten(a_exponent - lowest)).add(b.mul(power_of_ten(b_exponent - lowest)))
  whole.mul(power_of_ten(exponent - lowest)).compare(sum) > 0
}
