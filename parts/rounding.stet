// Rounds a distance to a number of significant digits, for the report's words.

part of examiner

// The words round a float to no fewer than four significant digits. With 17, no float is changed.
pub type Digits = Int where usual_digits <= it <= all_digits

const usual_digits = 4
const all_digits = 17

// A float's exact value has at most this many, and only `on_paper` goes past 17.
const all_exact_digits = 767

// A number is rounded to the nearest with these digits, or else to the next one up from that.
data Rounding { digits: Digits, rounds_up: Bool }

// The number that a reader gets by typing `in_words`.
fn Rounding.apply<D: Distance>(self, number: D) -> D {
  if @rounds_up { number.next_up(@digits) } else { number.rounded(@digits) }
}

// This can't just write what `apply` gives. The nearest number to the largest float is typed as
// infinity, but has to be written as 1.798e+308.
fn Rounding.in_words<D: Distance>(self, number: D) -> Text {
  (if @rounds_up { @apply(number) } else { number }).in_words(@digits)
}

fn float_in_words(value: F64, digits: Digits) -> Text {
  nearest = nearest_numeral(value, digits) else return "{value}"
  if nearest.typed() is some(typed) { "{typed}" } else { nearest.words() }
}

fn rounded_float(value: F64, digits: Digits) -> F64 {
  nearest = nearest_numeral(value, digits) else return value
  nearest.typed() else F64.infinity().copysign(value)
}

fn next_float_up(value: F64, digits: Digits) -> F64 {
  nearest = nearest_numeral(value, digits) else return value
  (whole, exponent) = (nearest.whole.to_int() else panic("17 digits fit"), nearest.exponent)

  // The step changes at a power of ten: 9.999, 10, 10.01, and -10.01, -10, -9.999.
  if whole == 10.pow(digits) { return F64.from_decimal(whole + 10, exponent) }
  if whole == -(10.pow(digits - 1)) { return F64.from_decimal(10 * whole + 1, exponent - 1) }
  F64.from_decimal(whole + 1, exponent)
}

// Rounds a distance that the reader has to add up on paper. Where `in_words` stops at the digits
// that it takes to type a float, this goes on into its exact value, so 0.3 can be
// 0.29999999999999999. It's none for a whole number or infinity, which are exact as they're
// written.
fn on_paper<D: Distance>(distance: D, digits: Size) -> Numeral? {
  value = F64(distance)
  if D.is_whole or not value.is_finite() { return none }
  if nearest_numeral(value, digits) is some(nearest) { return nearest }

  // This only differs for the smallest floats, and keeps 5e-324 from being 4.941e-324.
  if digits == usual_digits and value.decimal_digits() is some((shortest, exponent)) {
    return Numeral { whole: big.Integer.from_int(shortest), exponent }
  }

  exact_numeral(value).rounded(digits)
}

fn words_on_paper<D: Distance>(distance: D, digits: Size) -> Text {
  on_paper(distance, digits)?.words() else distance.in_words(usual_digits)
}
