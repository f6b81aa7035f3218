// Rounds a float to a number of significant digits, for the report's words.

part of examiner

// The words give a float at least four significant digits. With 17, no float is changed.
pub type Digits = Int where usual_digits <= it <= all_digits

const usual_digits = 4
const all_digits = 17

// A number is rounded to the nearest with these digits, or else to the next one up from that.
data Rounding { digits: Digits, rounds_up: Bool }

fn Rounding.apply<D: Distance>(self, number: D) -> D {
  if @rounds_up { number.next_up(@digits) } else { number.rounded(@digits) }
}

fn Rounding.in_words<D: Distance>(self, number: D) -> Text {
  (if @rounds_up { number.next_up(@digits) } else { number }).in_words(@digits)
}

// The float that a reader gets from `float_in_words`.
fn rounded_float(value: F64, digits: Digits) -> F64 {
  (whole, exponent) = nearest_decimal(value, digits) else return value
  F64.from_decimal(whole, exponent)
}

fn next_float_up(value: F64, digits: Digits) -> F64 {
  (whole, exponent) = nearest_decimal(value, digits) else return value

  // The step changes at a power of ten: 9.999, 10, 10.01, and -10.01, -10, -9.999.
  if whole == 10.pow(digits) { return F64.from_decimal(whole + 10, exponent) }
  if whole == -(10.pow(digits - 1)) { return F64.from_decimal(10 * whole + 1, exponent - 1) }
  F64.from_decimal(whole + 1, exponent)
}

fn float_in_words(value: F64, digits: Digits) -> Text {
  (whole, exponent) = nearest_decimal(value, digits) else return "{value}"
  rounded = F64.from_decimal(whole, exponent)
  if rounded.is_finite() { return "{rounded}" }

  // The largest floats round to a number that no float holds, but they aren't infinite.
  "{F64.from_decimal(whole, exponent - 308)}e+308"
}

// The nearest number with that many digits, as a whole number and its power of ten. An exact half
// goes to the even digit. This is none if there's nothing to round.
fn nearest_decimal(value: F64, digits: Digits) -> (Int, Int)? {
  (printed, exponent) = try value.decimal_digits()
  dropped = "{printed.abs()}".size - digits
  if dropped <= 0 { return none }

  // The digits that a float prints as round the same way as its exact value, unless they end in
  // just a half. The float 1.0005 is a little below one, for example.
  unit = 10.pow(dropped)
  (kept, rest) = (printed.abs() / unit, printed.abs() % unit)
  versus_half = if 2 * rest != unit {
    2 * rest - unit
  } else {
    compare_exactly(value.abs(), printed.abs(), exponent)
  }

  is_raised = versus_half > 0 or (versus_half == 0 and kept % 2 == 1)
  (printed.sign() * if is_raised { kept + 1 } else { kept }, exponent + dropped)
}

// The sign of `value - whole * 10^exponent`.
fn compare_exactly(value: F64, whole: Int, exponent: Int) -> Int {
  (bits, twos) = binary_parts(value)

  // A negative power on one side is a positive one on the other.
  scaled(bits, twos, -exponent).compare(scaled(whole, -twos, exponent))
}

// A finite float as a whole number and the power of two to multiply it by.
fn binary_parts(value: F64) -> (Int, Int) {
  (fraction, twos) = value.frexp()
  (fraction.ldexp(53).to_int() else panic("a finite float has 53 bits"), twos - 53)
}

// Multiplies by whichever of the two powers are positive.
fn scaled(whole: Int, twos: Int, tens: Int) -> big.Integer {
  power_of_ten(max(tens, 0)).mul_int(whole).shl(max(twos, 0))
}

fn power_of_ten(exponent: Size) -> big.Integer { big.Integer.from_int(10).pow(exponent) }
