// How one distance is rounded and written.

import examiner { Digits, Distance }
import random

fn usual(distance: F64) -> Text { Distance.in_words(distance, 4) }

test "a float has four significant digits, and no zeros at the end of its fraction" {
  expect [1.5151027141206586, 0.5077813710963013, 123456.789, 0.99999, 2.50001, 0.25].map(usual)
    == ["1.515", "0.5078", "123500", "1", "2.5", "0.25"]
}

test "a rounded float is written as any float is" {
  expect [6.02214076e23, 0.00123456, 1.23456e-7, -2.220446049250313e-16].map(usual)
    == ["6.022e+23", "0.001235", "1.235e-7", "-2.22e-16"]

  expect [9.9999e20, 9.9999e-7, 0.0, -0.0, F64.infinity()].map(usual)
    == ["1e+21", "0.000001", "0", "0", "Infinity"]
}

test "an exact half goes to the even digit" {
  expect [2.0625, 1.1875, -2.0625, -1.1875, 12345.0, 12355.0, 9999.5].map(usual)
    == ["2.062", "1.188", "-2.062", "-1.188", "12340", "12360", "10000"]
}

test "a float that only prints as a half goes by its exact value" {
  expect [1.0005, 1.0015, 1.0035, 1.0085, 1.2345e30].map(usual)
    == ["1", "1.002", "1.004", "1.008", "1.235e+30"]
}

test "the largest floats don't become infinite, nor the smallest zero" {
  expect [F64.max_value(), -F64.max_value(), 1.7974e308, F64.smallest_normal(), 5e-324].map(usual)
    == ["1.798e+308", "-1.798e+308", "1.797e+308", "2.225e-308", "5e-324"]
}

test "the next number up has as many digits, on either side of a power of ten" {
  expect [1.0 / 3.0, 2.0 / 3.0, -1.0 / 3.0, 9.9994, 9.9996, -10.004, -9.9996, 0.25].map(
    distance => Distance.next_up(distance, 4)
  ) == [0.3334, 0.6668, -0.3332, 10.0, 10.01, -9.999, -9.999, 0.25]
}

test "a whole number is never rounded" (distance: Int, digits: Digits) {
  expect Distance.in_words(distance, digits) == "{distance}"
  expect Distance.rounded(distance, digits) == distance
  expect Distance.next_up(distance, digits) == distance
}

test "the words for a float read back as its rounded value" (distance: F64, digits: Digits) {
  if not distance.is_finite() { return }
  expect (Distance.in_words(distance, digits).to_float() else F64.infinity().copysign(distance))
    == Distance.rounded(distance, digits)

  expect Distance.in_words(distance, 17) == "{distance}"
}

// Rounds as on paper, from all the decimals of a float that has no more than 100.
fn rounded_by_hand(distance: F64, digits: Digits) -> F64 {
  decimals = distance.to_fixed(100).replace(".", "")
  first = decimals.bytes.find_where(digit => digit != '0') else return 0.0
  kept = decimals[first..first + digits].to_int() else panic("they're digits")
  rest = decimals[first + digits..]
  half = "5" + "0".repeat(rest.size - 1)
  is_raised = rest > half or (rest == half and kept % 2 == 1)
  F64.from_decimal(if is_raised { kept + 1 } else { kept }, rest.size - 100)
}

test "floats at and beside a half round as they would by hand" {
  var rng = random.new(u32(each(0..3000)))
  digits = 4 + rng.below(12)
  kept = 10.pow(digits - 1) + rng.below(9 * 10.pow(digits - 1))
  exponent = [rng.below(5), rng.below(20), rng.below(280)][rng.below(3)] - 4 - digits / 2
  half = F64.from_decimal(10 * kept + 5, exponent)
  for distance in [
    half,
    half.nextafter(0.0),
    half.nextafter(F64.infinity()),
    half * (1.0 + rng.float()),
  ] {
    expect Distance.rounded(distance, digits) == rounded_by_hand(distance, digits)
    expect Distance.rounded(-distance, digits) == -rounded_by_hand(distance, digits)
  }
}
