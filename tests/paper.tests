// That a broken triangle, and the bound under Pruning, show their miss when they're added up on
// paper.

import big
import examiner { Options, Table, Tolerance }
import random
import ./reading { Pruning, pruning_in, violations_in, words }
import ./samples { barely_broken, rounded_sample, strict, three, unround_sample }

test "a miss in the last digit is shown by the floats' exact values" {
  text = words(three(0.3, 0.7, 1.0), strict)
  expect text.contains(
    "Triangles: broken by 1 pair\n"
      + "  d(a, c) = 1, but d(a, b) = 0.29999999999999999 and d(b, c) = 0.69999999999999996\n"
  )

  expect text.contains(
    "  A search for the items within 0.3 of a gives too few, because it skips b, at 0.3.\n"
      + "  It knows that d(a, c) = 1 and d(b, c) = 0.69999999999999996, and takes"
  )
}

test "the largest float isn't taken for infinity, which would show any miss" {
  expect words(three(1.7966e308, 1.04e305, F64.max_value())).contains(
    "Triangles: broken by 1 pair\n"
      + "  d(a, c) = 1.7977e+308, but d(a, b) = 1.7966e+308 and d(b, c) = 1.04e+305\n"
  )
}

test "the largest float doesn't hide a miss, or show one that the tolerance excuses" {
  expect words(three(F64.max_value(), 1.0, F64.infinity()), strict)
    .contains("Triangles: broken by 1 pair\n  d(a, c) = Infinity, but d(a, b) = 1.798e+308 and")

  lenient = Options { tolerance: Tolerance { relative: 1e-4 } }
  expect words(three(1.7966e308, 9e304, F64.max_value()), lenient)
    .contains("  d(a, c) = 1.7977e+308, but d(a, b) = 1.7966e+308 and d(b, c) = 9e+304\n")
}

test "a triangle can take more than 17 digits to show its miss" {
  expect words(three(0.9999999999999999, 1.1102230246251564e-16, 1.0), strict)
    .contains("  d(a, c) = 1, but d(a, b) = 0.9999999999999998889776975 and")
}

test "the smallest floats are written as usual, if that shows the miss" {
  expect words(three(5e-324, 5e-324, 1.5e-323), strict)
    .contains("Triangles: broken by 1 pair\n  d(a, c) = 1.5e-323, but d(a, b) = 5e-324 and")
}

test "a radius has its exact digits too, if no bound is beyond its usual ones" {
  direct = (0.3 - 0.25).nextafter(1.0)
  rows: List<List<F64>> = [[0.0, 0.3, direct], [8.0, 0.0, -0.25], [9.0, 9.0, 0.0]]
  text = words(Table<F64>.from_rows(rows), strict)
  expect text.contains("within 0.29999999999999999 of a gives too few")
  expect_misses_to_show(text)
}

// A printed number, in units of 1e-1100. Every float is a whole number of those.
fn on_paper(number: Str) -> big.Integer {
  (mantissa, exponent) = number.cut('e')
  (whole, after_point) = mantissa.cut('.')
  fraction = after_point else ""
  digits = big.Integer.parse_decimal(whole + fraction) else panic("it's a number")
  tens = (exponent else "0").to_int() else panic("it's a number")
  digits.mul(big.Integer.from_int(10).pow(1100 + tens - fraction.size))
}

fn shows_miss(direct: Str, first: Str, second: Str) -> Bool {
  if direct == "Infinity" { return first != "Infinity" and second != "Infinity" }
  on_paper(direct).compare(on_paper(first).add(on_paper(second))) > 0
}

fn expect_misses_to_show(text: Str) {
  for violation in violations_in(text).filter(violation => violation.property == "triangles") {
    [direct, first, second] = violation.numerals else panic("it has three sides")
    expect shows_miss(direct, first, second)
  }

  if pruning_in(text) is some(Pruning { radius, distance, far, near, .. }) {
    expect shows_miss(far, near, radius)
    expect on_paper(distance).compare(on_paper(radius)) <= 0
  }
}

test "every triangle and bound in a report shows its miss, a trial's too" {
  seed = each(0..600)
  sample = if seed < 300 { rounded_sample(seed) } else { unround_sample(seed) }
  expect_misses_to_show(sample.examine().describe(sample.items))
}

fn expect_least_miss_to_show(first: F64, second: F64) {
  if not (first + second).is_finite() { return }

  text = words(barely_broken(first, second), Options { ..strict, tries_transformations: false })
  expect text.contains("Triangles: broken")
  expect_misses_to_show(text)
}

test "the least miss of any two legs shows on paper" (first: F64, second: F64) {
  expect_least_miss_to_show(first, second)
}

test "the least miss of legs that print short shows on paper, whatever their sizes and signs" {
  var rng = random.new(u32(each(0..600)))
  exponent = [-324, -310, -9, -2, -2, 19, 306][rng.below(7)]
  legs = List.filled_by(2, _ => {
    F64.from_decimal(rng.below(230) - 50, exponent - [0, 0, 0, 1, 16][rng.below(5)])
  })

  expect_least_miss_to_show(legs[0], legs[1])
}
