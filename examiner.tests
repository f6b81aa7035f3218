import random

// A repair's time only grows with the cube of its size if the round after this pass is the last.
fn expect_settled_by_one_pass(take rows: List<List<F64>>) {
  settle_shortest_first(edit rows)
  for stop in 0..rows.size { expect not take_shortcuts(edit rows, stop) }
}

// Without that pass this table takes dozens of rounds, and larger ones take more.
test "one pass from the shortest pair up leaves no shortcut, even in the last digits" {
  var rng = random.new(1)
  points = List.filled_by(60, _ => rng.float())
  expect_settled_by_one_pass(measure(points, (a, b) => (a - b) * (a - b)).rows)
}

test "one pass settles tight clusters, whose pairs differ only in their last digits" {
  var rng = random.new(1)
  points = List.filled_by(60, item => F64(item % 5) * 0.7 + rng.float() * 1e-6)
  expect_settled_by_one_pass(measure(points, (a, b) => (a - b) * (a - b)).rows)
}

test "one pass settles any table, with ties, legs of every size and pairs that are out of reach" {
  var rng = random.new(u32(each(0..300)))
  (size, spread, reach) = (rng.below(25), 1 + rng.below(70), 0.1 + rng.float())
  var rows = List.filled(size, List.filled(size, 0.0))
  for a in 0..size {
    for b in 0..a {
      leg = F64(rng.below(20)) * 0.1 * 0.5.powi(rng.below(spread))
      distance = if rng.float() < reach { leg } else { F64.infinity() }
      rows[a][b] = distance
      rows[b][a] = distance
    }
  }

  expect_settled_by_one_pass(rows)
}

// The repair's claim on its number of rounds is only checked in this file's tests, and only on a
// small table. Rounds alone take this one well past that number.
test "tenths on a line are repaired without a round for each item" {
  points = List.filled_by(30, item => F64(item) / 10.0)
  var rows = measure(points, (a, b) => (a - b).abs()).repaired().rows
  for stop in 0..rows.size { expect not take_shortcuts(edit rows, stop) }
}

test "a float's exact digits are laid out as its usual ones, and all of them are the float" (
  value: F64,
  digits: u8,
) {
  if not value.is_usable() { return }
  expect on_paper(value, all_exact_digits)?.typed()
    == if value.is_finite() { some(value) } else { none }

  // Up to 15 digits, each number in the normal range has a float of its own.
  few = usual_digits + digits % 12
  if value.abs() >= F64.smallest_normal() or few == usual_digits {
    expect words_on_paper(value, few) == value.in_words(few)
  }
}

test "rounding the digits that a float prints as agrees with rounding its exact value" (
  value: F64,
  digits: Digits,
) {
  nearest = nearest_numeral(value, digits) else return
  expect nearest.words() == exact_numeral(value).rounded(digits).words()
}

test "exact digits are laid out as usual ones on either side of where an exponent begins" {
  value = each(1.0, -1.0) * F64.from_decimal(each(1, 25, 99996, 123456), each(0..40) - 14)
  expect words_on_paper(value, 5) == value.in_words(5)
}

test "all of a float's exact digits are its own decimals" {
  expect words_on_paper(0.3, all_exact_digits) == 0.3.to_fixed(54)
  expect words_on_paper(5e-324, all_exact_digits).size == "4.e-324".size + 750
}
