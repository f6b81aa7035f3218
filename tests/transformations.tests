import examiner { Curve, OutOfRange, Table }
import math { pi }
import ./samples { three, two }

test "each adjustment changes the distances that it names" {
  lopsided = Table<Int>.from_rows([[1, 5], [3, 0]])
  expect lopsided.adjusted(:longer_direction).rows == [[1, 5], [5, 0]]
  expect lopsided.adjusted(:shorter_direction).rows == [[1, 3], [3, 0]]
  expect lopsided.adjusted(:sum_of_directions).rows == [[2, 8], [8, 0]]
  expect lopsided.adjusted(:zero_for_copies).rows == [[0, 5], [3, 0]]
  expect lopsided.adjusted(:zero_within(3)).rows == [[0, 5], [0, 0]]
  expect three(-3, -4, Int.min_value()).adjusted(:zero_within(3)).rows[1] == [0, 0, -4]
  expect lopsided.adjusted(:add_constant(10)).rows == [[1, 15], [13, 0]]
}

test "copies of an item are adjusted as the item itself is" {
  ones = examiner.measure(["a", "b", "a"], (_, _) => 1)
  expect ones.adjusted(:zero_for_copies).rows == [[0, 1, 0], [1, 0, 1], [0, 1, 0]]
  expect ones.adjusted(:add_constant(1)).rows == [[1, 2, 1], [2, 1, 2], [1, 2, 1]]
}

test "a result that doesn't fit is refused" {
  expect three(1, Int.max_value(), 1).adjusted(:sum_of_directions) fails OutOfRange {
    from: 1,
    to: 2,
  }

  expect three(1.0, 1.0, 1.0).adjusted(:add_constant(F64.nan())) fails OutOfRange { from: 0, to: 1 }
  expect three(1, 1, -1).curved(each(Curve.all)) fails OutOfRange { from: 0, to: 2 }
  expect three(1, 2, 3).curved(:angle) fails OutOfRange { from: 0, to: 2 }
}

test "each curve follows its formula" {
  expect three(16, 1, 81).curved(:square_root).rows[0] == [0.0, 4.0, 9.0]
  expect three(16, 1, 81).curved(:fourth_root).rows[0] == [0.0, 2.0, 3.0]
  expect three(1.0, 1.0, F64.infinity()).curved(:saturation).rows[0] == [0.0, 0.5, 1.0]
  expect three(1, 1, 1).curved(:logarithm).rows[0][1].is_near(0.6931471805599453, 1e-15)

  angles = three(1, 1, 2).curved(:angle).rows[0]
  expect angles[0] == 0.0 and angles[1].is_near(pi / 2.0, 1e-15) and angles[2].is_near(pi, 1e-15)
}

test "undoing a curve gives back the distance, however short it is" {
  distance = each(1e-200, 1e-20, 1e-3, 0.3, 1.7, 2.0, 50.0)
  curve = each(Curve.all)
  value = curve.apply(distance) else {
    expect curve == :angle and distance > 2.0
    return
  }

  undone = match curve {
    :square_root => value * value
    :fourth_root => value.powi(4)
    :logarithm => value.expm1()
    :saturation => value / (1.0 - value)
    :angle => value.sin() * (value / 2.0).tan()  // This is 1 - cos(value).
  }

  expect (undone - distance).abs() <= 1e-13 * distance
}

test "a sum of floats overflows in a trial as it would for the user" {
  lopsided = two(1e308, 1.5e308)
  expect lopsided.adjusted(:sum_of_directions).rows[0][1] == F64.infinity()
}
