// That a broken triangle, and the bound under Pruning, show their miss when they're added up on
// paper.

import examiner { Options, Table, Tolerance }
import ./samples { three }

const strict = Options { tolerance: Tolerance { relative: 0.0 } }

fn words(distances: Table<F64>, options: Options = strict) -> Text {
  distances.examine(options).describe(["a", "b", "c"])
}

test "a miss in the last digit is shown by the floats' exact values" {
  text = words(three(0.3, 0.7, 1.0))
  expect text.contains(
    "Triangles: broken by 1 pair\n"
      + "  d(a, c) = 1, but d(a, b) = 0.29999999999999999 and d(b, c) = 0.69999999999999996\n"
  )

  expect text.contains(
    "  A search for the items within 0.3 of a gives too few, because it skips b, at 0.3.\n"
      + "  It knows that d(a, c) = 1 and d(b, c) = 0.69999999999999996, and takes"
  )
}

test "the largest float isn't taken for infinity, which would show any miss" {
  expect words(three(1.7966e308, 1.04e305, F64.max_value()), Options {}).contains(
    "Triangles: broken by 1 pair\n"
      + "  d(a, c) = 1.7977e+308, but d(a, b) = 1.7966e+308 and d(b, c) = 1.04e+305\n"
  )
}
