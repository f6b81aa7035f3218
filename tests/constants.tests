// The constant that's added between different items.

import examiner { Distance, Options, Table, Tolerance }
import random
import ./model { miss_of }
import ./reading { constant_of }
import ./remedy_model { before_constant, before_curve, least_constant }
import ./samples { float_or_noisy_sample, rounded_sample, strict, three, two }

test "no constant is offered if the excess can't be a distance" {
  expect three(1.0, 1.0, F64.infinity()).examine().trials.all(trial => trial.curve is not none)
  expect three(-1, -1, Int.max_value()).examine().recommended() is none
}

test "no constant is tried after a curve, even if nothing else passes" {
  report = three(0.0, 1.0, F64.infinity()).examine()
  expect report.trials.size == 5 and report.trials.all(trial => trial.curve is not none)
  expect report.describe(["a", "b", "c"]).contains("\n  Recommended: none of these\n")
}

test "a copy in the sample doesn't raise the constant for negative distances" {
  items: List<Int> = each([1, 2, 3], [1, 2, 3, 3])
  expect examiner.examine(items, (a, b) => -(a * b)).recommended()?.adjustments
    == [:zero_for_copies, :add_constant(7)]
}

test "a negative distance gets a constant even if it breaks no triangle" {
  expect two(-1, -1).examine().recommended()?.adjustments == [:add_constant(1)]

  expect three(-1e-16, 1.0, 1.0).examine().recommended()?.adjustments == [:add_constant(1e-16)]
}

test "a float constant works, and only rounding takes it above the least" {
  seed = each(0..3000)
  sample = if seed < 2000 { float_or_noisy_sample(seed) } else { rounded_sample(seed) }
  sizes = sample.rows().flat_map(row => row.map(distance => distance.abs()))
  room = 1e-12 * (sizes.filter(size => size.is_finite()).max() else 0.0)
  for trial in sample.examine().trials {
    constant = constant_of(trial) else continue
    expect before_curve(sample, trial).has([:nonnegativity, :triangles])
    expect constant - least_constant(before_constant(sample, trial)) <= room
  }
}

test "a constant that passes isn't raised" {
  var rng = random.new(u32(each(0..1000)))
  (first, second) = (F64(rng.below(50)) / 10.0, F64(rng.below(50)) / 10.0)
  direct = 10.0 + F64(rng.below(50)) / 10.0
  miss = direct - Distance.plus(first, second)
  passes = miss_of(direct + miss, [first + miss, second + miss]) <= 0.0
  expect (constant_of(three(first, second, direct).examine(strict).trials[5]) == miss) == passes
}

test "a constant is raised if adding it rounds a triangle open" {
  expect not three(0.0 + 0.1, 0.1 + 0.1, 0.2 + 0.1).check(strict).is_pseudometric()

  report = three(0.0, 0.1, 0.2).examine(strict)
  trial = report.recommended() else panic("a slightly larger constant works")
  expect trial.is_metric()
    and constant_of(trial) is some(raised)
    and 0.1 < raised <= 0.1000000000002
  expect three(0.0, 0.1, 0.2).examine().recommended()?.adjustments == [:add_constant(0.1)]
}

test "a constant is raised for a tolerated asymmetry that adding it magnifies" {
  (long, least) = (1.3000000000000003, 0.7000000000000003)
  lopsided = Table<F64>.from_rows([[0.0, 0.3, long], [0.1 + 0.2, 0.0, 0.3], [long, 0.3, 0.0]])
  options = Options { tolerance: Tolerance { relative: 0.0, absolute: 1e-16 } }
  expect long - 0.6 == least
  expect not lopsided.adjusted(:add_constant(least)).check(options).symmetry.holds()
  expect lopsided.examine(options).trials[5].is_metric()
}

test "a constant that fails for more than rounding stays as it is" {
  // The two zeros are copies, so no constant makes up for their different distances from 1.
  report = examiner.examine([0.0, -0.0, 1.0], (a, b) => {
    if a == b { 0.0 } else if (a * b).bits() == 0 { 1.0 } else { 1.5 }
  })

  expect constant_of(report.trials[5]) == 0.5 and not report.trials[5].is_pseudometric()
}

test "negative floats get their worst triangle's miss as the constant, with no further rounding" {
  expect three(-0.1, -0.2, -0.4).examine(strict).recommended()?.adjustments
    == [:add_constant(0.5000000000000001)]
}
