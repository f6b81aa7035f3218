// How a trial's recipe is written, and that a passing one works as it's printed.

import examiner { Adjustment, Curve, Options, Table, Tolerance, Trial }
import random
import ./model { model_of }
import ./reading { words }
import ./remedy_model { after_steps, before_curve, keeps_promises }
import ./samples {
  Sample, float_or_noisy_sample, one_each, searched_sample, sixths, three, two, unround_sample,
}

test "a recipe has its steps in the order that they're taken" {
  expect three(1, 1, 9).trial([:zero_for_copies, :add_constant(2)], :logarithm).recipe()
    == "0 for equal items, then d + 2 for different items, then ln(1 + d)"
}

test "d / (1 + d) says what to do with infinity, if it meets it" {
  expect three(1.0, 1.0, F64.infinity())
    .examine()
    .describe(["A", "B", "C"])
    .contains("Recommended: d / (1 + d) (1 if d is infinite)\n")

  expect three(1.0, 1.0, 3.0).examine().trials[3].recipe() == "d / (1 + d)"
}

test "the infinity that d / (1 + d) meets may come from an earlier step, or be gone by then" {
  huge = two(1e308, 1.5e308)
  expect huge.trial([:sum_of_directions], :saturation).recipe().ends_with("(1 if d is infinite)")

  street = two(1.0, F64.infinity())
  expect street.trial([:shorter_direction], :saturation).recipe().ends_with("d / (1 + d)")
}

test "a recipe speaks of infinity exactly when d / (1 + d) meets it" {
  sample = float_or_noisy_sample(each(0..2000))
  for trial in sample.examine().trials {
    before = before_curve(sample, trial)
    expect trial.recipe().contains("infinite")
      == (trial.curve == :saturation and before.rows.any(row => row.has(F64.infinity())))
  }
}

test "a recipe's constant is rounded, in the report and alone, but not in the data" {
  trial = sixths().examine().trials[5]
  expect trial.adjustments == [:add_constant(2.307786666666667)]
  expect trial.recipe() == "d + 2.308 for different items"
  expect words(sixths()).contains("\n  d + 2.308 for different items: a metric; ")
  expect sixths().trial([:zero_within(1.23456e-12), :add_constant(1.0 / 3.0)]).recipe()
    == "0 if |d| <= 1.235e-12, then d + 0.3333 for different items"

  expect three(1, 1, 9).trial([:zero_within(123456), :add_constant(654321)]).recipe()
    == "0 if |d| <= 123456, then d + 654321 for different items"
}

test "a recommended constant is rounded up if it takes that to mend the triangles" {
  // No curve can mend a detour of zeros.
  (miss, constant) =
    each((2.0 / 3.0, "0.6667"), (0.1 + 0.2, "0.3001"), (0.1234278, "0.1235"), (1.0 / 3.0, "0.3334"))

  distances = three(0.0, 0.0, miss)
  recipe = "d + {constant} for different items"
  expect distances.examine().recommended()?.adjustments == [:add_constant(miss)]
  expect distances.examine().recommended()?.recipe() == recipe
  expect words(distances).contains("\n  {recipe}: a metric")
  expect words(distances).contains("\n  Recommended: {recipe}\n")
}

test "a constant is rounded up to leave nothing negative, and gets more digits to stay a float" {
  (lowest, constant) = each((-0.1234278, "0.1235"), (-1.79762e308, "1.79762e+308"))
  expect two(lowest, lowest).examine().recommended()?.recipe()
    == "d + {constant} for different items"
}

test "a constant that fails has the nearest four digits" {
  trial = three(1.0, 1.0, 3.0).trial([:add_constant(1.0 / 3.0)])
  expect not trial.is_pseudometric() and trial.recipe() == "d + 0.3333 for different items"
}

test "a constant that's called a metric mends the triangle as it's printed" {
  (leg, direct, constant) = each((1.0 / 3.0, 1.0, "0.3334"), (1.0, 3.0004, "1.001"))
  distances = three(leg, leg, direct)
  recipe = "d + {constant} for different items"
  expect words(distances).contains("\n  {recipe}: a metric; ")
  steps = distances.examine().trials[5].adjustments
  expect steps == [:add_constant(direct - 2.0 * leg)] and distances.trial(steps).recipe() == recipe
}

test "a printed constant doesn't lean on the tolerance, unless its line says so" {
  distances = three(0.1, 0.1, 1000000000400.0)
  expect distances.examine().recommended()?.adjustments == [:add_constant(1000000000399.8)]

  text = words(distances)
  expect text.contains("\n  d + 1001000000000 for different items: a metric; ")
  expect text.contains("\n  Recommended: d + 1001000000000 for different items\n")
}

test "a constant gets another digit if four would skip fewer distances than its line says" {
  // From b, the first item only rules out d while the constant is below 0.33338.
  distances = Table<F64>.from_rows([
    [0.0, 1.0, 1.5, 2.33338],
    [1.0, 0.0, 1.0, 1.5],
    [1.5, 1.0, 0.0, 1.0],
    [2.33338, 1.5, 1.0, 0.0],
  ])

  trial = distances.trial([:add_constant(0.3333612)], none, one_each)
  expect trial.recipe() == "d + 0.33336 for different items"
}

test "a constant gets another digit if four would flatten the distances" {
  distances = Table<F64>.from_rows([
    [0.0, 1.0, 1999900003.0, 3.0],
    [1.0, 0.0, 2.0, 2.5],
    [1999900003.0, 2.0, 0.0, 1.5],
    [3.0, 2.5, 1.5, 0.0],
  ])

  expect distances.trial([:add_constant(2e9)]).cost?.flattens == true
  expect words(distances).contains(
    "\n  d + 1999900000 for different items: a metric; "
      + "distances skipped: 0 of 12 (0%), searches changed: 0 of 4\n"
  )
}

test "an infinite number in a recipe doesn't give the others more digits" {
  expect sixths().trial([:zero_within(1.23456e-12), :add_constant(F64.infinity())]).recipe()
    == "0 if |d| <= 1.235e-12, then d + Infinity for different items"
}

test "a constant isn't rounded to where d / (1 + d) would meet an infinity" {
  trial = two(1.6976e308, 1.6976e308).trial([:add_constant(1.00092e307)], :saturation)
  expect trial.recipe() == "d + 1.0009e+307 for different items, then d / (1 + d)"
}

// Two items have noise between them, and two others are `near`.
fn recipe_for_noise(absolute: F64, noise: F64, near: F64) -> Text? {
  points = [0.0, 0.0, 1.0, 1.0, 3.0, 7.0]
  options = Options { ..one_each, tolerance: Tolerance { absolute } }
  report = examiner.examine(
    [0, 1, 2, 3, 4, 5],
    (a, b) => match (min(a, b), max(a, b)) {
      (0, 1) => noise
      (2, 3) => near
      else => (points[a] - points[b]).powi(2)
    },
    options,
  )

  report.recommended()?.recipe()
}

test "a recommended limit on noise takes in all the noise, and nothing else" {
  expect recipe_for_noise(1.23412e-12, -1e-12, 2e-12) == "0 if |d| <= 1.234e-12, then sqrt(d)"
  expect recipe_for_noise(1.23412e-12, -1.23405e-12, 2e-12)
    == "0 if |d| <= 1.2341e-12, then sqrt(d)"
  expect recipe_for_noise(1.23462e-12, -1e-12, 1.2348e-12) == "0 if |d| <= 1.2346e-12, then sqrt(d)"
}

fn expect_recipe_to_work(sample: Sample, trial: Trial<F64>) {
  if not trial.is_pseudometric() {
    expect trial.digits == 4 and not trial.rounds_up and not trial.recipe().contains("computed as")
    return
  }

  expect keeps_promises(sample, trial, trial.recipe())

  // A recipe is only rounded up, or given more than four digits, if it has to be.
  for digits in 4..=trial.digits {
    for rounds_up in [false, true] {
      if (digits, rounds_up) < (trial.digits, trial.rounds_up) {
        expect not keeps_promises(sample, trial, Trial { ..trial, digits, rounds_up }.recipe())
      }
    }
  }

  // It only says how to compute its curve if it has to.
  recipe = trial.recipe()
  (usual, advice) = recipe.cut_text(" (computed as ")
  if advice is not none { expect not keeps_promises(sample, trial, usual) }
}

fn expect_recipes_to_work(sample: Sample) {
  for trial in sample.examine().trials { expect_recipe_to_work(sample, trial) }
}

test "every passing recipe does as well as its line says, if it's followed just as it's printed" {
  set_time_limit(120s)
  expect_recipes_to_work(float_or_noisy_sample(each(0..2000)))
}

test "every passing recipe does as well as its line says when its searches skip something" {
  set_time_limit(120s)
  expect_recipes_to_work(searched_sample(each(0..1000)))
}

test "every passing recipe does as well as its line says when its numbers have many digits" {
  set_time_limit(120s)
  expect_recipes_to_work(unround_sample(each(0..2000)))
}

test "a recipe that's run alone does as well as its line says, with any limit, constants and curve" {
  seed = each(0..1000)
  var rng = random.new(seed)
  sample = unround_sample(seed)
  sizes = sample.rows().flat_map(row => row).filter(size => size.is_finite()) + [0.0]
  var steps: List<Adjustment<F64>> = [:zero_for_copies, :longer_direction]
  for _ in 0..1 + rng.below(3) {
    size = sizes[rng.below(sizes.size)].abs()
    steps.push(if rng.below(3) == 0 { :zero_within(size) } else { :add_constant(size) })
  }

  distances = sample.measure()
  trial = distances.trial(steps, Curve.all.get(rng.below(10)), sample.options)
  expect_recipe_to_work(sample, trial)
}

// Three items that are close together, and three far ones whose triangle no root can mend.
fn near_and_far(near: Table<F64>, options: Options) -> Sample {
  items: List<Int> = [0, 1, 2, 3, 4, 5]
  far = three(100.0, 100.0, 5000.0)
  grid = items.map(a => items.map(b => match (a / 3, b / 3) {
    (0, 0) => near.rows[a][b]
    (1, 1) => far.rows[a - 3][b - 3]
    else => 5000.0
  }))

  Sample { items, grid, options }
}

test "a recommended logarithm works though 1 + d rounds a short distance" {
  short = each(1e-8, 1e-20)
  sample = near_and_far(three(short, short, 2.0 * short), Options {})
  expect sample.examine().recommended()?.curve == :logarithm
  expect_recipes_to_work(sample)
}

test "every passing recipe works beside a tight triangle of any size, at any tolerance" {
  var rng = random.new(u32(each(0..1000)))
  scale = 0.1.powi(rng.below(22))
  (first, second) = (rng.float() * scale, F64(rng.below(4)) * scale)
  tolerance = Tolerance {
    relative: [0.0, 1e-9][rng.below(2)],
    absolute: [0.0, 1e-12][rng.below(2)],
  }

  expect_recipes_to_work(near_and_far(three(first, second, first + second), Options { tolerance }))
}

test "a recommended logarithm that's only a pseudometric merges nothing as it's printed" {
  sample = near_and_far(three(0.0, 1e-20, 1e-20), one_each)
  report = sample.examine()
  trial = report.recommended() else panic("several trials pass")
  expect trial.curve == :logarithm and not trial.is_metric() and trial.cost?.merged_pairs == 0
  expect model_of(sample).pairs_merged_by(after_steps(model_of(sample), [trial.recipe()])) == 0
}

test "every passing recipe works beside two items at zero, however near a third is" {
  short = 0.1.powi(each(0..25))
  near = each(three(0.0, short, short), three(short, 0.0, short), three(short, short, 0.0))
  tolerance = Tolerance { relative: each(0.0, 1e-9), absolute: each(0.0, 1e-12) }
  expect_recipes_to_work(near_and_far(near, Options { ..each(Options {}, one_each), tolerance }))
}

test "a recommended angle works though only its last digit keeps two items apart" {
  // The roots of `short` are within this tolerance of zero, and its angle is at the very edge.
  short = 0.35 + F64(each(0..50)) / 1000.0
  angle = Curve.angle.apply(short) else panic("it's in range")
  tolerance = Tolerance { relative: 0.0, absolute: angle.nextafter(0.0) }
  grid = three(short, short, 1.8).rows
  sample = Sample { items: [0, 1, 2], grid, options: Options { tolerance } }
  expect_recipes_to_work(sample)
  expect sample.examine().recommended()?.curve == :angle
}
