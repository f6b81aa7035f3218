// Follows each trial's recipe as a user would, in their own arithmetic, and judges the result by
// the model.

import examiner {
  Adjustment, Cost, Curve, Distance, Options, Report, Share, Table, Tolerance, Trial,
}
import random
import ./model { Model, judge, miss_of, model_of }
import ./reading { number_between, steps_in }
import ./samples {
  Sample, downhill_sample, float_or_noisy_sample, no_route_sample, no_tolerance, one_each,
  one_way_sample, rounded_sample, searched_sample, strict, three, two, unround_sample,
}

// Reads one step of a recipe, as it's printed.
fn distance_after(step: Str, there: F64, back: F64, is_copy: Bool) -> F64 {
  if number_between("d + ", step, " for different items") is some(constant) {
    return if is_copy { there } else { there + constant }
  }

  if number_between("0 if |d| <= ", step, "") is some(noise) {
    return if there.abs() <= noise { 0.0 } else { there }
  }

  match step {
    "sqrt(d)" => there.sqrt()
    "sqrt(sqrt(d))" => there.sqrt().sqrt()
    "ln(1 + d)" => (1.0 + there).ln()
    "ln(1 + d) (computed as log1p(d))" => there.log1p()
    "d / (1 + d)" => there / (1.0 + there)
    "d / (1 + d) (1 if d is infinite)" => if there.is_finite() {
      there / (1.0 + there)
    } else {
      1.0
    }
    "acos(1 - d)" => (1.0 - there).acos()
    "acos(1 - d) (computed as 2 * asin(sqrt(d / 2)))" => 2.0 * (there / 2.0).sqrt().asin()
    "max(d(a, b), d(b, a))" => max(there, back)
    "min(d(a, b), d(b, a))" => min(there, back)
    "d(a, b) + d(b, a)" => there + back
    "0 for equal items" => if is_copy { 0.0 } else { there }
    else => panic("a recipe has a step that the tests can't read")
  }
}

fn after_steps(before: Model, steps: [Str]) -> Model {
  var after = copy before
  for step in steps {
    after.rows = List.filled_by(before.items.size, a => List.filled_by(before.items.size, b => {
      distance_after(step, after.rows[a][b], after.rows[b][a], before.items[a] == before.items[b])
    }))
  }

  after
}

// The recipe's steps before its curve, with each rounded number put back from the trial's data.
fn unrounded_steps(trial: Trial<F64>) -> List<Text> {
  recipe = trial.recipe()
  steps = steps_in(recipe)
  List.filled_by(trial.adjustments.size, at => match trial.adjustments[at] {
    :add_constant(number) | :zero_within(number) => {
      is_raised = trial.rounds_up and trial.adjustments[at] is :add_constant(_)
      shown = if is_raised { Distance.next_up(number, trial.digits) } else { number }
      printed = Distance.in_words(shown, trial.digits)
      (before, after) = steps[at].cut_text(" {printed}")
      "{before} {number}{after else panic("the step has its number, rounded")}"
    }
    else => copy steps[at]
  })
}

fn after_first_steps(sample: Sample, trial: Trial<F64>, count: Int) -> Model {
  steps = unrounded_steps(trial)
  after_steps(model_of(sample), steps[..count].map(step => step[..]))
}

fn before_curve(sample: Sample, trial: Trial<F64>) -> Model {
  after_first_steps(sample, trial, trial.adjustments.size)
}

// A report's trial only has a constant as its last step.
fn before_constant(sample: Sample, trial: Trial<F64>) -> Model {
  after_first_steps(sample, trial, trial.adjustments.size - 1)
}

// Returns none if the curve has no value for some distance.
fn followed(sample: Sample, trial: Trial<F64>) -> Model? {
  var after = before_curve(sample, trial)
  curve = trial.curve else return after
  for edit row in after.rows {
    for edit distance in row { distance = try curve.apply(distance) }
  }

  after
}

// Returns none if the distances aren't a pseudometric.
fn trial_cost(sample: Sample, trial: Trial<F64>) -> Cost? {
  after = try followed(sample, trial)
  if not after.is_pseudometric() { return none }
  cost_of(sample, dropped_by_steps(sample, unrounded_steps(trial).map(step => step[..])), after)
}

// The neighbors that these steps drop, and the different items that they drop before a constant.
fn dropped_by_steps(sample: Sample, steps: [Str]) -> List<(Int, Int)> {
  var dropped = dropped_neighbors(sample, after_steps(model_of(sample), steps))
  for at, step in steps {
    if not step.ends_with(" for different items") { continue }
    dropped.append(
      dropped_neighbors(sample, after_steps(model_of(sample), steps[..at]))
        .filter(((query, neighbor)) => sample.items[query] != sample.items[neighbor])
    )
  }

  dropped
}

// Each query, with each neighbor of its own search that these distances put beyond the radius.
fn dropped_neighbors(sample: Sample, after: Model) -> List<(Int, Int)> {
  own = model_of(sample).searches(sample.options)
  after.searches(sample.options).flat_map(search => {
    own[search.query].neighbors
      .filter(
        item => judge(after.rows[search.query][item], [search.radius], after.tolerance) == :broken
      )
      .map(item => (search.query, item))
  })
}

fn cost_of(sample: Sample, dropped: [(Int, Int)], remedy: Model) -> Cost {
  (searches, size) = (remedy.searches(sample.options), sample.items.size)
  changed = Set.of(dropped.map(((query, _)) => query)).size
  Cost {
    skipped_distances: Share {
      count: searches.sum(search => search.skips.size),
      total: size * (size - 1),
    },
    changed_searches: Share { count: changed, total: size },
    merged_pairs: model_of(sample).pairs_merged_by(remedy),
    flattens: model_of(sample).is_flattened_by(remedy),
  }
}

test "each remedy costs what the user's own searches would find, and the best is recommended" {
  seed = each(0..2000)
  sample = match seed {
    0..=999 => searched_sample(seed)
    1000..=1499 => no_route_sample(seed)
    else => one_way_sample(seed)
  }

  report = sample.examine()
  for trial in report.trials { expect trial.cost == trial_cost(sample, trial) }

  expect report.repair_cost == report.repaired.map(repair => {
    remedy = Model { ..model_of(sample), rows: repair.rows }
    cost_of(sample, dropped_neighbors(sample, remedy), remedy)
  })

  expect_best_to_be_recommended(report)
}

test "a trial says what the user would find, and the best one is recommended" {
  sample = float_or_noisy_sample(each(0..2000))
  report = sample.examine()
  results = report.trials.map(trial => followed(sample, trial))
  for at, trial in report.trials {
    expect (trial.outcome is :out_of_range(_)) == (results[at] is none)
    expect trial.is_pseudometric() == (results[at]?.is_pseudometric() else false)
    expect trial.is_metric() == (results[at]?.is_metric() else false)
  }

  expect_best_to_be_recommended(report)
}

fn expect_best_to_be_recommended(report: Report<F64>) {
  var best = report.trials.filter(trial => trial.is_pseudometric())
  if best.any(trial => trial.cost?.merged_pairs == 0) {
    best.retain(trial => trial.cost?.merged_pairs == 0)
  }

  if best.any(trial => trial.cost?.flattens == false) {
    best.retain(trial => trial.cost?.flattens == false)
  }

  fewest = best.filter_map(trial => trial.cost?.changed_searches.count).min()
  best.retain(trial => trial.cost?.changed_searches.count == fewest)
  most = best.filter_map(trial => trial.cost?.skipped_distances.count).max()
  best.retain(trial => trial.cost?.skipped_distances.count == most)
  if best.any(trial => trial.is_metric()) { best.retain(trial => trial.is_metric()) }
  expect report.recommended()?.recipe() == best.first()?.recipe()
}

// Whether the trial passes, and keeps apart all the items that the user's own distances do.
fn keeps_items_apart(sample: Sample, trial: Trial<F64>) -> Bool {
  after = followed(sample, trial) else return false
  after.is_pseudometric() and model_of(sample).pairs_merged_by(after) == 0
}

test "the recommendation keeps the items apart if any trial does, though some ways cost nothing" {
  sample = downhill_sample(each(0..1000))
  report = sample.examine()
  if report.trials.any(trial => keeps_items_apart(sample, trial)) {
    expect report.recommended() is some(trial) and keeps_items_apart(sample, trial)
  }

  expect_best_to_be_recommended(report)
}

// Whether it does that, and also leaves a search something to tell near from far.
fn keeps_searches_useful(sample: Sample, trial: Trial<F64>) -> Bool {
  after = followed(sample, trial) else return false
  keeps_items_apart(sample, trial) and not model_of(sample).is_flattened_by(after)
}

test "the recommendation tells near from far if any trial that keeps the items apart does" {
  seed = each(0..1000)
  sample = if seed < 700 { one_way_sample(seed) } else { no_route_sample(seed) }
  report = sample.examine()
  if report.trials.any(trial => keeps_searches_useful(sample, trial)) {
    expect report.recommended() is some(trial) and keeps_searches_useful(sample, trial)
  }
}

// Whether these words, followed just as they're written, do as well as the trial's line says.
fn keeps_promises(sample: Sample, trial: Trial<F64>, recipe: Str) -> Bool {
  promised = trial.cost else panic("only a passing trial promises anything")
  steps = steps_in(recipe)
  after = after_steps(model_of(sample), steps)
  if after.rows.any(row => row.any(distance => distance.is_nan())) { return false }
  if not (if trial.is_metric() { after.is_metric() } else { after.is_pseudometric() }) {
    return false
  }

  if followed(sample, trial) is some(own) and is_exact(own) and not is_exact(after) { return false }

  cost = cost_of(sample, dropped_by_steps(sample, steps[..trial.adjustments.size]), after)
  cost.skipped_distances.count >= promised.skipped_distances.count
    and cost.changed_searches.count <= promised.changed_searches.count
    and cost.merged_pairs <= promised.merged_pairs
    and (promised.flattens or not cost.flattens)
}

// Whether it's a pseudometric with no help from the tolerance.
fn is_exact(model: Model) -> Bool { Model { ..model, tolerance: no_tolerance }.is_pseudometric() }

fn expect_recipe_to_work(sample: Sample, trial: Trial<F64>) {
  if not trial.is_pseudometric() {
    expect trial.digits == 4 and not trial.rounds_up and not trial.recipe().contains("computed as")
    return
  }

  expect keeps_promises(sample, trial, trial.recipe())

  // A recipe is only rounded up, or given more than four digits, if it has to be.
  for digits in 4..=trial.digits {
    for rounds_up in [false, true] {
      if (digits, rounds_up) < (trial.digits, trial.rounds_up) {
        expect not keeps_promises(sample, trial, Trial { ..trial, digits, rounds_up }.recipe())
      }
    }
  }

  // It only says how to compute its curve if it has to.
  recipe = trial.recipe()
  (usual, advice) = recipe.cut_text(" (computed as ")
  if advice is not none { expect not keeps_promises(sample, trial, usual) }
}

fn expect_recipes_to_work(sample: Sample) {
  for trial in sample.examine().trials { expect_recipe_to_work(sample, trial) }
}

test "every passing recipe does as well as its line says, if it's followed just as it's printed" {
  set_time_limit(120s)
  expect_recipes_to_work(float_or_noisy_sample(each(0..2000)))
}

test "every passing recipe does as well as its line says when its searches skip something" {
  set_time_limit(120s)
  expect_recipes_to_work(searched_sample(each(0..1000)))
}

test "every passing recipe does as well as its line says when its numbers have many digits" {
  set_time_limit(120s)
  expect_recipes_to_work(unround_sample(each(0..2000)))
}

test "a recipe that's run alone does as well as its line says, with any limit, constants and curve" {
  seed = each(0..1000)
  var rng = random.new(seed)
  sample = unround_sample(seed)
  sizes = sample.rows().flat_map(row => row).filter(size => size.is_finite()) + [0.0]
  var steps: List<Adjustment<F64>> = [:zero_for_copies, :longer_direction]
  for _ in 0..1 + rng.below(3) {
    size = sizes[rng.below(sizes.size)].abs()
    steps.push(if rng.below(3) == 0 { :zero_within(size) } else { :add_constant(size) })
  }

  distances = sample.measure()
  trial = distances.trial(steps, Curve.all.get(rng.below(10)), sample.options)
  expect_recipe_to_work(sample, trial)
}

// Three items that are close together, and three far ones whose triangle no root can mend.
fn near_and_far(near: Table<F64>, options: Options) -> Sample {
  items: List<Int> = [0, 1, 2, 3, 4, 5]
  far = three(100.0, 100.0, 5000.0)
  grid = items.map(a => items.map(b => match (a / 3, b / 3) {
    (0, 0) => near.rows[a][b]
    (1, 1) => far.rows[a - 3][b - 3]
    else => 5000.0
  }))

  Sample { items, grid, options }
}

test "a recommended logarithm works though 1 + d rounds a short distance" {
  short = each(1e-8, 1e-20)
  sample = near_and_far(three(short, short, 2.0 * short), Options {})
  expect sample.examine().recommended()?.curve == :logarithm
  expect_recipes_to_work(sample)
}

test "every passing recipe works beside a tight triangle of any size, at any tolerance" {
  var rng = random.new(u32(each(0..1000)))
  scale = 0.1.powi(rng.below(22))
  (first, second) = (rng.float() * scale, F64(rng.below(4)) * scale)
  tolerance = Tolerance {
    relative: [0.0, 1e-9][rng.below(2)],
    absolute: [0.0, 1e-12][rng.below(2)],
  }

  expect_recipes_to_work(near_and_far(three(first, second, first + second), Options { tolerance }))
}

test "a recommended logarithm that's only a pseudometric merges nothing as it's printed" {
  sample = near_and_far(three(0.0, 1e-20, 1e-20), one_each)
  report = sample.examine()
  trial = report.recommended() else panic("several trials pass")
  expect trial.curve == :logarithm and not trial.is_metric() and trial.cost?.merged_pairs == 0
  expect model_of(sample).pairs_merged_by(after_steps(model_of(sample), [trial.recipe()])) == 0
}

test "every passing recipe works beside two items at zero, however near a third is" {
  short = 0.1.powi(each(0..25))
  near = each(three(0.0, short, short), three(short, 0.0, short), three(short, short, 0.0))
  tolerance = Tolerance { relative: each(0.0, 1e-9), absolute: each(0.0, 1e-12) }
  expect_recipes_to_work(near_and_far(near, Options { ..each(Options {}, one_each), tolerance }))
}

test "a recommended angle works though only its last digit keeps two items apart" {
  // The roots of `short` are within this tolerance of zero, and its angle is at the very edge.
  short = 0.35 + F64(each(0..50)) / 1000.0
  angle = Curve.angle.apply(short) else panic("it's in range")
  tolerance = Tolerance { relative: 0.0, absolute: angle.nextafter(0.0) }
  grid = three(short, short, 1.8).rows
  sample = Sample { items: [0, 1, 2], grid, options: Options { tolerance } }
  expect_recipes_to_work(sample)
  expect sample.examine().recommended()?.curve == :angle
}

test "a recipe speaks of infinity exactly when d / (1 + d) meets it" {
  sample = float_or_noisy_sample(each(0..2000))
  for trial in sample.examine().trials {
    before = before_curve(sample, trial)
    expect trial.recipe().contains("infinite")
      == (trial.curve == :saturation and before.rows.any(row => row.has(F64.infinity())))
  }
}

fn words_for(after: Model) -> Text {
  if not after.is_pseudometric() { return "fails" }
  kind = if after.is_metric() { "a metric" } else { "a pseudometric" }
  if is_exact(after) { return kind }
  "{kind} within the tolerance"
}

fn words_for_cost(cost: Cost) -> Text {
  Cost { skipped_distances: skipped, changed_searches: changed, merged_pairs, flattens } = cost
  percent = if skipped.total == 0 { "" } else { " ({skipped.count * 100 / skipped.total}%)" }
  "; distances skipped: {skipped.count} of {skipped.total}{percent}, "
    + "searches changed: {changed.count} of {changed.total}"
    + (if merged_pairs == 0 { "" } else { ", pairs merged: {merged_pairs}" })
    + (if flattens { ", distances flattened" } else { "" })
}

test "a trial's words promise just what the user would find" {
  set_time_limit(120s)
  sample = float_or_noisy_sample(each(0..2000))
  report = sample.examine()
  lines = report.describe(sample.items).lines()
  for trial in report.trials {
    after = followed(sample, trial) else continue
    expected = "  {trial.recipe()}: {words_for(after)}"
    ending = trial_cost(sample, trial).map(words_for_cost) else ""
    expect lines.any(line => {
      line == expected + ending
        or (line.starts_with("{expected} (") and line.ends_with("){ending}"))
    })
  }
}

fn has_noise(model: Model) -> Bool {
  for a, row in model.rows {
    for b, distance in row {
      is_just_off_zero = distance != 0.0 and distance.abs() <= model.tolerance.absolute
      if is_just_off_zero and model.items[a] != model.items[b] { return true }
    }
  }

  false
}

// What NOTES.md says is tried, apart from the constant: the steps of each trial, and its curve.
fn expected_trials(before: Model) -> List<(Text, Curve?)> {
  if before.is_pseudometric() { return [] }

  identity = before.tally(:identity)
  is_at_zero = identity.misses.is_empty() and identity.tolerated_pairs == 0
  zeroing: List<Str> = if is_at_zero { [] } else { ["0 for equal items"] }
  directions: List<Str> = ["max(d(a, b), d(b, a))", "d(a, b) + d(b, a)", "min(d(a, b), d(b, a))"]
  openings: List<List<Str>> = if before.has([:symmetry]) {
    [zeroing]
  } else {
    directions.map(direction => zeroing + [direction])
  }

  denoising = "0 if |d| <= {before.tolerance.absolute}"
  var expected = List<(Text, Curve?)>()
  for steps in openings {
    if not steps.is_empty() { expected.push((steps.join(", then "), none)) }
    after = after_steps(before, steps)
    if after.has([:nonnegativity, :triangles]) { continue }
    for curve in Curve.all { expected.push((steps.join(", then "), curve)) }
    if not has_noise(after) { continue }
    for curve in Curve.all {
      expected.push(((steps + [denoising[..]]).join(", then "), curve))
    }
  }

  expected
}

fn constant_of(trial: Trial<F64>) -> F64? {
  if trial.adjustments.last() is some(:add_constant(constant)) { constant } else { none }
}

test "symmetry and identity are mended first, and curves are tried with and without any noise" {
  sample = float_or_noisy_sample(each(0..2000))
  trials = sample.examine().trials
  expect trials
      .filter(trial => constant_of(trial) is none)
      .map(trial => (unrounded_steps(trial).join(", then "), trial.curve))
    == expected_trials(model_of(sample))

  // A constant comes straight after the first five curves.
  for at, trial in trials {
    if constant_of(trial) is not none {
      expect trials[at - 1].curve == :angle
      expect trials[at - 1].adjustments == trial.adjustments[..trial.adjustments.size - 1]
    }
  }
}

// The least constant in exact arithmetic. A triangle between copies is mended by lifting its legs
// to zero, so it only counts if they're within the tolerance and get no lift.
fn least_constant(model: Model) -> F64 {
  is_lifted = not model.has([:nonnegativity])
  var needs: List<F64> = [0.0]
  for a, row in model.rows {
    for b, distance in row {
      if judge(0.0, [distance], model.tolerance) == :broken { needs.push(-distance) }
      if a == b or (is_lifted and model.items[a] == model.items[b]) { continue }
      for stop in 0..row.size {
        legs = [row[stop], model.rows[stop][b]]
        if judge(distance, legs, model.tolerance) == :broken { needs.push(miss_of(distance, legs)) }
      }
    }
  }

  needs.max() else 0.0
}

test "a float constant works, and only rounding takes it above the least" {
  seed = each(0..3000)
  sample = if seed < 2000 { float_or_noisy_sample(seed) } else { rounded_sample(seed) }
  sizes = sample.rows().flat_map(row => row.map(distance => distance.abs()))
  room = 1e-12 * (sizes.filter(size => size.is_finite()).max() else 0.0)
  for trial in sample.examine().trials {
    constant = constant_of(trial) else continue
    expect before_curve(sample, trial).has([:nonnegativity, :triangles])
    expect constant - least_constant(before_constant(sample, trial)) <= room
  }
}

test "a constant that passes isn't raised" {
  var rng = random.new(u32(each(0..1000)))
  (first, second) = (F64(rng.below(50)) / 10.0, F64(rng.below(50)) / 10.0)
  direct = 10.0 + F64(rng.below(50)) / 10.0
  miss = direct - Distance.plus(first, second)
  passes = miss_of(direct + miss, [first + miss, second + miss]) <= 0.0
  expect (constant_of(three(first, second, direct).examine(strict).trials[5]) == miss) == passes
}

test "a constant is raised if adding it rounds a triangle open" {
  expect not three(0.0 + 0.1, 0.1 + 0.1, 0.2 + 0.1).check(strict).is_pseudometric()

  report = three(0.0, 0.1, 0.2).examine(strict)
  trial = report.recommended() else panic("a slightly larger constant works")
  expect trial.is_metric()
    and constant_of(trial) is some(raised)
    and 0.1 < raised <= 0.1000000000002
  expect three(0.0, 0.1, 0.2).examine().recommended()?.adjustments == [:add_constant(0.1)]
}

test "a constant is raised for a tolerated asymmetry that adding it magnifies" {
  (long, least) = (1.3000000000000003, 0.7000000000000003)
  lopsided = Table<F64>.from_rows([[0.0, 0.3, long], [0.1 + 0.2, 0.0, 0.3], [long, 0.3, 0.0]])
  options = Options { tolerance: Tolerance { relative: 0.0, absolute: 1e-16 } }
  expect long - 0.6 == least
  expect not lopsided.adjusted(:add_constant(least)).check(options).symmetry.holds()
  expect lopsided.examine(options).trials[5].is_metric()
}

test "a constant that fails for more than rounding stays as it is" {
  // The two zeros are copies, so no constant makes up for their different distances from 1.
  report = examiner.examine([0.0, -0.0, 1.0], (a, b) => {
    if a == b { 0.0 } else if (a * b).bits() == 0 { 1.0 } else { 1.5 }
  })

  expect constant_of(report.trials[5]) == 0.5 and not report.trials[5].is_pseudometric()
}

test "negative floats get their worst triangle's miss as the constant, with no further rounding" {
  expect three(-0.1, -0.2, -0.4).examine(strict).recommended()?.adjustments
    == [:add_constant(0.5000000000000001)]
}

test "a sum of floats overflows in a trial as it would for the user" {
  lopsided = two(1e308, 1.5e308)
  expect lopsided.adjusted(:sum_of_directions).rows[0][1] == F64.infinity()
}
