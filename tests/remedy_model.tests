// A model of trials, recipes and costs. It follows a recipe as a user would, in their own
// arithmetic, and judges the result by model.tests.

import examiner { Cost, Curve, Distance, Report, Share, Trial }
import ./model { Model, judge, miss_of, model_of }
import ./reading { number_between, steps_in }
import ./samples { Sample, no_tolerance }

// Reads one step of a recipe, as it's printed.
fn distance_after(step: Str, there: F64, back: F64, is_copy: Bool) -> F64 {
  if number_between("d + ", step, " for different items") is some(constant) {
    return if is_copy { there } else { there + constant }
  }

  if number_between("0 if |d| <= ", step, "") is some(noise) {
    return if there.abs() <= noise { 0.0 } else { there }
  }

  match step {
    "sqrt(d)" => there.sqrt()
    "sqrt(sqrt(d))" => there.sqrt().sqrt()
    "ln(1 + d)" => (1.0 + there).ln()
    "ln(1 + d) (computed as log1p(d))" => there.log1p()
    "d / (1 + d)" => there / (1.0 + there)
    "d / (1 + d) (1 if d is infinite)" => if there.is_finite() {
      there / (1.0 + there)
    } else {
      1.0
    }
    "acos(1 - d)" => (1.0 - there).acos()
    "acos(1 - d) (computed as 2 * asin(sqrt(d / 2)))" => 2.0 * (there / 2.0).sqrt().asin()
    "max(d(a, b), d(b, a))" => max(there, back)
    "min(d(a, b), d(b, a))" => min(there, back)
    "d(a, b) + d(b, a)" => there + back
    "0 for equal items" => if is_copy { 0.0 } else { there }
    else => panic("a recipe has a step that the tests can't read")
  }
}

pub fn after_steps(before: Model, steps: [Str]) -> Model {
  var after = copy before
  for step in steps {
    after.rows = List.filled_by(before.items.size, a => List.filled_by(before.items.size, b => {
      distance_after(step, after.rows[a][b], after.rows[b][a], before.items[a] == before.items[b])
    }))
  }

  after
}

// The recipe's steps before its curve, with each rounded number put back from the trial's data.
pub fn unrounded_steps(trial: Trial<F64>) -> List<Text> {
  recipe = trial.recipe()
  steps = steps_in(recipe)
  List.filled_by(trial.adjustments.size, at => match trial.adjustments[at] {
    :add_constant(number) | :zero_within(number) => {
      is_raised = trial.rounds_up and trial.adjustments[at] is :add_constant(_)
      shown = if is_raised { Distance.next_up(number, trial.digits) } else { number }
      printed = Distance.in_words(shown, trial.digits)
      (before, after) = steps[at].cut_text(" {printed}")
      "{before} {number}{after else panic("the step has its number, rounded")}"
    }
    else => copy steps[at]
  })
}

fn after_first_steps(sample: Sample, trial: Trial<F64>, count: Int) -> Model {
  steps = unrounded_steps(trial)
  after_steps(model_of(sample), steps[..count].map(step => step[..]))
}

pub fn before_curve(sample: Sample, trial: Trial<F64>) -> Model {
  after_first_steps(sample, trial, trial.adjustments.size)
}

// A report's trial only has a constant as its last step.
pub fn before_constant(sample: Sample, trial: Trial<F64>) -> Model {
  after_first_steps(sample, trial, trial.adjustments.size - 1)
}

// Returns none if the curve has no value for some distance.
pub fn followed(sample: Sample, trial: Trial<F64>) -> Model? {
  var after = before_curve(sample, trial)
  curve = trial.curve else return after
  for edit row in after.rows {
    for edit distance in row { distance = try curve.apply(distance) }
  }

  after
}

// Returns none if the distances aren't a pseudometric.
pub fn trial_cost(sample: Sample, trial: Trial<F64>) -> Cost? {
  after = try followed(sample, trial)
  if not after.is_pseudometric() { return none }
  cost_of(sample, dropped_by_steps(sample, unrounded_steps(trial).map(step => step[..])), after)
}

// The neighbors that these steps drop, and the different items that they drop before a constant.
fn dropped_by_steps(sample: Sample, steps: [Str]) -> List<(Int, Int)> {
  var dropped = dropped_neighbors(sample, after_steps(model_of(sample), steps))
  for at, step in steps {
    if not step.ends_with(" for different items") { continue }
    dropped.append(
      dropped_neighbors(sample, after_steps(model_of(sample), steps[..at]))
        .filter(((query, neighbor)) => sample.items[query] != sample.items[neighbor])
    )
  }

  dropped
}

// Each query, with each neighbor of its own search that these distances put beyond the radius.
pub fn dropped_neighbors(sample: Sample, after: Model) -> List<(Int, Int)> {
  own = model_of(sample).searches(sample.options)
  after.searches(sample.options).flat_map(search => {
    own[search.query].neighbors
      .filter(
        item => judge(after.rows[search.query][item], [search.radius], after.tolerance) == :broken
      )
      .map(item => (search.query, item))
  })
}

pub fn cost_of(sample: Sample, dropped: [(Int, Int)], remedy: Model) -> Cost {
  (searches, size) = (remedy.searches(sample.options), sample.items.size)
  changed = Set.of(dropped.map(((query, _)) => query)).size
  Cost {
    skipped_distances: Share {
      count: searches.sum(search => search.skips.size),
      total: size * (size - 1),
    },
    changed_searches: Share { count: changed, total: size },
    merged_pairs: model_of(sample).pairs_merged_by(remedy),
    flattens: model_of(sample).is_flattened_by(remedy),
  }
}

// The recipe that should be recommended, found by narrowing the passing trials one rule at a time.
pub fn best_recipe(report: Report<F64>) -> Text? {
  var best = report.trials.filter(trial => trial.is_pseudometric())
  if best.any(trial => trial.cost?.merged_pairs == 0) {
    best.retain(trial => trial.cost?.merged_pairs == 0)
  }

  if best.any(trial => trial.cost?.flattens == false) {
    best.retain(trial => trial.cost?.flattens == false)
  }

  fewest = best.filter_map(trial => trial.cost?.changed_searches.count).min()
  best.retain(trial => trial.cost?.changed_searches.count == fewest)
  most = best.filter_map(trial => trial.cost?.skipped_distances.count).max()
  best.retain(trial => trial.cost?.skipped_distances.count == most)
  if best.any(trial => trial.is_metric()) { best.retain(trial => trial.is_metric()) }
  best.first()?.recipe()
}

// Whether these words, followed just as they're written, do as well as the trial's line says.
pub fn keeps_promises(sample: Sample, trial: Trial<F64>, recipe: Str) -> Bool {
  promised = trial.cost else panic("only a passing trial promises anything")
  steps = steps_in(recipe)
  after = after_steps(model_of(sample), steps)
  if after.rows.any(row => row.any(distance => distance.is_nan())) { return false }
  if not (if trial.is_metric() { after.is_metric() } else { after.is_pseudometric() }) {
    return false
  }

  if followed(sample, trial) is some(own) and is_exact(own) and not is_exact(after) { return false }

  cost = cost_of(sample, dropped_by_steps(sample, steps[..trial.adjustments.size]), after)
  cost.skipped_distances.count >= promised.skipped_distances.count
    and cost.changed_searches.count <= promised.changed_searches.count
    and cost.merged_pairs <= promised.merged_pairs
    and (promised.flattens or not cost.flattens)
}

// Whether it's a pseudometric with no help from the tolerance.
fn is_exact(model: Model) -> Bool { Model { ..model, tolerance: no_tolerance }.is_pseudometric() }

pub fn words_for(after: Model) -> Text {
  if not after.is_pseudometric() { return "fails" }
  kind = if after.is_metric() { "a metric" } else { "a pseudometric" }
  if is_exact(after) { return kind }
  "{kind} within the tolerance"
}

pub fn words_for_cost(cost: Cost) -> Text {
  Cost { skipped_distances: skipped, changed_searches: changed, merged_pairs, flattens } = cost
  percent = if skipped.total == 0 { "" } else { " ({skipped.count * 100 / skipped.total}%)" }
  "; distances skipped: {skipped.count} of {skipped.total}{percent}, "
    + "searches changed: {changed.count} of {changed.total}"
    + (if merged_pairs == 0 { "" } else { ", pairs merged: {merged_pairs}" })
    + (if flattens { ", distances flattened" } else { "" })
}

fn has_noise(model: Model) -> Bool {
  for a, row in model.rows {
    for b, distance in row {
      is_just_off_zero = distance != 0.0 and distance.abs() <= model.tolerance.absolute
      if is_just_off_zero and model.items[a] != model.items[b] { return true }
    }
  }

  false
}

// What should be tried, apart from the constant: the steps of each trial, and its curve.
pub fn expected_trials(before: Model) -> List<(Text, Curve?)> {
  if before.is_pseudometric() { return [] }

  identity = before.tally(:identity)
  is_at_zero = identity.misses.is_empty() and identity.tolerated_pairs == 0
  zeroing: List<Str> = if is_at_zero { [] } else { ["0 for equal items"] }
  directions: List<Str> = ["max(d(a, b), d(b, a))", "d(a, b) + d(b, a)", "min(d(a, b), d(b, a))"]
  openings: List<List<Str>> = if before.has([:symmetry]) {
    [zeroing]
  } else {
    directions.map(direction => zeroing + [direction])
  }

  denoising = "0 if |d| <= {before.tolerance.absolute}"
  var expected = List<(Text, Curve?)>()
  for steps in openings {
    if not steps.is_empty() { expected.push((steps.join(", then "), none)) }
    after = after_steps(before, steps)
    if after.has([:nonnegativity, :triangles]) { continue }
    for curve in Curve.all { expected.push((steps.join(", then "), curve)) }
    if not has_noise(after) { continue }
    for curve in Curve.all {
      expected.push(((steps + [denoising[..]]).join(", then "), curve))
    }
  }

  expected
}

// The least constant in exact arithmetic. A triangle between copies is mended by lifting its legs
// to zero, so it only counts if they're within the tolerance and get no lift.
pub fn least_constant(model: Model) -> F64 {
  is_lifted = not model.has([:nonnegativity])
  var needs: List<F64> = [0.0]
  for a, row in model.rows {
    for b, distance in row {
      if judge(0.0, [distance], model.tolerance) == :broken { needs.push(-distance) }
      if a == b or (is_lifted and model.items[a] == model.items[b]) { continue }
      for stop in 0..row.size {
        legs = [row[stop], model.rows[stop][b]]
        if judge(distance, legs, model.tolerance) == :broken { needs.push(miss_of(distance, legs)) }
      }
    }
  }

  needs.max() else 0.0
}
