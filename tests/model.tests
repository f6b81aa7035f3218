// The six properties, the searches, merging and flattening, checked on floats by trying every pair
// and triple in exact arithmetic. This uses none of the package's code.

import examiner { Options, Tolerance, Verdict }
import math
import ./samples { Sample, positions }

pub type Property = nonnegativity | identity | symmetry | triangles | separation | hierarchy

// How far `distance` is above the true sum of `legs`. The one rounding can't change its sign.
pub fn miss_of(distance: F64, legs: [F64]) -> F64 {
  if legs.has(F64.infinity()) { return -F64.infinity() }
  if distance == F64.infinity() { return distance }
  math.exact_sum([distance] + legs.map(leg => -leg))
}

pub fn judge(distance: F64, legs: [F64], tolerance: Tolerance) -> Verdict {
  miss = miss_of(distance, legs)
  if miss <= 0.0 { return :holds }
  if miss == F64.infinity() { return :broken }
  allowed = tolerance.absolute + tolerance.relative * distance.abs()
  if distance - sum_rounded_down(legs) <= allowed { :holds_within_tolerance } else { :broken }
}

// The tolerance is measured from the largest float that isn't above the true sum.
fn sum_rounded_down(legs: [F64]) -> F64 {
  nearest = math.exact_sum(legs)
  if miss_of(nearest, legs) > 0.0 { nearest.nextafter(-F64.infinity()) } else { nearest }
}

pub data Model { items: List<Int>, rows: List<List<F64>>, tolerance: Tolerance }

pub fn model_of(sample: Sample) -> Model {
  Model { items: sample.items, rows: sample.rows(), tolerance: sample.options.tolerance }
}

// The largest miss of each pair that's broken, and the number of other pairs that miss at all.
pub data Tally { misses: List<F64>, tolerated_pairs: Int }

pub fn Model.tally(self, property: Property) -> Tally {
  var tally = Tally { misses: [], tolerated_pairs: 0 }
  for a in 0..@items.size {
    for b in a..@items.size {
      judged = @judgments(property, a, b) + @judgments(property, b, a)
      broken = judged.filter(((verdict, _)) => verdict == :broken)
      if broken.map(((_, miss)) => miss).max() is some(miss) {
        tally.misses.push(miss)
      } else if judged.any(((verdict, _)) => verdict == :holds_within_tolerance) {
        tally.tolerated_pairs += 1
      }
    }
  }

  tally
}

pub fn Model.has(self, properties: [Property]) -> Bool {
  properties.all(property => @tally(property).misses.is_empty())
}

pub fn Model.is_pseudometric(self) -> Bool {
  @has([:nonnegativity, :identity, :symmetry, :triangles])
}

pub fn Model.is_metric(self) -> Bool { @is_pseudometric() and @has([:separation]) }

// A verdict and a miss for each comparison that the property asks of the way from `a` to `b`.
fn Model.judgments(self, property: Property, a: Int, b: Int) -> List<(Verdict, F64)> {
  distance = @rows[a][b]
  is_copy = @items[a] == @items[b]
  from_zero: List<(Verdict, F64)> = [@compared(distance, [0.0]), @compared(0.0, [distance])]
  stops = @positions().filter(stop => a != b and stop != a and stop != b)
  match property {
    :nonnegativity => [@compared(0.0, [distance])]
    :identity => if is_copy { from_zero } else { [] }
    :symmetry => [@compared(distance, [@rows[b][a]])]
    :triangles => stops.map(stop => @compared(distance, [@rows[a][stop], @rows[stop][b]]))
    :separation => if is_copy or from_zero.any(((verdict, _)) => verdict == :broken) {
      []
    } else {
      [(:broken, 0.0)]
    }
    :hierarchy => stops.map(stop => @compared(distance, [max(@rows[a][stop], @rows[stop][b])]))
  }
}

fn Model.compared(self, distance: F64, legs: [F64]) -> (Verdict, F64) {
  (judge(distance, legs, @tolerance), miss_of(distance, legs))
}

fn Model.positions(self) -> List<Int> { positions(@items.size) }

// The pairs of positions that `remedy` doesn't separate, though one of these distances does.
pub fn Model.pairs_merged_by(self, remedy: Model) -> Int {
  @positions().sum(a => @positions().count(b => {
    a < b
      and (@separates(a, b) or @separates(b, a))
      and not (remedy.separates(a, b) and remedy.separates(b, a))
  }))
}

// There's nothing to separate between copies, so this is true of them.
fn Model.separates(self, a: Int, b: Int) -> Bool { @judgments(:separation, a, b).is_empty() }

// Whether `remedy` gives one distance to pairs that have three or more here. Copies are left aside,
// and so are pairs that are at zero both ways, or at the largest distance both ways.
pub fn Model.is_flattened_by(self, remedy: Model) -> Bool {
  apart = @positions()
    .flat_map(a => @positions().map(b => (a, b)))
    .filter(((a, b)) => @items[a] != @items[b])
  largest = apart.map(((a, b)) => @rows[a][b]).max() else return false
  pairs = apart.filter(((a, b)) => {
    not [0.0, largest].any(end => @are_same(@rows[a][b], end) and @are_same(@rows[b][a], end))
  })

  (before, after) = (pairs.map(((a, b)) => @rows[a][b]), pairs.map(((a, b)) => remedy.rows[a][b]))
  after.all(one => after.all(other => @are_same(one, other))) and before.any(middle => {
    others = before.filter(other => not @are_same(other, middle))
    others.any(other => other < middle) and others.any(other => other > middle)
  })
}

fn Model.are_same(self, one: F64, other: F64) -> Bool {
  judge(max(one, other), [min(one, other)], @tolerance) != :broken
}

pub fn Model.pivots(self, options: Options) -> List<Int> {
  firsts = @positions().filter(at => not @items[..at].has(@items[at]))
  copy firsts.first_items(options.pivot_count)
}

// `skips` has each skipped item, with the first pivot that rules it out.
pub data Search { query: Int, radius: F64, neighbors: List<Int>, skips: List<(Int, Int)> }

pub fn Search.lost(self) -> List<(Int, Int)> { @skips.filter(((item, _)) => @neighbors.has(item)) }

// A sample of one item has a search with no radius, which is left out.
pub fn Model.searches(self, options: Options) -> List<Search> {
  pivots = @pivots(options)
  @positions().filter_map(query => {
    others = @positions().filter(item => item != query)
    distances = others.map(item => @rows[query][item]).sorted()
    radius = try distances.first_items(options.neighbor_count).last()
    skips = others.filter(item => not pivots.has(item)).filter_map(item => {
      first = pivots.first_where(pivot => pivot != query and @rules_out(pivot, query, item, radius))
      some((item, try first))
    })

    neighbors = others.filter(item => @rows[query][item] <= radius)
    some(Search { query, radius, neighbors, skips })
  })
}

pub fn Model.rules_out(self, pivot: Int, query: Int, item: Int, radius: F64) -> Bool {
  bounds = [(@rows[query][pivot], @rows[item][pivot]), (@rows[pivot][item], @rows[pivot][query])]
  bounds.any(((far, near)) => {
    far - near > radius and judge(far, [near, radius], @tolerance) == :broken
  })
}
