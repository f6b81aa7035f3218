// Tables, samples and options for the other tests.

import examiner { Distance, Options, Report, Table, Tolerance }
import random
import ./model { miss_of }

// With so few values, ties and zeros are common.
pub type Small = Int where -1 <= it <= 9
pub type Count = Int where 0 <= it <= 6

// Takes the top left corner of a generated grid.
pub fn corner<N: Plain>(grid: [[N; 6]; 6], size: Count) -> List<List<N>> {
  List.filled_by(size, a => List.filled_by(size, b => grid[a][b]))
}

pub fn small_rows(grid: [[Small; 6]; 6], size: Count) -> List<List<Int>> {
  List.filled_by(size, a => List.filled_by(size, b => Int(grid[a][b])))
}

// Mirrors the upper half, and puts zeros on the diagonal.
pub fn mirrored<N: Addable>(rows: [List<N>]) -> List<List<N>> {
  List.filled_by(rows.size, a => {
    List.filled_by(rows.size, b => if a == b { 0 } else { rows[min(a, b)][max(a, b)] })
  })
}

// The numbers from 0, which serve both as items and as their names.
pub fn positions(count: Size) -> List<Int> { List.filled_by(count, at => at) }

// Two items, with a distance in each direction.
pub fn two<D: Distance>(there: D, back: D) -> Table<D> {
  Table<D>.from_rows([[0, there], [back, 0]])
}

// Three items in a row, of which the outer two are `direct` apart.
pub fn three<D: Distance>(first: D, second: D, direct: D) -> Table<D> {
  Table<D>.from_rows([[0, first, direct], [first, 0, second], [direct, second, 0]])
}

// The same, with the triangle broken by as little as a float can break it.
pub fn barely_broken(first: F64, second: F64) -> Table<F64> {
  sum = first + second
  is_broken = miss_of(sum, [first, second]) > 0.0
  three(first, second, if is_broken { sum } else { sum.nextafter(F64.infinity()) })
}

pub fn squared_difference(a: Int, b: Int) -> Int { (a - b) * (a - b) }

pub fn squares() -> Table<Int> { examiner.measure([0, 1, 3, 6, 10], squared_difference) }

pub fn sixths() -> Table<F64> { three(1.0 / 6.0, 2.0 / 3.0, 3.14112) }

pub fn one_way() -> Table<Int> {
  Table<Int>.from_rows([[0, 7, 2, 5], [4, 0, 6, 3], [3, 6, 0, 6], [6, 3, 3, 0]])
}

pub fn hours_until(from: Int, to: Int) -> Int { (to - from).floor_mod(24) }

pub fn uphill(from: Int, to: Int) -> Int { max(to - from, 0) }

// With the default counts, every item of a small sample is a pivot, and so nothing is skipped.
pub const one_each = Options { neighbor_count: 1, pivot_count: 1 }

pub const no_tolerance = Tolerance { relative: 0.0 }
pub const strict = Options { tolerance: no_tolerance }

// This covers the noise in cosine distance.
pub const allows_noise = Options { tolerance: Tolerance { absolute: 1e-12 } }

pub fn cosine_distance(a: [Int; 3], b: [Int; 3]) -> F64 {
  1.0 - dot(a, b) / (dot(a, a).sqrt() * dot(b, b).sqrt())
}

fn dot(a: [Int; 3], b: [Int; 3]) -> F64 { F64(a[0] * b[0] + a[1] * b[1] + a[2] * b[2]) }

pub fn cosines() -> Report<F64> {
  vectors: List<[Int; 3]> = [[1, 0, 0], [1, 1, 1], [2, 2, 2], [0, 2, 2], [1, 1, 2]]
  options = Options { ..one_each, tolerance: allows_noise.tolerance }
  examiner.examine(vectors, cosine_distance, options)
}

// A sample whose distances are looked up in a grid. An item may be in it more than once.
pub data Sample { items: List<Int>, grid: List<List<F64>>, options: Options }

pub fn Sample.distance(self, a: Int, b: Int) -> F64 { @grid[a][b] }

// `rows()[from][to]` is by position in the sample.
pub fn Sample.rows(self) -> List<List<F64>> { @items.map(a => @items.map(b => @distance(a, b))) }

pub fn Sample.measure(self) -> Table<F64> { examiner.measure(@items, (a, b) => @distance(a, b)) }

pub fn Sample.examine(self) -> Report<F64> {
  examiner.examine(@items, (a, b) => @distance(a, b), @options)
}

// Generated floats are seldom close calls. These begin as a familiar distance, with many tight
// triangles, and some are then moved by a last digit, or to either side of a tolerance.
pub fn float_sample(seed: Size, largest_size: Size = 7) -> Sample {
  var rng = random.new(seed)
  size = 1 + rng.below(largest_size)
  scale = one_of(edit rng, [1.0, 1.0, 0.1, 1e-200, 1e200])
  var grid = familiar_grid(edit rng, size)
  is_symmetric = rng.below(3) > 0
  for _ in 0..rng.below(2 * size) {
    (a, b) = (rng.below(size), rng.below(size))
    grid[a][b] = disturbed(edit rng, grid[a][b])
    if is_symmetric { grid[b][a] = grid[a][b] }
  }

  var items = positions(size)
  for _ in 0..rng.below(3) { items.insert(rng.below(size + 1), rng.below(size)) }

  tolerance = one_of(edit rng, [
    Tolerance {},
    Tolerance {},
    no_tolerance,
    Tolerance { relative: 1.234e-3 },
    Tolerance { relative: 0.0, absolute: 1.234e-8 * scale },
  ])
  Sample {
    items,
    grid: grid.map(row => row.map(distance => distance * scale)),
    options: Options { worst_count: 1 + rng.below(6), tolerance },
  }
}

// The same, with some distances moved to zero, or to either side of the tolerance around it.
pub fn noisy_sample(seed: Size) -> Sample {
  var sample = float_sample(seed), rng = random.new(seed + 1)
  absolute = one_of(edit rng, [1e-12, 1.234e-8])
  sample.options.tolerance.absolute = absolute
  is_symmetric = rng.below(3) > 0
  for _ in 0..1 + rng.below(4) {
    (a, b) = (rng.below(sample.grid.size), rng.below(sample.grid.size))
    noise = absolute * one_of(edit rng, [0.0, 2e-4, -2e-4, 1.0, -1.0, 1.001, -1.001])
    sample.grid[a][b] = noise
    if is_symmetric { sample.grid[b][a] = noise }
  }

  sample
}

// With no tolerance, only rounding breaks these triangles. The distances are along a line, or else
// they're climbs, which are negative going down and may cost extra toward earlier items.
pub fn rounded_sample(seed: Size) -> Sample {
  var rng = random.new(seed)
  scale = one_of(edit rng, [0.01, 0.1, 1e-200, 1e200])
  is_climb = rng.below(2) == 0
  toll = one_of(edit rng, [0.0, scale])
  points = List.filled_by(3 + rng.below(4), _ => F64(rng.below(1000)) * scale)
  items = positions(points.size)
  grid = items.map(a => items.map(b => {
    climb = points[b] - points[a]
    if not is_climb { climb.abs() } else if b < a { climb + toll } else { climb }
  }))

  Sample { items, grid, options: strict }
}

// Any of those samples, with counts that are mostly small enough for a search to skip something.
pub fn searched_sample(seed: Size) -> Sample {
  var rng = random.new(seed + 2)
  var sample = match seed % 4 {
    0 => float_sample(seed)
    1 => float_sample(seed, 12)
    2 => noisy_sample(seed)
    else => rounded_sample(seed)
  }

  sample.options.neighbor_count = one_of(edit rng, [1, 1, 2, 3, 5, Int.max_value()])
  sample.options.pivot_count = one_of(edit rng, [1, 1, 2, 2, 3, Int.max_value()])
  sample
}

// The same, but one direction of some pairs is free, or nearly so, or pays.
pub fn downhill_sample(seed: Size) -> Sample {
  var sample = searched_sample(seed), rng = random.new(seed + 3)
  free = one_of(edit rng, [0.0, 0.0, F64(sample.options.tolerance.absolute), -0.1])
  share = one_of(edit rng, [0.2, 1.0])
  for a in 0..sample.grid.size {
    for b in 0..a {
      if rng.float() < share { sample.grid[a][b] = free }
    }
  }

  sample
}

// A searched sample in which one pair has no route, so that it takes a huge constant to mend.
pub fn no_route_sample(seed: Size) -> Sample {
  var sample = searched_sample(seed), rng = random.new(seed + 4)
  (a, b) = (rng.below(sample.grid.size), rng.below(sample.grid.size))
  no_route = one_of(edit rng, [1e9, 1e12])
  sample.grid[a][b] = no_route
  sample.grid[b][a] = no_route
  sample
}

// A searched sample whose items are stops on a one-way route. Going back takes the rest of the
// loop, or has no route, or is free. A few pairs are then disturbed, or have no route either way.
pub fn one_way_sample(seed: Size) -> Sample {
  var sample = searched_sample(seed), rng = random.new(seed + 6)
  (size, unit) = (sample.grid.size, one_of(edit rng, [1.0, 0.1, 1.0 / 3.0]))
  (no_route, way_back) = (one_of(edit rng, [1e12, F64.infinity()]), rng.below(3))
  for a in 0..size {
    for b in 0..size {
      back = [F64(size + b - a) * unit, no_route, 0.0][way_back]
      sample.grid[a][b] = if a <= b { F64(b - a) * unit } else { back }
    }
  }

  for _ in 0..rng.below(3) {
    (a, b) = (rng.below(size), rng.below(size))
    if rng.below(2) == 0 {
      sample.grid[a][b] = disturbed(edit rng, sample.grid[a][b])
    } else {
      sample.grid[a][b] = one_of(edit rng, [0.0, no_route])
      sample.grid[b][a] = sample.grid[a][b]
    }
  }

  sample
}

// A searched sample in other units, so that even its round distances have many digits.
pub fn unround_sample(seed: Size) -> Sample {
  var sample = searched_sample(seed), rng = random.new(seed + 5)
  unit = 0.5 + rng.float()
  sample.grid = sample.grid.map(row => row.map(distance => distance * unit))
  sample.options.tolerance.absolute *= unit
  sample
}

// Each of these three draws on two kinds of sample, and the first kind has the seeds below 1000.
pub fn float_or_noisy_sample(seed: Size) -> Sample {
  if seed < 1000 { float_sample(seed) } else { noisy_sample(seed) }
}

pub fn float_or_rounded_sample(seed: Size) -> Sample {
  if seed < 1000 { float_sample(seed) } else { rounded_sample(seed) }
}

pub fn searched_or_unround_sample(seed: Size) -> Sample {
  if seed < 1000 { searched_sample(seed) } else { unround_sample(seed) }
}

type Shape = line | squared_line | tree | scattered

fn familiar_grid(edit rng: random.Rng, size: Int) -> List<List<F64>> {
  points = List.filled_by(size, _ => rng.below(30))
  shape = one_of(edit rng, Shape.all)
  mirrored(points.map(a => points.map(b => {
    gap = (F64(a) / 10.0 - F64(b) / 10.0).abs()
    match shape {
      :line => gap
      :squared_line => gap * gap
      :tree => if a / 10 == b / 10 { 0.3 } else { 0.7 }
      :scattered => rng.float().powi(3)
    }
  })))
}

fn disturbed(edit rng: random.Rng, distance: F64) -> F64 {
  match rng.below(12) {
    0 => one_of(edit rng, [0.0, -0.0, F64.infinity()])
    1 => one_of(edit rng, [1e-16, -1e-16, 1e-7, -1e-7])
    2 => rng.float() * 3.0 - 0.5
    else =>
      distance * (1.0 + one_of(edit rng, [2e-16, -2e-16, 7.1e-10, 1.3e-9, 3.3e-9, 1e-5, 0.01]))
  }
}

fn one_of<T: Copy + Owned>(edit rng: random.Rng, choices: [T]) -> T {
  choices[rng.below(choices.size)]
}
