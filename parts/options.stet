// What a caller can choose about an examination.

part of examiner

pub type WorstCount = Int where it >= 1
pub type NeighborCount = Int where it >= 1
pub type PivotCount = Int where it >= 1

pub data Options {
  // The most violations to list for each property, and the most wrong searches. All are counted.
  worst_count: WorstCount = 5,
  tolerance: Tolerance = Tolerance {},
  // A report has up to 36 trials. Each takes about as long as checking the table, and some take
  // many times that: a constant is checked again each time it's raised, and a passing recipe for
  // each way of printing it that's tried.
  tries_transformations: Bool = true,
  // How many nearest neighbors each search asks for, and how many pivots it may prune by. Either
  // may exceed the sample's size.
  neighbor_count: NeighborCount = 5,
  pivot_count: PivotCount = 8,
}
