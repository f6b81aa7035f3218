// Goes through the pairs of a sample, to count and rank those that break a property.

part of examiner

// A verdict is about the sample, and says nothing of other items.
pub type Verdict = holds | holds_within_tolerance | broken

// What was found for one property. Each pair of items counts once, in its worse direction.
pub data Finding<Violation: Plain> {
  broken_pairs: Size,
  // These miss by no more than the tolerance, and aren't listed.
  tolerated_pairs: Size,
  // The largest miss comes first, and equal ones are in the sample's order.
  worst: List<Violation>,
}

pub fn Finding.verdict(self) -> Verdict {
  if @broken_pairs > 0 { return :broken }
  if @tolerated_pairs > 0 { :holds_within_tolerance } else { :holds }
}

// Whether the property holds, at least within the tolerance.
pub fn Finding.holds(self) -> Bool { @broken_pairs == 0 }

fn Finding.map<Violation: Plain, Other: Plain>(self, f: fn(Violation) -> Other) -> Finding<Other> {
  Finding { broken_pairs: @broken_pairs, tolerated_pairs: @tolerated_pairs, worst: @worst.map(f) }
}

data Miss<D: Distance> { from: Size, to: Size, excess: D.Wide }

// Judges each pair of items in both directions, and each item with itself.
fn survey<D: Distance>(
  size: Size,
  worst_count: WorstCount,
  judge: fn(Size, Size) -> Fit<D>,
) -> Finding<Miss<D>> {
  claim every miss in result.worst {
    miss.from < size and miss.to < size and judge(miss.from, miss.to) is :exceeds_by(_)
  }

  claim result.holds() == result.worst.is_empty()
  claim if result.holds() {
    every a in 0..size {
      every b in 0..size { judge(a, b) is not :exceeds_by(_) }
    }
  }

  claim (result.verdict() == :holds) == every a in 0..size {
    every b in 0..size { judge(a, b) is :fits }
  }

  var worst = List<Miss<D>>(), broken_pairs: Size = 0, tolerated_pairs: Size = 0
  for a in 0..size {
    invariant every miss in worst {
      miss.from < size and miss.to < size and judge(miss.from, miss.to) is :exceeds_by(_)
    }

    invariant (broken_pairs == 0) == worst.is_empty()
    invariant if broken_pairs == 0 {
      every i in 0..a {
        every j in i..size {
          judge(i, j) is not :exceeds_by(_) and judge(j, i) is not :exceeds_by(_)
        }
      }
    }

    invariant (broken_pairs + tolerated_pairs == 0) == every i in 0..a {
      every j in i..size { judge(i, j) is :fits and judge(j, i) is :fits }
    }

    for b in a..size {
      invariant every miss in worst {
        miss.from < size and miss.to < size and judge(miss.from, miss.to) is :exceeds_by(_)
      }

      invariant (broken_pairs == 0) == worst.is_empty()
      invariant if broken_pairs == 0 {
        every i in 0..a {
          every j in i..size {
            judge(i, j) is not :exceeds_by(_) and judge(j, i) is not :exceeds_by(_)
          }
        }
      }

      invariant if broken_pairs == 0 {
        every j in a..b {
          judge(a, j) is not :exceeds_by(_) and judge(j, a) is not :exceeds_by(_)
        }
      }

      invariant (broken_pairs + tolerated_pairs == 0)
        == ((every i in 0..a {
          every j in i..size { judge(i, j) is :fits and judge(j, i) is :fits }
        }) and every j in a..b { judge(a, j) is :fits and judge(j, a) is :fits })

      (there, back) = (judge(a, b), judge(b, a))
      (from, to, worse) = if back.is_worse_than(there) { (b, a, back) } else { (a, b, there) }
      match worse {
        :fits => {}
        :tolerated => tolerated_pairs += 1
        :exceeds_by(excess) => {
          broken_pairs += 1
          worst.push(Miss { from, to, excess })

          // Waiting until the list has doubled spreads the cost of sorting it.
          if worst.size / 2 > worst_count { keep_worst(edit worst, worst_count) }
        }
      }
    }
  }

  keep_worst(edit worst, worst_count)
  Finding { broken_pairs, tolerated_pairs, worst }
}

fn keep_worst<D: Distance>(edit misses: List<Miss<D>>, count: WorstCount) {
  misses.sort_with((a, b) => a.excess > b.excess)
  misses.truncate(count)
}
