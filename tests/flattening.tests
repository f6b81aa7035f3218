// Remedies that put every pair at one distance.

import examiner

fn first(count: Size) -> List<Int> { List.filled_by(count, at => at) }

fn hours_until(from: Int, to: Int) -> Int { (to - from).floor_mod(24) }

test "the shorter way around a clock is recommended, and not the sum, which is always 24" {
  expect examiner.examine(first(24), hours_until).recommended()?.recipe() == "min(d(a, b), d(b, a))"
}
