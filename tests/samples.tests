// Tables for the other tests.

import examiner { Table }

// With so few values, ties and zeros are common.
pub type Small = Int where -1 <= it <= 9
pub type Count = Int where 0 <= it <= 6

// Takes the top left corner of a generated grid.
pub fn corner<N: Plain>(grid: [[N; 6]; 6], size: Count) -> List<List<N>> {
  List.filled_by(size, a => List.filled_by(size, b => grid[a][b]))
}

pub fn small_rows(grid: [[Small; 6]; 6], size: Count) -> List<List<Int>> {
  List.filled_by(size, a => List.filled_by(size, b => Int(grid[a][b])))
}

// Mirrors the upper half, and puts zeros on the diagonal.
pub fn mirrored<N: Addable>(rows: [List<N>]) -> List<List<N>> {
  List.filled_by(rows.size, a => {
    List.filled_by(rows.size, b => if a == b { 0 } else { rows[min(a, b)][max(a, b)] })
  })
}

// Three items in a row, of which the outer two are `direct` apart.
pub fn three<D: examiner.Distance>(first: D, second: D, direct: D) -> Table<D> {
  Table<D>.from_rows([[0, first, direct], [first, 0, second], [direct, second, 0]])
}
