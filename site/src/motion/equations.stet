// Solves a large, sparse set of linear equations many times over, by factoring it once as L D Lᵀ.
// The matrix has to be symmetric and positive definite.
import vectors { Vec3 }

data Entry { index: u32, value: F64 }

// Unknowns are eliminated in order of their ranks. A good order keeps the factors sparse.
pub type Matrix { ranks: List<u32>, rows: List<List<Entry>> }

// `order` lists each unknown once.
pub fn Matrix.new(order: [Size]) -> Matrix {
  var ranks = List.filled(order.size, u32(0))
  for rank, unknown in order { ranks[unknown] = u32(rank) }
  Matrix { ranks, rows: List.filled(order.size, List<Entry>()) }
}

// Adds to the entry in this row and column, and to its mirror image if it's off the diagonal.
pub fn Matrix.add(edit self, row: Size, column: Size, value: F64) {
  (one, other) = (@ranks[row], @ranks[column])
  @rows[max(one, other)].push(Entry { index: min(one, other), value })
}

pub type Factors { ranks: List<u32>, columns: List<List<Entry>>, diagonal: List<F64> }

pub fn Matrix.factor(self) -> Factors {
  size = @rows.size
  var columns = List.filled(size, List<Entry>()), diagonal = List<F64>()
  var dense = List.filled(size, 0.0), last_seen = List.filled(size, -1)
  for row, entries in @rows {
    for entry in entries { dense[entry.index] += entry.value }
    var pivot = replace(edit dense[row], 0.0)
    for column in filled_columns(row, entries, columns, edit last_seen) {
      value = replace(edit dense[column], 0.0)
      for below in columns[column] { dense[below.index] -= below.value * value }
      pivot -= value * value / diagonal[column]
      columns[column].push(Entry { index: u32(row), value: value / diagonal[column] })
    }

    diagonal.push(pivot)
  }

  Factors { ranks: @ranks, columns, diagonal }
}

// The columns in which a row of L has entries. An entry in one column leads to another, in the
// column whose number is that of the first one's top entry.
fn filled_columns(
  row: Size,
  entries: [Entry],
  columns: [List<Entry>],
  edit last_seen: List<Int>,
) -> List<Size> {
  var found = List<Size>()
  last_seen[row] = row
  for entry in entries {
    var column: Size = entry.index
    while last_seen[column] != row {
      last_seen[column] = row
      found.push(column)
      column = if columns[column].first() is some(top) { top.index } else { row }
    }
  }

  found.sorted()
}

// Solves for x, y and z at once, and leaves the answer in place of the right-hand side.
pub fn Factors.solve(self, edit values: List<Vec3<F64>>) {
  var ranked = List.filled(values.size, Vec3<F64>.zero())
  for unknown, rank in @ranks { ranked[rank] = values[unknown] }

  for column, entries in @columns {
    known = ranked[column]
    for entry in entries { ranked[entry.index] -= known * entry.value }
  }

  for column, entries in reverse @columns {
    var total = ranked[column] / @diagonal[column]
    for entry in entries { total -= ranked[entry.index] * entry.value }
    ranked[column] = total
  }

  for unknown, rank in @ranks { values[unknown] = ranked[rank] }
}
