// Just enough linear algebra for Newton's method. An edge cuts only a few of a tool's materials, so
// most numbers here are zero, and those are passed over.
import ./layout { Layout }

data Entry { position: Size, value: F64 }

// A vector that's zero apart from its entries, which are in order.
pub type Sparse { entries: List<Entry> }

pub fn Sparse.new() -> Sparse { Sparse { entries: [] } }

pub fn Sparse.of(vector: [F64]) -> Sparse {
  Sparse { entries: List.filled_by(vector.size, i => Entry { position: i, value: vector[i] }) }
}

pub fn Sparse.add(edit self, position: Size, value: F64) {
  at = @entries.partition_point(entry => entry.position < position)
  if @entries.get(at)?.position == position {
    @entries[at].value += value
  } else {
    @entries.insert(at, Entry { position, value })
  }
}

// Adds `factor` times another.
pub fn Sparse.add_scaled(edit self, other: Sparse, factor: F64) {
  for entry in other.entries { @add(entry.position, factor * entry.value) }
}

// Adds `factor` times this to a vector.
pub fn Sparse.add_to(self, edit vector: [F64], factor: F64) {
  for entry in @entries { vector[entry.position] += factor * entry.value }
}

pub fn Sparse.divided_by(self, divisor: F64) -> Sparse {
  Sparse { entries: @entries.map(entry => Entry { ..entry, value: entry.value / divisor }) }
}

pub fn Sparse.dot(self, vector: [F64]) -> F64 {
  @entries.sum(entry => vector[entry.position] * entry.value)
}

// A symmetric, positive definite matrix, which is zero outside its layout's cells.
pub type Symmetric { layout: Frozen<Layout>, cells: List<F64> }

pub fn Symmetric.diagonal(layout: Frozen<Layout>, numbers: [F64]) -> Symmetric {
  var cells = List.filled(layout.rows.size, 0.0)
  for i, number in numbers { cells[layout.cells[i][i]] = number }
  Symmetric { layout, cells }
}

// Adds `weight` times the vector's outer product with itself.
pub fn Symmetric.add_outer(edit self, vector: Sparse, weight: F64) {
  for down in vector.entries {
    row = @layout.cells[down.position]
    for across in vector.entries {
      if across.position > down.position { break }
      @cells[row[across.position]] += weight * down.value * across.value
    }
  }
}

// A matrix as a lower triangle times its own transpose, which is Cholesky's factoring.
pub type Factored { layout: Frozen<Layout>, cells: List<F64> }

pub fn Symmetric.factor(self) -> Factored {
  (starts, rows) = (@layout.starts, @layout.rows)

  // Until a cell is found, it has how much of the matrix's is made up by the columns before it.
  var lower = List.filled(@cells.size, 0.0)
  for k in 0..@layout.size {
    (top, end) = (starts[k], starts[k + 1])
    lower[top] = (@cells[top] - lower[top]).sqrt()
    for down in top + 1..end {
      found = (@cells[down] - lower[down]) / lower[top]
      lower[down] = found
      row = @layout.cells[rows[down]]
      for across in top + 1..=down { lower[row[rows[across]]] += found * lower[across] }
    }
  }

  Factored { layout: @layout, cells: lower }
}

// Returns the x for which the matrix times x is `vector`.
pub fn Factored.solve(self, vector: [F64]) -> List<F64> { @solve_upper(@solve_lower(vector)) }

// The second half of `solve`. If the matrix is the precision of some estimates, this turns a
// standard normal vector into a likely error of theirs.
pub fn Factored.solve_upper(self, take vector: List<F64>) -> List<F64> {
  (starts, rows) = (@layout.starts, @layout.rows)
  var answer = vector
  for k in reverse 0..@layout.size {
    top = starts[k]
    var rest = answer[rows[top]]
    for cell in reverse top + 1..starts[k + 1] { rest -= @cells[cell] * answer[rows[cell]] }
    answer[rows[top]] = rest / @cells[top]
  }

  answer
}

// Returns vᵀ·M⁻¹·v. If the matrix is the precision of some estimates, that's the variance of
// their sum, weighted by the vector.
pub fn Factored.variance_along(self, vector: [F64]) -> F64 {
  @solve_lower(vector).sum(number => number * number)
}

pub fn Factored.ln_determinant(self) -> F64 {
  2.0 * @layout.starts[..@layout.size].sum(top => @cells[top].ln())
}

// The first half of `solve`. If the matrix is the covariance of some vectors, this makes their
// numbers independent, with a variance of 1.
pub fn Factored.solve_lower(self, vector: [F64]) -> List<F64> {
  (starts, rows) = (@layout.starts, @layout.rows)

  // Until a number is found, its place has how much of the vector's is made up by those before it.
  var answer = List.filled(vector.size, 0.0)
  for k in 0..@layout.size {
    top = starts[k]
    found = (vector[rows[top]] - answer[rows[top]]) / @cells[top]
    answer[rows[top]] = found
    for cell in top + 1..starts[k + 1] { answer[rows[cell]] += found * @cells[cell] }
  }

  answer
}

// Adds `factor` times `other` to a vector.
pub fn add_scaled(edit vector: [F64], other: [F64], factor: F64) {
  for i, edit number in vector { number += factor * other[i] }
}

test "a small system is solved" {
  // This is [[2, 2, 3], [2, 6, 6], [3, 6, 12]], whose determinant is 42.
  var matrix = Symmetric.diagonal(Frozen.of(Layout(3, [[0, 1, 2]], :as_given)), [1.0, 2.0, 3.0])
  matrix.add_outer(Sparse.of([1.0, 2.0, 3.0]), 1.0)
  factored = matrix.factor()
  expect factored.solve([6.0, 8.0, 21.0]).map(x => x.round_to(9)) == [1.0, -1.0, 2.0]
  expect factored.variance_along([6.0, 8.0, 21.0]).is_near(40.0, 1e-9)
  expect factored.ln_determinant().exp().is_near(42.0, 1e-9)
}
