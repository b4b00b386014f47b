// Just enough linear algebra for Newton's method on a few unknowns.

// A symmetric, positive definite matrix. Only the cells up to the diagonal are kept.
pub type Symmetric { rows: List<List<F64>> }

pub fn Symmetric.diagonal(cells: [F64]) -> Symmetric {
  Symmetric { rows: List.filled_by(cells.size, i => List.filled(i, 0.0) + [cells[i]]) }
}

// Adds `weight` times the vector's outer product with itself.
pub fn Symmetric.add_outer(edit self, vector: [F64], weight: F64) {
  for i, edit row in @rows {
    if vector[i] == 0.0 { continue }
    for j, edit cell in row { cell += weight * vector[i] * vector[j] }
  }
}

// A matrix as a lower triangle times its own transpose, which is Cholesky's factoring.
pub type Factored { rows: List<List<F64>> }

pub fn Symmetric.factor(self) -> Factored {
  var lower = @rows
  for i in 0..lower.size {
    for j in 0..=i {
      rest = lower[i][j] - dot(lower[i][..j], lower[j][..j])
      lower[i][j] = if i == j { rest.sqrt() } else { rest / lower[j][j] }
    }
  }

  Factored { rows: lower }
}

// Returns the x for which the matrix times x is `vector`.
pub fn Factored.solve(self, vector: [F64]) -> List<F64> { @solve_upper(@solve_lower(vector)) }

// The second half of `solve`. If the matrix is the precision of some estimates, this turns a
// standard normal vector into a likely error of theirs.
pub fn Factored.solve_upper(self, take vector: List<F64>) -> List<F64> {
  var answer = vector
  for i in reverse 0..answer.size {
    answer[i] /= @rows[i][i]
    for j in 0..i { answer[j] -= @rows[i][j] * answer[i] }
  }

  answer
}

// Returns vᵀ·M⁻¹·v. If the matrix is the precision of some estimates, that's the variance of
// their sum, weighted by the vector.
pub fn Factored.variance_along(self, vector: [F64]) -> F64 {
  half = @solve_lower(vector)
  dot(half, half)
}

pub fn Factored.ln_determinant(self) -> F64 { 2.0 * @rows.sum(row => row[row.size - 1].ln()) }

// The first half of `solve`. If the matrix is the covariance of some vectors, this makes their
// numbers independent, with a variance of 1.
pub fn Factored.solve_lower(self, vector: [F64]) -> List<F64> {
  var answer = List<F64>()
  for i, row in @rows { answer.push((vector[i] - dot(answer, row)) / row[i]) }
  answer
}

// Goes as far as `short` does.
pub fn dot(short: [F64], long: [F64]) -> F64 {
  var total = 0.0
  for i, number in short { total += number * long[i] }
  total
}

// Adds `factor` times `other` to a vector.
pub fn add_scaled(edit vector: [F64], other: [F64], factor: F64) {
  for i, edit number in vector { number += factor * other[i] }
}

test "a small system is solved" {
  // This is [[2, 2, 3], [2, 6, 6], [3, 6, 12]], whose determinant is 42.
  var matrix = Symmetric.diagonal([1.0, 2.0, 3.0])
  matrix.add_outer([1.0, 2.0, 3.0], 1.0)
  factored = matrix.factor()
  expect factored.solve([6.0, 8.0, 21.0]).map(x => x.round_to(9)) == [1.0, -1.0, 2.0]
  expect factored.variance_along([6.0, 8.0, 21.0]).is_near(40.0, 1e-9)
  expect factored.ln_determinant().exp().is_near(42.0, 1e-9)
}
