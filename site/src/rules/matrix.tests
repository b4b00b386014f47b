import random
import ./layout { SolvingOrder }

test "a sparse system is solved in either order, and has the same determinant" (seed: Int) {
  var rng = random.new(seed), vectors = List<Sparse>()
  size = 1 + rng.below(40)
  for _ in 0..rng.below(2 * size) {
    var vector = Sparse()
    for _ in 0..1 + rng.below(4) { vector.add(rng.below(size), rng.normal()) }
    vectors.push(vector)
  }

  // The matrix is the identity plus each vector's outer product, so this is it times `answer`.
  answer = List.filled_by(size, i => F64(i % 7) - 2.5)
  var product = copy answer
  for vector in vectors { vector.add_to(edit product, vector.dot(answer)) }

  groups = vectors.map(vector => vector.entries.map(entry => entry.position))
  determinants = SolvingOrder.all.map(order => {
    var matrix = Symmetric.diagonal(Frozen.of(Layout(size, groups, order)), List.filled(size, 1.0))
    for vector in vectors { matrix.add_outer(vector, 1.0) }
    factored = matrix.factor()
    for i, found in factored.solve(product) { expect found.is_near(answer[i], 1e-9) }
    factored.ln_determinant()
  })

  expect determinants[0].is_near(determinants[1], 1e-9)
}
