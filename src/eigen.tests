import math { tau }

// Checks the definition: a full set of orthonormal vectors, each of which the matrix only scales.
fn expect_decomposes(matrix: Matrix) {
  pairs = decompose(matrix)
  expect pairs.size == matrix.size
  for i, pair in pairs {
    if i > 0 { expect pairs[i - 1].value >= pair.value }
    for j, row in matrix {
      var image = 0.0, overlap = 0.0
      for k, entry in row {
        image += entry * pair.vector[k]
        overlap += pairs[j].vector[k] * pair.vector[k]
      }

      expect (image - pair.value * pair.vector[j]).abs() < 1e-11
      expect (overlap - if i == j { 1.0 } else { 0.0 }).abs() < 1e-11
    }
  }
}

type Index = Int where 0 <= it < 12

// Few values, so that eigenvalues often repeat, and some that are almost nothing.
table Entry | value: F64 {
  one       | 1.0
  minus_one | -1.0
  large     | 3.7
  small     | 1e-8
  tiny      | 1e-170
}

test "any symmetric matrix is decomposed" (last: Index, entries: List<(Index, Index, Entry)>) {
  size = last + 1
  var matrix = zeros(size)
  for (i, j, entry) in entries {
    matrix[i % size][j % size] = entry.value
    matrix[j % size][i % size] = entry.value
  }

  expect_decomposes(matrix)
}

test "a ring's eigenvalues are those of Frost's circle" {
  size = each(3..=30)
  var ring = zeros(size)
  for at in 0..size {
    ring[at][(at + 1) % size] = 1.0
    ring[(at + 1) % size][at] = 1.0
  }

  expect_decomposes(ring)
  for at, pair in decompose(ring) {
    expect (pair.value - 2.0 * (tau * F64((at + 1) / 2) / F64(size)).cos()).abs() < 1e-12
  }
}

test "entries whose squares underflow" { expect_decomposes([[0.0, 1e-170], [1e-170, 0.0]]) }
