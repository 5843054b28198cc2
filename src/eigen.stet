// Finds the eigenvalues and eigenvectors of a symmetric matrix. Householder reflections make it
// tridiagonal, and shifted QR sweeps then make it diagonal.

// A square matrix, as a list of rows.
pub type Matrix = List<List<F64>>

// The vector has length 1.
pub data Eigenpair { value: F64, vector: List<F64> }

// The matrix as it looks from `basis`, whose rows are orthonormal. `beside[i]` joins i and i + 1.
data Tridiagonal { diagonal: List<F64>, beside: List<F64>, basis: Matrix }

// A sweep or two for each eigenvalue is usual, and this shift always converges on finite numbers.
const max_sweeps_per_value = 30

// Relative to the largest entry, and not to the diagonal, which in a Hückel matrix is often all 0.
const negligible = F64.epsilon()

pub fn zeros(size: Size) -> Matrix { List.filled(size, List.filled(size, 0.0)) }

// Returns the pairs from the largest value to the smallest.
pub fn decompose(take matrix: Matrix) -> List<Eigenpair> {
  require matrix.all(row => row.size == matrix.size)
  claim result.size == (old matrix).size

  scale = normalize(edit matrix)
  var form = tridiagonalize(matrix)
  form.diagonalize()

  var pairs = List<Eigenpair>()
  for at, value in form.diagonal {
    pairs.push(Eigenpair { value: value * scale, vector: form.basis[at] })
  }

  pairs.sort_by(pair => -pair.value)
  pairs
}

// The same, but working through the rows and columns in `order`, which lists each of them once.
pub fn decompose_in_order(take matrix: Matrix, order: [Int]) -> List<Eigenpair> {
  require order.size == matrix.size
  claim result.size == order.size

  matrix = order.map(row => order.map(column => matrix[row][column]))
  var pairs = decompose(matrix)
  for edit pair in pairs {
    reordered = copy pair.vector
    for at, row in order { pair.vector[row] = reordered[at] }
  }

  pairs
}

pub fn dot(a: [F64], b: [F64]) -> F64 {
  require a.size == b.size

  var total = 0.0
  for at, x in a { total += x * b[at] }
  total
}

fn add_scaled(edit target: [F64], factor: F64, source: [F64]) {
  require target.size == source.size

  for at, x in source { target[at] += factor * x }
}

// Divides by the largest entry, which it returns, so that no square that matters underflows.
fn normalize(edit matrix: Matrix) -> F64 {
  var largest = F64.smallest_normal()
  for row in matrix {
    for x in row { largest = max(largest, x.abs()) }
  }

  for edit row in matrix {
    for edit x in row { x /= largest }
  }

  largest
}

// The unit normal of a mirror that reflects `column` onto its first axis, or none if it's there.
fn mirror_for(column: [F64]) -> List<F64>? {
  if column[1..].all(x => x.abs() <= negligible) { return none }

  var normal = copy column
  normal[0] += dot(column, column).sqrt().copysign(column[0])
  length = dot(normal, normal).sqrt()
  normal.map(x => x / length)
}

// Reflects each column of `rows`, from the column `first` on.
fn reflect_columns(edit rows: [List<F64>], first: Size, normal: [F64]) {
  var along = List.filled(rows[0].size - first, 0.0)
  for at, row in rows { add_scaled(edit along, normal[at], row[first..]) }
  for at, x in normal { add_scaled(edit rows[at][first..], -2.0 * x, along) }
}

fn tridiagonalize(take matrix: Matrix) -> Tridiagonal {
  size = matrix.size
  var basis = zeros(size)
  for at in 0..size { basis[at][at] = 1.0 }

  for first in 1..size {
    normal = mirror_for(matrix[first - 1][first..]) else continue
    for edit row in matrix[first - 1..] {
      along = dot(row[first..], normal)
      add_scaled(edit row[first..], -2.0 * along, normal)
    }

    reflect_columns(edit matrix[first..], first, normal)
    reflect_columns(edit basis[first..], 0, normal)
  }

  Tridiagonal {
    diagonal: List.filled_by(size, at => matrix[at][at]),
    beside: List.filled_by(max(size - 1, 0), at => matrix[at][at + 1]),
    basis,
  }
}

fn Tridiagonal.diagonalize(edit self) {
  for last in reverse 1..@diagonal.size {
    var sweeps = 0
    while not (@beside[last - 1].abs() <= negligible) {
      if sweeps == max_sweeps_per_value {
        // Where hundreds of values are equal, each sweep's own rounding errors, which grow with the
        // rows that it crosses, can keep this entry just above negligible.
        if @beside[last - 1].abs() <= negligible * F64(@diagonal.size) { break }
        panic("the QR sweeps didn't converge")
      }

      sweeps += 1

      var first = last - 1
      while first > 0 and @beside[first - 1].abs() > negligible { first -= 1 }
      @sweep(first, last)
    }
  }
}

// Wilkinson's shift: of the two eigenvalues of the block that ends at `last`, the nearer to its
// end.
fn Tridiagonal.shift(self, last: Size) -> F64 {
  half_gap = (@diagonal[last - 1] - @diagonal[last]) / 2.0
  link = @beside[last - 1]
  @diagonal[last] - link * link / (half_gap + half_gap.hypot(link).copysign(half_gap))
}

// One implicit QR step on `first..=last`. Each rotation pushes the stray entry that the one before
// it made, the bulge, one row down, until it falls off the end.
fn Tridiagonal.sweep(edit self, first: Size, last: Size) {
  var lead = @diagonal[first] - @shift(last), bulge = @beside[first]
  for at in first..last {
    length = lead.hypot(bulge)
    cos = lead / length
    sin = bulge / length
    if at > first { @beside[at - 1] = length }

    (upper, link, lower) = (@diagonal[at], @beside[at], @diagonal[at + 1])
    @diagonal[at] = cos * cos * upper + 2.0 * cos * sin * link + sin * sin * lower
    @diagonal[at + 1] = sin * sin * upper - 2.0 * cos * sin * link + cos * cos * lower
    @beside[at] = cos * sin * (lower - upper) + (cos * cos - sin * sin) * link
    rotate(edit @basis[at], edit @basis[at + 1], cos, sin)

    if at + 1 < last {
      lead = @beside[at]
      bulge = sin * @beside[at + 1]
      @beside[at + 1] *= cos
    }
  }
}

fn rotate(edit a: [F64], edit b: [F64], cos: F64, sin: F64) {
  require a.size == b.size

  for at in 0..a.size {
    (x, y) = (a[at], b[at])
    a[at] = cos * x + sin * y
    b[at] = cos * y - sin * x
  }
}
