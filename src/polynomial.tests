fn with_roots(roots: [Int]) -> Polynomial {
  var product = of([1])
  for root in roots {
    var next = product.times(-root)
    next.add(product, power: 1)
    product = next
  }

  product
}

test "adding and multiplying" {
  expect with_roots([1, 2, -3]) == of([6, -7, 0, 1])

  var sum = of([1, 1])
  sum.add(of([2, 0, 3]), -2, power: 1)
  expect sum == of([1, -3, 0, -6])
}

test "roots are rounded to the nearest" {
  expect of([-2, 0, 1]).roots(1_000_000_000) == [1_414_213_562, -1_414_213_562]
  expect of([0, -3, 0, 1]).roots(1_000_000_000) == [1_732_050_808, 0, -1_732_050_808]
  expect of([1]).roots(10).is_empty()
}

test "a root that's repeated 30 times loses no digits" {
  roots = List.filled(30, 1001) + List.filled(30, 1000)
  expect with_roots(roots).roots(1000) == roots.map(root => root * 1000)
}

test "roots that round alike are all kept" {
  // (x² - 101)(x - 10)
  expect of([1010, -101, -10, 1]).roots(1) == [10, 10, -10]
}

type Root = Int where -20 <= it <= 20
type Roots = List<Root> where it.size <= 16

test "finds the roots that a polynomial was made from" (roots: Roots, scale: u8) {
  factor = Int(scale) + 1
  wanted = roots.map(root => Int(root))
  expect with_roots(wanted).roots(factor) == wanted.sorted().reversed().map(root => root * factor)
}
