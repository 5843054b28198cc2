// Polynomials with whole coefficients, and their roots. The arithmetic is exact, because floats
// lose most of their digits at a repeated root, and a molecule's levels are often repeated.
import big { Integer }

// The coefficient of xⁿ is at index n.
pub data Polynomial { coefficients: List<Integer> = [] }

pub fn of(coefficients: [Int]) -> Polynomial {
  Polynomial { coefficients: coefficients.map(n => Integer.from_int(n)) }
}

// Adds `other` times `factor` times x to the `power`.
pub fn Polynomial.add(edit self, other: Polynomial, factor: Int = 1, power: Size = 0) {
  if factor == 0 { return }

  @coefficients.grow_to(other.coefficients.size + power, Integer.from_int(0))
  for at, coefficient in other.coefficients {
    if coefficient.is_zero() { continue }
    @coefficients[at + power] = @coefficients[at + power].add(coefficient.mul_int(factor))
  }
}

pub fn Polynomial.times(self, factor: Int) -> Polynomial {
  Polynomial { coefficients: @coefficients.map(coefficient => coefficient.mul_int(factor)) }
}

// Each root times `scale`, to the nearest whole number, largest first and as often as it's
// repeated. The highest coefficient has to be 1, and every root has to be real.
pub fn Polynomial.roots(self, scale: Int) -> List<Int> {
  require @coefficients.last() == Integer.from_int(1) and scale > 0

  degree = @coefficients.size - 1
  in_halves = @stretched(2 * scale)
  var bound = 2 * scale
  while in_halves.roots_above(bound) > 0 or in_halves.roots_above(-bound) < degree { bound *= 2 }

  in_halves.ceilings_between(
    Mark { x: -bound, roots_above: degree },
    Mark { x: bound, roots_above: 0 },
  ).map(halves => halves.floor_div(2))
}

// The polynomial whose roots are `factor` times as large.
fn Polynomial.stretched(self, factor: Int) -> Polynomial {
  var coefficients = copy @coefficients, power = Integer.from_int(1)
  for at in reverse 0..coefficients.size {
    coefficients[at] = coefficients[at].mul(power)
    power = power.mul_int(factor)
  }

  Polynomial { coefficients }
}

data Mark { x: Int, roots_above: Int }

// The roots above `low` and up to `high`, each rounded up, by bisection.
fn Polynomial.ceilings_between(self, low: Mark, high: Mark) -> List<Int> {
  count = low.roots_above - high.roots_above
  if count == 0 or high.x - low.x == 1 { return List.filled(count, high.x) }

  x = low.x + (high.x - low.x) / 2
  roots_above = if count > 1 {
    @roots_above(x)
  } else {
    // The sign flips at each root, and is far quicker to find than a count.
    sign_past_root = if low.roots_above % 2 == 0 { 1 } else { -1 }
    if @value_at(x).sign() == sign_past_root { low.roots_above } else { high.roots_above }
  }

  middle = Mark { x, roots_above }
  @ceilings_between(middle, high) + @ceilings_between(low, middle)
}

fn Polynomial.value_at(self, x: Int) -> Integer {
  var value = Integer.from_int(0)
  for _, coefficient in reverse @coefficients { value = value.mul_int(x).add(coefficient) }
  value
}

// Moves the origin to x, and counts the coefficients' changes of sign. That's Descartes' rule,
// which is exact when every root is real.
fn Polynomial.roots_above(self, x: Int) -> Int {
  var moved = copy @coefficients
  for done in 1..moved.size {
    for at in reverse done..moved.size { moved[at - 1] = moved[at - 1].add(moved[at].mul_int(x)) }
  }

  var signs = moved.map(coefficient => coefficient.sign()).filter(sign => sign != 0)
  signs.dedup()
  signs.size - 1
}
