// A slow, plain version of what the rings do. It shares no arithmetic with the program: it writes
// out every term of the determinant, keeps those that it's asked for, and finds the roots in
// floats.
import ./model
import ./molecule { Molecule }

// One term of det(x - A). Its coefficients start with the constant.
data Term { coefficients: List<F64>, rings: List<List<Size>> }

fn are_bonded(molecule: Molecule, a: Size, b: Size) -> Bool {
  molecule.bonds.any(bond => (bond.from, bond.to) == (a, b) or (bond.from, bond.to) == (b, a))
}

// Each way to send every atom to itself or a neighbor, with no two sent to the same one.
fn permutations(molecule: Molecule) -> List<List<Size>> {
  atoms = List.filled_by(molecule.atoms.size, at => Size(at))
  var found: List<List<Size>> = [[]]
  for from in atoms {
    choices = atoms.filter(to => to == from or are_bonded(molecule, from, to))
    found = found.flat_map(sent => choices.filter(to => not sent.has(to)).map(to => sent + [to]))
  }

  found
}

fn term_of(molecule: Molecule, sent: [Size]) -> Term {
  kinds = model.parameters_of(molecule)
  var term = Term { coefficients: [1.0], rings: [] }
  for start in 0..sent.size {
    var cycle: List<Size> = [start]
    while sent[cycle[cycle.size - 1]] != start { cycle.push(sent[cycle[cycle.size - 1]]) }
    if cycle.min() != start { continue }

    if cycle.size == 1 {
      (lower, higher) = (term.coefficients + [0.0], [0.0] + term.coefficients)
      term.coefficients = List.filled_by(lower.size, n => higher[n] - kinds[start].h * lower[n])
      continue
    }

    var factor = -1.0
    for atom in cycle { factor *= kinds[atom].k * kinds[sent[atom]].k }
    term.coefficients = term.coefficients.map(c => c * factor)
    if cycle.size > 2 {
      backward = [cycle[0]] + cycle[1..].reversed()
      term.rings.push(if cycle < backward { cycle } else { backward })
    }
  }

  term
}

fn terms(molecule: Molecule) -> List<Term> {
  permutations(molecule).map(sent => term_of(molecule, sent))
}

fn value(coefficients: [F64], x: F64) -> F64 {
  List.filled_by(coefficients.size, n => coefficients[n] * x.powi(n)).sum()
}

// There's one root between each two of the derivative's, and a repeated root is one of those.
fn roots(coefficients: [F64]) -> List<F64> {
  degree = coefficients.size - 1
  if degree == 0 { return [] }

  derivative = List.filled_by(degree, n => F64(n + 1) * coefficients[n + 1])
  fences = [10.0] + roots(derivative) + [-10.0]
  List.filled_by(degree, at => {
    var high = fences[at], low = fences[at + 1]
    for end in [high, low] {
      noise = 1e-14 * value(coefficients.map(c => c.abs()), max(end.abs(), 0.1))
      if value(coefficients, end).abs() <= noise { return end }
    }

    for _ in 0..60 {
      middle = (low + high) / 2.0
      if (value(coefficients, middle) > 0.0) == (at % 2 == 0) {
        high = middle
      } else {
        low = middle
      }
    }

    high
  })
}

fn levels_from(molecule: Molecule, kept: [Term]) -> List<F64> {
  var sum = List.filled(molecule.atoms.size + 1, 0.0)
  for term in kept {
    for n, coefficient in term.coefficients { sum[n] += coefficient }
  }

  roots(sum)
}

pub fn reference_levels(molecule: Molecule) -> List<F64> {
  levels_from(molecule, terms(molecule).filter(term => term.rings.is_empty()))
}

// Each electron goes in the deepest orbital that has room.
fn energy_in(levels: [F64], molecule: Molecule) -> F64 {
  electrons = model.parameters_of(molecule).sum(kind => kind.electrons) - molecule.charge
  List.filled_by(electrons, electron => levels[electron / 2]).sum()
}

pub fn resonance_energy(molecule: Molecule) -> F64? {
  if terms(molecule).all(term => term.rings.is_empty()) { return none }
  energy_in(model.plain(molecule).levels, molecule)
    - energy_in(reference_levels(molecule), molecule)
}

pub fn effect(molecule: Molecule, ring: [Size]) -> F64 {
  kept = terms(molecule).filter(term => term.rings.all(other => other == ring))
  energy_in(levels_from(molecule, kept), molecule) - energy_in(reference_levels(molecule), molecule)
}

pub fn rings(molecule: Molecule, max_size: Int) -> List<List<Size>> {
  all = Set.of(terms(molecule).flat_map(term => term.rings)).keys().sorted()
  all.filter(ring => ring.size <= max_size).sorted_by(ring => ring.size)
}
