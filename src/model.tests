// A slow, plain version of one round, written from the method's formulas. It shares no arithmetic
// with the program: it finds the orbitals by Jacobi's rotations, and places one electron at a time.
// Nor does it share the atoms' parameters, which it reads from the table that README.md publishes.
import ./molecule { Molecule }
import ./readme

pub data Parameters { symbol: Text, electrons: Int, max_bonds: Int, h: F64, k: F64, radius: F64 }

fn parameters_in(row: [Text]) -> Parameters? {
  [symbol, _, electrons, max_bonds, h, k, radius] = row else return none
  Parameters {
    symbol,
    electrons: try electrons.to_int(),
    max_bonds: try max_bonds.to_int(),
    h: try h.to_float(),
    k: try k.to_float(),
    radius: try radius.to_float(),
  }
}

pub const published: List<Parameters> =
  readme.table_rows("Atom").map(row => parameters_in(row) else panic("not an atom's row"))

pub fn parameters_of(molecule: Molecule) -> List<Parameters> {
  molecule.atoms.map(atom => {
    published.first_where(row => row.symbol == atom.symbol) else panic("README.md lacks an atom")
  })
}

pub data Round {
  levels: List<F64>,
  electrons: List<Int>,
  charges: List<F64>,
  orders: List<F64>,
  lengths: List<F64>,
  frontier_shares: List<F64>,  // This is empty if there are no electrons.
  frontier_orbitals: Int,      // How many orbitals those shares are spread over.
}

data Orbital { level: F64, weights: List<F64> }

fn turn(edit rows: List<List<F64>>, p: Int, q: Int, angle: F64) {
  (cos, sin) = (angle.cos(), angle.sin())
  for k in 0..rows.size {
    (x, y) = (rows[p][k], rows[q][k])
    rows[p][k] = cos * x + sin * y
    rows[q][k] = cos * y - sin * x
  }
}

fn orbitals_of(take matrix: List<List<F64>>) -> List<Orbital> {
  n = matrix.size
  var weights = List.filled_by(n, i => List.filled_by(n, j => if i == j { 1.0 } else { 0.0 }))
  for _ in 0..20 {
    for p in 0..n {
      for q in 0..p {
        if matrix[p][q].abs() < 1e-15 { continue }
        angle = (2.0 * matrix[p][q] / (matrix[p][p] - matrix[q][q])).atan() / 2.0
        turn(edit weights, p, q, angle)
        turn(edit matrix, p, q, angle)
        transposed = List.filled_by(n, i => List.filled_by(n, j => matrix[j][i]))
        matrix = transposed
        turn(edit matrix, p, q, angle)
      }
    }
  }

  List
    .filled_by(n, i => Orbital { level: matrix[i][i], weights: weights[i] })
    .sorted_by(orbital => -orbital.level)
}

// What the orbitals say when the matrix is built from these charges and bond orders.
pub fn round(molecule: Molecule, charges: [F64], orders: [F64]) -> Round {
  atoms = parameters_of(molecule)
  var matrix = List.filled(atoms.size, List.filled(atoms.size, 0.0))
  for i, atom in atoms { matrix[i][i] = atom.h + 1.4 * charges[i] }
  for i, bond in molecule.bonds {
    k = atoms[bond.from].k * atoms[bond.to].k * (0.18 * (orders[i] - 2.0 / 3.0) / 0.3106).exp()
    matrix[bond.from][bond.to] = k
    matrix[bond.to][bond.from] = k
  }

  orbitals = orbitals_of(matrix)
  all = List.filled_by(atoms.size, i => i)
  peers = all.map(i => all.filter(j => (orbitals[i].level - orbitals[j].level).abs() <= 1e-6))
  var electrons = List.filled(atoms.size, 0), last_level = List<Int>()
  for _ in 0..atoms.sum(atom => atom.electrons) - molecule.charge {
    deepest = electrons.find_where(count => count < 2) else panic("no room")
    emptiest = peers[deepest].min_by(j => electrons[j]) else panic("an orbital is its own peer")
    electrons[emptiest] += 1
    last_level = peers[emptiest]
  }

  // The highest orbital's shares are where the last electron is, if it's spread over its level.
  last_electron = all.map(i => if last_level.has(i) { 1.0 / F64(last_level.size) } else { 0.0 })

  per_orbital = peers.map(level => F64(level.sum(j => electrons[j])) / F64(level.size))
  new_orders = molecule.bonds.map(bond => density(orbitals, per_orbital, bond.from, bond.to))
  Round {
    levels: orbitals.map(orbital => orbital.level),
    electrons,
    charges: all.map(i => F64(atoms[i].electrons) - density(orbitals, per_orbital, i, i)),
    orders: new_orders,
    lengths: List.filled_by(new_orders.size, i => {
      atoms[molecule.bonds[i].from].radius
        + atoms[molecule.bonds[i].to].radius
        - 0.18 * new_orders[i]
    }),
    frontier_shares: if last_level.is_empty() {
      []
    } else {
      all.map(i => density(orbitals, last_electron, i, i))
    },
    frontier_orbitals: last_level.size,
  }
}

// With no charges, and benzene's bond order everywhere, the feedback changes nothing.
pub fn plain(molecule: Molecule) -> Round {
  round(
    molecule,
    List.filled(molecule.atoms.size, 0.0),
    List.filled(molecule.bonds.size, 2.0 / 3.0),
  )
}

// The charges that each of the first rounds finds, starting from the plain method. The step starts
// at a half, is halved when the last one overshot by more than half, and otherwise grows by a
// tenth.
pub fn history(molecule: Molecule, rounds: Int) -> List<List<F64>> {
  start = plain(molecule)
  atom_count = start.charges.size
  var assumed = start.charges + start.orders, step = 0.5, found = List<List<F64>>()
  var before = List.filled(assumed.size, 0.0)
  for _ in 0..rounds {
    next = round(molecule, assumed[..atom_count], assumed[atom_count..])
    found.push(next.charges)
    targets = next.charges + next.orders
    misses = List.filled_by(assumed.size, i => targets[i] - assumed[i])
    overshot =
      List.filled_by(assumed.size, i => (misses[i] + before[i] / 2.0) * before[i]).sum() < 0.0
    step = (step * if overshot { 0.5 } else { 1.1 }).clamp(1.0 / 32.0, 0.5)
    for i, miss in misses { assumed[i] += step * miss }
    before = misses
  }

  found
}

fn density(orbitals: [Orbital], per_orbital: [F64], a: Int, b: Int) -> F64 {
  var total = 0.0
  for i, orbital in orbitals {
    total += per_orbital[i] * orbital.weights[a] * orbital.weights[b]
  }

  total
}
