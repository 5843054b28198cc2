// One round of the Hückel method: build the matrix, find its orbitals, fill them, and see where
// that puts the electrons. Energies are in units of β, measured from α.
import ./eigen { Eigenpair, Matrix }
import ./filling { Filling, Level }
import ./molecule { Bond, Molecule }

// Where the π electrons are: a net charge for each atom, and a π bond order for each bond.
pub data Density { charges: List<F64>, orders: List<F64> }

// The highest occupied level, and each atom's share of it.
pub data Frontier { level: Level, shares: List<F64> }

pub data Solution {
  filling: Filling,
  density: Density,
  frontier: Frontier?,  // It's none if there are no electrons.
}

// In ångströms for each unit of π bond order, from Coulson and Gołębiewski.
const shortening = 0.18

// How far an atom's level sinks for each unit of positive charge: Streitwieser's ω.
const omega = 1.4

// A bond's k holds at benzene's bond order, and falls by a factor of e for each `decay_length` that
// the bond is longer than that, as in Longuet-Higgins and Salem.
const reference_order = 2.0 / 3.0
const decay_length = 0.3106

// In ångströms.
pub fn bond_length(molecule: Molecule, bond: Bond, order: F64) -> F64 {
  molecule.atoms[bond.from].radius + molecule.atoms[bond.to].radius - shortening * order
}

// The textbook matrix, which depends only on the kinds of atom and which are bonded.
pub fn plain_matrix(molecule: Molecule) -> Matrix {
  var matrix = eigen.zeros(molecule.atoms.size)
  for at, atom in molecule.atoms { matrix[at][at] = atom.h }
  for bond in molecule.bonds {
    k = molecule.atoms[bond.from].k * molecule.atoms[bond.to].k
    matrix[bond.from][bond.to] = k
    matrix[bond.to][bond.from] = k
  }

  matrix
}

// The matrix for electrons that are spread as `density` says. A positive atom holds its electrons
// more tightly, and a shorter bond shares them more strongly.
pub fn matrix_for(molecule: Molecule, density: Density) -> Matrix {
  var matrix = plain_matrix(molecule)
  for at, charge in density.charges { matrix[at][at] += omega * charge }
  for at, bond in molecule.bonds {
    stretch =
      bond_length(molecule, bond, density.orders[at]) - bond_length(molecule, bond, reference_order)
    matrix[bond.from][bond.to] *= (-stretch / decay_length).exp()
    matrix[bond.to][bond.from] = matrix[bond.from][bond.to]
  }

  matrix
}

pub fn solve_plain(molecule: Molecule) -> Solution {
  claim result.density.charges.size == molecule.atoms.size
  claim result.density.orders.size == molecule.bonds.size
  claim result.filling.electrons.size == molecule.atoms.size
  claim result.filling.electrons.sum()
    == molecule.atoms.sum(atom => atom.electrons) - molecule.charge

  solve(molecule, plain_matrix(molecule))
}

pub fn solve(molecule: Molecule, take matrix: Matrix) -> Solution {
  require matrix.size == molecule.atoms.size
  claim result.density.charges.size == molecule.atoms.size
  claim result.density.orders.size == molecule.bonds.size
  claim result.filling.electrons.size == molecule.atoms.size
  claim result.filling.electrons.sum()
    == molecule.atoms.sum(atom => atom.electrons) - molecule.charge
  claim (result.frontier is none) == (molecule.electrons == 0)
  claim if result.frontier is some(Frontier { level, shares }) {
    level == result.filling.highest_occupied()
      and shares.size == molecule.atoms.size
      and every share in shares { not (share < 0.0) }
  }

  // Rounding errors depend on the order of the arithmetic, and charges that oscillate magnify them.
  // The standard order makes them the same however the molecule was listed.
  orbitals = eigen.decompose_in_order(matrix, molecule.symmetry.standard_order)
  filled =
    filling.fill(orbitals.map(orbital => filling.depth_of(orbital.value)), molecule.electrons)
  Solution {
    density: density_of(molecule, orbitals, filled),
    frontier: filled.highest_occupied()
      .map(level => Frontier { level, shares: shares_of(orbitals, level) }),
    filling: filled,
  }
}

// The square of each atom's coefficient. If the level has several orbitals, any mix of them is as
// good as the ones that we found, and only their mean is the same for every mix.
fn shares_of(orbitals: [Eigenpair], level: Level) -> List<F64> {
  claim result.size == orbitals.size and every share in result { not (share < 0.0) }

  var shares = List.filled(orbitals.size, 0.0)
  for orbital in orbitals[level.start..level.end] {
    for at, weight in orbital.vector { shares[at] += weight * weight / F64(level.size()) }
  }

  shares
}

fn density_of(molecule: Molecule, orbitals: [Eigenpair], filled: Filling) -> Density {
  var charges = molecule.atoms.map(atom => F64(atom.electrons))
  var orders = List.filled(molecule.bonds.size, 0.0)
  for level in filled.levels() {
    // Any mix of a level's orbitals is as good as the one that we found. Only spreading its
    // electrons evenly gives the same density for every mix.
    per_orbital = F64(filled.electrons_in(level).sum()) / F64(level.size())
    for orbital in orbitals[level.start..level.end] {
      for at, weight in orbital.vector { charges[at] -= per_orbital * weight * weight }
      for at, bond in molecule.bonds {
        // The parentheses make it round the same way whichever atom was listed first.
        orders[at] += per_orbital * (orbital.vector[bond.from] * orbital.vector[bond.to])
      }
    }
  }

  Density { charges, orders }
}
