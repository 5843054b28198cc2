// Measures how much a molecule gains or loses by having a ring.
import graph
import ./eigen
import ./filling
import ./huckel
import ./molecule { Bond, Molecule }

// The topological resonance energy, in |β|: how much deeper the electrons lie in the plain method
// than they would with the same atoms and bonds if nothing could travel all the way around the
// ring. It's none unless there's just one ring.
pub fn resonance_energy(molecule: Molecule) -> F64? {
  // The molecule is connected, so one bond fewer would be a tree, and one more a second ring.
  if molecule.bonds.size != molecule.atoms.size { return none }

  with_ring = huckel.solve_plain(molecule).filling
  without_ring = filling.fill(depths_without_ring(molecule), molecule.electrons)
  filling.in_betas(with_ring.total_depth() - without_ring.total_depth())
}

// Whether the molecule is one ring with nothing attached, which is what Hückel's rule is about.
pub fn is_bare_ring(molecule: Molecule) -> Bool {
  var bond_counts = List.filled(molecule.atoms.size, 0)
  for bond in molecule.bonds {
    bond_counts[bond.from] += 1
    bond_counts[bond.to] += 1
  }

  bond_counts.all(count => count == 2)
}

fn closing_bond(molecule: Molecule) -> Bond {
  var pieces = graph.UnionFind.new()
  for bond in molecule.bonds {
    if not pieces.union(bond.from, bond.to) { return bond }
  }

  panic("the molecule has a ring")
}

// Multiplying one bond of the ring by i makes the two ways around cancel, and changes nothing else.
// The complex matrix A + iB has the levels of the real one [A, -B; B, A], which has each twice.
fn depths_without_ring(molecule: Molecule) -> List<filling.Depth> {
  size = molecule.atoms.size
  Bond { from, to } = closing_bond(molecule)
  var real = huckel.plain_matrix(molecule)
  k = real[from][to]
  real[from][to] = 0.0
  real[to][from] = 0.0

  blank = List.filled(size, 0.0)
  var doubled = real.map(row => row + blank) + real.map(row => blank + row)
  for (row, column, entry) in [(size + from, to, k), (size + to, from, -k)] {
    doubled[row][column] = entry
    doubled[column][row] = entry
  }

  pairs = eigen.decompose(doubled)
  List.filled_by(size, at => filling.depth_of(pairs[2 * at].value))
}
