// Measures how much a molecule gains or loses by having rings, and what a chemist would call that.
import graph
import ./eigen
import ./filling { Filling }
import ./huckel
import ./matching { Weights }
import ./molecule { Bond, Molecule }
import ./ring_search { Ring }

// With several rings, the time can grow exponentially with the atoms.
pub const max_atoms = 60

// In |β|. Anything less makes little difference: fulvene, which isn't aromatic, has 0.02.
pub const slight_resonance = 0.05

// The molecule is connected, so it's a tree until it has as many bonds as atoms.
fn has_any(molecule: Molecule) -> Bool { molecule.bonds.size >= molecule.atoms.size }
pub fn has_several(molecule: Molecule) -> Bool { molecule.bonds.size > molecule.atoms.size }

pub fn is_too_large(molecule: Molecule) -> Bool {
  has_several(molecule) and molecule.atoms.size > max_atoms
}

// Both are in |β|, and say how much deeper the electrons lie in the plain method than they would
// with the same atoms and bonds if nothing could travel all the way around a ring.
pub data Resonance {
  total: F64?,         // The topological resonance energy, or none if there's no ring.
  effects: List<F64>,  // For each ring that was asked about, if they could go around just that one.
}

pub fn resonance(molecule: Molecule, listed: [Ring]) -> Resonance {
  require not is_too_large(molecule)

  if not has_any(molecule) { return Resonance { total: none, effects: [] } }

  plain = huckel.solve_plain(molecule).filling
  if not has_several(molecule) {
    total = gain(molecule, plain, filled(molecule, depths_without_ring(molecule)))
    return Resonance { total, effects: List.filled(listed.size, total) }
  }

  weights = Weights(molecule)
  without_rings = weights.without_rings()
  reference = filled(molecule, matching.depths(without_rings))
  effects = listed.map(ring => {
    depths = matching.depths(weights.with_ring(without_rings, ring))
    gain(molecule, filled(molecule, depths), reference)
  })

  Resonance { total: gain(molecule, plain, reference), effects }
}

fn filled(molecule: Molecule, take depths: List<filling.Depth>) -> Filling {
  require depths.size == molecule.atoms.size

  filling.fill(depths, molecule.electrons)
}

// An orbital for each atom, with at most two electrons in each, and all of them the molecule's.
spec fn holds_electrons_of(molecule: Molecule, levels: Filling) -> Bool {
  levels.electrons.size == molecule.atoms.size
    and levels.electrons.sum() == molecule.atoms.sum(atom => atom.electrons) - molecule.charge
    and every count in levels.electrons { 0 <= count <= 2 }
}

// All levels are compared here.
fn gain(molecule: Molecule, levels: Filling, reference: Filling) -> F64 {
  proved require holds_electrons_of(molecule, levels) and holds_electrons_of(molecule, reference)

  filling.in_betas(levels.total_depth() - reference.total_depth())
}

// For comparing molecules of different sizes. It's none if there are no electrons.
pub fn per_electron(molecule: Molecule, energy: F64) -> F64? {
  if molecule.electrons == 0 { none } else { energy / F64(molecule.electrons) }
}

pub type Verdict = aromatic | antiaromatic | not_aromatic

// What a resonance energy, or one ring's effect, amounts to.
pub fn verdict_on(energy: F64) -> Verdict {
  if energy.abs() < slight_resonance { return :not_aromatic }
  if energy > 0.0 { :aromatic } else { :antiaromatic }
}

pub type ElectronCount = four_n | four_n_plus_two

// How Hückel's rule counts the electrons, or none if the rule doesn't apply.
pub fn huckels_rule(molecule: Molecule) -> ElectronCount? {
  // A ring does nothing if every orbital is empty, or every orbital is full.
  can_act = 0 < molecule.electrons < 2 * molecule.atoms.size
  if not (is_bare_ring(molecule) and can_act) { return none }

  match molecule.electrons % 4 {
    0 => :four_n
    2 => :four_n_plus_two
    else => none
  }
}

// Whether the molecule is one ring with nothing attached.
fn is_bare_ring(molecule: Molecule) -> Bool { molecule.neighbors.all(bonded => bonded.size == 2) }

fn closing_bond(matrix: eigen.Matrix) -> Bond {
  var pieces = graph.UnionFind.new()
  for to, row in matrix {
    for from in 0..to {
      if row[from] != 0.0 and not pieces.union(from, to) { return Bond { from, to } }
    }
  }

  panic("the molecule has a ring")
}

// The matching polynomial's roots for a molecule with just one ring, of any size.
// Multiplying one bond of the ring by i makes the two ways around cancel, and changes nothing else.
// The complex matrix A + iB has the levels of the real one [A, -B; B, A], which has each twice.
fn depths_without_ring(molecule: Molecule) -> List<filling.Depth> {
  size = molecule.atoms.size

  // In the standard order, even the rounding doesn't depend on how the molecule was listed.
  (listed, order) = (huckel.plain_matrix(molecule), molecule.symmetry.standard_order)
  var real = order.map(row => order.map(column => listed[row][column]))
  Bond { from, to } = closing_bond(real)
  k = real[from][to]
  real[from][to] = 0.0
  real[to][from] = 0.0

  blank = List.filled(size, 0.0)
  var doubled = real.map(row => row + blank) + real.map(row => blank + row)
  for (row, column, entry) in [(size + from, to, k), (size + to, from, -k)] {
    doubled[row][column] = entry
    doubled[column][row] = entry
  }

  pairs = eigen.decompose(doubled)
  List.filled_by(size, at => filling.depth_of(pairs[2 * at].value))
}
