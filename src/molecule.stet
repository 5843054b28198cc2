// A molecule that has been checked, so that the solver can take it as it is.
import graph
import ./atoms { Atom }
import ./symmetry

// Joins the atoms at two indexes.
pub data Bond { from: Size, to: Size }

pub type Molecule {
  pub readonly atoms: List<Atom>,
  pub readonly bonds: List<Bond>,
  pub readonly charge: Int,
  pub readonly electrons: Size,

  // Rounding errors depend on the order of the arithmetic, and charges that oscillate magnify them.
  // Solving in this order makes them the same however the molecule was listed.
  pub readonly solving_order: List<Int>,
}
  claim @electrons == @atoms.sum(atom => atom.electrons) - @charge
  claim not @atoms.is_empty() and @electrons <= 2 * @atoms.size

// Why some atoms, bonds and a charge aren't a molecule. Each Size is an atom's index.
pub type Flaw =
  | no_atoms
  | missing_atom(Size)
  | bonded_to_itself(Size)
  | repeated_bond(Bond)
  | too_many_bonds(Atom, Size)
  | disconnected(Size)
  | impossible_charge(lowest: Int, highest: Int)

pub fn Flaw.message(self) -> Text {
  match self {
    :no_atoms => "the molecule has no atoms"
    :missing_atom(at) => "a bond names atom {at + 1}, but there aren't that many"
    :bonded_to_itself(at) => "atom {at + 1} is bonded to itself"
    :repeated_bond(bond) => "the bond {bond.from + 1}-{bond.to + 1} is listed twice"
    :too_many_bonds(atom, at) => {
      limit = "{atom.label(at)} can have at most {atom.max_bonds.with_noun("bond", "bonds")}"
      other = atom.with_lone_pair() else return limit
      "{limit}; if it brings a lone pair, write {other.symbol}"
    }
    :disconnected(at) => "no chain of bonds joins atom {at + 1} to atom 1"
    :impossible_charge(lowest, highest) =>
      "these atoms can only have a charge from {lowest} to {highest}"
  }
}

pub fn Molecule.new(take atoms: List<Atom>, take bonds: List<Bond>, charge: Int) -> Molecule {
  claim if succeeds {
    result.atoms == old atoms and result.bonds == old bonds and result.charge == charge
  }

  if atoms.is_empty() { fail Flaw.no_atoms }
  check_bonds(atoms, bonds)
  check_connected(atoms.size, bonds)

  supplied = atoms.sum(atom => atom.electrons)
  lowest = supplied - 2 * atoms.size
  if not (lowest <= charge <= supplied) { fail Flaw.impossible_charge(lowest, supplied) }
  solving_order = symmetry.standard_order(atoms, bonds)
  Molecule { atoms, bonds, charge, electrons: supplied - charge, solving_order }
}

fn check_bonds(atoms: [Atom], bonds: [Bond]) {
  var neighbors = List.filled(atoms.size, List<Size>())
  for bond in bonds {
    last = max(bond.from, bond.to)
    if last >= atoms.size { fail Flaw.missing_atom(last) }
    if bond.from == bond.to { fail Flaw.bonded_to_itself(bond.from) }
    if neighbors[bond.from].has(bond.to) { fail Flaw.repeated_bond(bond) }

    for (at, other) in [(bond.from, bond.to), (bond.to, bond.from)] {
      if neighbors[at].size == atoms[at].max_bonds { fail Flaw.too_many_bonds(atoms[at], at) }
      neighbors[at].push(other)
    }
  }
}

// The method would move electrons between separate pieces as if they were bonded.
fn check_connected(atom_count: Size, bonds: [Bond]) {
  var pieces = graph.UnionFind.new()
  for bond in bonds { _ = pieces.union(bond.from, bond.to) }
  for at in 1..atom_count {
    if pieces.find(at) != pieces.find(0) { fail Flaw.disconnected(at) }
  }
}

pub fn Molecule.label(self, at: Size) -> Text { @atoms[at].label(at) }
