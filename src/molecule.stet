// A molecule that has been checked, so that the solver can take it as it is.
import graph
import ./atoms { Atom }
import ./symmetry { Symmetry }

// Joins the atoms at two indexes.
pub data Bond { from: Size, to: Size }

pub type Molecule {
  pub readonly atoms: List<Atom>,
  pub readonly bonds: List<Bond>,
  pub readonly charge: Int,
  pub readonly electrons: Size,
  pub readonly neighbors: List<List<Size>>,  // For each atom, the atoms that it's bonded to.
  pub readonly symmetry: Symmetry,
}
  claim @electrons == @atoms.sum(atom => atom.electrons) - @charge
  claim not @atoms.is_empty() and @electrons <= 2 * @atoms.size
  claim are_sound(@atoms, @bonds)
  claim is_one_piece(@atoms.size, @bonds)
  claim are_neighbors(@atoms.size, @bonds, @neighbors)

// Each bond joins two different atoms that exist, no two join the same pair, and no atom has more
// than its kind can.
pub spec fn are_sound(atoms: [Atom], bonds: [Bond]) -> Bool {
  (every bond in bonds {
    bond.from < atoms.size and bond.to < atoms.size and bond.from != bond.to
  })
    and (every j in 0..bonds.size {
      every i in 0..j { not joins(bonds[i], bonds[j].from, bonds[j].to) }
    })
    and (every at in 0..atoms.size {
      bonds.count(bond => bond.from == at or bond.to == at) <= atoms[at].max_bonds
    })
}

spec fn joins(bond: Bond, a: Int, b: Int) -> Bool {
  (bond.from == a and bond.to == b) or (bond.from == b and bond.to == a)
}

pub spec fn are_bonded(bonds: [Bond], a: Int, b: Int) -> Bool {
  any i in 0..bonds.size { joins(bonds[i], a, b) }
}

// Each atom has a list, with all the atoms that it's bonded to and no others.
pub spec fn are_neighbors(atom_count: Int, bonds: [Bond], neighbors: [List<Size>]) -> Bool {
  neighbors.size == atom_count and every at in 0..atom_count {
    every other: Size { neighbors[at].has(other) == are_bonded(bonds, at, other) }
  }
}

// However the atoms are put on two sides, either a bond crosses between them or one side is empty.
pub spec fn is_one_piece(atom_count: Int, bonds: [Bond]) -> Bool {
  every sides: List<Bool> {
    if sides.size == atom_count and none_cross(bonds, sides) {
      every at in 0..atom_count { sides[at] == sides[0] }
    }
  }
}

spec fn none_cross(bonds: [Bond], sides: [Bool]) -> Bool {
  every bond in bonds { sides.get(bond.from) == sides.get(bond.to) }
}

// Why some atoms, bonds and a charge aren't a molecule. Each Size is an atom's index.
pub type Flaw =
  | no_atoms
  | missing_atom(Size)
  | bonded_to_itself(Size)
  | repeated_bond(Bond)
  | too_many_bonds(Atom, Size)
  | disconnected(Size)
  | impossible_charge(lowest: Int, highest: Int)

pub fn Flaw.message(self) -> Text {
  match self {
    :no_atoms => "the molecule has no atoms"
    :missing_atom(at) => "a bond names atom {at + 1}, but there aren't that many"
    :bonded_to_itself(at) => "atom {at + 1} is bonded to itself"
    :repeated_bond(bond) => "the bond {bond.from + 1}-{bond.to + 1} is listed twice"
    :too_many_bonds(atom, at) => {
      limit = "{atom.label(at)} can have at most {atom.max_bonds.with_noun("bond", "bonds")}"
      other = atom.with_lone_pair() else return limit
      "{limit}; if it brings a lone pair, write {other.symbol}"
    }
    :disconnected(at) => "no chain of bonds joins atom {at + 1} to atom 1"
    :impossible_charge(lowest, highest) =>
      "these atoms can only have a charge from {lowest} to {highest}"
  }
}

pub fn Molecule.new(take atoms: List<Atom>, take bonds: List<Bond>, charge: Int) -> Molecule {
  claim if succeeds {
    result.atoms == old atoms and result.bonds == old bonds and result.charge == charge
  }

  // Nothing else is refused.
  claim succeeds
    == (not (old atoms).is_empty()
      and are_sound(old atoms, old bonds)
      and is_one_piece((old atoms).size, old bonds)
      and 0 <= (old atoms).sum(atom => atom.electrons) - charge <= 2 * (old atoms).size)

  if atoms.is_empty() { fail Flaw.no_atoms }
  neighbors = check_bonds(atoms, bonds)
  check_connected(atoms.size, bonds)

  supplied = atoms.sum(atom => atom.electrons)
  lowest = supplied - 2 * atoms.size
  if not (lowest <= charge <= supplied) { fail Flaw.impossible_charge(lowest, supplied) }
  Molecule {
    symmetry: symmetry.of(atoms, bonds, neighbors),
    atoms,
    bonds,
    charge,
    electrons: supplied - charge,
    neighbors,
  }
}

// Returns each atom's neighbors, which it has to gather anyway.
fn check_bonds(atoms: [Atom], bonds: [Bond]) -> List<List<Size>> {
  claim succeeds == are_sound(atoms, bonds)
  claim if succeeds { are_neighbors(atoms.size, bonds, result) }

  var neighbors = List.filled(atoms.size, List<Size>())
  for done, bond in bonds {
    // The bonds so far are sound, and the lists count them and name their atoms.
    invariant are_sound(atoms, bonds[..done])
    invariant every at in 0..atoms.size {
      neighbors[at].size == bonds[..done].count(each => each.from == at or each.to == at)
    }

    invariant every at in 0..atoms.size {
      every other: Size {
        neighbors[at].has(other) == any i in 0..done { joins(bonds[i], at, other) }
      }
    }

    last = max(bond.from, bond.to)
    if last >= atoms.size { fail Flaw.missing_atom(last) }
    if bond.from == bond.to { fail Flaw.bonded_to_itself(bond.from) }
    if neighbors[bond.from].has(bond.to) { fail Flaw.repeated_bond(bond) }

    for (at, other) in [(bond.from, bond.to), (bond.to, bond.from)] {
      if neighbors[at].size == atoms[at].max_bonds { fail Flaw.too_many_bonds(atoms[at], at) }
      neighbors[at].push(other)
    }

    // Without this step, proving that the bonds so far are sound takes a long search.
    prove every at in 0..atoms.size {
      bonds[..done + 1].count(each => each.from == at or each.to == at) == neighbors[at].size
        and neighbors[at].size <= atoms[at].max_bonds
    }
  }

  neighbors
}

// The method would move electrons between separate pieces as if they were bonded.
fn check_connected(atom_count: Size, bonds: [Bond]) {
  proved require every bond in bonds { bond.from < atom_count and bond.to < atom_count }
  claim succeeds == is_one_piece(atom_count, bonds)

  var pieces = graph.UnionFind.new()
  for done, bond in bonds {
    invariant every i in 0..done {
      pieces.smallest_in_set(bonds[i].from) == pieces.smallest_in_set(bonds[i].to)
    }

    invariant every sides: List<Bool> {
      if sides.size == atom_count and none_cross(bonds, sides) {
        every at in 0..atom_count { sides[pieces.smallest_in_set(at)] == sides[at] }
      }
    }

    _ = pieces.union(bond.from, bond.to)
  }

  labels = pieces.labels(atom_count)
  is_joined = labels.map(label => label == labels[0])
  if is_joined.find(false) is some(at) { fail Flaw.disconnected(at) }
}

pub fn Molecule.label(self, at: Size) -> Text { @atoms[at].label(at) }
