// Molecules and helpers that the tests share.
import random
import ./atoms { Atom }
import ./inputs { path }
import ./listing
import ./molecule { Bond, Molecule }

pub fn parsed(input: Str) -> Molecule {
  listed = listing.parse(input) catch bad { panic("{bad.message()}") }
  Molecule(listed.atoms, listed.bonds, listed.charge else 0) catch flaw {
    panic("{flaw.message()}")
  }
}

pub fn molecule_of(symbols: Str, chains: Str, charge: Int = 0) -> Molecule {
  parsed("atoms {symbols}\nbonds {chains}\ncharge {charge}")
}

pub fn chain(size: Size, charge: Int = 0) -> Molecule {
  molecule_of("C ".repeat(size), path(size), charge)
}

pub fn ring(size: Size, charge: Int = 0) -> Molecule {
  molecule_of("C ".repeat(size), "{path(size)}-1", charge)
}

pub fn naphthalene() -> Molecule { parsed(inputs.naphthalene) }
pub fn azulene() -> Molecule { parsed(inputs.azulene) }
pub fn fulvene() -> Molecule { molecule_of("C ".repeat(6), "1-2-3-4-5-1 5-6") }
pub fn benzyl(charge: Int) -> Molecule { molecule_of("C ".repeat(7), "1-2-3-4-5-6-1-7", charge) }
pub fn buckminsterfullerene() -> Molecule { parsed(inputs.example("buckminsterfullerene.txt")) }

// Up to 12 atoms in branches and rings. Half are hydrocarbons, whose levels often tie.
pub fn random_molecule(seed: u64) -> Molecule {
  var rng = random.new(seed), bonds = List<Bond>()
  size = 1 + rng.below(12)
  for to in 1..size {
    other = rng.below(to)
    bonds.push(Bond {
      from: if bond_count(bonds, other) < 3 and rng.below(2) == 0 { other } else { to - 1 },
      to,
    })
  }

  for _ in 0..rng.below(6) {
    bond = Bond { from: rng.below(size), to: rng.below(size) }
    has_room = bond_count(bonds, bond.from) < 3 and bond_count(bonds, bond.to) < 3
    if bond.from < bond.to and has_room and not bonds.has(bond) { bonds.push(bond) }
  }

  var kinds = List.filled(size, Atom.carbon)
  for _ in 0..rng.below(2) * (1 + rng.below(3)) {
    (at, kind) = (rng.below(size), Atom.all[rng.below(Atom.all.size)])
    if bond_count(bonds, at) <= kind.max_bonds { kinds[at] = kind }
  }

  supplied = kinds.sum(kind => kind.electrons)
  charge = [0, 0, 0, 1, -1, 2, -2][rng.below(7)].clamp(supplied - 2 * size, supplied)
  Molecule(kinds, bonds, charge) catch flaw { panic("{flaw.message()}") }
}

// A ring of 3 to 8 atoms with nothing attached, at any charge that it can have.
pub fn random_ring(seed: u64) -> Molecule {
  var rng = random.new(seed)
  choices = Atom.all.filter(kind => kind.max_bonds >= 2)
  kinds = List.filled_by(3 + rng.below(6), _ => choices[rng.below(choices.size)])
  charge = kinds.sum(kind => kind.electrons) - rng.below(2 * kinds.size + 1)
  Molecule(kinds, ring(kinds.size).bonds, charge) catch flaw { panic("{flaw.message()}") }
}

// Up to 18 atoms in groups, where the atoms of a group have the same kind and neighbors from the
// same groups. So they all look alike from nearby, whether or not they're alike by symmetry.
pub fn random_look_alikes(seed: u64) -> Molecule {
  var rng = random.new(seed)
  loop {
    (groups, size) = (1 + rng.below(3), 2 + rng.below(5))
    var bonds = List<Bond>(), partners = List.filled_by(size, at => Int(at))
    for _ in 0..12 {
      (first, second) = (rng.below(groups) * size, rng.below(groups) * size)
      rng.shuffle(edit partners)
      var more = copy bonds
      for at, partner in partners {
        (a, b) = (first + at, second + partner)
        more.push_unique(Bond { from: min(a, b), to: max(a, b) })
      }

      if more.all(bond => {
        bond.from != bond.to and bond_count(more, bond.from) <= 3 and bond_count(more, bond.to) <= 3
      }) {
        bonds = more
      }
    }

    var kinds = List<Atom>()
    for _ in 0..groups {
      kinds.grow_by(size, [Atom.carbon, :carbon, :boron, :nitrogen_pair][rng.below(4)])
    }

    return Molecule(kinds, bonds, 0) catch _ { continue }
  }
}

fn bond_count(bonds: [Bond], at: Int) -> Int {
  bonds.count(bond => bond.from == at or bond.to == at)
}

// The same molecule with its atoms and bonds shuffled and some bonds turned around, and the new
// index of each atom.
pub fn renumbered(molecule: Molecule, seed: u64) -> (Molecule, List<Int>) {
  var rng = random.new(seed), places = List.filled_by(molecule.atoms.size, at => Int(at))
  rng.shuffle(edit places)
  var kinds = copy molecule.atoms
  for at, place in places { kinds[place] = molecule.atoms[at] }
  var bonds = molecule.bonds.map(bond => Bond { from: places[bond.from], to: places[bond.to] })
  rng.shuffle(edit bonds)
  for edit bond in bonds {
    if rng.below(2) == 0 { bond = Bond { from: bond.to, to: bond.from } }
  }

  (Molecule(kinds, bonds, molecule.charge) catch flaw { panic("{flaw.message()}") }, places)
}

// Where each of a molecule's bonds went when it was renumbered.
pub fn bond_places(molecule: Molecule, shuffled: Molecule, places: [Int]) -> List<Int> {
  molecule.bonds.map(bond => {
    ends = [places[bond.from], places[bond.to]]
    shuffled.bonds.find_where(other => ends.has(other.from) and ends.has(other.to))
      else panic("a bond was lost")
  })
}

// What must hold of any solution's shares of its highest occupied orbital.
pub fn expect_sound_shares(molecule: Molecule, found: List<F64>?) {
  expect (found is none) == (molecule.electrons == 0)
  shares = found else return
  expect shares.size == molecule.atoms.size and shares.all(share => share >= 0.0)
  expect shares.sum().is_near(1.0, 1e-12)
  expect are_near(shares, molecule.symmetry.atom_twins.map(twin => shares[twin]), 1e-8)
}

pub fn are_near(found: [F64], wanted: [F64], tolerance: F64) -> Bool {
  if found.size != wanted.size { return false }
  for at, x in found {
    if not ((x - wanted[at]).abs() <= tolerance) { return false }
  }

  true
}
