import ./molecule { Molecule }
import ./samples { azulene, benzyl, chain, molecule_of, naphthalene, ring }

// A letter for each atom, which twins share, in the order that they first appear.
fn pattern(molecule: Molecule) -> Text {
  found = molecule.symmetry.atom_twins
  distinct = Set.of(found).keys()
  found.map(class => "{Char(u8(97 + (distinct.find(class) else panic("it's there"))))}").join("")
}

test pattern {
  ring(6)                                     => "aaaaaa"
  chain(5)                                    => "abcba"
  benzyl(1)                                   => "abcdcbe"
  naphthalene()                               => "abbacabbac"
  azulene()                                   => "abacdefedc"
  molecule_of("N C C C C C", "1-2-3-4-5-6-1") => "abcdcb"
  molecule_of("N C N:", "1-2-3")              => "abc"
}

test "an atom's twins don't depend on the listing" (seed: u64, shuffle: u64) {
  molecule = samples.random_molecule(seed)
  (shuffled, places) = samples.renumbered(molecule, shuffle)
  found = places.map(place => shuffled.symmetry.atom_twins[place])
  expect found.map(twin => found.find(twin) else panic("it's there"))
    == molecule.symmetry.atom_twins
}

fn are_bonded(molecule: Molecule, from: Int, to: Int) -> Bool {
  molecule.bonds.has(Bond { from, to }) or molecule.bonds.has(Bond { from: to, to: from })
}

// Every way to map the molecule onto itself, found by trying each place for one atom after another.
fn all_symmetries(molecule: Molecule) -> List<Map<Int, Int>> {
  everyone = List.filled_by(molecule.atoms.size, at => Int(at))
  var found: List<Map<Int, Int>> = [Map()], placed = List<Int>()
  while placed.size < everyone.size {
    atom = everyone.first_where(at => {
      not placed.has(at) and placed.any(other => are_bonded(molecule, at, other))
    }) else 0

    var longer = List<Map<Int, Int>>()
    for partial in found {
      for place in everyone {
        fits = partial.all((other, taken) => {
          taken != place and are_bonded(molecule, atom, other) == are_bonded(molecule, place, taken)
        })

        if fits and molecule.atoms[atom] == molecule.atoms[place] {
          var extended = partial
          extended[atom] = place
          longer.push(extended)
        }
      }
    }

    found = longer
    placed.push(atom)
  }

  found
}

fn expect_true_twins(molecule: Molecule) {
  symmetries = all_symmetries(molecule)
  (atom_twins, bond_twins) = (molecule.symmetry.atom_twins, molecule.symmetry.bond_twins)
  for a in 0..molecule.atoms.size {
    for b in 0..a {
      expect (atom_twins[a] == atom_twins[b]) == symmetries.any(moved => moved[a] == b)
    }
  }

  for a, first in molecule.bonds {
    for b, second in molecule.bonds[..a] {
      ends = [second.from, second.to]
      expect (bond_twins[a] == bond_twins[b])
        == symmetries.any(moved => ends.has(moved[first.from]) and ends.has(moved[first.to]))
    }
  }
}

test "atoms, or bonds, are twins just when a symmetry takes one to the other" (seed: u64) {
  expect_true_twins(samples.random_molecule(seed))
  for offset in 0..5 {
    expect_true_twins(samples.random_look_alikes(seed +% u64(offset)))
  }
}

// Each atom's kind and its neighbors, all in the standard order.
fn in_standard_order(molecule: Molecule) -> List<(Atom, List<Bool>)> {
  order = molecule.symmetry.standard_order
  expect order.sorted() == List.filled_by(molecule.atoms.size, at => Int(at))
  order.map(from => (molecule.atoms[from], order.map(to => are_bonded(molecule, from, to))))
}

test "in the standard order, every listing of a molecule is the same" (seed: u64, shuffle: u64) {
  molecule = samples.random_molecule(seed)
  expect in_standard_order(samples.renumbered(molecule, shuffle).0) == in_standard_order(molecule)
}

test "in the standard order, listings are the same even if all atoms have the same neighbors" {
  molecule = each(
    ring(12),
    molecule_of("C ".repeat(8), "1-2-3-4-1-5-6-7-8-5 2-6 3-7 4-8"),
    molecule_of("C ".repeat(12), "1-2-3-4-5-6-7-8-9-10-11-12-1 1-8 2-12 3-11 4-6 5-10 7-9"),
  )
  shuffled = samples.renumbered(molecule, u64(each(0..8))).0
  expect in_standard_order(shuffled) == in_standard_order(molecule)
}

test "in the standard order, listings are the same even if atoms only look alike" (seed: u64) {
  for shuffle in 0..20 {
    molecule = samples.random_look_alikes(seed +% u64(shuffle))
    shuffled = samples.renumbered(molecule, u64(shuffle)).0
    expect in_standard_order(shuffled) == in_standard_order(molecule)
  }
}

test "the search backs up where unlike atoms still look alike after one is put first" {
  molecule = molecule_of(
    "C ".repeat(20),
    "1-12-13-14-5-1-8-7-19-10-6-18-17-9-20-16-8 11-2-3-4-15-11-18 2-19 12-9 3-16 13-6 4-7 14-17 5-10 15-20",
  )
  shuffled = samples.renumbered(molecule, u64(each(0..12))).0
  expect in_standard_order(shuffled) == in_standard_order(molecule)
  expect_true_twins(shuffled)
}

test "a chain is solved from end to end" {
  expect molecule_of("C C O C C", "3-1-4-5-2").symmetry.standard_order == [2, 0, 3, 4, 1]
}
