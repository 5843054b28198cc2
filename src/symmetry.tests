import ./molecule { Molecule }
import ./samples { azulene, benzyl, chain, molecule_of, naphthalene, ring }

// A letter for each atom, in the order that the classes first appear.
fn pattern(molecule: Molecule) -> Text {
  found = classes(molecule.atoms, molecule.bonds)
  distinct = Set.of(found).keys()
  found.map(class => "{Char(u8(97 + (distinct.find(class) else panic("it's there"))))}").join("")
}

test pattern {
  ring(6)                                     => "aaaaaa"
  chain(5)                                    => "abcba"
  benzyl(1)                                   => "abcdcbe"
  naphthalene()                               => "abbacabbac"
  azulene()                                   => "abacdefedc"
  molecule_of("N C C C C C", "1-2-3-4-5-6-1") => "abcdcb"
  molecule_of("N C N:", "1-2-3")              => "abc"
}

test "an atom's class doesn't depend on the listing" (seed: u64, shuffle: u64) {
  molecule = samples.random_molecule(seed)
  (shuffled, places) = samples.renumbered(molecule, shuffle)
  found = classes(shuffled.atoms, shuffled.bonds)
  expect places.map(place => found[place]) == classes(molecule.atoms, molecule.bonds)
}
