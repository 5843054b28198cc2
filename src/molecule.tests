import ./model

fn chain(size: Size) -> List<Bond> {
  List.filled_by(size - 1, at => Bond { from: at, to: at + 1 })
}

fn refusal(atoms: List<Atom>, bonds: List<Bond>, charge: Int = 0) -> Text {
  _ = Molecule.new(atoms, bonds, charge) catch flaw { return flaw.message() }
  "accepted"
}

test "each kind of atom supplies its own electrons" {
  (symbol, electrons) = each(
    ("B", 0),
    ("C", 1),
    ("N", 1),
    ("O", 1),
    ("S", 1),
    ("N:", 2),
    ("O:", 2),
    ("S:", 2),
    ("F", 2),
    ("Cl", 2),
  )
  atom = atoms.from_symbol(symbol) else panic("unknown symbol")
  expect Molecule.new([atom, :carbon], chain(2), 0).electrons == electrons + 1
}

test "a charge may empty or fill every orbital, and no more" {
  amide: List<Atom> = [:oxygen, :carbon, :nitrogen_pair]
  expect Molecule.new(amide, chain(3), 4).electrons == 0
  expect Molecule.new(amide, chain(3), -2).electrons == 6
  expect refusal(amide, chain(3), each(5, -3, Int.min_value(), Int.max_value()))
    == "these atoms can only have a charge from -2 to 4"
}

test "each flaw in the bonds is named" {
  carbons = List.filled(5, Atom.carbon)
  with_bond = (chain(5) + [Bond { from: 1, to: 3 }])
  expect refusal(carbons, with_bond) == "accepted"
  expect refusal(carbons, with_bond + [Bond { from: 4, to: 1 }]) == "C2 can have at most 3 bonds"
  expect refusal([], []) == "the molecule has no atoms"
  expect refusal(carbons, chain(6)) == "a bond names atom 6, but there aren't that many"
  expect refusal(carbons, chain(4)) == "no chain of bonds joins atom 5 to atom 1"
  expect refusal(carbons, [Bond { from: 2, to: 2 }]) == "atom 3 is bonded to itself"
  expect refusal(carbons, chain(5) + [Bond { from: 1, to: 0 }]) == "the bond 2-1 is listed twice"
  expect refusal([:carbon, :oxygen, :carbon], chain(3))
    == "O2 can have at most 1 bond; if it brings a lone pair, write O:"
}

// The proof takes these limits from the program's table, so here they're the published ones.
test "each kind of atom may have as many bonds as README.md says, and no more" {
  kind = each(model.published)
  center = atoms.from_symbol(kind.symbol) else panic("unknown symbol")
  count = each(1..=4)
  spokes = List.filled_by(count, at => Bond { from: 0, to: at + 1 })
  verdict = refusal([center] + List.filled(count, Atom.carbon), spokes)
  expect if count <= kind.max_bonds { verdict == "accepted" } else { verdict.contains("at most") }
}
