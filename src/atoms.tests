import ./model { Parameters }

test "the atoms are the ones that README.md publishes" {
  used = Atom.all.map(atom => Parameters {
    symbol: atom.symbol,
    electrons: atom.electrons,
    max_bonds: atom.max_bonds,
    h: atom.h,
    k: atom.k,
    radius: atom.radius,
  })

  expect used == model.published
}

test "a label is the element and its number from 1" {
  expect [Atom.carbon, :nitrogen_pair, :chlorine].map(atom => atom.label(0)) == ["C1", "N1", "Cl1"]
}
