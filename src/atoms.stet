// The kinds of atom that can share π electrons.

// A colon marks an atom that brings a lone pair, as in pyrrole, and not one electron, as in
// pyridine. `max_bonds` is how many neighbors it can have and still do that, lying flat.
pub table Atom | symbol: Str | electrons: Int | max_bonds: Int {
  carbon | "C" | 1 | 3
  boron | "B" | 0 | 3
  nitrogen | "N" | 1 | 2
  nitrogen_pair | "N:" | 2 | 3
  oxygen | "O" | 1 | 1
  oxygen_pair | "O:" | 2 | 2
  sulfur | "S" | 1 | 1
  sulfur_pair | "S:" | 2 | 2
  fluorine | "F" | 2 | 1
  chlorine | "Cl" | 2 | 1
}

pub fn from_symbol(symbol: Str) -> Atom? { Atom.all.first_where(atom => atom.symbol == symbol) }

// The name of the atom at `index`, such as N1. Users count from 1.
pub fn Atom.label(self, index: Size) -> Text { "{@symbol.trim_suffix(":")}{index + 1}" }

// The same element when it brings a lone pair, if that's another kind.
pub fn Atom.with_lone_pair(self) -> Atom? { from_symbol("{@symbol}:") }
