// The kinds of atom that can share π electrons.

// A colon marks an atom that brings a lone pair, as in pyrrole, and not one electron, as in
// pyridine. `max_bonds` is how many neighbors it can have and still do that, lying flat.
// The atom's own energy is α + hβ, and its bond to carbon is kβ, as fitted by Van-Catledge (1980).
// `radius` is its share of a single bond's length, in ångströms.
pub table Atom  | symbol: Str | electrons: Int | max_bonds: Int | h: F64 | k: F64 | radius: F64 {
  carbon        | "C"         | 1              | 3              | 0.0    | 1.0    | 0.7585
  boron         | "B"         | 0              | 3              | -0.45  | 0.73   | 0.85
  nitrogen      | "N"         | 1              | 2              | 0.51   | 1.02   | 0.6925
  nitrogen_pair | "N:"        | 2              | 3              | 1.37   | 0.89   | 0.6925
  oxygen        | "O"         | 1              | 1              | 0.97   | 1.06   | 0.6515
  oxygen_pair   | "O:"        | 2              | 2              | 2.09   | 0.66   | 0.6515
  sulfur        | "S"         | 1              | 1              | 0.46   | 0.81   | 1.03
  sulfur_pair   | "S:"        | 2              | 2              | 1.11   | 0.69   | 1.03
  fluorine      | "F"         | 2              | 1              | 2.71   | 0.52   | 0.64
  chlorine      | "Cl"        | 2              | 1              | 1.48   | 0.62   | 0.99
}

pub fn from_symbol(symbol: Str) -> Atom? { Atom.all.first_where(atom => atom.symbol == symbol) }

// The name of the atom at `index`, such as N1. Users count from 1.
pub fn Atom.label(self, index: Size) -> Text { "{@symbol.trim_suffix(":")}{index + 1}" }

// The same element when it brings a lone pair, if that's another kind.
pub fn Atom.with_lone_pair(self) -> Atom? { from_symbol("{@symbol}:") }
