// Molecules and helpers that the tests share.
import ./listing
import ./molecule { Molecule }

pub fn molecule_of(symbols: Str, chains: Str, charge: Int = 0) -> Molecule {
  listed = listing.parse("atoms {symbols}\nbonds {chains}") catch bad { panic("{bad.message()}") }
  Molecule(listed.atoms, listed.bonds, charge) catch flaw { panic("{flaw.message()}") }
}

fn numbers(size: Size) -> Text { List.filled_by(size, at => "{at + 1}").join("-") }

pub fn chain(size: Size, charge: Int = 0) -> Molecule {
  molecule_of("C ".repeat(size), numbers(size), charge)
}

pub fn ring(size: Size, charge: Int = 0) -> Molecule {
  molecule_of("C ".repeat(size), "{numbers(size)}-1", charge)
}

pub fn naphthalene() -> Molecule { molecule_of("C ".repeat(10), "{numbers(10)}-1 5-10") }
pub fn azulene() -> Molecule { molecule_of("C ".repeat(10), "{numbers(10)}-1 4-10") }
pub fn fulvene() -> Molecule { molecule_of("C ".repeat(6), "1-2-3-4-5-1 5-6") }
pub fn benzyl(charge: Int) -> Molecule { molecule_of("C ".repeat(7), "1-2-3-4-5-6-1-7", charge) }

pub fn are_near(found: [F64], wanted: [F64], tolerance: F64) -> Bool {
  if found.size != wanted.size { return false }
  for at, x in found {
    if not ((x - wanted[at]).abs() <= tolerance) { return false }
  }

  true
}
