// Ranks atoms by how electron-rich they are.
import ./atoms { Atom }
import ./figures

pub data Site { atom: Size, rank: Int }

// An atom's charge, except that boron is measured against carbon's one electron. It brings none, so
// its charge is never positive, however empty its orbital is.
fn shortfall(atom: Atom, charge: F64) -> F64 {
  if atom.electrons == 0 { charge + 1.0 } else { charge }
}

// The most negative charge comes first. Charges that print alike share a rank, so that rounding
// errors never choose between atoms that are alike.
pub fn rank(kinds: [Atom], charges: [F64]) -> List<Site> {
  require kinds.size == charges.size

  shown = List.filled_by(kinds.size, at => figures.rounded(shortfall(kinds[at], charges[at])))
  var ranking = List<Site>()
  for atom, charge in shown {
    ranking.push(Site { atom, rank: 1 + shown.count(other => other < charge) })
  }

  ranking.sorted_by(site => site.rank)
}

test "ties share a rank, and keep the order of their atoms" {
  charges = [0.3, -0.1, 0.0, -0.1 - 1e-9, -1e-12]
  expect rank([Atom.carbon; 5], charges).map(site => (site.atom, site.rank))
    == [(1, 1), (3, 1), (2, 3), (4, 3), (0, 5)]
}

test "a nearly empty boron isn't richer than the nitrogen that feeds it" {
  expect rank([:boron, :nitrogen_pair], [-0.2, 0.2]).map(site => site.atom) == [1, 0]
}
