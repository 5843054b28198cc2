// Ranks atoms by how electron-rich they are, or by their shares of an orbital.
import ./atoms { Atom }
import ./figures

pub data Site { atom: Size, rank: Int }

// An atom's charge, except that boron is measured against carbon's one electron. It brings none, so
// its charge is never positive, however empty its orbital is.
fn shortfall(atom: Atom, charge: F64) -> F64 {
  if atom.electrons == 0 { charge + 1.0 } else { charge }
}

// The most negative charge comes first.
pub fn rank(kinds: [Atom], charges: [F64]) -> List<Site> {
  require kinds.size == charges.size

  lowest_first(List.filled_by(kinds.size, at => shortfall(kinds[at], charges[at])))
}

// The largest share comes first.
pub fn rank_shares(shares: [F64]) -> List<Site> { lowest_first(shares.map(share => -share)) }

// Values that print alike share a rank, so that rounding errors never choose between atoms that are
// alike.
fn lowest_first(values: [F64]) -> List<Site> {
  shown = values.map(value => figures.rounded(value))
  var ranking = List<Site>()
  for atom, value in shown {
    ranking.push(Site { atom, rank: 1 + shown.count(other => other < value) })
  }

  ranking.sorted_by(site => site.rank)
}

test "ties share a rank, and keep the order of their atoms" {
  charges = [0.3, -0.1, 0.0, -0.1 - 1e-9, -1e-12]
  expect rank([Atom.carbon; 5], charges).map(site => (site.atom, site.rank))
    == [(1, 1), (3, 1), (2, 3), (4, 3), (0, 5)]
}

test "a nearly empty boron isn't richer than the nitrogen that feeds it" {
  expect rank([:boron, :nitrogen_pair], [-0.2, 0.2]).map(site => site.atom) == [1, 0]
}

test "shares tie just when they print alike, even at a halfway value" {
  shares = [0.0624, 0.0625 - 1e-12, 0.8, 0.0634, 0.0625 + 1e-12]
  expect shares.map(share => figures.fixed(share)) == ["0.062", "0.063", "0.800", "0.063", "0.063"]
  expect rank_shares(shares).map(site => (site.atom, site.rank))
    == [(2, 1), (1, 2), (3, 2), (4, 2), (0, 5)]
}
