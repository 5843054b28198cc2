// Ranks atoms by how electron-rich they are.
import ./figures

pub data Site { atom: Size, rank: Int }

// The most negative charge comes first. Charges that print alike share a rank, so that rounding
// errors never choose between atoms that are alike.
pub fn rank(charges: [F64]) -> List<Site> {
  shown = charges.map(charge => figures.rounded(charge))
  var ranking = List<Site>()
  for atom, charge in shown {
    ranking.push(Site { atom, rank: 1 + shown.count(other => other < charge) })
  }

  ranking.sorted_by(site => site.rank)
}

test "ties share a rank, and keep the order of their atoms" {
  expect rank([0.3, -0.1, 0.0, -0.1 - 1e-9, -1e-12]).map(site => (site.atom, site.rank))
    == [(1, 1), (3, 1), (2, 3), (4, 3), (0, 5)]
}
