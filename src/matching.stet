// The matching polynomial: the plain matrix's characteristic polynomial, without the terms that go
// around any ring. Each term that's left picks some bonds that share no atom, and is the product of
// -k² for each of those and x - h for each other atom.
import ./filling { Depth }
import ./huckel
import ./molecule { Molecule }
import ./polynomial { Polynomial }
import ./ring_search { Ring }

// Each h and k has two decimal places, so in these units every entry of the matrix is whole.
const units_per_beta = 10_000

// Has a bit for each atom.
type AtomSet = u64

// The plain matrix in those units, and each atom's neighbors.
pub type Weights { matrix: List<List<Int>>, neighbors: List<List<Size>> }

pub fn Weights.new(molecule: Molecule) -> Weights {
  require molecule.atoms.size <= 64

  Weights {
    matrix: huckel.plain_matrix(molecule).map(row => row.map(in_units)),
    neighbors: molecule.neighbors,
  }
}

fn in_units(betas: F64) -> Int {
  (betas * F64(units_per_beta)).round().to_int() else panic("an entry is only a few β")
}

// The levels that one of this module's polynomials has as its roots, deepest first.
pub fn depths(of: Polynomial) -> List<Depth> { of.roots(filling.depth_of(1.0) / units_per_beta) }

pub fn Weights.without_rings(self) -> Polynomial { @matching_polynomial(@atoms()) }

// Puts back the terms that go around `ring` and no other. They go around it in either direction,
// and match up the other atoms in every way.
pub fn Weights.with_ring(self, without_rings: Polynomial, ring: Ring) -> Polynomial {
  var around = @matching_polynomial(@atoms().filter(atom => not ring.has(atom)))
  for at, atom in ring {
    around = around.times(@matrix[atom][ring[(at + 1) % ring.size]])
  }

  var sum = copy without_rings
  sum.add(around, -2)
  sum
}

fn Weights.atoms(self) -> List<Size> { List.filled_by(@matrix.size, at => at) }

fn only(atom: Size) -> AtomSet { u64(1) << atom }

fn set_of(atoms: [Size]) -> AtomSet {
  var set: AtomSet = 0
  for atom in atoms { set |= only(atom) }
  set
}

// For the part of the molecule that has just `atoms`. There are far too many terms to list, so it
// deals with one atom at a time, and adds up the terms that leave the same atoms free.
fn Weights.matching_polynomial(self, atoms: [Size]) -> Polynomial {
  var sums = Map.of_pairs([(set_of(atoms), polynomial.of([1]))])
  for atom in @narrow_order(atoms) {
    var next = Map<AtomSet, Polynomial>()
    for free, sum in sums {
      rest = free & ~only(atom)
      edit unpaired = next.get_or_insert(rest, Polynomial {})
      if rest == free {
        unpaired.add(sum)
        continue
      }

      unpaired.add(sum, power: 1)
      unpaired.add(sum, -@matrix[atom][atom])
      for partner in @neighbors[atom] {
        if (rest & only(partner)) == 0 { continue }
        k = @matrix[atom][partner]
        next.get_or_insert(rest & ~only(partner), Polynomial {}).add(sum, -k * k)
      }
    }

    sums = next
  }

  sums[0]
}

// Each atom that's waiting beside one that's been dealt with can double the number of sums, so the
// order decides the time, though not the answer. `cost` bounds the sums in all the steps together.
data Sweep { order: List<Size>, cost: F64 }

fn Weights.narrow_order(self, atoms: [Size]) -> List<Size> {
  best = atoms.map(start => @sweep_from(start, atoms)).min_by(sweep => sweep.cost) else return []
  best.order
}

// Always goes on with the atom that leaves the fewest waiting.
fn Weights.sweep_from(self, start: Size, atoms: [Size]) -> Sweep {
  around = @neighbors.map(neighbors => set_of(neighbors))
  var sweep = Sweep { order: [], cost: 0.0 }
  var left = set_of(atoms), waiting: AtomSet = 0, atom = start
  loop {
    left &= ~only(atom)
    waiting = (waiting | around[atom]) & left
    sweep.order.push(atom)
    sweep.cost += F64(waiting.count_ones()).exp2()

    atom = atoms
        .filter(other => (left & only(other)) != 0)
        .min_by(other => ((waiting | around[other]) & left & ~only(other)).count_ones())
      else return sweep
  }
}
