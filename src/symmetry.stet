// Tells a molecule's atoms apart by their surroundings, and not by how they were listed.
import graph { Graph }
import ./atoms { Atom }
import ./molecule { Bond }

// A number for each atom, which doesn't depend on the order of the atoms or the bonds. Atoms that
// are alike by symmetry have the same number. Very rarely, so do others that only look alike.
pub fn classes(atoms: [Atom], bonds: [Bond]) -> List<Int> {
  skeleton = skeleton_of(atoms.size, bonds)
  traits = List.filled_by(atoms.size, at => (-total_distance(skeleton, at), Int(atoms[at])))
  refine(skeleton, ranks(traits))
}

// A number for the classes of a bond's two atoms, whichever comes first.
pub fn bond_class(atom_classes: [Int], bond: Bond) -> Int {
  (a, b) = (atom_classes[bond.from], atom_classes[bond.to])
  min(a, b) * atom_classes.size + max(a, b)
}

// The atoms' indexes, in an order that's the same however the molecule is listed, except that atoms
// of one class may trade places. It follows the bonds, since a chain is quickest to solve that way.
pub fn standard_order(atoms: [Atom], bonds: [Bond]) -> List<Int> {
  skeleton = skeleton_of(atoms.size, bonds)
  var ranked = classes(atoms, bonds)
  while first_tie(ranked) is some(chosen) {
    ranked = refine(skeleton, ranks(List.filled_by(ranked.size, at => (ranked[at], at != chosen))))
  }

  start = ranked.find(0) else panic("a molecule has atoms")

  // allow(slow-guard): it loops over one start.
  skeleton.with_sorted_edges((a, b) => ranked[a] < ranked[b]).postorder([start]).map(at => Int(at))
}

// An atom of the first class that has more than one.
fn first_tie(ranked: [Int]) -> Int? {
  rising = ranked.sorted()
  for at in 1..rising.size {
    if rising[at] == rising[at - 1] { return ranked.find(rising[at]) }
  }

  none
}

fn skeleton_of(atom_count: Size, bonds: [Bond]) -> Graph {
  var neighbors = List.filled(atom_count, List<Int>())
  for bond in bonds {
    neighbors[bond.from].push(bond.to)
    neighbors[bond.to].push(bond.from)
  }

  Graph.of_lists(neighbors)
}

// How many bonds lie between an atom and each of the others, added up.
fn total_distance(skeleton: Graph, from: Size) -> Int {
  var distances = List.filled(skeleton.node_count, 0), queue: List<Int> = [from], next = 0
  while queue.get(next) is some(at) {
    next += 1
    for neighbor in skeleton.successors(at) {
      if neighbor == from or distances[neighbor] > 0 { continue }
      distances[neighbor] = distances[at] + 1
      queue.push(neighbor)
    }
  }

  distances.sum()
}

// For each key, how many are smaller.
fn ranks<T: Ordered + Copy>(keys: [T]) -> List<Int> {
  rising = keys.sorted()
  keys.map(key => rising.partition_point(other => other < key))
}

// Splits classes until all the atoms of each have neighbors of the same classes.
fn refine(skeleton: Graph, take coarse: List<Int>) -> List<Int> {
  loop {
    finer = ranks(List.filled_by(coarse.size, at => {
      [coarse[at]] + skeleton.successors(at).map(neighbor => coarse[neighbor]).sorted()
    }))

    if finer == coarse { return finer }
    coarse = finer
  }
}
