// Tells a molecule's atoms apart by their surroundings, and not by how they were listed.
import graph { Graph }
import ./atoms { Atom }
import ./molecule { Bond }

// A rank for each atom, which is how many atoms come before it. Atoms may tie.
type Ranking = List<Int>

// A way to map the molecule onto itself: for each atom, the one whose place it takes.
type Mapping = List<Int>

// A number for each atom, which doesn't depend on the order of the atoms or the bonds. Atoms that
// are alike by symmetry have the same number. Very rarely, so do others that only look alike.
pub fn classes(atoms: [Atom], bonds: [Bond]) -> List<Int> {
  skeleton = skeleton_of(atoms.size, bonds)
  traits = List.filled_by(atoms.size, at => (-total_distance(skeleton, at), Int(atoms[at])))
  refine(skeleton, ranks(traits))
}

// A number for the classes of a bond's two atoms, whichever comes first.
pub fn bond_class(atom_classes: [Int], bond: Bond) -> Int {
  (a, b) = (atom_classes[bond.from], atom_classes[bond.to])
  min(a, b) * atom_classes.size + max(a, b)
}

// The atoms' indexes, in an order that's the same however the molecule is listed, except that atoms
// which are alike by symmetry may trade places. It follows the bonds, since a chain is quickest to
// solve that way.
pub fn standard_order(atoms: [Atom], bonds: [Bond]) -> List<Int> {
  skeleton = skeleton_of(atoms.size, bonds)
  ranked = break_ties(skeleton, classes(atoms, bonds))
  start = ranked.find(0) else panic("a molecule has atoms")

  // allow(slow-guard): it loops over one start.
  skeleton.with_sorted_edges((a, b) => ranked[a] < ranked[b]).postorder([start]).map(at => Int(at))
}

// Atoms that tie may only look alike, so this tries putting each of them first, and keeps the
// ranking with the least shape.
fn break_ties(skeleton: Graph, ranked: Ranking) -> Ranking {
  tie = ties(ranked).first() else return ranked
  choices = different_choices(skeleton, ranked, tie)
  least = choices.map(choice => shape(skeleton, choice)).min()
  choices
      .filter(choice => shape(skeleton, choice) == least)
      .map(choice => break_ties(skeleton, choice))
      .min_by(finished => shape(skeleton, finished))
    else panic("a tie has atoms")
}

// The rankings that put one atom of a tie first, leaving out those that a symmetry repeats.
fn different_choices(skeleton: Graph, ranked: Ranking, tie: Int) -> List<Ranking> {
  var choices = List<Ranking>(), alike = graph.UnionFind.new()
  for atom in atoms_ranked(ranked, tie) {
    if alike.find(atom) < atom { continue }
    choice = put_first(skeleton, ranked, atom)
    if mapping_from_any(skeleton, choices, choice) is some(mapping) {
      for from, to in mapping { _ = alike.union(from, to) }
    } else {
      choices.push(choice)
    }
  }

  choices
}

fn mapping_from_any(skeleton: Graph, sources: [Ranking], target: Ranking) -> Mapping? {
  for source in sources {
    if mapping_between(skeleton, source, target) is some(mapping) { return mapping }
  }

  none
}

// A symmetry that takes each atom to one whose rank in `target` is the same as its own in `source`.
fn mapping_between(skeleton: Graph, source: Ranking, target: Ranking) -> Mapping? {
  if shape(skeleton, source) != shape(skeleton, target) { return none }

  // Atoms that tie have neighbors of the same ranks, so a tie that both share can stay where it is.
  tie = ties(source).first_where(rank => atoms_ranked(source, rank) != atoms_ranked(target, rank))
    else return List.filled_by(source.size, at => {
      if source[at] == target[at] { at } else { atoms_ranked(target, source[at])[0] }
    })

  narrowed = put_first(skeleton, source, atoms_ranked(source, tie)[0])
  var failed = List<Ranking>()
  for atom in atoms_ranked(target, tie) {
    choice = put_first(skeleton, target, atom)

    // Without this, each symmetric side group could double the time that it takes to fail.
    if mapping_from_any(skeleton, failed, choice) is not none { continue }
    if mapping_between(skeleton, narrowed, choice) is some(mapping) { return mapping }
    failed.push(choice)
  }

  none
}

// The ranks that more than one atom has, lowest first.
fn ties(ranked: Ranking) -> List<Int> {
  ranked.sorted().chunks_by(rank => rank).filter(run => run.size > 1).map(run => run[0])
}

fn atoms_ranked(ranked: Ranking, rank: Int) -> List<Int> {
  List.filled_by(ranked.size, at => Int(at)).filter(at => ranked[at] == rank)
}

fn put_first(skeleton: Graph, ranked: Ranking, chosen: Int) -> Ranking {
  refine(skeleton, ranks(List.filled_by(ranked.size, at => (ranked[at], at != chosen))))
}

// Which ranks are bonded to which. With no ties, that describes the whole molecule.
fn shape(skeleton: Graph, ranked: Ranking) -> List<List<Int>> {
  surroundings(skeleton, ranked).sorted()
}

// For each atom, its own rank and then its neighbors'.
fn surroundings(skeleton: Graph, ranked: Ranking) -> List<List<Int>> {
  List.filled_by(ranked.size, at => {
    [ranked[at]] + skeleton.successors(at).map(neighbor => ranked[neighbor]).sorted()
  })
}

fn skeleton_of(atom_count: Size, bonds: [Bond]) -> Graph {
  var neighbors = List.filled(atom_count, List<Int>())
  for bond in bonds {
    neighbors[bond.from].push(bond.to)
    neighbors[bond.to].push(bond.from)
  }

  Graph.of_lists(neighbors)
}

// How many bonds lie between an atom and each of the others, added up.
fn total_distance(skeleton: Graph, from: Size) -> Int {
  var distances = List.filled(skeleton.node_count, 0), queue: List<Int> = [from], next = 0
  while queue.get(next) is some(at) {
    next += 1
    for neighbor in skeleton.successors(at) {
      if neighbor == from or distances[neighbor] > 0 { continue }
      distances[neighbor] = distances[at] + 1
      queue.push(neighbor)
    }
  }

  distances.sum()
}

// For each key, how many are smaller.
fn ranks<T: Ordered + Copy>(keys: [T]) -> Ranking {
  rising = keys.sorted()
  keys.map(key => rising.partition_point(other => other < key))
}

// Splits ties until all the atoms of each have neighbors of the same ranks.
fn refine(skeleton: Graph, take coarse: Ranking) -> Ranking {
  loop {
    finer = ranks(surroundings(skeleton, coarse))
    if finer == coarse { return finer }
    coarse = finer
  }
}
