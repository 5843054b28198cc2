// Finds which of a molecule's atoms and bonds are alike by symmetry, and puts its atoms in an order
// that doesn't depend on how they were listed.
import graph { Graph }
import ./atoms { Atom }
import ./molecule { Bond }

// Twins are atoms, or bonds, that are alike by symmetry.
pub data Symmetry {
  // The atoms' indexes. However the molecule is listed, only twins can trade places in this order.
  standard_order: List<Int>,

  // For each atom, and each bond, the lowest index among it and its twins.
  atom_twins: List<Int>,
  bond_twins: List<Int>,

  // For each atom, and each bond, a number that it has in common with its look-alikes: those with
  // the same distances and neighbors. Twins are always look-alikes, but look-alikes needn't be
  // twins.
  atom_looks: List<Int>,
  bond_looks: List<Int>,
}

// A rank for each atom, which is how many atoms come before it. Atoms may tie.
type Ranking = List<Int>

// A way to map the molecule onto itself: for each atom, or each bond, the one whose place it takes.
type Mapping = List<Int>

pub fn of(atoms: [Atom], bonds: [Bond], neighbors: [List<Size>]) -> Symmetry {
  skeleton = Graph.of_lists(neighbors.map(bonded => bonded.map(at => Int(at))))
  traits = List.filled_by(atoms.size, at => (-total_distance(skeleton, at), Int(atoms[at])))
  looks = refine(skeleton, ranks(traits))
  var mappings = List<Mapping>()
  ranked = break_ties(skeleton, looks, edit mappings)
  Symmetry {
    standard_order: along_bonds(skeleton, ranked),
    atom_twins: first_twins(atoms.size, mappings),
    bond_twins: first_twins(bonds.size, mappings_of_bonds(bonds, mappings)),
    atom_looks: looks,
    bond_looks: ranks(bonds.map(bond => [looks[bond.from], looks[bond.to]].sorted())),
  }
}

// An order that follows the bonds, since a chain is quickest to solve that way.
fn along_bonds(skeleton: Graph, ranked: Ranking) -> List<Int> {
  start = ranked.find(0) else panic("a molecule has atoms")

  // allow(slow-guard): it loops over one start.
  skeleton.with_sorted_edges((a, b) => ranked[a] < ranked[b]).postorder([start]).map(at => Int(at))
}

fn first_twins(count: Size, mappings: [Mapping]) -> List<Int> {
  var twins = graph.UnionFind.new()
  for mapping in mappings {
    for from, to in mapping { _ = twins.union(from, to) }
  }

  twins.labels(count).map(at => Int(at))
}

fn mappings_of_bonds(bonds: [Bond], mappings: [Mapping]) -> List<Mapping> {
  var between = Map<(Int, Int), Int>()
  for at, bond in bonds {
    between[(bond.from, bond.to)] = at
    between[(bond.to, bond.from)] = at
  }

  mappings.map(moved => bonds.map(bond => between[(moved[bond.from], moved[bond.to])]))
}

// Atoms that tie may only look alike, so this tries putting each of them first, and keeps the
// ranking with the least shape. Every symmetry that keeps `ranked` as it is can be made by
// combining those that it adds to `found`.
fn break_ties(skeleton: Graph, ranked: Ranking, edit found: List<Mapping>) -> Ranking {
  tie = ties(ranked).first() else return ranked
  choices = different_choices(skeleton, ranked, tie, edit found)
  least = choices.map(choice => shape(skeleton, choice)).min()
  choices
      .filter(choice => shape(skeleton, choice) == least)
      .map(choice => break_ties(skeleton, choice, edit found))
      .min_by(finished => shape(skeleton, finished))
    else panic("a tie has atoms")
}

// The rankings that put one atom of a tie first, leaving out those that a symmetry repeats. It adds
// those symmetries to `found`.
fn different_choices(
  skeleton: Graph,
  ranked: Ranking,
  tie: Int,
  edit found: List<Mapping>,
) -> List<Ranking> {
  var choices = List<Ranking>(), alike = graph.UnionFind.new()
  for atom in atoms_ranked(ranked, tie) {
    if alike.find(atom) < atom { continue }
    choice = put_first(skeleton, ranked, atom)
    if mapping_from_any(skeleton, choices, choice) is some(mapping) {
      for from, to in mapping { _ = alike.union(from, to) }
      found.push(mapping)
    } else {
      choices.push(choice)
    }
  }

  choices
}

fn mapping_from_any(skeleton: Graph, sources: [Ranking], target: Ranking) -> Mapping? {
  for source in sources {
    if mapping_between(skeleton, source, target) is some(mapping) { return mapping }
  }

  none
}

// A symmetry that takes each atom to one whose rank in `target` is the same as its own in `source`.
fn mapping_between(skeleton: Graph, source: Ranking, target: Ranking) -> Mapping? {
  if shape(skeleton, source) != shape(skeleton, target) { return none }

  // Atoms that tie have neighbors of the same ranks, so a tie that both share can stay where it is.
  tie = ties(source).first_where(rank => atoms_ranked(source, rank) != atoms_ranked(target, rank))
    else return List.filled_by(source.size, at => {
      if source[at] == target[at] { at } else { atoms_ranked(target, source[at])[0] }
    })

  narrowed = put_first(skeleton, source, atoms_ranked(source, tie)[0])
  var failed = List<Ranking>()
  for atom in atoms_ranked(target, tie) {
    choice = put_first(skeleton, target, atom)

    // Without this, each symmetric side group could double the time that it takes to fail.
    if mapping_from_any(skeleton, failed, choice) is not none { continue }
    if mapping_between(skeleton, narrowed, choice) is some(mapping) { return mapping }
    failed.push(choice)
  }

  none
}

// The ranks that more than one atom has, lowest first.
fn ties(ranked: Ranking) -> List<Int> {
  ranked.sorted().chunks_by(rank => rank).filter(run => run.size > 1).map(run => run[0])
}

fn atoms_ranked(ranked: Ranking, rank: Int) -> List<Int> {
  List.filled_by(ranked.size, at => Int(at)).filter(at => ranked[at] == rank)
}

fn put_first(skeleton: Graph, ranked: Ranking, chosen: Int) -> Ranking {
  refine(skeleton, ranks(List.filled_by(ranked.size, at => (ranked[at], at != chosen))))
}

// Which ranks are bonded to which. With no ties, that describes the whole molecule.
fn shape(skeleton: Graph, ranked: Ranking) -> List<List<Int>> {
  surroundings(skeleton, ranked).sorted()
}

// For each atom, its own rank and then its neighbors'.
fn surroundings(skeleton: Graph, ranked: Ranking) -> List<List<Int>> {
  List.filled_by(ranked.size, at => {
    [ranked[at]] + skeleton.successors(at).map(neighbor => ranked[neighbor]).sorted()
  })
}

// How many bonds lie between an atom and each of the others, added up.
fn total_distance(skeleton: Graph, from: Size) -> Int {
  var distances = List.filled(skeleton.node_count, 0), queue: List<Int> = [from], next = 0
  while queue.get(next) is some(at) {
    next += 1
    for neighbor in skeleton.successors(at) {
      if neighbor == from or distances[neighbor] > 0 { continue }
      distances[neighbor] = distances[at] + 1
      queue.push(neighbor)
    }
  }

  distances.sum()
}

// For each key, how many are smaller.
fn ranks<T: Ordered + Copy>(keys: [T]) -> Ranking {
  rising = keys.sorted()
  keys.map(key => rising.partition_point(other => other < key))
}

// Splits ties until all the atoms of each have neighbors of the same ranks.
fn refine(skeleton: Graph, take coarse: Ranking) -> Ranking {
  loop {
    finer = ranks(surroundings(skeleton, coarse))
    if finer == coarse { return finer }
    coarse = finer
  }
}
