// Finds a molecule's rings: its closed paths through three or more atoms that repeat none.
import ./molecule { Molecule, are_bonded }

// Its atoms' indexes, from the lowest, toward the lower of that atom's two neighbors in the ring.
pub type Ring = List<Size>

pub type RingSize = Int where it >= 3, "must be at least 3"

// Each atom is bonded to the one before, none is repeated, and the first is the lowest.
spec fn is_path(molecule: Molecule, path: [Size]) -> Bool {
  path.size >= 1
    and (every i in 0..path.size { path[0] <= path[i] < molecule.atoms.size })
    and (every i in 1..path.size { are_bonded(molecule.bonds, path[i - 1], path[i]) })
    and path.all_distinct(atom => atom)
}

// A ring of at most `max_size` atoms, written in the one way that a Ring is.
pub spec fn is_ring(molecule: Molecule, ring: [Size], max_size: Int) -> Bool {
  3 <= ring.size <= max_size
    and is_path(molecule, ring)
    and are_bonded(molecule.bonds, ring[ring.size - 1], ring[0])
    and ring[1] < ring[ring.size - 1]
}

// The rings of at most `max_size` atoms, by size and then by their atoms. There can be millions, so
// it stops once it has more than `limit`.
pub fn find(molecule: Molecule, max_size: Int, limit: Size) -> List<Ring> {
  claim every ring in result { is_ring(molecule, ring, max_size) }
  claim result.all_distinct(ring => ring)
  claim if result.size <= limit {
    every ring: Ring {
      if is_ring(molecule, ring, max_size) { result.has(ring) }
    }
  }

  search = Search { molecule, max_size, limit }
  var found = Set<Ring>()
  for start in 0..molecule.atoms.size {
    invariant every ring: Ring {
      if found.has(ring) { is_ring(molecule, ring, max_size) }
    }

    invariant if found.size <= limit {
      every ring: Ring {
        if is_ring(molecule, ring, max_size) and ring[0] < start { found.has(ring) }
      }
    }

    search.extend([start], edit found)
  }

  found.keys().sorted_by(ring => (ring.size, ring[..]))
}

type Search { molecule: read Molecule, max_size: Int, limit: Size }

// Whether `ring` is one to find, and begins with `path`.
spec fn Search.leads_to(self, path: [Size], ring: [Size]) -> Bool {
  is_ring(@molecule, ring, @max_size)
    and path.size <= ring.size
    and every i in 0..path.size { ring[i] == path[i] }
}

// Adds the rings that begin with `path`.
fn Search.extend(self, path: [Size], edit found: Set<Ring>) {
  proved require is_path(@molecule, path) and (path.size == 1 or path.size <= @max_size)
  claim found.size >= old found.size
  claim every ring: Ring {
    if (old found).has(ring) { found.has(ring) }
  }

  claim every ring: Ring {
    if found.has(ring) { (old found).has(ring) or is_ring(@molecule, ring, @max_size) }
  }

  claim if found.size <= @limit {
    every ring: Ring {
      if @leads_to(path, ring) { found.has(ring) }
    }
  }

  last = path[path.size - 1]
  if path.size >= 3 and @closes(path, last) { found.add(path) }

  for done, next in @molecule.neighbors[last] {
    invariant found.size >= old found.size
    invariant every ring: Ring {
      if (old found).has(ring) { found.has(ring) }
    }

    invariant every ring: Ring {
      if found.has(ring) { (old found).has(ring) or is_ring(@molecule, ring, @max_size) }
    }

    invariant if found.size <= @limit {
      every ring: Ring {
        if @leads_to(path, ring)
            and (ring.size == path.size or @molecule.neighbors[last][..done].has(ring[path.size])) {
          found.has(ring)
        }
      }
    }

    if found.size > @limit { return }
    if next <= path[0] or path.has(next) { continue }

    longer = path + [next]
    if @can_close(longer) { @extend(longer, edit found) }
  }
}

// Whether a ring that begins with `path` may end with `atom`.
fn Search.closes(self, path: [Size], atom: Size) -> Bool {
  atom > path[1] and @molecule.neighbors[atom].has(path[0])
}

// Whether any ring that's small enough begins with `path`, by a breadth-first search. Without this,
// a molecule with few rings could still have billions of dead ends.
fn Search.can_close(self, path: [Size]) -> Bool {
  proved require is_path(@molecule, path) and path.size >= 2
  claim if result {
    path.size <= @max_size
  } else {
    every ring: Ring { not @leads_to(path, ring) }
  }

  var is_seen = List.filled_by(@molecule.neighbors.size, atom => atom < path[0])
  for done, atom in path {
    invariant every at in 0..is_seen.size { is_seen[at] == (at < path[0] or path[..done].has(at)) }

    is_seen[atom] = true
  }

  var ends: List<Size> = [path[path.size - 1]], size = path.size
  while size <= @max_size and not ends.is_empty() {
    invariant is_seen.size == @molecule.neighbors.size and size >= path.size
    invariant every ring: Ring {
      if @leads_to(path, ring) { is_followed(ring, path.size - 1, size - 1, is_seen, ends) }
    }

    if ends.any(atom => @closes(path, atom)) { return true }

    ends = @step_from(ends, edit is_seen)
    size += 1
  }

  prove every ring: Ring {
    if @leads_to(path, ring) { not ends.is_empty() }
  } by {
    has_an_end(ring, path.size - 1, size - 1, is_seen, ends, path.size - 1)
  }

  false
}

// The neighbors of `ends` that hadn't been seen, and now have.
fn Search.step_from(self, ends: [Size], edit is_seen: [Bool]) -> List<Size> {
  proved require is_seen.size == @molecule.neighbors.size
    and every atom in ends { atom < is_seen.size }
  claim every atom in result { atom < is_seen.size and not (old is_seen)[atom] }
  claim every at in 0..is_seen.size { is_seen[at] == ((old is_seen)[at] or result.has(at)) }
  claim every atom in ends {
    every other in @molecule.neighbors[atom] { is_seen[other] }
  }

  var fresh = List<Size>()
  for atom in ends {
    for other in @molecule.neighbors[atom] {
      if not is_seen[other] { fresh.push(other) }
      is_seen[other] = true
    }
  }

  fresh
}

// The search has followed `ring` from its atom at `from`, at least as far as the one at `reached`.
// Wherever it has left one of those atoms behind, the ring goes on to an atom that it has seen.
spec fn is_followed(ring: [Size], from: Int, reached: Int, is_seen: [Bool], ends: [Size]) -> Bool {
  from >= 0 and (every atom in ring { atom < is_seen.size }) and every i in from..ring.size {
    (if i <= reached { is_seen[ring[i]] })
      and (if i < reached { not ends.has(ring[i]) })
      and if is_seen[ring[i]] and not ends.has(ring[i]) {
        i + 1 < ring.size and is_seen[ring[i + 1]]
      }
  }
}

// So it can't run out of ends before the ring closes.
proof fn has_an_end(ring: [Size], from: Int, reached: Int, is_seen: [Bool], ends: [Size], at: Int) {
  require is_followed(ring, from, reached, is_seen, ends), from <= at < ring.size, is_seen[ring[at]]
  claim ends.size > 0
  decreases ring.size - at

  if not ends.has(ring[at]) { has_an_end(ring, from, reached, is_seen, ends, at + 1) }
}
