// Finds a molecule's rings: its closed paths through three or more atoms that repeat none.
import ./molecule { Molecule }

// Its atoms' indexes, from the lowest, toward the lower of that atom's two neighbors in the ring.
pub type Ring = List<Size>

pub type RingSize = Int where it >= 3, "must be at least 3"

// The rings of at most `max_size` atoms, by size and then by their atoms. There can be millions, so
// it stops once it has more than `limit`.
pub fn find(molecule: Molecule, max_size: Int, limit: Size) -> List<Ring> {
  search = Search { neighbors: molecule.neighbors(), max_size, limit }
  var found = Set<Ring>()
  for start in 0..molecule.atoms.size { search.extend([start], edit found) }
  found.keys().sorted_by(ring => (ring.size, ring[..]))
}

data Search { neighbors: List<List<Size>>, max_size: Int, limit: Size }

// Adds the rings that begin with `path`.
fn Search.extend(self, path: [Size], edit found: Set<Ring>) {
  last = path[path.size - 1]
  if path.size >= 3 and @closes(path, last) { found.add(path) }

  for next in @neighbors[last] {
    if found.size > @limit { return }
    if next <= path[0] or path.has(next) { continue }

    longer = path + [next]
    if @can_close(longer) { @extend(longer, edit found) }
  }
}

// Whether a ring that begins with `path` may end with `atom`.
fn Search.closes(self, path: [Size], atom: Size) -> Bool {
  atom > path[1] and @neighbors[atom].has(path[0])
}

// Whether any ring that's small enough begins with `path`, by a breadth-first search. Without this,
// a molecule with few rings could still have billions of dead ends.
fn Search.can_close(self, path: [Size]) -> Bool {
  var is_seen = List.filled_by(@neighbors.size, atom => atom < path[0])
  for atom in path { is_seen[atom] = true }

  var ends: List<Size> = [path[path.size - 1]], size = path.size
  while size <= @max_size and not ends.is_empty() {
    if ends.any(atom => @closes(path, atom)) { return true }

    ends = ends.flat_map(atom => @neighbors[atom]).filter(atom => not is_seen[atom])
    ends.sort()
    ends.dedup()
    for atom in ends { is_seen[atom] = true }
    size += 1
  }

  false
}
