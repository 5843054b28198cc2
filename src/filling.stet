// Places electrons in orbitals. Energies are whole numbers here, so that "equal" has an exact
// meaning and the rules of filling can be proved.

// The x of an orbital's energy α + xβ, in billionths. β is negative, so deeper is more stable.
pub type Depth = Int

const depth_per_beta = 1_000_000_000

// Rounding leaves equal energies slightly apart, so a millionth of β counts as no difference.
const same_level_within = 1000

pub type Occupancy = Int where 0 <= it <= 2

// The orbitals `start..end`, which have equal energies.
pub data Level { start: Size, end: Size } where start < end

// A molecule's orbitals, deepest first, and the electrons in each.
pub type Filling { pub readonly depths: List<Depth>, pub readonly electrons: List<Occupancy> }
  claim @electrons.size == @depths.size
  claim every i in 0..@depths.size {
    every j in i..@depths.size { @depths[i] >= @depths[j] }
  }

  // At most two in an orbital. `fill` never panics, so this doesn't lean on Occupancy's own check.
  claim every count in @electrons { 0 <= count <= 2 }

  // Where the energy steps up, either all that's below is full or all that's above is empty.
  claim every step in 1..@depths.size {
    if @depths[step - 1] - @depths[step] > 1000 {
      (every i in 0..step { @electrons[i] == 2 })
        or (every j in step..@depths.size { @electrons[j] == 0 })
    }
  }

  // Of two orbitals of equal energy, one is never paired while the other is empty.
  claim every i in 0..@depths.size {
    every j in 0..@depths.size {
      if (@depths[i] - @depths[j]).abs() <= 1000 { @electrons[i] - @electrons[j] < 2 }
    }
  }

  // Nor if they're further apart, but joined by orbitals that are each equal to the next.
  claim every i in 0..@depths.size {
    every j in i..@depths.size {
      if every step in i + 1..j + 1 { @depths[step - 1] - @depths[step] <= 1000 } {
        (@electrons[i] - @electrons[j]).abs() < 2
      }
    }
  }

pub fn depth_of(betas: F64) -> Depth {
  (betas * F64(depth_per_beta)).round().to_int() else panic("an energy is only a few β")
}

pub fn in_betas(depth: Depth) -> F64 { F64(depth) / F64(depth_per_beta) }

pub fn Level.size(self) -> Size { @end - @start }

// Whether the orbital `at` has the same energy as the one before it.
fn continues_level(depths: [Depth], at: Int) -> Bool {
  0 < at < depths.size and i128(depths[at - 1]) - depths[at] <= same_level_within
}

fn level_around(depths: [Depth], orbital: Size) -> Level {
  require orbital < depths.size
  claim result.start <= orbital < result.end <= depths.size
  claim not continues_level(depths, result.start) and not continues_level(depths, result.end)
  claim every at in result.start + 1..result.end { continues_level(depths, at) }

  var start = orbital, end = orbital + 1
  while continues_level(depths, start) { start -= 1 }
  while continues_level(depths, end) { end += 1 }
  Level { start, end }
}

// Hund's rule: each of a level's orbitals gets one electron before any gets a second.
fn spread(electrons: Size, orbitals: Size) -> List<Occupancy> {
  require electrons <= 2 * orbitals
  claim result.size == orbitals and result.sum() == electrons

  pairs = max(electrons - orbitals, 0)
  singles = electrons - 2 * pairs
  List.filled(pairs, Occupancy(2))
    + List.filled(singles, Occupancy(1))
    + List.filled(orbitals - pairs - singles, Occupancy(0))
}

pub fn fill(take depths: List<Depth>, electrons: Size) -> Filling {
  proved require not depths.is_empty() and electrons <= 2 * depths.size
  require every i in 0..depths.size {
    every j in i..depths.size { depths[i] >= depths[j] }
  }

  claim never panics
  claim result.depths == old depths
  claim result.electrons.sum() == electrons

  // Only this level can be partly filled. Those below it are full, and those above it are empty.
  boundary = level_around(depths, min(electrons / 2, depths.size - 1))
  below = List.filled(boundary.start, Occupancy(2))
  within = spread(electrons - 2 * boundary.start, boundary.size())
  above = List.filled(depths.size - boundary.end, Occupancy(0))
  Filling { depths, electrons: below + within + above }
}

// The levels, deepest first.
pub fn Filling.levels(self) -> List<Level> {
  // No electron is left out of the levels, or is in two of them.
  claim every level in result { level.end <= @electrons.size }
  claim result.flat_map(level => @electrons[level.start..level.end]) == @electrons

  var levels = List<Level>(), next = 0
  while next < @depths.size {
    level = level_around(@depths, next)
    levels.push(level)
    next = level.end
  }

  levels
}

// The highest level that holds an electron, or none if there are no electrons.
pub fn Filling.highest_occupied(self) -> Level? {
  claim (result is none) == @electrons.all(count => count == 0)
  claim if result is some(level) {
    level.end <= @electrons.size
      and (any at in level.start..level.end { @electrons[at] > 0 })
      and (every at in level.end..@electrons.size { @electrons[at] == 0 })
  }

  // It's one whole level: the energy steps up at each of its ends, and nowhere within it.
  claim if result is some(level) {
    every step in 1..@depths.size {
      if level.start <= step <= level.end {
        (@depths[step - 1] - @depths[step] > 1000) == (step == level.start or step == level.end)
      }
    }
  }

  level_around(@depths, try @electrons.find_last_where(count => count > 0))
}

pub fn Filling.electrons_in(self, level: Level) -> [Occupancy] {
  @electrons[level.start..level.end]
}

// The x of the electrons' total energy, nα + xβ.
pub fn Filling.total_depth(self) -> Depth {
  var total = 0
  for at, depth in @depths { total += @electrons[at] * depth }
  total
}
