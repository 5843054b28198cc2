// Repeats the Hückel method until the charges and bond lengths that go into the matrix are the ones
// that come out of its orbitals.
import ./eigen
import ./huckel { Density, Solution }
import ./molecule { Molecule }
import ./symmetry { Symmetry }

pub type Rounds = Int where it >= 1, "must be at least 1"

pub const default_rounds: Rounds = 1000

// How closely every charge and bond order has to agree.
const tolerance = 1e-9

// Each round moves only this part of the way to what its orbitals say. Moving all the way
// overshoots, and would leave even some ordinary molecules oscillating.
const largest_step = 1.0 / 2.0
const smallest_step = 1.0 / 32.0

// Atoms or bonds that only look alike may still be equal but for rounding, as around the hub of a
// pinwheel. They may also really differ, so this has to be too small to keep a run from settling.
const noise_between_look_alikes = tolerance / 10.0

// The range that an atom's charge moved in.
pub data Swing { low: F64, high: F64 }

// An unsettled run holds no Solution, so nothing can be drawn or ranked from it. It has a swing for
// each atom, over the later half of the rounds.
pub type Outcome =
  | settled(solution: Solution, rounds: Rounds)
  | unsettled(swings: List<Swing>, rounds: Rounds)

// The limit is written out, so that loosening `tolerance` can't loosen the claim too.
spec fn agree(found: [F64], assumed: [F64]) -> Bool {
  found.size == assumed.size
    and every at in 0..found.size { (found[at] - assumed[at]).abs() <= 1e-9 }
}

pub fn settle(molecule: Molecule, max_rounds: Rounds = default_rounds) -> Outcome {
  claim if result is :settled(solution, _) {
    solution.filling.electrons.size == molecule.atoms.size
      and solution.filling.electrons.sum()
        == molecule.atoms.sum(atom => atom.electrons) - molecule.charge
  }

  // A settled solution comes from a matrix that was built on its own charges and bond orders.
  claim if result is :settled(solution, _) {
    last huckel.matrix_for(built_for, assumed) returned built
      and last huckel.solve(solved_for, matrix) returned found
      and built_for == molecule
      and solved_for == molecule
      and identical(matrix, built)
      and identical(found, solution)
      and agree(solution.density.charges, assumed.charges)
      and agree(solution.density.orders, assumed.orders)
  }

  claim match result {
    :settled(_, rounds) => rounds <= max_rounds
    :unsettled(swings, rounds) => rounds == max_rounds and swings.size == molecule.atoms.size
  }

  var assumed =
    with_twins_and_look_alikes_evened(huckel.solve_plain(molecule).density, molecule.symmetry)
  var step = largest_step
  var last_mismatch = List.filled(molecule.atoms.size + molecule.bonds.size, 0.0)
  var swings =
    List.filled(molecule.atoms.size, Swing { low: F64.infinity(), high: -F64.infinity() })
  for round in 1..=max_rounds {
    solution = huckel.solve(molecule, huckel.matrix_for(molecule, assumed))

    // This is the whole mismatch, and not the step taken, so that small steps can't pass for calm.
    mismatch = difference(solution.density, assumed)
    largest_mismatch = mismatch.map(x => x.abs()).max() else panic("a molecule has atoms")
    if largest_mismatch <= tolerance {
      // A NaN anywhere would have made the largest a NaN, so each one is within the tolerance.
      prove every at in 0..mismatch.size { mismatch[at].abs() <= tolerance }
      return :settled(solution, round)
    }

    if round > max_rounds / 2 { widen(edit swings, solution.density.charges) }

    step = next_step(step, last_mismatch, mismatch)
    target = with_twins_and_look_alikes_evened(solution.density, molecule.symmetry)
    move_toward(edit assumed.charges, target.charges, step)
    move_toward(edit assumed.orders, target.orders, step)
    last_mismatch = mismatch
  }

  :unsettled(swings, max_rounds)
}

fn difference(a: Density, b: Density) -> List<F64> {
  List.filled_by(a.charges.size, at => a.charges[at] - b.charges[at])
    + List.filled_by(a.orders.size, at => a.orders[at] - b.orders[at])
}

// Halves the step when the last one overshot by more than half, and otherwise lets it recover.
fn next_step(step: F64, before: [F64], after: [F64]) -> F64 {
  overshot = eigen.dot(after, before) < -0.5 * eigen.dot(before, before)
  if overshot { max(step / 2.0, smallest_step) } else { min(step * 1.1, largest_step) }
}

fn move_toward(edit values: [F64], targets: [F64], step: F64) {
  for at, target in targets { values[at] += step * (target - values[at]) }
}

// Makes twins exactly equal, and look-alikes too if only rounding could have set them apart. In
// some molecules the feedback would multiply the slightest difference between them, until it bent
// the molecule to a side that rounding had chosen.
fn with_twins_and_look_alikes_evened(take density: Density, symmetry: Symmetry) -> Density {
  even_out(edit density.charges, symmetry.atom_twins)
  even_out(edit density.orders, symmetry.bond_twins)
  even_out(edit density.charges, symmetry.atom_looks, only_within: noise_between_look_alikes)
  even_out(edit density.orders, symmetry.bond_looks, only_within: noise_between_look_alikes)
  density
}

// Gives their mean to all the values of a class, or with `only_within`, to each group of them that
// are that close together. Adding them up in rising order rounds alike for every listing.
fn even_out(edit values: [F64], classes: [Int], only_within: F64? = none) {
  rising = List.filled_by(values.size, at => at).sorted_by(at => (classes[at], values[at]))
  var start = 0
  for end in 1..=rising.size {
    if rising.get(end) is some(next) {
      lowest = rising[start]
      is_apart = only_within is some(limit) and values[next] - values[lowest] > limit
      if classes[next] == classes[lowest] and not is_apart { continue }
    }

    alike = rising[start..end]
    mean = alike.sum(at => values[at]) / F64(alike.size)
    for at in alike { values[at] = mean }
    start = end
  }
}

fn widen(edit swings: [Swing], charges: [F64]) {
  for at, charge in charges {
    swings[at] = Swing { low: min(swings[at].low, charge), high: max(swings[at].high, charge) }
  }
}
