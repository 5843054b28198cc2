import math
import ./model
import ./samples { are_near, azulene, benzyl, chain, molecule_of, naphthalene, ring }

fn total_energy(molecule: Molecule) -> Text {
  filling.in_betas(solve_plain(molecule).filling.total_depth()).to_fixed(3)
}

test "the textbooks' π energies" {
  expect total_energy(chain(2)) == "2.000"
  expect total_energy(chain(4)) == "4.472"
  expect total_energy(ring(4)) == "4.000"
  expect total_energy(ring(5, -1)) == "6.472"
  expect total_energy(ring(6)) == "8.000"
  expect total_energy(ring(7, 1)) == "8.988"
  expect total_energy(naphthalene()) == "13.683"
  expect total_energy(azulene()) == "13.364"
}

test "the textbooks' bond orders" {
  expect are_near(solve_plain(chain(4)).density.orders, [0.894, 0.447, 0.894], 0.0005)
  expect are_near(
    solve_plain(naphthalene()).density.orders,
    [0.725, 0.603, 0.725, 0.555, 0.555, 0.725, 0.603, 0.725, 0.555, 0.555, 0.518],
    0.0005,
  )
}

test "the textbooks' charges" {
  expect are_near(
    solve_plain(benzyl(1)).density.charges,
    [0.0, 1.0, 0.0, 1.0, 0.0, 1.0, 4.0].map(sevenths => sevenths / 7.0),
    1e-12,
  )
  expect are_near(
    solve_plain(azulene()).density.charges[..4],
    [-0.173, -0.047, -0.173, -0.027],
    0.0005,
  )
}

test "a carbonyl group, worked by hand" {
  // The levels are h/2 ± √(h²/4 + k²), with h = 0.97 and k = 1.06.
  root = (0.485 * 0.485 + 1.06 * 1.06).sqrt()
  solved = solve_plain(molecule_of("C O", "1-2"))
  expect are_near(solved.filling.depths.map(filling.in_betas), [0.485 + root, 0.485 - root], 1e-9)
  expect are_near(solved.density.charges, [0.485 / root, -0.485 / root], 1e-12)
  expect are_near(solved.density.orders, [1.06 / root], 1e-12)
}

test "a partly filled level leaves every atom of a ring alike" {
  size = each(3..=8)
  charge = each(-3..=3)
  density = solve_plain(ring(size, charge)).density
  expect are_near(density.charges, List.filled(size, F64(charge) / F64(size)), 1e-12)
  expect are_near(density.orders, List.filled(size, density.orders[0]), 1e-12)
}

fn plain_shares(molecule: Molecule) -> List<F64> {
  solve_plain(molecule).frontier?.shares else panic("no electrons")
}

test "the shares of a chain's highest orbital follow a sine wave" {
  size = each(2..=8)
  electrons = each(1..=2 * size)
  angle = math.pi * F64(electrons.ceil_div(2)) / F64(size + 1)
  wanted = List.filled_by(size, at => 2.0 * (angle * F64(at + 1)).sin().powi(2) / F64(size + 1))
  expect are_near(plain_shares(chain(size, size - electrons)), wanted, 1e-12)
}

test "a lone atom has the whole orbital" {
  expect plain_shares(Molecule([:carbon], [], each(0, -1))) == [1.0]
}

test "a ring's atoms have equal shares, however its highest level is filled" {
  size = each(3..=8)
  shares = plain_shares(ring(size, each(-size..size)))
  expect are_near(shares, List.filled(size, 1.0 / F64(size)), 1e-12)
}

test "a level's shares are the mean of its orbitals', even if one is drawn empty" {
  // Trimethylenemethane has two orbitals at α, which lie on its three ends.
  shares = plain_shares(molecule_of("C C C C", "2-1-3 1-4", each(-2..=1)))
  expect are_near(shares, [0.0, 1.0, 1.0, 1.0].map(thirds => thirds / 3.0), 1e-12)
}

test "shares add up to 1, are never negative and are equal for twins, at any charge" (seed: u64) {
  for drawn in [samples.random_molecule(seed), samples.random_look_alikes(seed)] {
    for electrons in 0..=2 * drawn.atoms.size {
      molecule = Molecule(drawn.atoms, drawn.bonds, drawn.charge + drawn.electrons - electrons)
      samples.expect_sound_shares(molecule, solve_plain(molecule).frontier?.shares)
    }
  }
}

test "the plain method agrees with the model" (seed: u64) {
  molecule = samples.random_molecule(seed)
  (solved, wanted) = (solve_plain(molecule), model.plain(molecule))
  expect are_near(solved.filling.depths.map(filling.in_betas), wanted.levels, 1e-9)
  expect solved.filling.electrons.map(count => Int(count)) == wanted.electrons
  expect are_near(solved.density.charges, wanted.charges, 1e-9)
  expect are_near(solved.density.orders, wanted.orders, 1e-9)
  expect are_near(solved.frontier?.shares else [], wanted.frontier_shares, 1e-9)
}

test "which end of a bond is listed first doesn't even change the rounding" {
  charge = each(-3..=3)
  forward = molecule_of("C ".repeat(5), "1-2 2-3 3-4 4-5 5-1", charge)
  backward = molecule_of("C ".repeat(5), "2-1 3-2 4-3 5-4 1-5", charge)
  expect solve_plain(forward) == solve_plain(backward)
}
