import ./atoms { Atom }
import ./ring_model
import ./samples { are_near, molecule_of }

fn reference_levels(molecule: Molecule) -> List<F64> {
  depths(Weights(molecule).without_rings()).map(filling.in_betas)
}

test "no parameter is rounded" {
  (a, b) = (each(Atom.all), each(Atom.all))
  for entry in [a.h, a.k * b.k] {
    expect F64(in_units(entry)).is_near(entry * F64(units_per_beta), 1e-9)
  }
}

test "benzene's reference levels are the roots of x⁶ - 6x⁴ + 9x² - 2" {
  expect are_near(
    reference_levels(samples.ring(6)),
    [15.0, 45.0, 75.0, 105.0, 135.0, 165.0].map(degrees => 2.0 * degrees.to_radians().cos()),
    1e-9,
  )
}

test "with no ring, they're the plain levels, even where those are repeated" {
  molecule = each(
    samples.chain(60),
    molecule_of("C", ""),
    molecule_of("B N: N: N: O O O O O O", "1-2 1-3 1-4 5-2-6 7-3-8 9-4-10"),
  )
  expect depths(Weights(molecule).without_rings()) == huckel.solve_plain(molecule).filling.depths
}

test "the reference levels agree with the model" (seed: u64) {
  molecule = samples.random_molecule(seed)
  expect are_near(reference_levels(molecule), ring_model.reference_levels(molecule), 1e-6)
}

test "buckminsterfullerene has 12,500 Kekulé structures, and a quick order however it's numbered" {
  (molecule, _) = samples.renumbered(samples.buckminsterfullerene(), each(u64(1), 2, 3))
  weights = Weights(molecule)
  constant = weights.without_rings().coefficients[0]
  expect "{constant}" == "12500" + "0000".repeat(60)

  atoms = weights.atoms()
  expect weights.sweep_from(weights.narrow_order(atoms)[0], atoms).cost < 100_000.0
}
