import ./figures
import ./ring_model
import ./ring_search
import ./samples { chain, fulvene, molecule_of, naphthalene, ring }

fn resonance_energy(molecule: Molecule) -> F64? { resonance(molecule, []).total }

fn energy(molecule: Molecule) -> Text? { resonance_energy(molecule).map(figures.signed) }

test "the published resonance energies" {
  expect energy(ring(3, 1)) == "+0.536"
  expect energy(ring(4)) == "-1.226"
  expect energy(ring(5, -1)) == "+0.317"
  expect energy(ring(5, 1)) == "-0.919"
  expect energy(ring(6)) == "+0.273"
  expect energy(ring(7, 1)) == "+0.225"
  expect energy(ring(8)) == "-0.595"
  expect energy(fulvene()) == "+0.020"
  expect energy(molecule_of("C C C C C C C C", "1-2-3-4-5-6-1-7-8")) == "+0.249"
}

test "the published resonance energies of several rings" {
  expect energy(naphthalene()) == "+0.389"
  expect energy(samples.azulene()) == "+0.151"
  expect energy(molecule_of("C ".repeat(8), "1-2-3-4-5-6-7-8-1 1-5")) == "-0.215"
  expect energy(molecule_of("C ".repeat(12), "1-2-3-4-5-6-1-7-8-9-10-11-12-7")) == "+0.502"
  expect energy(samples.buckminsterfullerene()) == "+1.643"
}

test "for one ring, the matching polynomial gives the same levels" (seed: u64) {
  molecule = samples.random_molecule(seed)
  if molecule.bonds.size != molecule.atoms.size { return }
  expect samples.are_near(
    matching.depths(Weights(molecule).without_rings()).map(filling.in_betas),
    depths_without_ring(molecule).map(filling.in_betas),
    1.5e-9,
  )
}

test "a chain has no resonance energy, and only one ring with nothing attached is bare" {
  expect energy(chain(6)) is none
  expect is_bare_ring(ring(5)) and not is_bare_ring(fulvene()) and not is_bare_ring(chain(3))
  expect not is_bare_ring(naphthalene())
}

test "a ring gains with 4n + 2 electrons, and loses with 4n" {
  size = each(4..=12)
  electrons = 2 * each(1..size)
  gain = resonance_energy(ring(size, size - electrons)) else panic("it has a ring")
  expect if electrons % 4 == 2 { gain > 0.0 } else { gain < 0.0 }
}

test "it doesn't matter which bond closes the ring" {
  listed = each("1-2-3-4-5-1 2-6", "6-2-3-4-5-1-2", "4-3-2-1-5-4 6-2")
  expect energy(molecule_of("N: C C C C Cl", listed))
    == energy(molecule_of("Cl C N: C C C", "2-3-4-5-6-2-1"))
}

test verdict_on {
  0.05    => :aromatic
  0.0499  => :not_aromatic
  -0.0499 => :not_aromatic
  -0.05   => :antiaromatic
}

test huckels_rule {
  ring(6)       => :four_n_plus_two
  ring(6, 2)    => :four_n
  ring(6, 1)    => none
  ring(3, 3)    => none
  ring(3, -3)   => none
  fulvene()     => none
  naphthalene() => none
}

fn all_rings(molecule: Molecule) -> List<Ring> { ring_search.find(molecule, 60, 1000) }

test "each ring's effect agrees with the model" (seed: u64) {
  molecule = samples.random_molecule(seed)
  listed = all_rings(molecule)
  found = resonance(molecule, listed)
  if found.total is none { expect listed.is_empty() }
  expect samples.are_near(
    found.effects,
    listed.map(ring => ring_model.effect(molecule, ring)),
    1e-6,
  )
}

test "renumbering changes no energy, even in its last digit" (seed: u64) {
  molecule = each(samples.random_molecule(seed), samples.random_look_alikes(seed))
  (shuffled, places) = samples.renumbered(molecule, seed)
  (listed, relisted) = (ring_search.find(molecule, 8, 1000), ring_search.find(shuffled, 8, 1000))
  moved = listed.map(ring => ring.map(at => Size(places[at])))
  expect moved.map(ring => ring.sorted()).sorted() == relisted.map(ring => ring.sorted()).sorted()
  expect resonance(shuffled, moved) == resonance(molecule, listed)
}
