import ./atoms { Atom }
import ./filling
import ./inputs
import ./model
import ./samples { are_near, azulene, benzyl, chain, molecule_of, naphthalene, ring }

fn settled(molecule: Molecule) -> Solution {
  :settled(solution, _) = settle(molecule) else panic("it didn't settle")
  solution
}

fn lengths(molecule: Molecule) -> List<F64> {
  orders = settled(molecule).density.orders
  List.filled_by(orders.size, at => huckel.bond_length(molecule, molecule.bonds[at], orders[at]))
}

test "benzene is already settled" {
  expect settle(ring(6), 1) is :settled(_, 1)
  expect are_near(lengths(ring(6)), List.filled(6, 1.397), 1e-9)
}

test "bond lengths are close to the measured ones" {
  expect are_near(lengths(chain(2)), [1.339], 0.005)
  expect are_near(lengths(chain(4)), [1.343, 1.467, 1.343], 0.01)
  expect are_near(lengths(naphthalene())[..4], [1.371, 1.412, 1.371, 1.422], 0.01)
}

// The five-place values here and below come from a separate program, which uses Jacobi's method.
test "settling spreads out the charge of the benzyl cation" {
  expect huckel.solve_plain(benzyl(1)).density.charges[6] > 0.57
  expect are_near(
    settled(benzyl(1)).density.charges,
    [0.08209, 0.1493, 0.0589, 0.18152, 0.0589, 0.1493, 0.31999],
    1e-5,
  )
}

test "pyrrole's nitrogen gives electrons to the ring, and pyridine's takes them" {
  pyrrole = settled(molecule_of("N: C C C C", "1-2-3-4-5-1")).density.charges
  expect are_near(pyrrole, [0.19743, -0.02736, -0.07136, -0.07136, -0.02736], 1e-5)

  pyridine = settled(molecule_of("N C C C C C", "1-2-3-4-5-6-1")).density.charges
  expect pyridine[0] < -0.1 and pyridine[2] < min(pyridine[1], pyridine[3])
}

test "Hückel's rule: a ring has a closed shell just when it has 4n + 2 electrons" {
  molecule = ring(each(4..=10), each(-2..=2))
  unpaired = settled(molecule).filling.electrons.count(count => count == 1)
  expect unpaired == [2, 1, 0, 1][molecule.electrons % 4]
}

test "a molecule that overshoots settles with smaller steps" {
  expect settle(molecule_of("B C C C C", "2-1-3-4-5 1-4")) is :settled(_, _)
}

test "an electron that keeps hopping between two levels never settles" {
  hopping = samples.parsed(inputs.hopping)
  :unsettled(swings, rounds) = settle(hopping, each(100, 101, 5000)) else panic("it settled")
  expect rounds >= 100 and swings.any(swing => swing.high - swing.low > 0.1)
}

test "README.md's molecule with two settled answers gets the one that it says" {
  molecule = molecule_of("C C C C C C C C", "1-2-3-4-5-6-7-8-2 5-8")
  [_, _, _, _, c5_c6, c6_c7, c7_c8, _, c5_c8] =
    settled(molecule).density.orders else panic("it has nine bonds")
  expect min(c5_c6, c7_c8) > 0.8 and max(c6_c7, c5_c8) < 0.2

  // Started with the small ring's double bonds the other way, the model keeps them there.
  var charges = List.filled(8, 0.0)
  var orders: List<F64> = [0.9, 0.3, 0.9, 0.4, 0.0, 1.0, 0.0, 0.3, 0.9]
  for _ in 0..200 {
    found = model.round(molecule, charges, orders)
    move_toward(edit charges, found.charges, 0.3)
    move_toward(edit orders, found.orders, 0.3)
  }

  second = model.round(molecule, charges, orders)
  expect are_near(second.charges + second.orders, charges + orders, 1e-9)
  expect are_near(orders[4..], [0.034, 0.988, 0.05, 0.356, 0.853], 0.0005)
}

test "a run that's stopped early isn't called settled" {
  :settled(_, needed) = settle(azulene()) else panic("it didn't settle")
  expect settle(azulene(), needed) is :settled(_, _)
  expect settle(azulene(), needed - 1) is :unsettled(_, _)
}

fn expect_agrees_with_model(molecule: Molecule, solution: Solution) {
  density = solution.density
  again = model.round(molecule, density.charges, density.orders)
  expect are_near(solution.filling.depths.map(filling.in_betas), again.levels, 1e-7)
  expect solution.filling.electrons.map(count => Int(count)) == again.electrons
  expect are_near(density.charges, again.charges, 1e-6)
  expect are_near(density.orders, again.orders, 1e-6)
  expect are_near(lengths(molecule), again.lengths, 1e-6)
  expect (density.charges.sum() - F64(molecule.charge)).abs() < 1e-12
  expect are_near(solution.frontier?.shares else [], again.frontier_shares, 1e-6)
  samples.expect_sound_shares(molecule, solution.frontier?.shares)
}

test "what's called settled agrees with its own orbitals, by a plain model" (seed: u64) {
  molecule = samples.random_molecule(seed)
  :settled(solution, _) = settle(molecule) else return
  expect_agrees_with_model(molecule, solution)
}

test "each pair of kinds settles as the model says, at the ends of a chain or side by side" {
  (first, second) = (each(Atom.all).symbol, each(Atom.all).symbol)
  for molecule in [
    molecule_of("{first} {second}", "1-2"),
    molecule_of("{first} C C {second}", "1-2-3-4"),
  ] {
    expect_agrees_with_model(molecule, settled(molecule))
  }
}

fn expect_same_when_renumbered(molecule: Molecule, shuffle: u64) {
  (shuffled, places) = samples.renumbered(molecule, shuffle)
  bond_places = samples.bond_places(molecule, shuffled, places)
  match (settle(molecule), settle(shuffled)) {
    (:settled(a, a_rounds), :settled(b, b_rounds)) => {
      expect a.filling == b.filling and a_rounds == b_rounds
      expect are_near(a.density.charges, places.map(place => b.density.charges[place]), 1e-8)
      expect are_near(a.density.orders, bond_places.map(place => b.density.orders[place]), 1e-8)
      moved_back = b.frontier.map(frontier => places.map(place => frontier.shares[place]))
      expect are_near(a.frontier?.shares else [], moved_back else [], 1e-8)
    }
    (:unsettled(a, _), :unsettled(b, _)) => {
      expect are_near(a.map(swing => swing.low), places.map(place => b[place].low), 1e-8)
      expect are_near(a.map(swing => swing.high), places.map(place => b[place].high), 1e-8)
    }
    else => panic("it only settled in one order")
  }
}

test "charges that swing chaotically have the same ranges in any order" {
  molecule = each(
    molecule_of("N: S C C C C", "2-1-3 1-4-5-6"),
    molecule_of("C C C B C C C", "2-1-3-4 1-5-6-7"),
    molecule_of("C C C C C O: C", "1-2-3-4-5 2-6-7"),
  )
  expect settle(molecule) is :unsettled(_, _)
  expect_same_when_renumbered(molecule, each(1, 2))
}

test "chaotic ranges are the same in any order, even if unlike atoms look alike" {
  molecule =
    molecule_of("C C C C B B B B C C C C", "5-6-7-8-5 5-10 6-9 7-11 8-12 1-9-4-10-2-11-3-12-1", -2)
  expect settle(molecule) is :unsettled(_, _)
  expect_same_when_renumbered(molecule, u64(each(0..4)))
}

test "the order of the atoms doesn't matter" (seed: u64, shuffle: u64) {
  expect_same_when_renumbered(samples.random_molecule(seed), shuffle)
}

test "rounding errors don't bend a symmetric molecule" {
  molecule = each(
    samples.random_molecule(7277058236378252037),
    molecule_of("C C C N", "1-2-3-4-1"),
    molecule_of("C C C C", "1-2-3-4 1-3 1-4"),
    molecule_of("C C C C C", "1-2-3 1-4 3-5 3-4 1-5", 1),
    molecule_of("C C C C C C", "1-2-3 1-4-5-6 2-4 1-5", -2),
    molecule_of("C C C O C C C C", "1-2-3-4 2-5-6-7 1-8 5-7", -2),
  )
  expect_same_when_renumbered(molecule, each(145, 1, 2))
}

// In some orders of their atoms, each of these once swung from side to side and never settled.
test "rounding errors don't bend a molecule whose levels stay a hair apart" {
  molecule = each(
    molecule_of("C C C C C S: C ".repeat(2), "3-2-1-8-9-10 2-4-5-6 5-7 9-11-12-13 12-14"),
    molecule_of(
      "C ".repeat(24),
      "3-2-1-7-6-5-4-2 5-8 6-9-15-14-13-12-10-9 10-11 13-16 14-17-23-22-21-20-18-17 18-19 21-24 22-1",
    ),
    molecule_of(
      "C C C O: C C ".repeat(3),
      "3-2-1-5-6 2-4-17 5-10 9-8-7-11-12 8-10 11-16 15-14-13-17-18 14-16",
      -1,
    ),
  )
  shuffle = each(0..8)
  expect settle(samples.renumbered(molecule, u64(shuffle)).0, 100) is :settled(_, _)
  expect_same_when_renumbered(molecule, u64(shuffle))
}

test "rounding errors don't bend a molecule whose plain levels start a hair apart" {
  square = molecule_of(
    "F C C C C C ".repeat(4),
    "1-2-3-6-4-2 7-8-9-12-10-8 13-14-15-18-16-14 19-20-21-24-22-20 4-5-11-17-23-5 10-11 16-17 22-23",
  )
  :unsettled(swings, _) = settle(square, 20) else panic("it settled")
  turned = swings[6..] + swings[..6]
  expect are_near(swings.map(swing => swing.low), turned.map(swing => swing.low), 1e-6)
  expect are_near(swings.map(swing => swing.high), turned.map(swing => swing.high), 1e-6)
}

test "bonds that are twins are kept alike, so that their molecule settles" {
  molecule = molecule_of("C N: O: C C C ".repeat(2), "4-3-2-1-5-6-7-8-9-10 1-12-11-2 5-8 7-11")
  expect settle(samples.renumbered(molecule, u64(each(0..8))).0) is :settled(_, _)
}

test "a class is evened out whole, unless it's only to be evened within a limit" {
  var whole = [1.0, 5.0, 2.0, 9.0], close = [1.0, 5.0, 2.0, 9.0]
  even_out(edit whole, [0, 1, 0, 0])
  even_out(edit close, [0, 1, 0, 0], only_within: 1.0)
  expect whole == [4.0, 5.0, 4.0, 4.0] and close == [1.5, 5.0, 1.5, 9.0]
}

test "bonds that only look alike may differ" {
  rings = molecule_of("O: C C ".repeat(3), "1-2-3-1 4-5-6-4 7-8-9-7 2-6 5-9 8-3", 2)
  expect_agrees_with_model(rings, settled(rings))
}

test "atoms that only look alike may differ by very little" {
  molecule = molecule_of(
    "C ".repeat(8)
      + "N: ".repeat(4)
      + "C ".repeat(8)
      + "S: S: S: S: "
      + "O: N: ".repeat(4)
      + "S: S: S: S: O: O: O: O:",
    "9-11-10-12-9 13-19-25-26-5-35-11 14-20-27-28-6-34-10 16-18-29-30-7-33-9 15-17-31-32-8-36-12 "
      + "18-21-22-19 17-23-24-20 1-37-6 2-38-7 3-39-8 4-40-5",
  )
  expect_agrees_with_model(molecule, settled(molecule))
}

// No symmetry swaps the two hub bonds at each blade, but their orders are exactly equal.
test "rounding errors don't bend the hub of a pinwheel" {
  pinwheel = molecule_of(
    "C ".repeat(48),
    "5-11-17-23-29-35-41-47-5 5-45 17-9 29-21 41-33 2-42 6-14 18-26 30-38 "
      + "1-6-7-3-2-4-12-8-10-1-7 3-9-12 13-18-19-15-14-16-24-20-22-13-19 15-21-24 "
      + "25-30-31-27-26-28-36-32-34-25-31 27-33-36 37-42-43-39-38-40-48-44-46-37-43 39-45-48",
    1,
  )
  hub = settled(pinwheel).density.orders[..8]
  expect are_near(hub, List.filled(8, hub[0]), 1e-8)
}
