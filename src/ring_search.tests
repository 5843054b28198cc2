import ./ring_model
import ./samples { buckminsterfullerene, molecule_of }

fn written(molecule: Molecule, max_size: Int) -> List<Text> {
  find(molecule, max_size, 100).map(ring => ring.map(at => "{at + 1}").join("-"))
}

test "azulene's rim is a ring too" {
  expect written(samples.azulene(), 4).is_empty()
  expect written(samples.azulene(), 9) == ["1-2-3-4-10", "4-5-6-7-8-9-10"]
  expect written(samples.azulene(), Int.max_value())
    == ["1-2-3-4-10", "4-5-6-7-8-9-10", "1-2-3-4-5-6-7-8-9-10"]
}

test "a ring starts at its lowest atom, toward the lower neighbor" {
  expect written(molecule_of("C ".repeat(8), "5-2-7-1-8-4-5 5-6-3-2"), 7)
    == ["2-3-6-5", "1-7-2-5-4-8"]
  expect written(molecule_of("C C C C", "4-3-2-1-4-2 3-1"), 4)
    == ["1-2-3", "1-2-4", "1-3-4", "2-3-4", "1-2-3-4", "1-2-4-3", "1-3-2-4"]
}

test "the rings are those that the determinant's terms go around" (seed: u64, size: u8) {
  (molecule, _) = samples.renumbered(samples.random_molecule(seed), seed)
  max_size = 3 + Int(size) % 10
  expect find(molecule, max_size, 1000) == ring_model.rings(molecule, max_size)
}

test "it only stops early once it has more than the limit" {
  expect find(buckminsterfullerene(), 9, 92).size == 92
  expect find(buckminsterfullerene(), 9, 90).size == 91
  expect find(buckminsterfullerene(), 60, 100).size == 101
}

test "a billion ways around that are each too long take no time" {
  // There are four ways through each of 15 diamonds, and the shortest way around has 45 atoms.
  diamonds = List.filled_by(15, at => {
    (a, b, c, d) = (4 * at + 1, 4 * at + 2, 4 * at + 3, 4 * at + 4)
    "{a}-{b}-{c}-{a} {b}-{d}-{c} {d}-{d % 60 + 1}"
  })

  necklace = molecule_of("C ".repeat(60), diamonds.join(" "))
  expect find(necklace, 44, 100).size == 45
  expect find(necklace, 45, 100).size == 101
}
