// The molecules that several tests use, as a user would type them.

pub const examples = embed "../examples/"

pub fn example(file_name: Str) -> Text {
  (_, contents) =
    examples.first_where(((name, _)) => name == file_name) else panic("examples/ lacks {file_name}")
  contents.utf8_lossy()
}

// The chain "1-2-…-size".
pub fn path(size: Size) -> Text { List.filled_by(size, at => "{at + 1}").join("-") }

pub fn carbons(count: Size, bonds: Str) -> Text { "atoms {"C ".repeat(count)}\nbonds {bonds}\n" }

pub const ethylene = carbons(2, "1-2")
pub const allyl = carbons(3, "1-2-3")
pub const butadiene = carbons(4, "1-2-3-4")
pub const benzene = "name Benzene\n" + carbons(6, "1-2-3-4-5-6-1")
pub const naphthalene = carbons(10, "1-2-3-4-5-6-7-8-9-10-1 5-10")
pub const azulene = carbons(10, "1-2-3-4-5-6-7-8-9-10-1 4-10")
pub const phenol = "atoms O: C C C C C C\nbonds 1-2-3-4-5-6-7-2\n"
pub const indole = "atoms N: C C C C C C C C\nbonds 1-2-3-4-5-6-7-8-9-1 4-9\n"

// Its anion has ten π electrons. It's numbered so that no ring's atoms are in order.
pub const indolyl = "atoms C C C C N C C C C\nbonds 5-1-2-3-4-6-7-8-9-5 3-9\n"

// Its odd electron keeps hopping between two levels, so it never settles.
pub const hopping = carbons(6, "1-2-3-4-5 2-6") + "charge 1\n"

// The smallest size at which several rings aren't worked out.
pub const two_rings_and_61_atoms = carbons(61, "6-{path(61)}-56")
