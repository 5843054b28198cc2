// The text that the command prints.
import printf
import ./diagram
import ./huckel { Solution }
import ./molecule { Molecule }

pub fn render(name: Str, molecule: Molecule, solution: Solution) -> Text {
  [heading(name, molecule), diagram.draw(solution.filling)].join("\n")
}

fn heading(name: Str, molecule: Molecule) -> Text {
  facts = [
    molecule.atoms.size.with_noun("atom", "atoms"),
    molecule.bonds.size.with_noun("bond", "bonds"),
    "charge {if molecule.charge > 0 { "+" } else { "" }}{molecule.charge}",
    molecule.electrons.with_noun("π electron", "π electrons"),
  ]

  "{printf.replace_control_chars(name)}: {facts.join(", ")}\n"
}
