// The text that the command prints.
import printf
import unicode
import ./diagram
import ./figures
import ./huckel { Solution }
import ./molecule { Bond, Molecule }
import ./sites

const full_bar = 20  // The length of the bar for a π bond order of 1.

pub fn render(name: Str, molecule: Molecule, solution: Solution) -> Text {
  [
    heading(name, molecule),
    diagram.draw(solution.filling),
    bond_strengths(molecule, solution.density.orders),
    ranked_sites(molecule, solution.density.charges),
  ]
    .filter(section => not section.is_empty())
    .join("\n")
}

fn heading(name: Str, molecule: Molecule) -> Text {
  facts = [
    molecule.atoms.size.with_noun("atom", "atoms"),
    molecule.bonds.size.with_noun("bond", "bonds"),
    "charge {if molecule.charge > 0 { "+" } else { "" }}{molecule.charge}",
    molecule.electrons.with_noun("π electron", "π electrons"),
  ]

  "{printf.replace_control_chars(name)}: {facts.join(", ")}\n"
}

fn indented_table(rows: [List<Text>], alignments: [unicode.Align]) -> Text {
  unicode.format_table(rows, alignments).lines().map(line => "  {line.trim_end()}\n").join("")
}

fn bond_label(molecule: Molecule, bond: Bond) -> Text {
  "{molecule.label(bond.from)}-{molecule.label(bond.to)}"
}

fn bond_strengths(molecule: Molecule, orders: [F64]) -> Text {
  if molecule.bonds.is_empty() { return "" }

  var rows: List<List<Text>> = [["bond", "π order", "length"]]
  for at, bond in molecule.bonds {
    length = huckel.bond_length(molecule, bond, orders[at])
    bar = (figures.rounded(orders[at]) * F64(full_bar)).round().to_int_clamped(0, full_bar)
    rows.push([
      bond_label(molecule, bond),
      figures.fixed(orders[at]),
      "{figures.fixed(length)} Å",
      "█".repeat(bar),
    ])
  }

  "Bond strengths (0 is a single bond, and 1 a double bond)\n"
    + indented_table(rows, [:left, :right, :right])
}

fn ranked_sites(molecule: Molecule, charges: [F64]) -> Text {
  ranking = sites.rank(charges)
  var rows: List<List<Text>> = [["rank", "atom", "charge", "π electrons"]]
  for site in ranking {
    held = F64(molecule.atoms[site.atom].electrons) - charges[site.atom]
    rows.push([
      "{site.rank}",
      molecule.label(site.atom),
      figures.signed(charges[site.atom]),
      figures.fixed(held),
    ])
  }

  richest = ranking.filter(site => site.rank == 1).map(site => molecule.label(site.atom))
  verdict = if richest.size == ranking.size { "all alike" } else { richest.join(", ") }
  "Most electron-rich sites: {verdict}\n" + indented_table(rows, [:right, :left, :right, :right])
}
