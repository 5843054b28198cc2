// The text that the command prints.
import printf
import unicode
import ./diagram
import ./figures
import ./huckel { Solution }
import ./molecule { Bond, Molecule }
import ./rings
import ./settling { Outcome, Rounds, Swing }
import ./sites

const full_bar = 20            // The length of the bar for a π bond order of 1.
const slight_resonance = 0.05  // In |β|. Fulvene, which isn't aromatic, has 0.02.

// The report for the textbook method, which solves the matrix once.
pub fn plain(name: Str, molecule: Molecule, solution: Solution) -> Text {
  heading(name, molecule)
    + "Plain Hückel: charges and bond lengths aren't fed back.\n\n"
    + results(molecule, solution)
}

pub fn repeated(name: Str, molecule: Molecule, outcome: Outcome) -> Text {
  claim if outcome is :unsettled(_, _) { sites.rank never called }
  claim if outcome is :unsettled(_, _) { unsettled_charges returned _ }

  heading(name, molecule) + match outcome {
    :settled(solution, rounds) =>
      "Settled after {rounds.with_noun("round", "rounds")}.\n\n" + results(molecule, solution)
    :unsettled(swings, rounds) => unsettled_charges(molecule, swings, rounds)
  }
}

fn results(molecule: Molecule, solution: Solution) -> Text {
  sections = [
    diagram.draw(solution.filling),
    ring_stability(molecule),
    bond_strengths(molecule, solution.density.orders),
    ranked_sites(molecule, solution.density.charges),
  ]

  sections.filter(section => not section.is_empty()).join("\n")
}

fn heading(name: Str, molecule: Molecule) -> Text {
  facts = [
    molecule.atoms.size.with_noun("atom", "atoms"),
    molecule.bonds.size.with_noun("bond", "bonds"),
    "charge {if molecule.charge > 0 { "+" } else { "" }}{molecule.charge}",
    molecule.electrons.with_noun("π electron", "π electrons"),
  ]

  "{printf.replace_control_chars(name)}: {facts.join(", ")}\n"
}

fn indented_table(rows: [List<Text>], alignments: [unicode.Align]) -> Text {
  unicode.format_table(rows, alignments).lines().map(line => "  {line.trim_end()}\n").join("")
}

table Verdict  | term: Str      | outcome: Str {
  aromatic     | "aromatic"     | "it more stable"
  antiaromatic | "antiaromatic" | "it less stable"
  not_aromatic | "not aromatic" | "little difference"
}

fn verdict_on(energy: F64) -> Verdict {
  if energy.abs() < slight_resonance { return :not_aromatic }
  if energy > 0.0 { :aromatic } else { :antiaromatic }
}

fn ring_stability(molecule: Molecule) -> Text {
  var text = "Ring stability (plain Hückel, against the same bonds with no ring effect)\n"
  if rings.is_too_large(molecule) {
    return text + "  Not worked out for several rings and more than {rings.max_atoms} atoms.\n"
  }

  energy = rings.resonance(molecule, [])?.total else return ""
  subject = if rings.has_several(molecule) { "the rings make" } else { "the ring makes" }
  verdict = verdict_on(energy)
  text.add("  Resonance energy {figures.signed(energy)}|β|: ")
  text.add("{subject} {verdict.outcome} ({verdict.term}).\n")
  if molecule.electrons > 0 {
    share = energy / F64(molecule.electrons)
    text.add("  That is {figures.signed(share)}|β| for each π electron.\n")
  }

  if rings.is_bare_ring(molecule) and molecule.electrons % 2 == 0 {
    form = if molecule.electrons % 4 == 2 { "4n + 2" } else { "4n, not 4n + 2" }
    text.add("  Hückel's rule: {molecule.electrons} π electrons is {form}.\n")
  }

  text
}

fn bond_label(molecule: Molecule, bond: Bond) -> Text {
  "{molecule.label(bond.from)}-{molecule.label(bond.to)}"
}

fn bond_strengths(molecule: Molecule, orders: [F64]) -> Text {
  if molecule.bonds.is_empty() { return "" }

  var rows: List<List<Text>> = [["bond", "π order", "length"]]
  for at, bond in molecule.bonds {
    length = huckel.bond_length(molecule, bond, orders[at])
    bar = (figures.rounded(orders[at]) * F64(full_bar)).round().to_int_clamped(0, full_bar)
    rows.push([
      bond_label(molecule, bond),
      figures.fixed(orders[at]),
      "{figures.fixed(length)} Å",
      "█".repeat(bar),
    ])
  }

  "Bond strengths (0 is a single bond, and 1 a double bond)\n"
    + indented_table(rows, [:left, :right, :right])
}

fn ranked_sites(molecule: Molecule, charges: [F64]) -> Text {
  ranking = sites.rank(molecule.atoms, charges)
  var rows: List<List<Text>> = [["rank", "atom", "charge", "π electrons"]]
  for site in ranking {
    held = F64(molecule.atoms[site.atom].electrons) - charges[site.atom]
    rows.push([
      "{site.rank}",
      molecule.label(site.atom),
      figures.signed(charges[site.atom]),
      figures.fixed(held),
    ])
  }

  richest = ranking.filter(site => site.rank == 1).map(site => molecule.label(site.atom))
  verdict = if richest.size == ranking.size { "all alike" } else { richest.join(", ") }
  "Most electron-rich sites: {verdict}\n" + indented_table(rows, [:right, :left, :right, :right])
}

fn unsettled_charges(molecule: Molecule, swings: [Swing], rounds: Rounds) -> Text {
  var rows: List<List<Text>> = [["atom", "from", "to"]]
  for at, swing in swings {
    rows.push([molecule.label(at), figures.signed(swing.low), figures.signed(swing.high)])
  }

  "Unsettled after {rounds.with_noun("round", "rounds")}: the charges and bond lengths still "
    + "disagree with the orbitals,\nso no sites are ranked.\n\n"
    + "How the charges moved in the later half of the rounds\n"
    + indented_table(rows, [:left, :right, :right])
    + "\nWide swings mean that the charges oscillate. If they're narrow, try more --rounds.\n"
    + "--plain shows the levels without any feedback.\n"
}
