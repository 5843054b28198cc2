// The text that the command prints.
import printf
import unicode
import ./diagram
import ./figures
import ./huckel { Frontier, Solution }
import ./molecule { Bond, Molecule }
import ./ring_search { Ring, RingSize }
import ./rings { Verdict }
import ./settling { Outcome, Rounds, Swing }
import ./sites { Site }

const full_bar = 20  // The length of the bar for a π bond order of 1.
const max_ring_rows = 100

// The sections that a report only has if they're asked for.
pub data Extras {
  rings_up_to: RingSize? = none,  // A table of the rings of at most this many atoms.
  frontier: Bool = false,         // The atoms' shares of the highest occupied orbital.
}

// The report for the textbook method, which solves the matrix once.
pub fn plain(
  name: Str,
  molecule: Molecule,
  solution: Solution,
  extras: Extras = Extras {},
) -> Text {
  drawing = diagram.draw(solution.filling)
  heading(name, molecule)
    + "Plain Hückel: charges and bond lengths aren't fed back.\n\n"
    + drawing.levels
    + drawing.shell
    + below_diagram(molecule, solution, extras)
}

// The report for the method with feedback.
pub fn repeated(
  name: Str,
  molecule: Molecule,
  outcome: Outcome,
  extras: Extras = Extras {},
) -> Text {
  claim if outcome is :unsettled(_, _) { sites.rank never called }
  claim if outcome is :unsettled(_, _) { sites.rank_shares never called }
  claim if outcome is :unsettled(_, _) { unsettled_charges returned _ }

  heading(name, molecule) + match outcome {
    :settled(solution, rounds) => settled_results(molecule, solution, rounds, extras)
    :unsettled(swings, rounds) => unsettled_charges(molecule, swings, rounds)
  }
}

// Asking for the shares only adds their section at the end, and adds nothing if it's unsettled.
pub proof fn frontier_only_adds(
  name: Str,
  molecule: Molecule,
  solution: Solution,
  outcome: Outcome,
  extras: Extras,
) {
  spec without = Extras { ..extras, frontier: false }
  spec with_shares = Extras { ..extras, frontier: true }

  claim if plain(name, molecule, solution, without) returns usual
      and plain(name, molecule, solution, with_shares) returns longer {
    longer == usual + "\n" + ranked_shares(molecule, solution.frontier)
  }

  claim if repeated(name, molecule, outcome, without) returns usual
      and repeated(name, molecule, outcome, with_shares) returns longer {
    match outcome {
      :settled(found, _) => longer == usual + "\n" + ranked_shares(molecule, found.frontier)
      :unsettled(_, _) => longer == usual
    }
  }
}

fn settled_results(molecule: Molecule, solution: Solution, rounds: Rounds, extras: Extras) -> Text {
  // `run`, in main.stet, builds on this to claim that no total with feedback lacks its warning.
  claim result.contains("that sum can't be compared")

  drawing = diagram.draw(solution.filling)
  "Settled after {rounds.with_noun("round", "rounds")}.\n\n"
    + drawing.levels
    + "  With feedback, that sum can't be compared between molecules or charges: use --plain.\n"
    + drawing.shell
    + below_diagram(molecule, solution, extras)
}

fn below_diagram(molecule: Molecule, solution: Solution, extras: Extras) -> Text {
  usual = "\n" + joined([
    ring_sections(molecule, extras.rings_up_to),
    bond_strengths(molecule, solution.density.orders),
    ranked_sites(molecule, solution.density.charges),
  ])

  if extras.frontier { usual + "\n" + ranked_shares(molecule, solution.frontier) } else { usual }
}

// Puts a blank line between the sections that aren't empty.
fn joined(sections: [Text]) -> Text {
  sections.filter(section => not section.is_empty()).join("\n")
}

const radical_warning = """
  An odd count of π electrons makes this a radical. If you didn't mean one, check the listing:
    The charge only counts π electrons, so phenoxide has O, not O:, and pyridinium N:, not N.
    Two double bonds on one atom, as in carbon dioxide, are beyond this method.

  """

fn heading(name: Str, molecule: Molecule) -> Text {
  facts = [
    molecule.atoms.size.with_noun("atom", "atoms"),
    molecule.bonds.size.with_noun("bond", "bonds"),
    "charge {if molecule.charge > 0 { "+" } else { "" }}{molecule.charge}",
    molecule.electrons.with_noun("π electron", "π electrons"),
  ]

  first_line = "{printf.replace_control_chars(name)}: {facts.join(", ")}\n"
  if molecule.electrons % 2 == 1 { first_line + radical_warning } else { first_line }
}

fn indented_table(rows: [List<Text>], alignments: [unicode.Align]) -> Text {
  unicode.format_table(rows, alignments).lines().map(line => "  {line.trim_end()}\n").join("")
}

table verdict_term(verdict: Verdict) -> Str {
  :aromatic     => "aromatic"
  :antiaromatic => "antiaromatic"
  :not_aromatic => "not aromatic"
}

table what_rings_make(verdict: Verdict) -> Str {
  :aromatic     => "it more stable"
  :antiaromatic => "it less stable"
  :not_aromatic => "little difference"
}

const stability_heading =
  "Ring stability (plain Hückel, against the same bonds with no ring effect)\n"

fn ring_sections(molecule: Molecule, rings_up_to: RingSize?) -> Text {
  // A table lists every ring within the size that was asked for, and nothing else.
  claim before ring_table(shown_for, listed, _) {
    shown_for == molecule and rings_up_to is some(max_size) and every ring: Ring {
      listed.has(ring) == ring_search.is_ring(molecule, ring, max_size)
    }
  }

  if rings.is_too_large(molecule) {
    return stability_heading
      + "  Not worked out for several rings and more than {rings.max_atoms} atoms.\n"
  }

  found = rings_up_to.map(size => ring_search.find(molecule, size, max_ring_rows)) else []
  are_too_many = found.size > max_ring_rows
  resonance = rings.resonance(molecule, if are_too_many { [] } else { found })
  stability = resonance.total.map(total => ring_stability(molecule, total)) else ""

  max_size = rings_up_to else return stability
  body = if found.is_empty() {
    "  No ring has {max_size} atoms or fewer.\n"
  } else if are_too_many {
    "  More than {max_ring_rows} rings: try a smaller --rings.\n"
  } else {
    ring_table(molecule, found, resonance.effects)
  }

  joined([
    stability,
    "Each ring alone (in |β|; rings affect each other, so these needn't add up)\n" + body,
  ])
}

fn ring_table(molecule: Molecule, listed: [Ring], effects: [F64]) -> Text {
  // The limit is written out, so that raising `max_ring_rows` can't loosen this too.
  proved require listed.all_distinct(ring => ring) and 1 <= listed.size <= 100

  var rows: List<List<Text>> = [["size", "effect", "verdict", "atoms"]]
  for at, ring in listed {
    rows.push([
      "{ring.size}",
      figures.signed(effects[at]),
      verdict_term(rings.verdict_on(effects[at])),
      ring.map(atom => molecule.label(atom)).join("-"),
    ])
  }

  indented_table(rows, [:right, :right])
}

fn ring_stability(molecule: Molecule, energy: F64) -> Text {
  subject = if rings.has_several(molecule) { "the rings make" } else { "the ring makes" }
  verdict = rings.verdict_on(energy)
  var text: Text = stability_heading
  text.add("  Resonance energy {figures.signed(energy)}|β|: ")
  text.add("{subject} {what_rings_make(verdict)} ({verdict_term(verdict)}).\n")
  if rings.per_electron(molecule, energy) is some(per_electron) {
    text.add("  That is {figures.signed(per_electron)}|β| for each π electron.\n")
  }

  if rings.huckels_rule(molecule) is some(count) {
    form = match count {
      :four_n_plus_two => "4n + 2"
      :four_n => "4n, not 4n + 2"
    }

    text.add("  Hückel's rule: {molecule.electrons} π electrons is {form}.\n")
    if verdict == :not_aromatic {
      text.add("  The rule says which way a ring acts, not how much: ")
      text.add("here it's under {rings.slight_resonance}|β|.\n")
    }
  }

  text
}

fn bond_label(molecule: Molecule, bond: Bond) -> Text {
  "{molecule.label(bond.from)}-{molecule.label(bond.to)}"
}

fn bond_strengths(molecule: Molecule, orders: [F64]) -> Text {
  if molecule.bonds.is_empty() { return "" }

  var rows: List<List<Text>> = [["bond", "π order", "length"]]
  for at, bond in molecule.bonds {
    length = huckel.bond_length(molecule, bond, orders[at])
    bar = (figures.rounded(orders[at]) * F64(full_bar)).round().to_int_clamped(0, full_bar)
    rows.push([
      bond_label(molecule, bond),
      figures.fixed(orders[at]),
      "{figures.fixed(length)} Å",
      "█".repeat(bar),
    ])
  }

  "Bond strengths (0 is a single bond, and 1 a double bond)\n"
    + indented_table(rows, [:left, :right, :right])
}

fn ranked_sites(molecule: Molecule, charges: [F64]) -> Text {
  ranking = sites.rank(molecule.atoms, charges)
  var rows: List<List<Text>> = [["rank", "atom", "charge", "π electrons"]]
  for site in ranking {
    held = F64(molecule.atoms[site.atom].electrons) - charges[site.atom]
    rows.push([
      "{site.rank}",
      molecule.label(site.atom),
      figures.signed(charges[site.atom]),
      figures.fixed(held),
    ])
  }

  "Most electron-rich sites: {leaders(molecule, ranking)}\n"
    + indented_table(rows, [:right, :left, :right, :right])
}

fn ranked_shares(molecule: Molecule, frontier: Frontier?) -> Text {
  title = "Largest share of the highest occupied orbital"
  Frontier { level, shares } = frontier else return "{title}: none, with no π electrons\n"
  ranking = sites.rank_shares(shares)
  var rows: List<List<Text>> = [["rank", "atom", "share"]]
  for site in ranking {
    rows.push(["{site.rank}", molecule.label(site.atom), figures.fixed(shares[site.atom])])
  }

  var text = "{title}: {leaders(molecule, ranking)}\n"
  text.add(indented_table(rows, [:right, :left, :right]))
  if level.size() > 1 {
    text.add("  That level has {level.size()} orbitals of equal energy, ")
    text.add("so each share is their mean.\n")
  }

  text
}

fn leaders(molecule: Molecule, ranking: [Site]) -> Text {
  first = ranking.filter(site => site.rank == 1).map(site => molecule.label(site.atom))
  if first.size == ranking.size { "all alike" } else { first.join(", ") }
}

fn unsettled_charges(molecule: Molecule, swings: [Swing], rounds: Rounds) -> Text {
  var rows: List<List<Text>> = [["atom", "from", "to"]]
  for at, swing in swings {
    rows.push([molecule.label(at), figures.signed(swing.low), figures.signed(swing.high)])
  }

  "Unsettled after {rounds.with_noun("round", "rounds")}: the charges and bond lengths still "
    + "disagree with the orbitals,\nso no sites are ranked.\n\n"
    + "How the charges moved in the later half of the rounds\n"
    + indented_table(rows, [:left, :right, :right])
    + "\nWide swings mean that the charges oscillate. If they're narrow, try more --rounds.\n"
    + "--plain shows the levels without any feedback.\n"
}
