// Checks each number and warning of a report, as it's printed, against the model.
import ./inputs
import ./model { Round }
import ./printed
import ./ring_model
import ./samples { are_near, molecule_of }

// Half of the last place that's printed, and a little for the solver.
const rounding = 0.000502

fn labels(molecule: Molecule) -> List<Text> {
  kinds = model.parameters_of(molecule)
  List.filled_by(kinds.size, at => "{kinds[at].symbol.replace(":", "")}{at + 1}")
}

fn expect_levels(report: Str, molecule: Molecule, wanted: Round) {
  orbitals = printed.orbitals(report)
  expect are_near(orbitals.map(orbital => orbital.level), wanted.levels, rounding)
  expect orbitals.map(orbital => orbital.arrows) == wanted.electrons

  supplied = model.parameters_of(molecule).sum(kind => kind.electrons) - molecule.charge
  expect orbitals.sum(orbital => orbital.arrows) == supplied
  expect report.lines()[0].contains(", {supplied} π electron")
  expect report.contains("add up to {supplied}α")

  total = List.filled_by(orbitals.size, at => F64(wanted.electrons[at]) * wanted.levels[at]).sum()
  expect (printed.total_energy(report) - total).abs() <= rounding
}

fn expect_bonds(report: Str, molecule: Molecule, wanted: Round) {
  (bonds, names) = (printed.bonds(report), labels(molecule))
  expect bonds.map(bond => bond.label)
    == molecule.bonds.map(bond => "{names[bond.from]}-{names[bond.to]}")
  expect are_near(bonds.map(bond => bond.order), wanted.orders, rounding)
  expect are_near(bonds.map(bond => bond.length), wanted.lengths, rounding)
  for bond in bonds {
    expect (F64(bond.bar) - 20.0 * max(bond.order, 0.0)).abs() <= 0.500001
  }
}

// Checks that a table's rows, each a rank and a label, name every atom once and are in order, and
// that its heading names those of rank 1. Returns the index of each row's atom.
fn expect_ranking(report: Str, molecule: Molecule, title: Str, rows: [(Int, Text)]) -> List<Int> {
  names = labels(molecule)
  atoms = rows.map(((_, label)) => Int(names.find(label) else panic("{label} isn't an atom")))
  expect atoms.sorted() == List.filled_by(names.size, at => Int(at))
  expect List.filled_by(rows.size, at => (rows[at].0, atoms[at])).is_sorted()

  first = rows.filter(((rank, _)) => rank == 1).map(((_, label)) => label)
  verdict = if first.size == rows.size { "all alike" } else { first.join(", ") }
  expect report.contains("\n\n{title}: {verdict}\n")
  atoms
}

fn expect_sites(report: Str, molecule: Molecule, wanted: Round) {
  (rows, kinds) = (printed.sites(report), model.parameters_of(molecule))
  ranks = rows.map(row => (row.rank, row.label))
  atoms = expect_ranking(report, molecule, "Most electron-rich sites", ranks)
  expect are_near(rows.map(row => row.charge), atoms.map(at => wanted.charges[at]), rounding)

  held = atoms.map(at => F64(kinds[at].electrons) - wanted.charges[at])
  expect are_near(rows.map(row => row.electrons), held, rounding)
  expect (rows.sum(row => row.electrons) - F64(wanted.electrons.sum())).abs()
    <= rounding * F64(rows.size)

  // Boron is ranked as if its charge were 1 higher, which may round the other way.
  poverty = rows.map(row => row.charge + if row.label.starts_with("B") { 1.0 } else { 0.0 })
  for at, row in rows {
    slack = if rows.any(other => other.label.starts_with("B")) { 0.001 } else { 0.0 }
    expect poverty.count(other => other < poverty[at] - slack - 1e-9)
      < row.rank
      <= 1 + poverty.count(other => other < poverty[at] + slack - 1e-9)
  }
}

fn expect_shares(report: Str, molecule: Molecule, wanted: Round) {
  title = "Largest share of the highest occupied orbital"
  if wanted.frontier_shares.is_empty() {
    expect report.ends_with("\n\n{title}: none, with no π electrons\n")
    return
  }

  printed.Shares { rows, remarks } = printed.shares(report)
  atoms = expect_ranking(report, molecule, title, rows.map(row => (row.rank, row.label)))
  expect are_near(rows.map(row => row.share), atoms.map(at => wanted.frontier_shares[at]), rounding)
  expect rows.all(row => row.rank == 1 + rows.count(other => other.share > row.share))

  // The shares are either one orbital's, or say how many orbitals they're the mean of.
  count = wanted.frontier_orbitals
  remark = "That level has {count} orbitals of equal energy, so each share is their mean."
  expect remarks == if count > 1 { [remark] } else { [] }
  expect report.ends_with("\n  {remark}\n") == (count > 1)
  expect report.count("That level") == remarks.size
}

fn wanted_verdict(energy: F64) -> Text {
  if energy >= 0.05 {
    "aromatic"
  } else if energy <= -0.05 {
    "antiaromatic"
  } else {
    "not aromatic"
  }
}

fn expect_resonance(report: Str, molecule: Molecule) {
  wanted = ring_model.resonance_energy(molecule) else {
    expect not report.contains("Ring stability")
    return
  }

  total = printed.figure_after(report, "Resonance energy ") else panic("no total")
  expect total.is_near(wanted, rounding) and report.contains("({wanted_verdict(wanted)}).\n")

  per_electron = printed.figure_after(report, "That is ")
  expect (per_electron is none) == (molecule.electrons == 0)
  if per_electron is some(shown) {
    expect shown.is_near(wanted / F64(molecule.electrons), rounding)
  }
}

fn expect_shows(report: Str, molecule: Molecule, wanted: Round) {
  expect_levels(report, molecule, wanted)
  expect_resonance(report, molecule)
  expect_bonds(report, molecule, wanted)
  expect_sites(report, molecule, wanted)
}

fn expect_reports_match_model(molecule: Molecule) {
  (solved, textbook) = (huckel.solve_plain(molecule), model.plain(molecule))
  expect_shows(plain("M", molecule, solved), molecule, textbook)
  expect_shares(plain("M", molecule, solved, Extras { frontier: true }), molecule, textbook)

  outcome = settling.settle(molecule)
  if outcome is :settled(solution, _) {
    wanted = model.round(molecule, solution.density.charges, solution.density.orders)
    expect_shows(repeated("M", molecule, outcome), molecule, wanted)
    expect_shares(repeated("M", molecule, outcome, Extras { frontier: true }), molecule, wanted)
  }
}

test "a report shows what the model finds" (seed: u64) {
  expect_reports_match_model(samples.random_molecule(seed))
}

test "a report shows what the model finds for each kind of atom" {
  symbol = each(model.published).symbol
  expect_reports_match_model(molecule_of("C C {symbol}", "1-2-3", each(-1, 0, 1)))
}

test "renumbering the atoms changes no printed share or rank" (seed: u64, shuffle: u64) {
  for molecule in [samples.random_molecule(seed), samples.random_look_alikes(seed)] {
    (shuffled, places) = samples.renumbered(molecule, shuffle)
    before = printed.shares(ranked_shares(molecule, huckel.solve_plain(molecule).frontier))
    after = printed.shares(ranked_shares(shuffled, huckel.solve_plain(shuffled).frontier))
    (old_names, new_names) = (labels(molecule), labels(shuffled))
    expect before.rows.size == after.rows.size and before.remarks == after.remarks
    for row in before.rows {
      at = old_names.find(row.label) else panic("no {row.label}")
      expect after.rows.has(printed.Share { ..row, label: new_names[places[at]] })
    }
  }
}

test "an unsettled report shows each charge's range over the later half of the rounds" {
  molecule = each(
    samples.parsed(inputs.hopping),
    molecule_of("N: S C C C C", "2-1-3 1-4-5-6"),
    molecule_of("B C C C C", "2-1-3-4-5 1-4"),
    molecule_of("O C C C", "1-2-3-4"),
  )
  rounds = each(1, 2, 3, 4, 9, 20)
  later = model.history(molecule, rounds)[rounds / 2..]
  ranges = List.filled_by(molecule.atoms.size, at => later.map(charges => charges[at]).sorted())

  swings = printed.swings(repeated("M", molecule, settling.settle(molecule, rounds)))
  expect swings.map(swing => swing.label) == labels(molecule)
  expect are_near(swings.map(swing => swing.from), ranges.map(range => range[0]), rounding)
  expect are_near(
    swings.map(swing => swing.to),
    ranges.map(range => range[range.size - 1]),
    rounding,
  )
}

test "a plain report doesn't say that it settled" {
  molecule = samples.chain(4)
  expect plain("M", molecule, huckel.solve_plain(molecule)).lines()[1]
    == "Plain Hückel: charges and bond lengths aren't fed back."
}

fn stability_of(molecule: Molecule) -> Text { ring_sections(molecule, none) }

test "a ring that gains or loses a little over 0.05|β| gets a verdict" {
  expect stability_of(molecule_of("C ".repeat(8), "1-2-3-4-5-6-1-7 2-8"))
    .contains("+0.059|β|: the ring makes it more stable (aromatic)")
  expect stability_of(molecule_of("C ".repeat(8), "1-2-3-4-1-5 2-6 3-7 4-8"))
    .contains("-0.072|β|: the ring makes it less stable (antiaromatic)")
}

test "Hückel's rule is only mentioned for an even number of electrons" {
  charge = each(-2..=2)
  expect stability_of(samples.ring(6, charge)).contains("Hückel's rule") == (charge % 2 == 0)
}

test "the energy for each electron is worked out before rounding, unless there are none" {
  // 0.273 / 6 would round to 0.046.
  expect stability_of(samples.ring(6)).contains("That is +0.045|β| for each π electron.\n")
  expect stability_of(samples.ring(3, 2)).contains("That is +0.268|β| for each π electron.\n")
  expect stability_of(samples.ring(3, 3)).ends_with("(not aromatic).\n")
}

test "several rings are worked out up to 60 atoms, and one ring beyond that" {
  size = each(60, 61)
  path = inputs.path(size)
  several = ring_sections(molecule_of("C ".repeat(size), "{path} 1-6 {size - 5}-{size}"), none)
  expect several.contains("the rings make it more stable") == (size == 60)
  expect ring_sections(molecule_of("C ".repeat(size), "{path} 1-6"), none)
    .contains("the ring makes it more stable")
}

test "a table shows the rings and effects that the model finds" (seed: u64, size: u8) {
  (molecule, _) = samples.renumbered(samples.random_molecule(seed), seed)
  max_size = 3 + Int(size) % 10
  report = plain("M", molecule, huckel.solve_plain(molecule), Extras { rings_up_to: max_size })
  expect_resonance(report, molecule)

  (rows, wanted, names) =
    (printed.rings(report), ring_model.rings(molecule, max_size), labels(molecule))
  effects = wanted.map(ring => ring_model.effect(molecule, ring))
  expect rows.map(row => row.atoms) == wanted.map(ring => ring.map(at => names[at]).join("-"))
  expect rows.map(row => row.size) == wanted.map(ring => ring.size)
  expect are_near(rows.map(row => row.effect), effects, rounding)
  expect rows.map(row => row.verdict) == effects.map(wanted_verdict)
  expect report.contains("\n  No ring has {max_size} atoms or fewer.\n") == wanted.is_empty()
}

// The molecule's reports, as it's listed and once it's renumbered: plain, with feedback, and with
// too few rounds for most molecules to settle.
fn every_report(molecule: Molecule, seed: u64) -> List<Text> {
  [molecule, samples.renumbered(molecule, seed).0].flat_map(listed => [
    plain("M", listed, huckel.solve_plain(listed)),
    plain("M", listed, huckel.solve_plain(listed), Extras { rings_up_to: 12, frontier: true }),
    repeated("M", listed, settling.settle(listed, 200), Extras { frontier: true }),
    repeated("M", listed, settling.settle(listed, 1), Extras { rings_up_to: 6 }),
  ])
}

test "a report warns of a radical just when its electrons can't all pair up" (seed: u64) {
  warning = printed.radical_warning
  molecule = samples.random_molecule(seed)
  is_radical = model.plain(molecule).electrons.count(count => count == 1) % 2 == 1
  for report in every_report(molecule, seed) {
    expect (report.lines()[1..4].join("\n") == warning) == is_radical
    expect warning.lines().all(line => report.count(line) == if is_radical { 1 } else { 0 })
  }
}

test "a total is either the textbook's, or says that it can't be compared" (seed: u64) {
  warning = "  With feedback, that sum can't be compared between molecules or charges: use --plain."
  molecule = samples.random_molecule(seed)
  for report in every_report(molecule, seed) {
    is_settled = report.contains("\nSettled after ")
    expect report.count(warning) == if is_settled { 1 } else { 0 }

    next_line = printed.line_after(report, "  The electrons' energies add up to ") else continue
    expect (next_line == warning) == is_settled
    if not is_settled { expect_levels(report, molecule, model.plain(molecule)) }
  }
}

// The rule is about one ring through every atom, with an even count that leaves it something to do.
fn wanted_rule(molecule: Molecule) -> List<Text> {
  (size, held) = (molecule.atoms.size, model.plain(molecule).electrons)
  is_bare = ring_model.rings(molecule, size).map(ring => ring.size) == [size]
  is_idle = held.all(count => count == 0) or held.all(count => count == 2)
  form = ["4n, not 4n + 2", "", "4n + 2", ""][held.sum() % 4]
  if not is_bare or is_idle or form.is_empty() { return [] }

  rule = "  Hückel's rule: {held.sum()} π electrons is {form}."
  energy = ring_model.resonance_energy(molecule) else panic("it's a ring")
  if wanted_verdict(energy) != "not aromatic" { return [rule] }
  [rule, "  The rule says which way a ring acts, not how much: here it's under 0.05|β|."]
}

fn expect_huckels_rule(molecule: Molecule, seed: u64) {
  wanted = wanted_rule(molecule)
  for report in every_report(molecule, seed) {
    shown = report.lines().filter(line => line.contains(" rule")).join("\n")
    expect shown == if report.contains("Unsettled") { "" } else { wanted.join("\n") }
    if not shown.is_empty() { expect report.contains("for each π electron.\n{shown}\n\n") }
  }
}

test "Hückel's rule is only given where it applies, and is explained beside \"not aromatic\"" (
  seed: u64,
) {
  expect_huckels_rule(samples.random_ring(seed), seed)
  expect_huckels_rule(samples.random_molecule(seed), seed)
}

test "Hückel's rule is given where it applies in each small ring of carbons, from empty to full" {
  size = each(3..=6)
  expect_huckels_rule(samples.ring(size, each(-size..=size)), 0)
}

test "symmetric molecules' shares say when they're a mean, however they're numbered" (seed: u64) {
  for molecule in [samples.random_look_alikes(seed), samples.ring(3 + Int(seed % 6), 1)] {
    (shuffled, _) = samples.renumbered(molecule, seed)
    report = plain("M", shuffled, huckel.solve_plain(shuffled), Extras { frontier: true })
    expect_shares(report, shuffled, model.plain(shuffled))
  }
}

test "a level's orbitals are all counted, from its first electron to its last" {
  // Above its deepest orbital, a tetrahedron has one level of three.
  expect_reports_match_model(molecule_of("C C C C", "1-2-3-4-1-3 2-4", each(-4..=4)))
}
