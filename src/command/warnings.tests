// The warnings about a radical, and about a total that was found with feedback.
import server/scenarios { CommandResult }
import ../inputs { allyl, azulene, butadiene, ethylene, indole, indolyl, naphthalene, phenol }
import ../main { run_tool }
import ../printed
import ../readme

with scenarios

test "the warning of a radical follows the count of electrons, wherever the charge is given" {
  (options, input, is_radical) = each(
    ("", "{phenol}charge -1", true),
    ("--charge 0", "{phenol}charge -1", false),
    ("--frontier", allyl, true),
    ("--frontier --plain --charge -1", butadiene, true),
    ("--plain --rings 6", inputs.two_rings_and_61_atoms, true),
    ("", "atoms C C C C\nbonds 1-2-3-4-1", false),  // Two unpaired electrons are an even count.
  )

  expect run_tool(options, input: input).stdout.lines()[1].starts_with("An odd count") == is_radical
}

test "the ions that README.md lists have all their electrons paired" {
  (ion, electrons) =
    each(("Phenoxide", 8), ("Pyrrole's anion", 6), ("A carboxylate", 4), ("Pyridinium", 6))
  row = readme.table_rows("Ion").first_where(cells => cells[0] == ion)
    else panic("README.md lacks {ion}")
  [_, atoms, bonds, charge, count] = row else panic("not an ion's row")
  expect count.to_int() == electrons
  shown = run_tool("", input: "atoms {atoms}\nbonds {bonds}\ncharge {charge}").stdout
  expect shown.contains(", {electrons} π electrons\nSettled") and shown.contains("Closed shell")
}

test "carbon dioxide comes out as a radical, with a warning" {
  input = "name Carbon dioxide\natoms O C O\nbonds 1-2-3"
  expected = """
    Carbon dioxide: 3 atoms, 2 bonds, charge 0, 3 π electrons
    {printed.radical_warning}
    Plain Hückel: charges and bond lengths aren't fed back.

    Energy levels (β is negative, so lower is more stable)
      α - 1.091β  ────  lowest empty
      α + 0.970β  ─↑──  partly filled
      α + 2.061β  ─↑↓─  highest full
      The electrons' energies add up to 3α + 5.091β.
      Open shell, with 1 unpaired electron.

    Bond strengths (0 is a single bond, and 1 a double bond)
      bond   π order   length
      O1-C2    0.673  1.289 Å  █████████████
      C2-O3    0.673  1.289 Å  █████████████

    Most electron-rich sites: O1, O3
      rank  atom  charge  π electrons
         1  O1    -0.154        1.154
         1  O3    -0.154        1.154
         3  C2    +0.308        0.692

    """

  expect run_tool("--plain", input: input) == CommandResult { stdout: expected }
}

test "an unsettled report warns of a radical" {
  input = "name Pyridine less an electron\natoms N C C C C C\nbonds 1-2-3-4-5-6-1\ncharge 1"
  expected = """
    Pyridine less an electron: 6 atoms, 6 bonds, charge +1, 5 π electrons
    {printed.radical_warning}
    Unsettled after 1 round: the charges and bond lengths still disagree with the orbitals,
    so no sites are ranked.

    How the charges moved in the later half of the rounds
      atom    from      to
      N1    +0.056  +0.056
      C2    +0.200  +0.200
      C3    +0.224  +0.224
      C4    +0.096  +0.096
      C5    +0.224  +0.224
      C6    +0.200  +0.200

    Wide swings mean that the charges oscillate. If they're narrow, try more --rounds.
    --plain shows the levels without any feedback.

    """

  expect run_tool("--rounds 1 --frontier", input: input)
    == CommandResult { exit_code: 3, stdout: expected }
}

test "phenol with an extra electron is a radical, whose total can't be compared" {
  input = "name Phenol with an extra electron\n{phenol}charge -1"
  expected = """
    Phenol with an extra electron: 7 atoms, 7 bonds, charge -1, 9 π electrons
    {printed.radical_warning}
    Settled after 38 rounds.

    Energy levels (β is negative, so lower is more stable)
      α - 2.154β  ────
      α - 1.248β  ────  lowest empty
      α - 1.165β  ─↑──  partly filled
      α + 0.543β  ─↑↓─  highest full
      α + 0.829β  ─↑↓─
      α + 1.610β  ─↑↓─
      α + 2.276β  ─↑↓─
      The electrons' energies add up to 9α + 9.350β.
      With feedback, that sum can't be compared between molecules or charges: use --plain.
      Open shell, with 1 unpaired electron.

    Ring stability (plain Hückel, against the same bonds with no ring effect)
      Resonance energy -0.187|β|: the ring makes it less stable (antiaromatic).
      That is -0.021|β| for each π electron.

    Bond strengths (0 is a single bond, and 1 a double bond)
      bond   π order   length
      O1-C2    0.125  1.388 Å  ███
      C2-C3    0.671  1.396 Å  █████████████
      C3-C4    0.394  1.446 Å  ████████
      C4-C5    0.675  1.395 Å  ██████████████
      C5-C6    0.675  1.395 Å  ██████████████
      C6-C7    0.394  1.446 Å  ████████
      C7-C2    0.671  1.396 Å  █████████████

    Most electron-rich sites: C3, C7
      rank  atom  charge  π electrons
         1  C3    -0.226        1.226
         1  C7    -0.226        1.226
         3  C4    -0.219        1.219
         3  C6    -0.219        1.219
         5  C5    -0.070        1.070
         6  C2    -0.057        1.057
         7  O1    +0.017        1.983

    """

  expect run_tool("", input: input) == CommandResult { stdout: expected }
}

test "the allyl ions' totals differ only with feedback, which says so" {
  (charge, alphas, betas) = each((1, "2α", "3.710β"), (-1, "4α", "0.910β"))
  ion = "{allyl}charge {charge}"
  expect run_tool("--plain", input: ion).stdout.contains("{alphas} + 2.828β.\n  Closed shell")
  expect run_tool("", input: ion).stdout.contains(
    "{alphas} + {betas}.\n  With feedback, that sum can't be compared between molecules or "
      + "charges: use --plain.\n  Closed shell"
  )
}

test "a total with feedback has its warning, whatever the options and the shell" {
  (options, input, total) = each(
    ("", naphthalene, "10α + 13.473β"),
    ("--charge -1 --rings 9", indolyl, "10α + 10.928β"),
    ("--frontier", allyl, "3α + 2.895β"),
    ("--frontier --rings 7", azulene, "10α + 12.938β"),
    ("--frontier", indole, "10α + 13.925β"),
    ("--frontier --charge -2", ethylene, "4α - 5.600β"),
    ("--frontier --charge 2", ethylene, "0α + 0.000β"),
  )

  expect run_tool(options, input: input).stdout
    .contains("add up to {total}.\n  With feedback, that sum can't be compared")
}

test "phenoxide isn't a radical, and only its total has a warning" {
  input = "name Phenoxide\natoms O C C C C C C\nbonds 1-2-3-4-5-6-7-2\ncharge -1"
  expected = """
    Phenoxide: 7 atoms, 7 bonds, charge -1, 8 π electrons
    Settled after 32 rounds.

    Energy levels (β is negative, so lower is more stable)
      α - 2.129β  ────
      α - 1.278β  ────
      α - 1.124β  ────  lowest empty
      α - 0.008β  ─↑↓─  highest full
      α + 0.928β  ─↑↓─
      α + 1.200β  ─↑↓─
      α + 1.981β  ─↑↓─
      The electrons' energies add up to 8α + 8.203β.
      With feedback, that sum can't be compared between molecules or charges: use --plain.
      Closed shell, with a gap of 1.116|β| to the lowest empty level.

    Ring stability (plain Hückel, against the same bonds with no ring effect)
      Resonance energy +0.235|β|: the ring makes it more stable (aromatic).
      That is +0.029|β| for each π electron.

    Bond strengths (0 is a single bond, and 1 a double bond)
      bond   π order   length
      O1-C2    0.611  1.300 Å  ████████████
      C2-C3    0.529  1.422 Å  ███████████
      C3-C4    0.709  1.389 Å  ██████████████
      C4-C5    0.634  1.403 Å  █████████████
      C5-C6    0.634  1.403 Å  █████████████
      C6-C7    0.709  1.389 Å  ██████████████
      C7-C2    0.529  1.422 Å  ███████████

    Most electron-rich sites: O1
      rank  atom  charge  π electrons
         1  O1    -0.604        1.604
         2  C5    -0.106        1.106
         3  C3    -0.103        1.103
         3  C7    -0.103        1.103
         5  C4    -0.036        1.036
         5  C6    -0.036        1.036
         7  C2    -0.009        1.009

    Largest share of the highest occupied orbital: O1
      rank  atom  share
         1  O1    0.506
         2  C5    0.172
         3  C3    0.156
         3  C7    0.156
         5  C2    0.008
         6  C4    0.001
         6  C6    0.001

    """

  expect run_tool("--frontier", input: input) == CommandResult { stdout: expected }
}
