// The shares of the highest occupied orbital, which --frontier adds.
import server/scenarios { CommandResult }
import ../inputs {
  allyl, azulene, benzene, butadiene, carbons, ethylene, hopping, indole, naphthalene,
}
import ../main { run_tool }
import ../printed
import ../readme

with scenarios

// Checks that --frontier adds a blank line and `section` to the report, and changes nothing else.
fn expect_frontier(options: Str, input: Str, section: Str) {
  usual = run_tool(options, input: input).stdout
  expect run_tool("--frontier {options}", input: input)
    == CommandResult { stdout: "{usual}\n{section}\n" }
}

test "pyrrole's highest orbital lies mostly on C2 and C5, as README.md shows" {
  section = """
    Largest share of the highest occupied orbital: C2, C5
      rank  atom  share
         1  C2    0.348
         1  C5    0.348
         3  C3    0.152
         3  C4    0.152
         5  N1    0.000
    """

  expect_frontier("", inputs.example("pyrrole.txt"), section)
  expect readme.block("Largest share") == "{section}\n"
}

test "naphthalene's highest orbital lies mostly next to its shared bond" {
  section = """
    Largest share of the highest occupied orbital: C1, C4, C6, C9
      rank  atom  share
         1  C1    0.181
         1  C4    0.181
         1  C6    0.181
         1  C9    0.181
         5  C2    0.069
         5  C3    0.069
         5  C7    0.069
         5  C8    0.069
         9  C5    0.000
         9  C10   0.000
    """

  expect_frontier("--plain", naphthalene, section)
}

test "the shares miss where indole reacts, as the help says" {
  section = """
    Largest share of the highest occupied orbital: C2
      rank  atom  share
         1  C2    0.251
         2  C3    0.201
         3  C7    0.156
         4  C5    0.148
         5  C8    0.080
         6  C4    0.068
         7  N1    0.051
         8  C9    0.045
         9  C6    0.000
    """

  expect_frontier("", indole, section)
}

test "the help shows --frontier, and says that it can miss" {
  help = run_tool("--help").stdout.words().list().join(" ")
  expect help.contains(
    "--frontier show each atom's share of the highest occupied orbital. The shares are a guide "
      + "to where a molecule reacts, and can miss: with feedback they put indole's C2 first, "
      + "though it reacts at C3 --plain"
  )
}

test "the highest occupied orbital may hold just one electron" {
  section = """
    Largest share of the highest occupied orbital: C1, C3
      rank  atom  share
         1  C1    0.500
         1  C3    0.500
         3  C2    0.000
    """

  expect_frontier("", allyl, section)
}

test "the highest occupied orbital may be the top one" {
  section = """
    Largest share of the highest occupied orbital: all alike
      rank  atom  share
         1  C1    0.500
         1  C2    0.500
    """

  expect_frontier("--charge -2", ethylene, section)
}

test "with no electrons there are no shares" {
  section = """
    Largest share of the highest occupied orbital: none, with no π electrons
    """

  expect_frontier("--charge 2", ethylene, section)
}

test "the shares follow --plain and --charge" {
  section = """
    Largest share of the highest occupied orbital: C1, C4
      rank  atom  share
         1  C1    0.362
         1  C4    0.362
         3  C2    0.138
         3  C3    0.138
    """

  expect_frontier("--plain --charge -1", butadiene, section)
}

test "--frontier works together with --rings" {
  section = """
    Largest share of the highest occupied orbital: C1, C3
      rank  atom  share
         1  C1    0.276
         1  C3    0.276
         3  C6    0.114
         3  C8    0.114
         5  C4    0.092
         5  C10   0.092
         7  C5    0.018
         7  C9    0.018
         9  C2    0.000
         9  C7    0.000
    """

  expect_frontier("--rings 7", azulene, section)
}

test "--frontier changes nothing in an unsettled report, or in a refusal" {
  (options, exit_code) = each(("", 3), ("--rounds 7 --rings 6", 3), ("--charge 7", 1))
  ran = run_tool("--frontier {options}", input: hopping)
  expect ran.exit_code == exit_code and ran == run_tool(options, input: hopping)
}

test "benzene's shares are all alike, though its highest level has two orbitals" {
  section = """
    Largest share of the highest occupied orbital: all alike
      rank  atom  share
         1  C1    0.167
         1  C2    0.167
         1  C3    0.167
         1  C4    0.167
         1  C5    0.167
         1  C6    0.167
      That level has 2 orbitals of equal energy, so each share is their mean.
    """

  expect_frontier("{each("", "--plain")} --charge {each(-1, 0, 1)}", benzene, section)
}

test "the benzene anion's shares are the mean of two orbitals, though one is empty" {
  input = "name Benzene anion\n{carbons(6, "1-2-3-4-5-6-1")}charge -1"
  expected = """
    Benzene anion: 6 atoms, 6 bonds, charge -1, 7 π electrons
    {printed.radical_warning}
    Settled after 1 round.

    Energy levels (β is negative, so lower is more stable)
      α - 2.139β     ────
      α - 1.186β  ─↑──  ────  partly filled
      α + 0.720β  ─↑↓─  ─↑↓─  highest full
      α + 1.672β     ─↑↓─
      The electrons' energies add up to 7α + 5.037β.
      With feedback, that sum can't be compared between molecules or charges: use --plain.
      Open shell, with 1 unpaired electron.

    Ring stability (plain Hückel, against the same bonds with no ring effect)
      Resonance energy -0.210|β|: the ring makes it less stable (antiaromatic).
      That is -0.030|β| for each π electron.

    Bond strengths (0 is a single bond, and 1 a double bond)
      bond   π order   length
      C1-C2    0.583  1.412 Å  ████████████
      C2-C3    0.583  1.412 Å  ████████████
      C3-C4    0.583  1.412 Å  ████████████
      C4-C5    0.583  1.412 Å  ████████████
      C5-C6    0.583  1.412 Å  ████████████
      C6-C1    0.583  1.412 Å  ████████████

    Most electron-rich sites: all alike
      rank  atom  charge  π electrons
         1  C1    -0.167        1.167
         1  C2    -0.167        1.167
         1  C3    -0.167        1.167
         1  C4    -0.167        1.167
         1  C5    -0.167        1.167
         1  C6    -0.167        1.167

    Largest share of the highest occupied orbital: all alike
      rank  atom  share
         1  C1    0.167
         1  C2    0.167
         1  C3    0.167
         1  C4    0.167
         1  C5    0.167
         1  C6    0.167
      That level has 2 orbitals of equal energy, so each share is their mean.

    """

  expect run_tool("--frontier", input: input) == CommandResult { stdout: expected }
}
