// These tests run the real main on a simulated machine.
import server/scenarios { CommandResult }
import ./inputs {
  allyl, azulene, benzene, butadiene, carbons, ethylene, hopping, indole, indolyl, naphthalene,
  phenol,
}
import ./readme

with scenarios

// Runs one command on a machine of its own, whose disk has `file` under the name molecule.txt.
pub fn run_tool(arguments: Str, input: Str = "", file: [u8] = []) -> CommandResult {
  var ran = CommandResult {}
  scenarios.run(main, autostart: false, files: [("molecule.txt", file)], () => {
    ran = scenarios.run_command(arguments, input: input)
  })

  ran
}

fn refusal(exit_code: u8, message: Str) -> CommandResult {
  CommandResult { exit_code, stderr: "huckel: {message}\n" }
}

test "benzene, from a file or from standard input" {
  expected = """
    Benzene: 6 atoms, 6 bonds, charge 0, 6 π electrons
    Settled after 1 round.

    Energy levels (β is negative, so lower is more stable)
      α - 2.000β     ────
      α - 1.000β  ────  ────  lowest empty
      α + 1.000β  ─↑↓─  ─↑↓─  highest full
      α + 2.000β     ─↑↓─
      The electrons' energies add up to 6α + 8.000β.
      With feedback, that sum can't be compared between molecules or charges: use --plain.
      Closed shell, with a gap of 2.000|β| to the lowest empty level.

    Ring stability (plain Hückel, against the same bonds with no ring effect)
      Resonance energy +0.273|β|: the ring makes it more stable (aromatic).
      That is +0.045|β| for each π electron.
      Hückel's rule: 6 π electrons is 4n + 2.

    Bond strengths (0 is a single bond, and 1 a double bond)
      bond   π order   length
      C1-C2    0.667  1.397 Å  █████████████
      C2-C3    0.667  1.397 Å  █████████████
      C3-C4    0.667  1.397 Å  █████████████
      C4-C5    0.667  1.397 Å  █████████████
      C5-C6    0.667  1.397 Å  █████████████
      C6-C1    0.667  1.397 Å  █████████████

    Most electron-rich sites: all alike
      rank  atom  charge  π electrons
         1  C1     0.000        1.000
         1  C2     0.000        1.000
         1  C3     0.000        1.000
         1  C4     0.000        1.000
         1  C5     0.000        1.000
         1  C6     0.000        1.000

    """

  expect run_tool("molecule.txt", file: benzene) == CommandResult { stdout: expected }
  expect run_tool("", input: benzene) == CommandResult { stdout: expected }
}

test "pyrrole's report is the one that README.md shows" {
  shown = readme.block("Pyrrole: ")
  expect run_tool("", input: "name Pyrrole\natoms N: C C C C\nbonds 1-2-3-4-5-1")
    == CommandResult { stdout: shown }
}

test "so are pyrrole's shares" {
  shown = readme.block("Largest share")
  expect_frontier("", "atoms N: C C C C\nbonds 1-2-3-4-5-1", shown.trim_end())
}

test "the ends of the allyl anion are its richest sites" {
  expected = """
    Most electron-rich sites: C1, C3
      rank  atom  charge  π electrons
         1  C1    -0.500        1.500
         1  C3    -0.500        1.500
         3  C2     0.000        1.000

    """

  expect run_tool("--plain", input: "{allyl}charge -1").stdout.ends_with(expected)
}

test "a bond that its electrons weaken has no bar, and a lone atom has no bonds" {
  bicycle = run_tool("--plain --charge -2", input: "atoms C C C C\nbonds 1-2-3-4-1 1-3").stdout
  expect bicycle.contains("C1-C3   -0.379  1.585 Å\n")
  expect not run_tool("", input: "atoms C").stdout.contains("Bond")
}

test "oscillating charges are reported as unsettled, with no sites ranked" {
  expected = """
    Molecule: 6 atoms, 5 bonds, charge +1, 5 π electrons
    An odd count of π electrons makes this a radical. If you didn't mean one, check the listing:
      The charge only counts π electrons, so phenoxide has O, not O:, and pyridinium N:, not N.
      Two double bonds on one atom, as in carbon dioxide, are beyond this method.
    Unsettled after 1,000 rounds: the charges and bond lengths still disagree with the orbitals,
    so no sites are ranked.

    How the charges moved in the later half of the rounds
      atom    from      to
      C1    +0.056  +0.472
      C2    +0.066  +0.069
      C3    -0.048  +0.407
      C4    +0.068  +0.074
      C5    -0.035  +0.344
      C6    +0.056  +0.472

    Wide swings mean that the charges oscillate. If they're narrow, try more --rounds.
    --plain shows the levels without any feedback.

    """

  ran = run_tool("", input: hopping)
  expect ran == CommandResult { exit_code: 3, stdout: expected }
  expect not ran.stdout.contains("rich") and not ran.stdout.contains("rank ")
  expect run_tool("--rounds 7", input: hopping).stdout.contains("Unsettled after 7 rounds")
}

test "feedback shortens butadiene's end bonds, unless it's turned off" {
  expect run_tool("--plain", input: butadiene).stdout.contains("C1-C2    0.894  1.356 Å")
  expect run_tool("", input: butadiene).stdout.contains("C1-C2    0.944  1.347 Å")
}

test "a closed shell with a narrow gap shows it" {
  input = "atoms {"C C O: N C C C ".repeat(2)}\nbonds 4-3-7-2-8-6-13-1-5 11-10-14-9-1 8-12"
  expect run_tool("", input: input).stdout.contains("Closed shell, with a gap of 0.0005|β|")
}

// Checks that --frontier adds a blank line and `section` to the report, and changes nothing else.
fn expect_frontier(options: Str, input: Str, section: Str) {
  usual = run_tool(options, input: input).stdout
  expect run_tool("--frontier {options}", input: input)
    == CommandResult { stdout: "{usual}\n{section}\n" }
}

test "pyrrole's highest orbital lies mostly on C2 and C5" {
  section = """
    Largest share of the highest occupied orbital: C2, C5
      rank  atom  share
         1  C2    0.348
         1  C5    0.348
         3  C3    0.152
         3  C4    0.152
         5  N1    0.000
    """

  expect_frontier("", "atoms N: C C C C\nbonds 1-2-3-4-5-1", section)
}

test "naphthalene's lies next to the shared bond" {
  section = """
    Largest share of the highest occupied orbital: C1, C4, C6, C9
      rank  atom  share
         1  C1    0.181
         1  C4    0.181
         1  C6    0.181
         1  C9    0.181
         5  C2    0.069
         5  C3    0.069
         5  C7    0.069
         5  C8    0.069
         9  C5    0.000
         9  C10   0.000
    """

  expect_frontier("--plain", naphthalene, section)
}

test "the highest orbital may hold just one electron" {
  section = """
    Largest share of the highest occupied orbital: C1, C3
      rank  atom  share
         1  C1    0.500
         1  C3    0.500
         3  C2    0.000
    """

  expect_frontier("", allyl, section)
}

test "the shares follow --plain and --charge" {
  section = """
    Largest share of the highest occupied orbital: C1, C4
      rank  atom  share
         1  C1    0.362
         1  C4    0.362
         3  C2    0.138
         3  C3    0.138
    """

  expect_frontier("--plain --charge -1", butadiene, section)
}

test "--frontier works together with --rings" {
  section = """
    Largest share of the highest occupied orbital: C1, C3
      rank  atom  share
         1  C1    0.276
         1  C3    0.276
         3  C6    0.114
         3  C8    0.114
         5  C4    0.092
         5  C10   0.092
         7  C5    0.018
         7  C9    0.018
         9  C2    0.000
         9  C7    0.000
    """

  expect_frontier("--rings 7", azulene, section)
}

test "the shares miss where indole reacts, as the help says" {
  section = """
    Largest share of the highest occupied orbital: C2
      rank  atom  share
         1  C2    0.251
         2  C3    0.201
         3  C7    0.156
         4  C5    0.148
         5  C8    0.080
         6  C4    0.068
         7  N1    0.051
         8  C9    0.045
         9  C6    0.000
    """

  expect_frontier("", indole, section)
}

test "the highest orbital may be the top one" {
  section = """
    Largest share of the highest occupied orbital: all alike
      rank  atom  share
         1  C1    0.500
         1  C2    0.500
    """

  expect_frontier("--charge -2", ethylene, section)
}

test "with no electrons there are no shares" {
  section = """
    Largest share of the highest occupied orbital: none, with no π electrons
    """

  expect_frontier("--charge 2", ethylene, section)
}

test "benzene's atoms are all alike, though its highest level has two orbitals" {
  section = """
    Largest share of the highest occupied orbital: all alike
      rank  atom  share
         1  C1    0.167
         1  C2    0.167
         1  C3    0.167
         1  C4    0.167
         1  C5    0.167
         1  C6    0.167
      That level has 2 orbitals of equal energy, so each share is their mean.
    """

  expect_frontier("{each("", "--plain")} --charge {each(-1, 0, 1)}", benzene, section)
}

test "--frontier changes nothing in an unsettled report, or in a refusal" {
  (options, exit_code) = each(("", 3), ("--rounds 7 --rings 6", 3), ("--charge 7", 1))
  ran = run_tool("--frontier {options}", input: hopping)
  expect ran.exit_code == exit_code and ran == run_tool(options, input: hopping)
}

test "the help shows --frontier, and says that it can miss" {
  help = run_tool("--help").stdout.words().list().join(" ")
  expect help.contains(
    "--frontier show each atom's share of the highest occupied orbital. The shares are a guide "
      + "to where a molecule reacts, and can miss: with feedback they put indole's C2 first, "
      + "though it reacts at C3 --plain"
  )
}

test "the charge comes from the option, or else from the file" {
  cation = "{benzene}charge 1"
  expect run_tool("", input: cation).stdout.contains("charge +1, 5 π electrons")
  expect run_tool("--charge -2", input: cation).stdout.contains("charge -2, 8 π electrons")
  expect run_tool("--charge 0", input: cation).stdout.contains("charge 0, 6 π electrons")
}

test "a charge after a word processor's line break is read" {
  expect run_tool("", input: "atoms C C C\nbonds 1-2-3 # allyl\u{2028}charge 1").stdout
    .starts_with("Molecule: 3 atoms, 2 bonds, charge +1, 2 π electrons\n")
}

test "each refusal has a reason and an exit code" {
  expect run_tool("molecule.txt", file: [u8(0xe9)]) == refusal(1, "the input isn't UTF-8")
  expect run_tool("", input: "") == refusal(1, "the molecule has no atoms")
  expect run_tool("", input: "{benzene}name X") == refusal(1, "line 4: the name is given twice")
  expect run_tool("molecule.txt --charge 7", file: benzene)
    == refusal(1, "these atoms can only have a charge from -6 to 6")
  expect run_tool("missing") == refusal(2, "\"missing\": no such file or folder")
  expect run_tool("molecule.txt --charge half", file: benzene).exit_code == 2
  expect run_tool("molecule.txt --rounds 0", file: benzene).stderr.contains("must be at least 1")
  expect run_tool("--help").stdout.contains("usage")
}

test "a file can't send control characters to the terminal" {
  expect run_tool("", input: "name a\u{1b}[2J\natoms C").stdout.starts_with("a\u{fffd}[2J: ")
  expect not run_tool("", input: "atoms \u{1b}[2J").stderr.contains("\u{1b}")
}

test "damaged input is solved or refused" (position: u16, new_byte: u8?) {
  var input = copy "name A # b\natoms N: C C C C O\nbonds 1-2-3-4-5-1 2-6\ncharge -1\n".bytes
  index = Int(position) % input.size
  if new_byte is some(byte) { input[index] = byte } else { input.truncate(index) }
  ran = run_tool("molecule.txt", file: input)
  expect ran.exit_code
    == if ran.stdout.contains("Unsettled") { 3 } else if ran.stdout.is_empty() { 1 } else { 0 }
  expect ran.stderr.is_empty() != ran.stdout.is_empty()
}

test "a reader that goes away ends the tool with 141" {
  scenarios.run(main, autostart: false, files: [("molecule.txt", benzene)], () => {
    process = scenarios.start_command("molecule.txt")
    process.close_output()
    expect process.wait_for_exit(1m) == 141
  })
}

test "every example settles, but for the one that shows oscillation" {
  for (name, contents) in inputs.examples {
    expect run_tool("molecule.txt", file: contents).exit_code
      == if name == "unsettled.txt" { 3 } else { 0 }
  }
}

test "carbon dioxide comes out as a radical, with a warning" {
  input = "name Carbon dioxide\natoms O C O\nbonds 1-2-3"
  expected = """
    Carbon dioxide: 3 atoms, 2 bonds, charge 0, 3 π electrons
    An odd count of π electrons makes this a radical. If you didn't mean one, check the listing:
      The charge only counts π electrons, so phenoxide has O, not O:, and pyridinium N:, not N.
      Two double bonds on one atom, as in carbon dioxide, are beyond this method.
    Plain Hückel: charges and bond lengths aren't fed back.

    Energy levels (β is negative, so lower is more stable)
      α - 1.091β  ────  lowest empty
      α + 0.970β  ─↑──  partly filled
      α + 2.061β  ─↑↓─  highest full
      The electrons' energies add up to 3α + 5.091β.
      Open shell, with 1 unpaired electron.

    Bond strengths (0 is a single bond, and 1 a double bond)
      bond   π order   length
      O1-C2    0.673  1.289 Å  █████████████
      C2-O3    0.673  1.289 Å  █████████████

    Most electron-rich sites: O1, O3
      rank  atom  charge  π electrons
         1  O1    -0.154        1.154
         1  O3    -0.154        1.154
         3  C2    +0.308        0.692

    """

  expect run_tool("--plain", input: input) == CommandResult { stdout: expected }
}

test "an unsettled report warns of a radical too" {
  input = "name Pyridine less an electron\natoms N C C C C C\nbonds 1-2-3-4-5-6-1\ncharge 1"
  expected = """
    Pyridine less an electron: 6 atoms, 6 bonds, charge +1, 5 π electrons
    An odd count of π electrons makes this a radical. If you didn't mean one, check the listing:
      The charge only counts π electrons, so phenoxide has O, not O:, and pyridinium N:, not N.
      Two double bonds on one atom, as in carbon dioxide, are beyond this method.
    Unsettled after 1 round: the charges and bond lengths still disagree with the orbitals,
    so no sites are ranked.

    How the charges moved in the later half of the rounds
      atom    from      to
      N1    +0.056  +0.056
      C2    +0.200  +0.200
      C3    +0.224  +0.224
      C4    +0.096  +0.096
      C5    +0.224  +0.224
      C6    +0.200  +0.200

    Wide swings mean that the charges oscillate. If they're narrow, try more --rounds.
    --plain shows the levels without any feedback.

    """

  expect run_tool("--rounds 1 --frontier", input: input)
    == CommandResult { exit_code: 3, stdout: expected }
}

test "the warning follows the count of electrons, wherever the charge is given" {
  (options, input, is_radical) = each(
    ("", "{phenol}charge -1", true),
    ("--charge 0", "{phenol}charge -1", false),
    ("--frontier", allyl, true),
    ("--frontier --plain --charge -1", butadiene, true),
    ("--plain --rings 6", inputs.two_rings_and_61_atoms, true),
    ("", "atoms C C C C\nbonds 1-2-3-4-1", false),  // Two unpaired electrons are an even count.
  )

  expect run_tool(options, input: input).stdout.lines()[1].starts_with("An odd count") == is_radical
}

test "the ions that README.md lists have all their electrons paired" {
  (ion, electrons) =
    each(("Phenoxide", 8), ("Pyrrole's anion", 6), ("A carboxylate", 4), ("Pyridinium", 6))
  row = readme.table_rows("Ion").first_where(cells => cells[0] == ion)
    else panic("README.md lacks {ion}")
  [_, atoms, bonds, charge, count] = row else panic("not an ion's row")
  expect count.to_int() == electrons
  shown = run_tool("", input: "atoms {atoms}\nbonds {bonds}\ncharge {charge}").stdout
  expect shown.contains(", {electrons} π electrons\nSettled") and shown.contains("Closed shell")
}

test "phenol with an extra electron is a radical, whose total can't be compared" {
  input = "name Phenol with an extra electron\n{phenol}charge -1"
  expected = """
    Phenol with an extra electron: 7 atoms, 7 bonds, charge -1, 9 π electrons
    An odd count of π electrons makes this a radical. If you didn't mean one, check the listing:
      The charge only counts π electrons, so phenoxide has O, not O:, and pyridinium N:, not N.
      Two double bonds on one atom, as in carbon dioxide, are beyond this method.
    Settled after 38 rounds.

    Energy levels (β is negative, so lower is more stable)
      α - 2.154β  ────
      α - 1.248β  ────  lowest empty
      α - 1.165β  ─↑──  partly filled
      α + 0.543β  ─↑↓─  highest full
      α + 0.829β  ─↑↓─
      α + 1.610β  ─↑↓─
      α + 2.276β  ─↑↓─
      The electrons' energies add up to 9α + 9.350β.
      With feedback, that sum can't be compared between molecules or charges: use --plain.
      Open shell, with 1 unpaired electron.

    Ring stability (plain Hückel, against the same bonds with no ring effect)
      Resonance energy -0.187|β|: the ring makes it less stable (antiaromatic).
      That is -0.021|β| for each π electron.

    Bond strengths (0 is a single bond, and 1 a double bond)
      bond   π order   length
      O1-C2    0.125  1.388 Å  ███
      C2-C3    0.671  1.396 Å  █████████████
      C3-C4    0.394  1.446 Å  ████████
      C4-C5    0.675  1.395 Å  ██████████████
      C5-C6    0.675  1.395 Å  ██████████████
      C6-C7    0.394  1.446 Å  ████████
      C7-C2    0.671  1.396 Å  █████████████

    Most electron-rich sites: C3, C7
      rank  atom  charge  π electrons
         1  C3    -0.226        1.226
         1  C7    -0.226        1.226
         3  C4    -0.219        1.219
         3  C6    -0.219        1.219
         5  C5    -0.070        1.070
         6  C2    -0.057        1.057
         7  O1    +0.017        1.983

    """

  expect run_tool("", input: input) == CommandResult { stdout: expected }
}

test "phenoxide is aromatic, and its total can't be compared either" {
  input = "name Phenoxide\natoms O C C C C C C\nbonds 1-2-3-4-5-6-7-2\ncharge -1"
  expected = """
    Phenoxide: 7 atoms, 7 bonds, charge -1, 8 π electrons
    Settled after 32 rounds.

    Energy levels (β is negative, so lower is more stable)
      α - 2.129β  ────
      α - 1.278β  ────
      α - 1.124β  ────  lowest empty
      α - 0.008β  ─↑↓─  highest full
      α + 0.928β  ─↑↓─
      α + 1.200β  ─↑↓─
      α + 1.981β  ─↑↓─
      The electrons' energies add up to 8α + 8.203β.
      With feedback, that sum can't be compared between molecules or charges: use --plain.
      Closed shell, with a gap of 1.116|β| to the lowest empty level.

    Ring stability (plain Hückel, against the same bonds with no ring effect)
      Resonance energy +0.235|β|: the ring makes it more stable (aromatic).
      That is +0.029|β| for each π electron.

    Bond strengths (0 is a single bond, and 1 a double bond)
      bond   π order   length
      O1-C2    0.611  1.300 Å  ████████████
      C2-C3    0.529  1.422 Å  ███████████
      C3-C4    0.709  1.389 Å  ██████████████
      C4-C5    0.634  1.403 Å  █████████████
      C5-C6    0.634  1.403 Å  █████████████
      C6-C7    0.709  1.389 Å  ██████████████
      C7-C2    0.529  1.422 Å  ███████████

    Most electron-rich sites: O1
      rank  atom  charge  π electrons
         1  O1    -0.604        1.604
         2  C5    -0.106        1.106
         3  C3    -0.103        1.103
         3  C7    -0.103        1.103
         5  C4    -0.036        1.036
         5  C6    -0.036        1.036
         7  C2    -0.009        1.009

    Largest share of the highest occupied orbital: O1
      rank  atom  share
         1  O1    0.506
         2  C5    0.172
         3  C3    0.156
         3  C7    0.156
         5  C2    0.008
         6  C4    0.001
         6  C6    0.001

    """

  expect run_tool("--frontier", input: input) == CommandResult { stdout: expected }
}

test "the allyl ions' totals differ only with feedback, which says so" {
  (charge, alphas, betas) = each((1, "2α", "3.710β"), (-1, "4α", "0.910β"))
  ion = "{allyl}charge {charge}"
  expect run_tool("--plain", input: ion).stdout.contains("{alphas} + 2.828β.\n  Closed shell")
  expect run_tool("", input: ion).stdout.contains(
    "{alphas} + {betas}.\n  With feedback, that sum can't be compared between molecules or "
      + "charges: use --plain.\n  Closed shell"
  )
}

test "a total with feedback has its warning, whatever the options and the shell" {
  (options, input, total) = each(
    ("", naphthalene, "10α + 13.473β"),
    ("--charge -1 --rings 9", indolyl, "10α + 10.928β"),
    ("--frontier", allyl, "3α + 2.895β"),
    ("--frontier --rings 7", azulene, "10α + 12.938β"),
    ("--frontier", indole, "10α + 13.925β"),
    ("--frontier --charge -2", ethylene, "4α - 5.600β"),
    ("--frontier --charge 2", ethylene, "0α + 0.000β"),
  )

  expect run_tool(options, input: input).stdout
    .contains("add up to {total}.\n  With feedback, that sum can't be compared")
}

test "the benzene anion's shares are the mean of two orbitals, though one is empty" {
  input = "name Benzene anion\n{carbons(6, "1-2-3-4-5-6-1")}charge -1"
  expected = """
    Benzene anion: 6 atoms, 6 bonds, charge -1, 7 π electrons
    An odd count of π electrons makes this a radical. If you didn't mean one, check the listing:
      The charge only counts π electrons, so phenoxide has O, not O:, and pyridinium N:, not N.
      Two double bonds on one atom, as in carbon dioxide, are beyond this method.
    Settled after 1 round.

    Energy levels (β is negative, so lower is more stable)
      α - 2.139β     ────
      α - 1.186β  ─↑──  ────  partly filled
      α + 0.720β  ─↑↓─  ─↑↓─  highest full
      α + 1.672β     ─↑↓─
      The electrons' energies add up to 7α + 5.037β.
      With feedback, that sum can't be compared between molecules or charges: use --plain.
      Open shell, with 1 unpaired electron.

    Ring stability (plain Hückel, against the same bonds with no ring effect)
      Resonance energy -0.210|β|: the ring makes it less stable (antiaromatic).
      That is -0.030|β| for each π electron.

    Bond strengths (0 is a single bond, and 1 a double bond)
      bond   π order   length
      C1-C2    0.583  1.412 Å  ████████████
      C2-C3    0.583  1.412 Å  ████████████
      C3-C4    0.583  1.412 Å  ████████████
      C4-C5    0.583  1.412 Å  ████████████
      C5-C6    0.583  1.412 Å  ████████████
      C6-C1    0.583  1.412 Å  ████████████

    Most electron-rich sites: all alike
      rank  atom  charge  π electrons
         1  C1    -0.167        1.167
         1  C2    -0.167        1.167
         1  C3    -0.167        1.167
         1  C4    -0.167        1.167
         1  C5    -0.167        1.167
         1  C6    -0.167        1.167

    Largest share of the highest occupied orbital: all alike
      rank  atom  share
         1  C1    0.167
         1  C2    0.167
         1  C3    0.167
         1  C4    0.167
         1  C5    0.167
         1  C6    0.167
      That level has 2 orbitals of equal energy, so each share is their mean.

    """

  expect run_tool("--frontier", input: input) == CommandResult { stdout: expected }
}
