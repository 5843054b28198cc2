// The sections that need no option: the levels, the bonds and the sites.
import server/scenarios { CommandResult }
import ../inputs { allyl, benzene }
import ../main { run_tool }
import ../readme

with scenarios

test "a closed shell's narrow gap gets the places that it needs" {
  input = "atoms {"C C O: N C C C ".repeat(2)}\nbonds 4-3-7-2-8-6-13-1-5 11-10-14-9-1 8-12"
  expect run_tool("", input: input).stdout.contains("Closed shell, with a gap of 0.0005|β|")
}

test "a bond that its electrons weaken has no bar, and a lone atom has no bonds" {
  bicycle = run_tool("--plain --charge -2", input: "atoms C C C C\nbonds 1-2-3-4-1 1-3").stdout
  expect bicycle.contains("C1-C3   -0.379  1.585 Å\n")
  expect not run_tool("", input: "atoms C").stdout.contains("Bond")
}

test "the ends of the allyl anion are its richest sites" {
  expected = """
    Most electron-rich sites: C1, C3
      rank  atom  charge  π electrons
         1  C1    -0.500        1.500
         1  C3    -0.500        1.500
         3  C2     0.000        1.000

    """

  expect run_tool("--plain", input: "{allyl}charge -1").stdout.ends_with(expected)
}

test "pyrrole's file and its report are the ones that README.md shows" {
  file = inputs.example("pyrrole.txt")
  expect readme.block("# The nitrogen") == file
  expect run_tool("molecule.txt", file: file) == CommandResult { stdout: readme.block("Pyrrole: ") }
}

test "benzene's report is the same from a file and from standard input" {
  expected = """
    Benzene: 6 atoms, 6 bonds, charge 0, 6 π electrons
    Settled after 1 round.

    Energy levels (β is negative, so lower is more stable)
      α - 2.000β     ────
      α - 1.000β  ────  ────  lowest empty
      α + 1.000β  ─↑↓─  ─↑↓─  highest full
      α + 2.000β     ─↑↓─
      The electrons' energies add up to 6α + 8.000β.
      With feedback, that sum can't be compared between molecules or charges: use --plain.
      Closed shell, with a gap of 2.000|β| to the lowest empty level.

    Ring stability (plain Hückel, against the same bonds with no ring effect)
      Resonance energy +0.273|β|: the ring makes it more stable (aromatic).
      That is +0.045|β| for each π electron.
      Hückel's rule: 6 π electrons is 4n + 2.

    Bond strengths (0 is a single bond, and 1 a double bond)
      bond   π order   length
      C1-C2    0.667  1.397 Å  █████████████
      C2-C3    0.667  1.397 Å  █████████████
      C3-C4    0.667  1.397 Å  █████████████
      C4-C5    0.667  1.397 Å  █████████████
      C5-C6    0.667  1.397 Å  █████████████
      C6-C1    0.667  1.397 Å  █████████████

    Most electron-rich sites: all alike
      rank  atom  charge  π electrons
         1  C1     0.000        1.000
         1  C2     0.000        1.000
         1  C3     0.000        1.000
         1  C4     0.000        1.000
         1  C5     0.000        1.000
         1  C6     0.000        1.000

    """

  expect run_tool("molecule.txt", file: benzene) == CommandResult { stdout: expected }
  expect run_tool("", input: benzene) == CommandResult { stdout: expected }
}

test "the methyl anion has one full orbital, which is all on its one atom" {
  input = "name Methyl anion\natoms C\ncharge -1\n"
  expected = """
    Methyl anion: 1 atom, 0 bonds, charge -1, 2 π electrons
    Settled after 1 round.

    Energy levels (β is negative, so lower is more stable)
      α - 1.400β  ─↑↓─  highest full
      The electrons' energies add up to 2α - 2.800β.
      With feedback, that sum can't be compared between molecules or charges: use --plain.
      Every orbital is full.

    Most electron-rich sites: all alike
      rank  atom  charge  π electrons
         1  C1    -1.000        2.000

    Largest share of the highest occupied orbital: all alike
      rank  atom  share
         1  C1    1.000

    """

  expect run_tool("--frontier", input: input) == CommandResult { stdout: expected }
}

test "the bicyclobutadiene dianion's bridge has a negative order" {
  input = "name Bicyclobutadiene dianion\natoms C C C C\nbonds 1-2-3-4-1 1-3\ncharge -2\n"
  expected = """
    Bicyclobutadiene dianion: 4 atoms, 5 bonds, charge -2, 6 π electrons
    Plain Hückel: charges and bond lengths aren't fed back.

    Energy levels (β is negative, so lower is more stable)
      α - 1.562β  ────  lowest empty
      α - 1.000β  ─↑↓─  highest full
      α + 0.000β  ─↑↓─
      α + 2.562β  ─↑↓─
      The electrons' energies add up to 6α + 3.123β.
      Closed shell, with a gap of 0.562|β| to the lowest empty level.

    Ring stability (plain Hückel, against the same bonds with no ring effect)
      Resonance energy -1.148|β|: the rings make it less stable (antiaromatic).
      That is -0.191|β| for each π electron.

    Bond strengths (0 is a single bond, and 1 a double bond)
      bond   π order   length
      C1-C2    0.485  1.430 Å  ██████████
      C2-C3    0.485  1.430 Å  ██████████
      C3-C4    0.485  1.430 Å  ██████████
      C4-C1    0.485  1.430 Å  ██████████
      C1-C3   -0.379  1.585 Å

    Most electron-rich sites: C1, C3
      rank  atom  charge  π electrons
         1  C1    -0.621        1.621
         1  C3    -0.621        1.621
         3  C2    -0.379        1.379
         3  C4    -0.379        1.379

    Largest share of the highest occupied orbital: C1, C3
      rank  atom  share
         1  C1    0.500
         1  C3    0.500
         3  C2    0.000
         3  C4    0.000

    """

  expect run_tool("--plain --frontier", input: input) == CommandResult { stdout: expected }
}
