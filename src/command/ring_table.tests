// The table that --rings adds.
import server/scenarios { CommandResult }
import ../inputs { azulene, benzene, carbons, indolyl, path }
import ../main { run_tool }
import ../printed
import ../readme
import ./ring_stability { about_rings, stability }

with scenarios

const each_ring = "Each ring alone (in |β|; rings affect each other, so these needn't add up)\n"

test "azulene owes most of its stability to its rim" {
  expect about_rings("--plain --rings 10", azulene) == stability + """
      Resonance energy +0.151|β|: the rings make it more stable (aromatic).
      That is +0.015|β| for each π electron.

    Each ring alone (in |β|; rings affect each other, so these needn't add up)
      size  effect  verdict       atoms
         5  +0.022  not aromatic  C1-C2-C3-C4-C10
         7  +0.008  not aromatic  C4-C5-C6-C7-C8-C9-C10
        10  +0.148  aromatic      C1-C2-C3-C4-C5-C6-C7-C8-C9-C10
    """
}

test "azulene's table of rings is the one that README.md shows" {
  expect about_rings("--rings 10", inputs.example("azulene.txt")) + "\n"
    == readme.block("Ring stability")
}

test "one ring may help while another hurts" {
  expect about_rings("--plain --rings 7", "atoms C C C C C C C C\nbonds 5-2-7-1-8-4-5 5-6-3-2")
    == stability + """
        Resonance energy -0.393|β|: the rings make it less stable (antiaromatic).
        That is -0.049|β| for each π electron.

      Each ring alone (in |β|; rings affect each other, so these needn't add up)
        size  effect  verdict       atoms
           4  -0.444  antiaromatic  C2-C3-C6-C5
           6  +0.186  aromatic      C1-C7-C2-C5-C4-C8
      """
}

test "buckminsterfullerene owes more to its hexagons than to its pentagons" {
  shown = about_rings("--plain --rings 6", inputs.example("buckminsterfullerene.txt"))
  expect shown.contains("+1.643|β|: the rings make it more stable (aromatic).\n  That is +0.027|β|")
  rows = printed.rings(shown)
  expect rows.map(row => (row.size, row.effect, row.verdict))
    == List.filled(12, (5, 0.008, Text("not aromatic")))
      + List.filled(20, (6, 0.077, Text("aromatic")))
  expect [0, 11, 12, 31].map(at => rows[at].atoms)
    == ["C1-C2-C4-C3-C5", "C56-C58-C57-C60-C59", "C1-C2-C11-C12-C7-C6", "C49-C50-C59-C60-C55-C54"]
}

test "with feedback, the rings still come from the plain method, and follow --charge" {
  expect about_rings("--charge -1 --rings 9", indolyl) == stability + """
      Resonance energy +0.389|β|: the rings make it more stable (aromatic).
      That is +0.039|β| for each π electron.

    Each ring alone (in |β|; rings affect each other, so these needn't add up)
      size  effect  verdict   atoms
         5  +0.173  aromatic  C1-C2-C3-C9-N5
         6  +0.174  aromatic  C3-C4-C6-C7-C8-C9
         9  +0.137  aromatic  C1-C2-C3-C4-C6-C7-C8-C9-N5
    """
}

test "a ring that's larger than --rings isn't listed" {
  expect about_rings("--plain --rings 5", benzene) == stability + """
      Resonance energy +0.273|β|: the ring makes it more stable (aromatic).
      That is +0.045|β| for each π electron.
      Hückel's rule: 6 π electrons is 4n + 2.

    Each ring alone (in |β|; rings affect each other, so these needn't add up)
      No ring has 5 atoms or fewer.
    """
}

test "a chain has no ring to list, however long it is" {
  expect about_rings("--plain --rings 1000", carbons(61, path(61)))
    == each_ring + "  No ring has 1000 atoms or fewer."
}

test "a molecule's only ring has its whole resonance energy, at any size" {
  shown = about_rings("--plain --rings 3", carbons(61, "3-{path(61)}") + "charge 59")
  total = printed.figure_after(shown, "Resonance energy ") else panic("no total")
  expect printed.rings(shown).map(row => (row.effect, row.atoms)) == [(total, "C1-C2-C3")]
  expect total > 0.05
}

test "a table of rings has at most 100 rows" {
  // A ladder of 15 rungs has 14 rings of 4 atoms, 13 of 6, and so on, which makes 99 up to 24
  // atoms.
  rungs = List.filled_by(14, at => "{at + 1}-{30 - at}").join(" ")
  ladder = carbons(30, "{path(30)} {rungs}")
  one_more = ladder + carbons(3, "1-31-32-33-31")
  two_more = one_more + carbons(3, "30-34-35-36-34")
  expect printed.rings(about_rings("--plain --rings 24", one_more)).size == 100
  refused = about_rings("--plain --rings 24", two_more)
  expect refused.starts_with(stability + "  Resonance energy ")
  expect refused.ends_with("\n\n{each_ring}  More than 100 rings: try a smaller --rings.")
}

test "an unsettled report says nothing about rings" {
  ran = run_tool("--rounds 2 --rings 10", input: azulene)
  expect ran.exit_code == 3 and ran == run_tool("--rounds 2", input: azulene)
  expect not ran.stdout.contains("Ring") and not ran.stdout.contains("ring")
}

test "--rings takes a whole number from 3" {
  for wrong in ["2", "0", "-3", "3.5", "six", ""] {
    ran = run_tool("molecule.txt --rings {wrong}", file: benzene)
    expect ran.exit_code == 2 and ran.stdout.is_empty() and ran.stderr.contains("rings")
  }
}

test "chlorothiophene's table has one ring, and stands between its stability and its bonds" {
  input = "name 2-Chlorothiophene\natoms S: C C C C Cl\nbonds 1-2-3-4-5-1 2-6\n"
  expected = """
    2-Chlorothiophene: 6 atoms, 6 bonds, charge 0, 8 π electrons
    Settled after 43 rounds.

    Energy levels (β is negative, so lower is more stable)
      α - 1.727β  ────
      α - 1.041β  ────  lowest empty
      α + 0.636β  ─↑↓─  highest full
      α + 1.093β  ─↑↓─
      α + 1.574β  ─↑↓─
      α + 2.054β  ─↑↓─
      The electrons' energies add up to 8α + 10.715β.
      With feedback, that sum can't be compared between molecules or charges: use --plain.
      Closed shell, with a gap of 1.677|β| to the lowest empty level.

    Ring stability (plain Hückel, against the same bonds with no ring effect)
      Resonance energy +0.186|β|: the ring makes it more stable (aromatic).
      That is +0.023|β| for each π electron.

    Each ring alone (in |β|; rings affect each other, so these needn't add up)
      size  effect  verdict   atoms
         5  +0.186  aromatic  S1-C2-C3-C4-C5

    Bond strengths (0 is a single bond, and 1 a double bond)
      bond    π order   length
      S1-C2     0.316  1.732 Å  ██████
      C2-C3     0.866  1.361 Å  █████████████████
      C3-C4     0.430  1.440 Å  █████████
      C4-C5     0.877  1.359 Å  ██████████████████
      C5-S1     0.314  1.732 Å  ██████
      C2-Cl6    0.165  1.719 Å  ███

    Most electron-rich sites: C3
      rank  atom  charge  π electrons
         1  C3    -0.074        1.074
         2  C4    -0.056        1.056
         3  C5    -0.032        1.032
         4  C2    -0.017        1.017
         5  Cl6   +0.028        1.972
         6  S1    +0.150        1.850

    Largest share of the highest occupied orbital: C5
      rank  atom  share
         1  C5    0.305
         2  C2    0.304
         3  C3    0.196
         4  C4    0.111
         5  Cl6   0.084
         6  S1    0.000

    """

  expect run_tool("--rings 5 --frontier", input: input) == CommandResult { stdout: expected }
}

test "acrolein has no ring stability, and --rings says that it has no ring" {
  input = "name Acrolein\natoms O C C C\nbonds 1-2-3-4\n"
  expected = """
    Acrolein: 4 atoms, 3 bonds, charge 0, 4 π electrons
    Settled after 39 rounds.

    Energy levels (β is negative, so lower is more stable)
      α - 1.512β  ────
      α - 0.567β  ────  lowest empty
      α + 1.094β  ─↑↓─  highest full
      α + 1.956β  ─↑↓─
      The electrons' energies add up to 4α + 6.099β.
      With feedback, that sum can't be compared between molecules or charges: use --plain.
      Closed shell, with a gap of 1.661|β| to the lowest empty level.

    Each ring alone (in |β|; rings affect each other, so these needn't add up)
      No ring has 6 atoms or fewer.

    Bond strengths (0 is a single bond, and 1 a double bond)
      bond   π order   length
      O1-C2    0.921  1.244 Å  ██████████████████
      C2-C3    0.340  1.456 Å  ███████
      C3-C4    0.939  1.348 Å  ███████████████████

    Most electron-rich sites: O1
      rank  atom  charge  π electrons
         1  O1    -0.214        1.214
         2  C3    +0.010        0.990
         3  C4    +0.047        0.953
         4  C2    +0.157        0.843

    """

  expect run_tool("--rings 6", input: input) == CommandResult { stdout: expected }
}

test "ovalene has too many rings to list, and still has a resonance energy" {
  input = "name Ovalene\n"
    + carbons(32, "{path(22)}-1 23-24-25-26-27-28-29-30-31-32-23 25-30")
    + "bonds 1-23 4-24 6-26 9-27 12-28 15-29 17-31 20-32\n"
  expected = """
    Ovalene: 32 atoms, 41 bonds, charge 0, 32 π electrons
    Plain Hückel: charges and bond lengths aren't fed back.

    Energy levels (β is negative, so lower is more stable)
      α - 2.741β  ────
      α - 2.435β  ────
      α - 2.304β  ────
      α - 2.000β  ────
      α - 1.951β  ────
      α - 1.697β  ────
      α - 1.516β  ────
      α - 1.496β  ────
      α - 1.306β  ────
      α - 1.142β  ────
      α - 1.126β  ────
      α - 1.000β  ────
      α - 0.824β  ────
      α - 0.769β  ────
      α - 0.605β  ────
      α - 0.336β  ────  lowest empty
      α + 0.336β  ─↑↓─  highest full
      α + 0.605β  ─↑↓─
      α + 0.769β  ─↑↓─
      α + 0.824β  ─↑↓─
      α + 1.000β  ─↑↓─
      α + 1.126β  ─↑↓─
      α + 1.142β  ─↑↓─
      α + 1.306β  ─↑↓─
      α + 1.496β  ─↑↓─
      α + 1.516β  ─↑↓─
      α + 1.697β  ─↑↓─
      α + 1.951β  ─↑↓─
      α + 2.000β  ─↑↓─
      α + 2.304β  ─↑↓─
      α + 2.435β  ─↑↓─
      α + 2.741β  ─↑↓─
      The electrons' energies add up to 32α + 46.497β.
      Closed shell, with a gap of 0.672|β| to the lowest empty level.

    Ring stability (plain Hückel, against the same bonds with no ring effect)
      Resonance energy +1.224|β|: the rings make it more stable (aromatic).
      That is +0.038|β| for each π electron.

    Each ring alone (in |β|; rings affect each other, so these needn't add up)
      More than 100 rings: try a smaller --rings.

    Bond strengths (0 is a single bond, and 1 a double bond)
      bond     π order   length
      C1-C2      0.519  1.424 Å  ██████████
      C2-C3      0.764  1.379 Å  ███████████████
      C3-C4      0.511  1.425 Å  ██████████
      C4-C5      0.604  1.408 Å  ████████████
      C5-C6      0.604  1.408 Å  ████████████
      C6-C7      0.511  1.425 Å  ██████████
      C7-C8      0.764  1.379 Å  ███████████████
      C8-C9      0.519  1.424 Å  ██████████
      C9-C10     0.556  1.417 Å  ███████████
      C10-C11    0.726  1.386 Å  ███████████████
      C11-C12    0.556  1.417 Å  ███████████
      C12-C13    0.519  1.424 Å  ██████████
      C13-C14    0.764  1.379 Å  ███████████████
      C14-C15    0.511  1.425 Å  ██████████
      C15-C16    0.604  1.408 Å  ████████████
      C16-C17    0.604  1.408 Å  ████████████
      C17-C18    0.511  1.425 Å  ██████████
      C18-C19    0.764  1.379 Å  ███████████████
      C19-C20    0.519  1.424 Å  ██████████
      C20-C21    0.556  1.417 Å  ███████████
      C21-C22    0.726  1.386 Å  ███████████████
      C22-C1     0.556  1.417 Å  ███████████
      C23-C24    0.526  1.422 Å  ███████████
      C24-C25    0.541  1.420 Å  ███████████
      C25-C26    0.541  1.420 Å  ███████████
      C26-C27    0.526  1.422 Å  ███████████
      C27-C28    0.521  1.423 Å  ██████████
      C28-C29    0.526  1.422 Å  ███████████
      C29-C30    0.541  1.420 Å  ███████████
      C30-C31    0.541  1.420 Å  ███████████
      C31-C32    0.526  1.422 Å  ███████████
      C32-C23    0.521  1.423 Å  ██████████
      C25-C30    0.497  1.428 Å  ██████████
      C1-C23     0.535  1.421 Å  ███████████
      C4-C24     0.508  1.426 Å  ██████████
      C6-C26     0.508  1.426 Å  ██████████
      C9-C27     0.535  1.421 Å  ███████████
      C12-C28    0.535  1.421 Å  ███████████
      C15-C29    0.508  1.426 Å  ██████████
      C17-C31    0.508  1.426 Å  ██████████
      C20-C32    0.535  1.421 Å  ███████████

    Most electron-rich sites: all alike
      rank  atom  charge  π electrons
         1  C1     0.000        1.000
         1  C2     0.000        1.000
         1  C3     0.000        1.000
         1  C4     0.000        1.000
         1  C5     0.000        1.000
         1  C6     0.000        1.000
         1  C7     0.000        1.000
         1  C8     0.000        1.000
         1  C9     0.000        1.000
         1  C10    0.000        1.000
         1  C11    0.000        1.000
         1  C12    0.000        1.000
         1  C13    0.000        1.000
         1  C14    0.000        1.000
         1  C15    0.000        1.000
         1  C16    0.000        1.000
         1  C17    0.000        1.000
         1  C18    0.000        1.000
         1  C19    0.000        1.000
         1  C20    0.000        1.000
         1  C21    0.000        1.000
         1  C22    0.000        1.000
         1  C23    0.000        1.000
         1  C24    0.000        1.000
         1  C25    0.000        1.000
         1  C26    0.000        1.000
         1  C27    0.000        1.000
         1  C28    0.000        1.000
         1  C29    0.000        1.000
         1  C30    0.000        1.000
         1  C31    0.000        1.000
         1  C32    0.000        1.000

    """

  expect run_tool("--plain --rings 32", input: input) == CommandResult { stdout: expected }
}
