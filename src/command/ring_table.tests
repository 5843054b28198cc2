// The table that --rings adds.
import server/scenarios
import ../inputs { azulene, benzene, carbons, indolyl, path }
import ../main { run_tool }
import ../printed
import ./ring_stability { about_rings, stability }

with scenarios

const each_ring = "Each ring alone (in |β|; rings affect each other, so these needn't add up)\n"

test "azulene owes most of its stability to its rim" {
  expect about_rings("--plain --rings 10", azulene) == stability + """
      Resonance energy +0.151|β|: the rings make it more stable (aromatic).
      That is +0.015|β| for each π electron.

    Each ring alone (in |β|; rings affect each other, so these needn't add up)
      size  effect  verdict       atoms
         5  +0.022  not aromatic  C1-C2-C3-C4-C10
         7  +0.008  not aromatic  C4-C5-C6-C7-C8-C9-C10
        10  +0.148  aromatic      C1-C2-C3-C4-C5-C6-C7-C8-C9-C10
    """
}

test "one ring may help while another hurts" {
  expect about_rings("--plain --rings 7", "atoms C C C C C C C C\nbonds 5-2-7-1-8-4-5 5-6-3-2")
    == stability + """
        Resonance energy -0.393|β|: the rings make it less stable (antiaromatic).
        That is -0.049|β| for each π electron.

      Each ring alone (in |β|; rings affect each other, so these needn't add up)
        size  effect  verdict       atoms
           4  -0.444  antiaromatic  C2-C3-C6-C5
           6  +0.186  aromatic      C1-C7-C2-C5-C4-C8
      """
}

test "buckminsterfullerene owes more to its hexagons than to its pentagons" {
  shown = about_rings("--plain --rings 6", inputs.example("buckminsterfullerene.txt"))
  expect shown.contains("+1.643|β|: the rings make it more stable (aromatic).\n  That is +0.027|β|")
  rows = printed.rings(shown)
  expect rows.map(row => (row.size, row.effect, row.verdict))
    == List.filled(12, (5, 0.008, Text("not aromatic")))
      + List.filled(20, (6, 0.077, Text("aromatic")))
  expect [0, 11, 12, 31].map(at => rows[at].atoms)
    == ["C1-C2-C4-C3-C5", "C56-C58-C57-C60-C59", "C1-C2-C11-C12-C7-C6", "C49-C50-C59-C60-C55-C54"]
}

test "with feedback, the rings still come from the plain method, and follow --charge" {
  expect about_rings("--charge -1 --rings 9", indolyl) == stability + """
      Resonance energy +0.389|β|: the rings make it more stable (aromatic).
      That is +0.039|β| for each π electron.

    Each ring alone (in |β|; rings affect each other, so these needn't add up)
      size  effect  verdict   atoms
         5  +0.173  aromatic  C1-C2-C3-C9-N5
         6  +0.174  aromatic  C3-C4-C6-C7-C8-C9
         9  +0.137  aromatic  C1-C2-C3-C4-C6-C7-C8-C9-N5
    """
}

test "a ring that's larger than --rings isn't listed" {
  expect about_rings("--plain --rings 5", benzene) == stability + """
      Resonance energy +0.273|β|: the ring makes it more stable (aromatic).
      That is +0.045|β| for each π electron.
      Hückel's rule: 6 π electrons is 4n + 2.

    Each ring alone (in |β|; rings affect each other, so these needn't add up)
      No ring has 5 atoms or fewer.
    """
}

test "a chain has no ring to list, however long it is" {
  expect about_rings("--plain --rings 1000", carbons(61, path(61)))
    == each_ring + "  No ring has 1000 atoms or fewer."
}

test "a molecule's only ring has its whole resonance energy, at any size" {
  shown = about_rings("--plain --rings 3", carbons(61, "3-{path(61)}") + "charge 59")
  total = printed.figure_after(shown, "Resonance energy ") else panic("no total")
  expect printed.rings(shown).map(row => (row.effect, row.atoms)) == [(total, "C1-C2-C3")]
  expect total > 0.05
}

test "a table of rings has at most 100 rows" {
  // A ladder of 15 rungs has 14 rings of 4 atoms, 13 of 6, and so on, which makes 99 up to 24
  // atoms.
  rungs = List.filled_by(14, at => "{at + 1}-{30 - at}").join(" ")
  ladder = carbons(30, "{path(30)} {rungs}")
  one_more = ladder + carbons(3, "1-31-32-33-31")
  two_more = one_more + carbons(3, "30-34-35-36-34")
  expect printed.rings(about_rings("--plain --rings 24", one_more)).size == 100
  refused = about_rings("--plain --rings 24", two_more)
  expect refused.starts_with(stability + "  Resonance energy ")
  expect refused.ends_with("\n\n{each_ring}  More than 100 rings: try a smaller --rings.")
}

test "an unsettled report says nothing about rings" {
  ran = run_tool("--rounds 2 --rings 10", input: azulene)
  expect ran.exit_code == 3 and ran == run_tool("--rounds 2", input: azulene)
  expect not ran.stdout.contains("Ring") and not ran.stdout.contains("ring")
}

test "--rings takes a whole number from 3" {
  for wrong in ["2", "0", "-3", "3.5", "six", ""] {
    ran = run_tool("molecule.txt --rings {wrong}", file: benzene)
    expect ran.exit_code == 2 and ran.stdout.is_empty() and ran.stderr.contains("rings")
  }
}
