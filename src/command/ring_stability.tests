// The section "Ring stability": the resonance energy, its verdict and Hückel's rule.
import server/scenarios { CommandResult }
import ../inputs { benzene, carbons, naphthalene, path }
import ../main { run_tool }

with scenarios

pub const stability = "Ring stability (plain Hückel, against the same bonds with no ring effect)\n"

// All that's printed between the level diagram and the bonds.
pub fn about_rings(options: Str, input: Str) -> Text {
  ran = run_tool(options, input: input)
  expect ran.exit_code == 0 and ran.stderr.is_empty()
  parts = ran.stdout.split_text("\n\n").list()
  expect parts[1].starts_with("Energy levels") and parts[parts.size - 2].starts_with("Bond")
  parts[2..parts.size - 2].join("\n\n")
}

test "the benzene dianion's ring costs energy, and fulvene's hardly matters" {
  dianion = run_tool("molecule.txt --charge -2", file: benzene).stdout
  expect dianion.contains(
    "less stable (antiaromatic).\n  That is -0.087|β| for each π electron.\n"
      + "  Hückel's rule: 8 π electrons is 4n, not"
  )

  fulvene = run_tool("", input: "atoms C C C C C C\nbonds 1-2-3-4-5-1-6").stdout
  expect fulvene.contains(
    "+0.020|β|: the ring makes little difference (not aromatic).\n"
      + "  That is +0.003|β| for each π electron.\n\n"
  )
}

test "naphthalene's rings have one resonance energy" {
  expect about_rings("", naphthalene) == stability + """
      Resonance energy +0.389|β|: the rings make it more stable (aromatic).
      That is +0.039|β| for each π electron.
    """
}

test "ring stability isn't worked out for several rings and 61 atoms" {
  for options in ["--plain", "--plain --rings 6"] {
    expect about_rings(options, inputs.two_rings_and_61_atoms)
      == stability + "  Not worked out for several rings and more than 60 atoms."
  }
}

test "a large ring of carbons is too slight for a verdict, whether it's 4n + 2 or 4n" {
  (size, form, is_slight) = each(
    (30, "4n + 2", false),
    (34, "4n + 2", true),
    (92, "4n, not 4n + 2", false),
    (96, "4n, not 4n + 2", true),
  )
  remark = "\n  The rule says which way a ring acts, not how much: here it's under 0.05|β|."
  shown = about_rings("--plain", carbons(size, "{path(size)}-1"))
  expect shown.contains("(not aromatic)") == is_slight
  expect shown.ends_with("{size} π electrons is {form}.{if is_slight { remark } else { "" }}")
}

test "borazine keeps Hückel's rule, but too slightly to be aromatic" {
  input = "name Borazine\natoms B N: B N: B N:\nbonds 1-2-3-4-5-6-1"
  expected = """
    Borazine: 6 atoms, 6 bonds, charge 0, 6 π electrons
    Settled after 27 rounds.

    Energy levels (β is negative, so lower is more stable)
      α - 1.119β     ────
      α - 0.801β  ────  ────  lowest empty
      α + 1.721β  ─↑↓─  ─↑↓─  highest full
      α + 2.039β     ─↑↓─
      The electrons' energies add up to 6α + 10.961β.
      With feedback, that sum can't be compared between molecules or charges: use --plain.
      Closed shell, with a gap of 2.521|β| to the lowest empty level.

    Ring stability (plain Hückel, against the same bonds with no ring effect)
      Resonance energy +0.018|β|: the ring makes little difference (not aromatic).
      That is +0.003|β| for each π electron.
      Hückel's rule: 6 π electrons is 4n + 2.
      The rule says which way a ring acts, not how much: here it's under 0.05|β|.

    Each ring alone (in |β|; rings affect each other, so these needn't add up)
      size  effect  verdict       atoms
         6  +0.018  not aromatic  B1-N2-B3-N4-B5-N6

    Bond strengths (0 is a single bond, and 1 a double bond)
      bond   π order   length
      B1-N2    0.377  1.475 Å  ████████
      N2-B3    0.377  1.475 Å  ████████
      B3-N4    0.377  1.475 Å  ████████
      N4-B5    0.377  1.475 Å  ████████
      B5-N6    0.377  1.475 Å  ████████
      N6-B1    0.377  1.475 Å  ████████

    Most electron-rich sites: N2, N4, N6
      rank  atom  charge  π electrons
         1  N2    +0.160        1.840
         1  N4    +0.160        1.840
         1  N6    +0.160        1.840
         4  B1    -0.160        0.160
         4  B3    -0.160        0.160
         4  B5    -0.160        0.160

    """

  expect run_tool("--rings 6", input: input) == CommandResult { stdout: expected }
}

test "Hückel's rule isn't given for an empty ring" {
  input = "name An empty ring\natoms C C C\nbonds 1-2-3-1\ncharge 3"
  expected = """
    An empty ring: 3 atoms, 3 bonds, charge +3, 0 π electrons
    Plain Hückel: charges and bond lengths aren't fed back.

    Energy levels (β is negative, so lower is more stable)
      α - 1.000β  ────  ────
      α + 2.000β     ────     lowest empty
      The electrons' energies add up to 0α + 0.000β.
      Every orbital is empty.

    Ring stability (plain Hückel, against the same bonds with no ring effect)
      Resonance energy 0.000|β|: the ring makes little difference (not aromatic).

    Bond strengths (0 is a single bond, and 1 a double bond)
      bond   π order   length
      C1-C2    0.000  1.517 Å
      C2-C3    0.000  1.517 Å
      C3-C1    0.000  1.517 Å

    Most electron-rich sites: all alike
      rank  atom  charge  π electrons
         1  C1    +1.000        0.000
         1  C2    +1.000        0.000
         1  C3    +1.000        0.000

    Largest share of the highest occupied orbital: none, with no π electrons

    """

  expect run_tool("--plain --frontier", input: input) == CommandResult { stdout: expected }
}

test "Hückel's rule isn't given for a full ring" {
  input = "name A full ring\natoms C C C\nbonds 1-2-3-1\ncharge -3"
  expected = """
    A full ring: 3 atoms, 3 bonds, charge -3, 6 π electrons
    Plain Hückel: charges and bond lengths aren't fed back.

    Energy levels (β is negative, so lower is more stable)
      α - 1.000β  ─↑↓─  ─↑↓─  highest full
      α + 2.000β     ─↑↓─
      The electrons' energies add up to 6α + 0.000β.
      Every orbital is full.

    Ring stability (plain Hückel, against the same bonds with no ring effect)
      Resonance energy 0.000|β|: the ring makes little difference (not aromatic).
      That is 0.000|β| for each π electron.

    Bond strengths (0 is a single bond, and 1 a double bond)
      bond   π order   length
      C1-C2    0.000  1.517 Å
      C2-C3    0.000  1.517 Å
      C3-C1    0.000  1.517 Å

    Most electron-rich sites: all alike
      rank  atom  charge  π electrons
         1  C1    -1.000        2.000
         1  C2    -1.000        2.000
         1  C3    -1.000        2.000

    """

  expect run_tool("--plain", input: input) == CommandResult { stdout: expected }
}
