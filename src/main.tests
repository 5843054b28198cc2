// These tests run the real main on a simulated machine.
import server/scenarios { CommandResult }
import ./inputs { allyl, benzene, butadiene, hopping }
import ./readme
import ./printed

with scenarios

// Runs one command on a machine of its own, whose disk has `file` under the name molecule.txt.
pub fn run_tool(arguments: Str, input: Str = "", file: [u8] = []) -> CommandResult {
  var ran = CommandResult {}
  scenarios.run(main, autostart: false, files: [("molecule.txt", file)], () => {
    ran = scenarios.run_command(arguments, input: input)
  })

  ran
}

fn refusal(exit_code: u8, message: Str) -> CommandResult {
  CommandResult { exit_code, stderr: "huckel: {message}\n" }
}

test "benzene, from a file or from standard input" {
  expected = """
    Benzene: 6 atoms, 6 bonds, charge 0, 6 π electrons
    Settled after 1 round.

    Energy levels (β is negative, so lower is more stable)
      α - 2.000β     ────
      α - 1.000β  ────  ────  lowest empty
      α + 1.000β  ─↑↓─  ─↑↓─  highest full
      α + 2.000β     ─↑↓─
      The electrons' energies add up to 6α + 8.000β.
      With feedback, that sum can't be compared between molecules or charges: use --plain.
      Closed shell, with a gap of 2.000|β| to the lowest empty level.

    Ring stability (plain Hückel, against the same bonds with no ring effect)
      Resonance energy +0.273|β|: the ring makes it more stable (aromatic).
      That is +0.045|β| for each π electron.
      Hückel's rule: 6 π electrons is 4n + 2.

    Bond strengths (0 is a single bond, and 1 a double bond)
      bond   π order   length
      C1-C2    0.667  1.397 Å  █████████████
      C2-C3    0.667  1.397 Å  █████████████
      C3-C4    0.667  1.397 Å  █████████████
      C4-C5    0.667  1.397 Å  █████████████
      C5-C6    0.667  1.397 Å  █████████████
      C6-C1    0.667  1.397 Å  █████████████

    Most electron-rich sites: all alike
      rank  atom  charge  π electrons
         1  C1     0.000        1.000
         1  C2     0.000        1.000
         1  C3     0.000        1.000
         1  C4     0.000        1.000
         1  C5     0.000        1.000
         1  C6     0.000        1.000

    """

  expect run_tool("molecule.txt", file: benzene) == CommandResult { stdout: expected }
  expect run_tool("", input: benzene) == CommandResult { stdout: expected }
}

test "pyrrole's report is the one that README.md shows" {
  shown = readme.block("Pyrrole: ")
  expect run_tool("", input: "name Pyrrole\natoms N: C C C C\nbonds 1-2-3-4-5-1")
    == CommandResult { stdout: shown }
}

test "the ends of the allyl anion are its richest sites" {
  expected = """
    Most electron-rich sites: C1, C3
      rank  atom  charge  π electrons
         1  C1    -0.500        1.500
         1  C3    -0.500        1.500
         3  C2     0.000        1.000

    """

  expect run_tool("--plain", input: "{allyl}charge -1").stdout.ends_with(expected)
}

test "a bond that its electrons weaken has no bar, and a lone atom has no bonds" {
  bicycle = run_tool("--plain --charge -2", input: "atoms C C C C\nbonds 1-2-3-4-1 1-3").stdout
  expect bicycle.contains("C1-C3   -0.379  1.585 Å\n")
  expect not run_tool("", input: "atoms C").stdout.contains("Bond")
}

test "oscillating charges are reported as unsettled, with no sites ranked" {
  expected = """
    Molecule: 6 atoms, 5 bonds, charge +1, 5 π electrons
    {printed.radical_warning}
    Unsettled after 1,000 rounds: the charges and bond lengths still disagree with the orbitals,
    so no sites are ranked.

    How the charges moved in the later half of the rounds
      atom    from      to
      C1    +0.056  +0.472
      C2    +0.066  +0.069
      C3    -0.048  +0.407
      C4    +0.068  +0.074
      C5    -0.035  +0.344
      C6    +0.056  +0.472

    Wide swings mean that the charges oscillate. If they're narrow, try more --rounds.
    --plain shows the levels without any feedback.

    """

  ran = run_tool("", input: hopping)
  expect ran == CommandResult { exit_code: 3, stdout: expected }
  expect not ran.stdout.contains("rich") and not ran.stdout.contains("rank ")
  expect run_tool("--rounds 7", input: hopping).stdout.contains("Unsettled after 7 rounds")
}

test "feedback shortens butadiene's end bonds, unless it's turned off" {
  expect run_tool("--plain", input: butadiene).stdout.contains("C1-C2    0.894  1.356 Å")
  expect run_tool("", input: butadiene).stdout.contains("C1-C2    0.944  1.347 Å")
}

test "a closed shell with a narrow gap shows it" {
  input = "atoms {"C C O: N C C C ".repeat(2)}\nbonds 4-3-7-2-8-6-13-1-5 11-10-14-9-1 8-12"
  expect run_tool("", input: input).stdout.contains("Closed shell, with a gap of 0.0005|β|")
}

test "the charge comes from the option, or else from the file" {
  cation = "{benzene}charge 1"
  expect run_tool("", input: cation).stdout.contains("charge +1, 5 π electrons")
  expect run_tool("--charge -2", input: cation).stdout.contains("charge -2, 8 π electrons")
  expect run_tool("--charge 0", input: cation).stdout.contains("charge 0, 6 π electrons")
}

test "a charge after a word processor's line break is read" {
  expect run_tool("", input: "atoms C C C\nbonds 1-2-3 # allyl\u{2028}charge 1").stdout
    .starts_with("Molecule: 3 atoms, 2 bonds, charge +1, 2 π electrons\n")
}

test "each refusal has a reason and an exit code" {
  expect run_tool("molecule.txt", file: [u8(0xe9)]) == refusal(1, "the input isn't UTF-8")
  expect run_tool("", input: "") == refusal(1, "the molecule has no atoms")
  expect run_tool("", input: "{benzene}name X") == refusal(1, "line 4: the name is given twice")
  expect run_tool("molecule.txt --charge 7", file: benzene)
    == refusal(1, "these atoms can only have a charge from -6 to 6")
  expect run_tool("missing") == refusal(2, "\"missing\": no such file or folder")
  expect run_tool("molecule.txt --charge half", file: benzene).exit_code == 2
  expect run_tool("molecule.txt --rounds 0", file: benzene).stderr.contains("must be at least 1")
  expect run_tool("--help").stdout.contains("usage")
}

test "a file can't send control characters to the terminal" {
  expect run_tool("", input: "name a\u{1b}[2J\natoms C").stdout.starts_with("a\u{fffd}[2J: ")
  expect not run_tool("", input: "atoms \u{1b}[2J").stderr.contains("\u{1b}")
}

test "damaged input is solved or refused" (position: u16, new_byte: u8?) {
  var input = copy "name A # b\natoms N: C C C C O\nbonds 1-2-3-4-5-1 2-6\ncharge -1\n".bytes
  index = Int(position) % input.size
  if new_byte is some(byte) { input[index] = byte } else { input.truncate(index) }
  ran = run_tool("molecule.txt", file: input)
  expect ran.exit_code
    == if ran.stdout.contains("Unsettled") { 3 } else if ran.stdout.is_empty() { 1 } else { 0 }
  expect ran.stderr.is_empty() != ran.stdout.is_empty()
}

test "a reader that goes away ends the tool with 141" {
  scenarios.run(main, autostart: false, files: [("molecule.txt", benzene)], () => {
    process = scenarios.start_command("molecule.txt")
    process.close_output()
    expect process.wait_for_exit(1m) == 141
  })
}

test "every example settles, but for the one that shows oscillation" {
  for (name, contents) in inputs.examples {
    expect run_tool("molecule.txt", file: contents).exit_code
      == if name == "unsettled.txt" { 3 } else { 0 }
  }
}
