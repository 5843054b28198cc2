// Runs the real main on a simulated machine. The tests here are about reading the input, refusing
// it and exiting. Those in command/ are about the report, with a file for each subject.
import server/scenarios { CommandResult }
import ./inputs { allyl, benzene }

with scenarios

// Runs one command on a machine of its own, whose disk has `file` under the name molecule.txt.
pub fn run_tool(arguments: Str, input: Str = "", file: [u8] = []) -> CommandResult {
  var ran = CommandResult {}
  scenarios.run(main, autostart: false, files: [("molecule.txt", file)], () => {
    ran = scenarios.run_command(arguments, input: input)
  })

  ran
}

fn refusal(exit_code: u8, message: Str) -> CommandResult {
  CommandResult { exit_code, stderr: "huckel: {message}\n" }
}

test "the charge comes from the option, or else from the file" {
  cation = "{benzene}charge 1"
  expect run_tool("", input: cation).stdout.contains("charge +1, 5 π electrons")
  expect run_tool("--charge -2", input: cation).stdout.contains("charge -2, 8 π electrons")
  expect run_tool("--charge 0", input: cation).stdout.contains("charge 0, 6 π electrons")
}

test "a file's lines may be split, commented and in any order, and --charge overrides it" {
  file = """
    # The anion, unless --charge says otherwise.
    name Cyclopentadienyl
    bonds 1-2-3  # half of the ring
    atoms C C C

    atoms C C
    bonds 3-4-5-1
    charge -1

    """

  expected = """
    Cyclopentadienyl: 5 atoms, 5 bonds, charge +1, 4 π electrons
    Settled after 1 round.

    Energy levels (β is negative, so lower is more stable)
      α - 1.209β  ────  ────  lowest empty
      α + 0.849β  ─↑──  ─↑──  partly filled
      α + 2.121β     ─↑↓─     highest full
      The electrons' energies add up to 4α + 5.939β.
      With feedback, that sum can't be compared between molecules or charges: use --plain.
      Open shell, with 2 unpaired electrons.

    Ring stability (plain Hückel, against the same bonds with no ring effect)
      Resonance energy -0.919|β|: the ring makes it less stable (antiaromatic).
      That is -0.230|β| for each π electron.
      Hückel's rule: 4 π electrons is 4n, not 4n + 2.

    Bond strengths (0 is a single bond, and 1 a double bond)
      bond   π order   length
      C1-C2    0.524  1.423 Å  ██████████
      C2-C3    0.524  1.423 Å  ██████████
      C3-C4    0.524  1.423 Å  ██████████
      C4-C5    0.524  1.423 Å  ██████████
      C5-C1    0.524  1.423 Å  ██████████

    Most electron-rich sites: all alike
      rank  atom  charge  π electrons
         1  C1    +0.200        0.800
         1  C2    +0.200        0.800
         1  C3    +0.200        0.800
         1  C4    +0.200        0.800
         1  C5    +0.200        0.800

    """

  expect run_tool("molecule.txt --charge 1", file: file) == CommandResult { stdout: expected }
}

test "a charge after a word processor's line break is read" {
  expect run_tool("", input: "atoms C C C\nbonds 1-2-3 # allyl\u{2028}charge 1").stdout
    .starts_with("Molecule: 3 atoms, 2 bonds, charge +1, 2 π electrons\n")
}

test "each refusal has a reason and an exit code" {
  expect run_tool("molecule.txt", file: [u8(0xe9)]) == refusal(1, "the input isn't UTF-8")
  expect run_tool("", input: "") == refusal(1, "the molecule has no atoms")
  expect run_tool("", input: "{benzene}name X") == refusal(1, "line 4: the name is given twice")
  expect run_tool("molecule.txt --charge 7", file: benzene)
    == refusal(1, "these atoms can only have a charge from -6 to 6")
  expect run_tool("missing") == refusal(2, "\"missing\": no such file or folder")
  expect run_tool("molecule.txt --charge half", file: benzene).exit_code == 2
  expect run_tool("molecule.txt --rounds 0", file: benzene).stderr.contains("must be at least 1")
  expect run_tool("--help").stdout.contains("usage")
}

test "furan without its colon is refused, with a hint to write one" {
  input = "name Furan, without its colon\natoms O C C C C\nbonds 1-2-3-4-5-1\n"
  expect run_tool("", input: input)
    == refusal(1, "O1 can have at most 1 bond; if it brings a lone pair, write O:")
}

test "a file can't send control characters to the terminal" {
  expect run_tool("", input: "name a\u{1b}[2J\natoms C").stdout.starts_with("a\u{fffd}[2J: ")
  expect not run_tool("", input: "atoms \u{1b}[2J").stderr.contains("\u{1b}")
}

test "damaged input is solved or refused" (position: u16, new_byte: u8?) {
  var input = copy "name A # b\natoms N: C C C C O\nbonds 1-2-3-4-5-1 2-6\ncharge -1\n".bytes
  index = Int(position) % input.size
  if new_byte is some(byte) { input[index] = byte } else { input.truncate(index) }
  ran = run_tool("molecule.txt", file: input)
  expect ran.exit_code
    == if ran.stdout.contains("Unsettled") { 3 } else if ran.stdout.is_empty() { 1 } else { 0 }
  expect ran.stderr.is_empty() != ran.stdout.is_empty()
}

test "a reader that goes away ends the tool with 141" {
  scenarios.run(main, autostart: false, files: [("molecule.txt", benzene)], () => {
    process = scenarios.start_command("molecule.txt")
    process.close_output()
    expect process.wait_for_exit(1m) == 141
  })
}
