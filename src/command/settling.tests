// What feedback changes, and the report on charges that don't settle.
import server/scenarios { CommandResult }
import ../inputs { butadiene, hopping }
import ../main { run_tool }
import ../printed

with scenarios

test "feedback shortens butadiene's end bonds, unless it's turned off" {
  expect run_tool("--plain", input: butadiene).stdout.contains("C1-C2    0.894  1.356 Å")
  expect run_tool("", input: butadiene).stdout.contains("C1-C2    0.944  1.347 Å")
}

test "every example settles, but for the one that shows oscillation" {
  for (name, contents) in inputs.examples {
    expect run_tool("molecule.txt", file: contents).exit_code
      == if name == "unsettled.txt" { 3 } else { 0 }
  }
}

test "oscillating charges are reported as unsettled, with no sites ranked" {
  expected = """
    Molecule: 6 atoms, 5 bonds, charge +1, 5 π electrons
    {printed.radical_warning}
    Unsettled after 1,000 rounds: the charges and bond lengths still disagree with the orbitals,
    so no sites are ranked.

    How the charges moved in the later half of the rounds
      atom    from      to
      C1    +0.056  +0.472
      C2    +0.066  +0.069
      C3    -0.048  +0.407
      C4    +0.068  +0.074
      C5    -0.035  +0.344
      C6    +0.056  +0.472

    Wide swings mean that the charges oscillate. If they're narrow, try more --rounds.
    --plain shows the levels without any feedback.

    """

  ran = run_tool("", input: hopping)
  expect ran == CommandResult { exit_code: 3, stdout: expected }
  expect not ran.stdout.contains("rich") and not ran.stdout.contains("rank ")
  expect run_tool("--rounds 7", input: hopping).stdout.contains("Unsettled after 7 rounds")
}

test "--rounds sets how long a run oscillates, and which rounds its ranges cover" {
  input = "name A branched radical cation\n{hopping}"
  expected = """
    A branched radical cation: 6 atoms, 5 bonds, charge +1, 5 π electrons
    {printed.radical_warning}
    Unsettled after 20 rounds: the charges and bond lengths still disagree with the orbitals,
    so no sites are ranked.

    How the charges moved in the later half of the rounds
      atom    from      to
      C1    +0.056  +0.471
      C2    +0.067  +0.070
      C3    -0.047  +0.404
      C4    +0.069  +0.074
      C5    -0.036  +0.344
      C6    +0.056  +0.471

    Wide swings mean that the charges oscillate. If they're narrow, try more --rounds.
    --plain shows the levels without any feedback.

    """

  expect run_tool("--rounds 20 --rings 6", input: input)
    == CommandResult { exit_code: 3, stdout: expected }
}
