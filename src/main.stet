// huckel [OPTIONS] [FILE]
//
// Reads a molecule from the named file, or from standard input, and prints its π electrons' levels.
import cli
import io
import system
import ./huckel
import ./listing
import ./molecule { Molecule }
import ./report
import ./ring_search
import ./settling
import ./sites

// Solves a flat molecule's π electron levels by the Hückel method. FILE, or standard input, lists
// the molecule in lines such as "atoms N: C C C C", "bonds 1-2-3-4-5-1" and "charge 0".
data Options {
  file: cli.File?,
  charge: Int?,  // use this charge in place of the file's

  // show each atom's share of the highest occupied orbital. The shares are a guide
  // to where a molecule reacts, and can miss: with feedback they put indole's C2
  // first, though it reacts at C3
  frontier: Bool,

  plain: Bool,  // solve the textbook matrix once, with no feedback
  rings: ring_search.RingSize?,  // show what each ring of at most N atoms does alone
  rounds: settling.Rounds = settling.default_rounds,  // give up after this many rounds
}

Options is cli.Cli { file as "FILE" }

const bad_molecule: u8 = 1
const input_or_output_failed: u8 = 2
const unsettled: u8 = 3

data Failure { exit_code: u8, message: Text }

fn read_input(file: cli.File?) -> Text {
  bytes = io.reader_or_stdin(file?.path()).read_all() catch e {
    fail Failure { exit_code: input_or_output_failed, message: "{e}" }
  }

  bytes.into_text() else fail Failure { exit_code: bad_molecule, message: "the input isn't UTF-8" }
}

fn print(text: Str) {
  io.with_stdout(add => add(text)) catch e {
    fail Failure { exit_code: input_or_output_failed, message: "the output is incomplete: {e}" }
  }
}

// Returns the exit code.
fn run(options: Options) -> u8 {
  // The molecule that's checked is the one that was listed, and it's the one that's solved.
  claim before Molecule.new(atoms, bonds, charge) {
    last listing.parse returned listed
      and atoms == listed.atoms
      and bonds == listed.bonds
      and charge == (options.charge else listed.charge else 0)
  }

  claim before huckel.solve(solved, _) { last Molecule.new returned checked and solved == checked }

  // What's reported is what settling found.
  claim before report.repeated(_, reported, outcome, _) {
    last settling.settle(solved, _) returned found
      and reported == solved
      and identical(outcome, found)
  }

  // Nothing is printed for a molecule that's refused.
  claim before print(_) { Molecule.new returned _ }

  // An odd count of electrons is never reported without a warning.
  claim before print(text) {
    last Molecule.new returned checked
      and if checked.electrons % 2 == 1 { text.contains("An odd count of π electrons") }
  }

  // Nor is a total energy that was found with feedback.
  claim before print(text) {
    if last settling.settle returned :settled(_, _) { text.contains("that sum can't be compared") }
  }

  // With feedback, sites are only ranked, and the exit code is only 0, if the run settled.
  claim before sites.rank(_, _) {
    options.plain or last settling.settle returned :settled(_, _)
  }

  claim before sites.rank_shares(_) {
    options.frontier and (options.plain or last settling.settle returned :settled(_, _))
  }

  claim if succeeds {
    if options.plain or last settling.settle returned :settled(_, _) {
      result == 0
    } else {
      result == 3
    }
  }

  listed = listing.parse(read_input(options.file)) catch listing.BadLine(bad) {
    fail Failure { exit_code: bad_molecule, message: bad.message() }
  }

  name = listed.name else "Molecule"
  charge = options.charge else listed.charge else 0
  molecule = Molecule(listed.atoms, listed.bonds, charge) catch flaw {
    fail Failure { exit_code: bad_molecule, message: flaw.message() }
  }

  extras = report.Extras { rings_up_to: options.rings, frontier: options.frontier }
  if options.plain {
    solution = huckel.solve_plain(molecule)
    print(report.plain(name, molecule, solution, extras))
    return 0
  }

  outcome = settling.settle(molecule, options.rounds)
  print(report.repeated(name, molecule, outcome, extras))
  if outcome is :settled(_, _) { 0 } else { unsettled }
}

fn main() -> u8 {
  options = cli.read<Options>("huckel") catch e { return cli.report(e) }
  run(options) catch failure {
    io.report(failure.exit_code, "huckel: {system.unquoted_line(failure.message)}")
  }
}
