// huckel [OPTIONS] [FILE]
//
// Reads a molecule from the named file, or from standard input, and prints its π electrons' levels.
import cli
import io
import system
import ./huckel
import ./listing
import ./molecule { Molecule }
import ./report

// Solves a flat molecule's π electron levels by the Hückel method. FILE, or standard input, lists
// the molecule in lines such as "atoms N: C C C C", "bonds 1-2-3-4-5-1" and "charge 0".
data Options {
  file: cli.File?,
  charge: Int?,  // use this charge in place of the file's
}

Options is cli.Cli { file as "FILE" }

const bad_molecule: u8 = 1
const input_or_output_failed: u8 = 2

data Failure { exit_code: u8, message: Text }

fn read_input(file: cli.File?) -> Text {
  bytes = io.reader_or_stdin(file?.path()).read_all() catch e {
    fail Failure { exit_code: input_or_output_failed, message: "{e}" }
  }

  bytes.into_text() else fail Failure { exit_code: bad_molecule, message: "the input isn't UTF-8" }
}

fn run(options: Options) {
  listed = listing.parse(read_input(options.file)) catch listing.BadLine(bad) {
    fail Failure { exit_code: bad_molecule, message: bad.message() }
  }

  charge = options.charge else listed.charge else 0
  molecule = Molecule(listed.atoms, listed.bonds, charge) catch flaw {
    fail Failure { exit_code: bad_molecule, message: flaw.message() }
  }

  solution = huckel.solve(molecule, huckel.plain_matrix(molecule))
  text = report.render(listed.name else "Molecule", molecule, solution)
  io.with_stdout(add => add(text)) catch e {
    fail Failure { exit_code: input_or_output_failed, message: "the output is incomplete: {e}" }
  }
}

fn main() -> u8 {
  options = cli.read<Options>("huckel") catch e { return cli.report(e) }
  run(options) catch failure {
    return io.report(failure.exit_code, "huckel: {system.unquoted_line(failure.message)}")
  }

  0
}
