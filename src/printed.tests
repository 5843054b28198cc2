// Reads a report back, so that tests can check what a user sees.

// This is a copy of the program's text, so that a slip in that one can't change what tests expect.
pub const radical_warning = """
  An odd count of π electrons makes this a radical. If you didn't mean one, check the listing:
    The charge only counts π electrons, so phenoxide has O, not O:, and pyridinium N:, not N.
    Two double bonds on one atom, as in carbon dioxide, are beyond this method.
  """

// The rows under the heading that starts with `heading`, up to the next blank line.
fn section(report: Str, heading: Str) -> List<Str> {
  lines = report.lines()
  start = lines.find_where(line => line.starts_with(heading)) else return []
  rest = lines[start + 1..]
  copy rest[..rest.find_where(line => line.is_empty()) else rest.size]
}

// The cells of a table, without its row of titles.
fn cells(report: Str, heading: Str) -> List<List<Str>> {
  rows = section(report, heading)
  if rows.is_empty() { return [] }
  rows[1..].map(row => row.words().list())
}

fn number(word: Str) -> F64 { word.to_float() else panic("{word} isn't a number") }

// The x of "α + xβ".
fn betas(line: Str) -> F64 {
  (_, some(rest)) = line.cut_text("α") else panic("no energy in {line}")
  number(rest.cut_text("β").0.replace(" ", ""))
}

pub data Orbital { level: F64, arrows: Int }

// Deepest first.
pub fn orbitals(report: Str) -> List<Orbital> {
  section(report, "Energy levels").reversed().flat_map(line => {
    line.words().filter(word => word.starts_with("─")).map(picture => Orbital {
      level: betas(line),
      arrows: picture.count("↑") + picture.count("↓"),
    })
  })
}

pub fn total_energy(report: Str) -> F64 {
  betas(report.lines().first_where(line => line.contains("add up to")) else panic("no total"))
}

// The line after the first one that starts with `start`.
pub fn line_after(report: Str, start: Str) -> Str? {
  lines = report.lines()
  lines.get(1 + try lines.find_where(line => line.starts_with(start)))
}

pub fn gap(report: Str) -> F64 {
  (_, some(rest)) = report.cut_text("with a gap of ") else panic("no gap")
  number(rest.cut_text("|β|").0)
}

// The number between `words` and "|β|".
pub fn figure_after(report: Str, words: Str) -> F64? {
  rest = try report.cut_text(words).1
  number(rest.cut_text("|β|").0)
}

pub data Ring { size: Int, effect: F64, verdict: Text, atoms: Text }

pub fn rings(report: Str) -> List<Ring> {
  cells(report, "Each ring alone").map(row => Ring {
    size: row[0].to_int() else panic("{row[0]} isn't a size"),
    effect: number(row[1]),
    verdict: row[2..row.size - 1].join(" "),
    atoms: row[row.size - 1],
  })
}

pub data Bond { label: Text, order: F64, length: F64, bar: Int }

pub fn bonds(report: Str) -> List<Bond> {
  cells(report, "Bond strengths").map(row => Bond {
    label: row[0],
    order: number(row[1]),
    length: number(row[2]),
    bar: row.sum(cell => cell.count("█")),
  })
}

pub data Site { rank: Int, label: Text, charge: F64, electrons: F64 }

pub fn sites(report: Str) -> List<Site> {
  cells(report, "Most electron-rich").map(row => Site {
    rank: row[0].to_int() else panic("{row[0]} isn't a rank"),
    label: row[1],
    charge: number(row[2]),
    electrons: number(row[3]),
  })
}

pub data Share { rank: Int, label: Text, share: F64 }

// The table, and the lines between its last row and the section's end.
pub data Shares { rows: List<Share>, remarks: List<Text> }

pub fn shares(report: Str) -> Shares {
  var found = Shares { rows: [], remarks: [] }
  for row in cells(report, "Largest share") {
    if found.remarks.is_empty() and row[0].to_int() is some(rank) {
      found.rows.push(Share { rank, label: row[1], share: number(row[2]) })
    } else {
      found.remarks.push(row.join(" "))
    }
  }

  found
}

pub data Swing { label: Text, from: F64, to: F64 }

pub fn swings(report: Str) -> List<Swing> {
  cells(report, "How the charges moved")
    .map(row => Swing { label: row[0], from: number(row[1]), to: number(row[2]) })
}
