import unicode

fn refusal(text: Str) -> Text {
  _ = parse(text) catch bad { return bad.message() }
  "accepted"
}

test "comments, blank lines, chains and lines in any order" {
  text = "# An amide\r\nbonds 1-2-3\r\n\r\natoms O\tC  # so far\r\natoms N:\r\nname An  amide\r\ncharge +1"
  expect parse(text) == Listing {
    name: "An amide",
    atoms: [:oxygen, :carbon, :nitrogen_pair],
    bonds: [Bond { from: 0, to: 1 }, Bond { from: 1, to: 2 }],
    charge: 1,
  }
}

test "what's written is read back" (kinds: List<Atom>, pairs: List<(u16, u16)>, charge: Int) {
  symbols = kinds.map(atom => atom.symbol).join(" ")
  bonds = pairs.map(((from, to)) => Bond { from, to })
  chains = bonds.map(bond => "{bond.from + 1}-{bond.to + 1}").join(" ")
  expect parse("atoms {symbols}\nbonds {chains}\ncharge {charge}")
    == Listing { atoms: kinds, bonds, charge }
}

test refusal {
  "\natom C"           => "line 2: expected name, atoms, bonds or charge, but found 'atom'"
  "atoms C H"          => "line 1: 'H' isn't one of the atoms C B N N: O O: S S: F Cl"
  "charge 1.5"         => "line 1: expected one whole number for the charge, but found '1.5'"
  "charge 1 2"         => "line 1: expected one whole number for the charge, but found '1 2'"
  "charge"             => "line 1: expected one whole number for the charge, but found ''"
  "charge 1\ncharge 1" => "line 2: the charge is given twice"
  "name a\nname b"     => "line 2: the name is given twice"
  "name # none"        => "line 1: the name is blank"
}

test "a chain needs two or more numbers from 1" {
  word = each("1", "1-", "-1", "0-1", "1--2", "1=2", "1-2,", "C1-C2", "1-9223372036854775807")
  expect refusal("bonds 1-2 {word}")
    == "line 1: expected atom numbers from 1, as in 1-2 or 1-2-3, but found '{word}'"
}

test "a triple bond isn't taken for a comment" {
  expect refusal("bonds 1-2-3-4-5-6#1")
    == "line 1: expected atom numbers from 1, as in 1-2 or 1-2-3, but found '1-2-3-4-5-6#1'"
  comment = each("#", "# 1", "#one", " #1", " # 2#3")
  expect parse("bonds 1-2{comment}") == Listing { bonds: [Bond { from: 0, to: 1 }] }
}

// All of Unicode's white space that isn't a space or a tab, since an editor may break a line there.
fn line_endings() -> List<Text> {
  var endings: List<Text> = ["\r\n"]
  for code in 0..=0x10ffff {
    c = Char.of(u32(code)) else continue
    if c.is_space() and c != '\t' and unicode.category(c) is not :space_separator {
      endings.push("{c}")
    }
  }

  endings
}

test "a comment or a name never swallows the next line" {
  end = each(line_endings())
  expect parse("name A{end}atoms C # x{end}charge 1{end}")
    == Listing { name: "A", atoms: [:carbon], charge: 1 }
  expect refusal("# x{end}{end}name{end}") == "line 3: the name is blank"
}

test "bonds may take several lines" { expect parse("bonds 1-2\nbonds 2-3") == parse("bonds 1-2-3") }
