// Reads the text in which a user lists a molecule:
//
//     name Pyrrole
//     atoms N: C C C C    # numbered from 1
//     bonds 1-2-3-4-5-1
//     charge 0
import unicode
import ./atoms { Atom }
import ./molecule { Bond }

// What the text says. Whether that's a molecule is for `Molecule.new` to decide.
pub data Listing {
  name: Text? = none,
  atoms: List<Atom> = [],
  bonds: List<Bond> = [],
  charge: Int? = none,
}

pub type Mistake =
  | unknown_keyword(Text)
  | unknown_atom(Text)
  | bad_chain(Text)
  | bad_charge(Text)
  | blank_name
  | repeated(Text)

pub data BadLine { number: Int, mistake: Mistake }

pub fn BadLine.message(self) -> Text {
  reason = match @mistake {
    :unknown_keyword(word) => "expected name, atoms, bonds or charge, but found '{word}'"
    :unknown_atom(word) =>
      "'{word}' isn't one of the atoms {Atom.all.map(atom => atom.symbol).join(" ")}"
    :bad_chain(word) => "expected atom numbers from 1, as in 1-2 or 1-2-3, but found '{word}'"
    :bad_charge(words) => "expected one whole number for the charge, but found '{words}'"
    :blank_name => "the name is blank"
    :repeated(keyword) => "the {keyword} is given twice"
  }

  "line {@number}: {reason}"
}

pub fn parse(text: Str) -> Listing {
  var listing = Listing {}
  for index, line in lines_of(text) {
    words = without_comment(line).words().list()
    keyword = words.first() else continue
    listing.add_line(keyword, words[1..]) catch mistake {
      fail BadLine { number: index + 1, mistake }
    }
  }

  listing
}

// Wherever an editor may show a new line, we start one, or a comment or a name would swallow it.
fn lines_of(text: Str) -> List<Str> {
  text.lines().flat_map(line => unicode.split_where(line, is_line_break))
}

fn is_line_break(c: Char) -> Bool {
  c is '\r' | '\u{b}' | '\u{c}' | '\u{85}' | '\u{2028}' | '\u{2029}'
}

// Chemists write a triple bond as 1#2. As a comment, that would quietly drop the rest of the chain.
fn without_comment(line: Str) -> Str {
  for at, byte in line.bytes {
    is_between_digits =
      0 < at < line.size - 1 and line[at - 1].is_digit() and line[at + 1].is_digit()
    if byte == '#' and not is_between_digits { return line[..at] }
  }

  line
}

fn Listing.add_line(edit self, keyword: Str, words: [Str]) {
  match keyword {
    "name" => {
      if @name is not none { fail Mistake.repeated(keyword) }
      if words.is_empty() { fail Mistake.blank_name }
      @name = words.join(" ")
    }
    "atoms" => for word in words {
      @atoms.push(atoms.from_symbol(word) else fail Mistake.unknown_atom(word))
    }
    "bonds" => for word in words {
      @bonds.append(parse_chain(word) else fail Mistake.bad_chain(word))
    }
    "charge" => {
      if @charge is not none { fail Mistake.repeated(keyword) }
      value = words.join(" ")
      @charge = value.to_int() else fail Mistake.bad_charge(value)
    }
    else => fail Mistake.unknown_keyword(keyword)
  }
}

// Reads 1-2-3 as the bonds 1-2 and 2-3.
fn parse_chain(word: Str) -> List<Bond>? {
  var stops = List<Size>()
  for digits in word.split('-') {
    number = try digits.parse_digits(10)
    stops.push(try Size.of(number - 1))
  }

  if stops.size < 2 { return none }
  List.filled_by(stops.size - 1, at => Bond { from: stops[at], to: stops[at + 1] })
}
