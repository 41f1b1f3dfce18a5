import random
import ./drawing { draw, lines_of, three }
import ./splitter { Entry }

// Pieces with the same `compound` are one structure, drawn in different ways.
table Piece      | atoms: Str | bonds: List<(Int, Int)>  | compound: Str | is_salt: Bool {
  ethanol        | "C C O"    | [(0, 1), (1, 2)]         | "ethanol"     | false
  ethanol_with_h | "H O C C"  | [(0, 1), (2, 1), (3, 2)] | "ethanol"     | false
  ether          | "C O C"    | [(0, 1), (1, 2)]         | "ether"       | false
  ethoxide       | "C C O:5"  | [(0, 1), (1, 2)]         | "ethoxide"    | false
  water          | "O"        | []                       | "water"       | true
  water_with_h   | "H O H"    | [(0, 1), (1, 2)]         | "water"       | true
  sodium         | "Na:3"     | []                       | "sodium"      | true
}

type Pieces = List<Piece> where 1 <= it.size <= 4

// `name` says which atom this is, however it's numbered.
data Drawn { name: (Int, Int), symbol: Str }

// Draws the chosen pieces, with the atoms in the given order, and gives each atom's name as its
// value.
fn draw_pieces(pieces: [Piece], order: [Drawn], is_chosen: fn(Piece) -> Bool) -> Text {
  atoms = order.filter(atom => is_chosen(pieces[atom.name.0]))
  numbers = Map.of_pairs(List.filled_by(atoms.size, at => (atoms[at].name, at + 1)))
  var bonds = "", charges = "", lines = List<Text>()
  for at, piece in pieces {
    if not is_chosen(piece) { continue }
    for (first, second) in piece.bonds {
      bonds.add("{numbers[(at, first)]}-{numbers[(at, second)]} ")
    }
  }

  for at, atom in atoms {
    if atom.symbol.has(':') {
      charges.add(" {three(at + 1)} {three(if atom.symbol == "O:5" { -1 } else { 1 })}")
    }

    lines.push("V  {three(at + 1)} {atom.name}")
  }

  if not charges.is_empty() { lines.insert(0, "M  CHG{three(charges.size / 8)}{charges}") }
  draw(atoms.map(atom => atom.symbol).join(" "), bonds, lines.join("\n"))
}

fn new_cleaner() -> Cleaner {
  var salts = Salts.new()
  text = draw("O Na:3")
  salts.add("salt", record.read(lines_of(text)).tables.molecule)
  Cleaner.new(salts)
}

fn cleaned_text(edit cleaner: Cleaner, text: [u8]) -> List<u8> {
  entry = Entry { text: copy text, number: 1, first_line: 1, has_separator: true }
  parsed = entry.parse()
  cleaned = cleaner.clean(parsed)
  cleaned.record.text(cleaned.group)
}

test "matches a model that knows what each record was made of" (catalog: List<Pieces>, seed: u32) {
  var cleaner = new_cleaner(), rng = random.new(seed), groups = List<List<Str>>()
  for pieces in catalog {
    var order = List<Drawn>()
    for at, piece in pieces {
      for atom, symbol in piece.atoms.words().list() {
        order.push(Drawn { name: (at, atom), symbol })
      }
    }

    rng.shuffle(edit order)
    keeps_salts = pieces.all(piece => piece.is_salt)
    remaining =
      pieces.filter(piece => keeps_salts or not piece.is_salt).map(piece => piece.compound).sorted()
    groups.push_unique(remaining)
    group = (try groups.find(remaining)) + 1
    expect cleaned_text(edit cleaner, draw_pieces(pieces, order, _ => true)).utf8_lossy()
      == draw_pieces(pieces, order, piece => keeps_salts or not piece.is_salt)
        + "> <SALTSTRIP_GROUP>\n{group}\n\n$$$$\n"
  }
}

const every_part = """
  M  CHG  2   1   1   4  -1
  M  ISO  1   2  13
  M  RAD  1   2   2
  A    3
  CH2
  M  ZBO  1   2   0
  M  STY  2   1 SRU   2 SUP
  M  SAL   1  2   2   3
  M  SBL   1  1   2
  M  SAP   1  1   3   4  1
  M  SAL   2  1   5
  M  SMT   2 H2O
  """

test "a damaged record is refused, or else cleaned for good" {
  valid = draw("Na C C O O", "2-3 3-4", every_part) + "> <ID>\n7\n\n"
  damage = each("", "0", "1", "9", "-", " ", "\n")
  for at in 0..valid.size - 1 {
    text = concat([valid.bytes[..at], damage, valid.bytes[at + 1..]])
    var cleaner = new_cleaner()
    once = cleaned_text(edit cleaner, text) catch _ { continue }
    expect cleaned_text(edit cleaner, try once.strip_suffix("$$$$\n")) == once
  }
}
