// Draws mixtures of known pieces, for the tests that compare the program with a model.
import random
import ./drawing { draw, three }

// Pieces with the same `compound` are one structure, drawn in different ways. Those with the same
// `parent` have one parent, by the rules in README.md. Each test picks a few, so that its generated
// mixtures often have pieces in common.
pub table Piece  | atoms: Str    | bonds: Str                | compound: Str | parent: Str {
  water          | "O"           | ""                        | "water"       | "water"
  water_with_h   | "H O H"       | "1-2 2-3"                 | "water"       | "water"
  hydroxide      | "O:5"         | ""                        | "hydroxide"   | "water"
  hydronium      | "O:3"         | ""                        | "hydronium"   | "hydronium"
  sodium         | "Na:3"        | ""                        | "sodium"      | "sodium"
  ammonia        | "N"           | ""                        | "ammonia"     | "ammonia"
  ethanol        | "C C O"       | "1-2 2-3"                 | "ethanol"     | "ethanol"
  reversed       | "O C C"       | "1-2 2-3"                 | "ethanol"     | "ethanol"
  ethanol_with_h | "H O C C"     | "1-2 3-2 4-3"             | "ethanol"     | "ethanol"
  ethoxide       | "C C O:5"     | "1-2 2-3"                 | "ethoxide"    | "ethanol"
  ether          | "C O C"       | "1-2 2-3"                 | "ether"       | "ether"
  pyrrole        | "N C C C C"   | "1-2 2=3 3-4 4=5 5-1"     | "pyrrole"     | "pyrrole"
  circled        | "N C C C C H" | "1:2 2:3 3:4 4:5 5:1 1-6" | "circled"     | "pyrrole"
  pyrrolide      | "N:5 C C C C" | "1:2 2:3 3:4 4:5 5:1"     | "pyrrolide"   | "pyrrole"
  pyrrolium      | "N:3 C C C C" | "1-2 2=3 3-4 4=5 5-1"     | "pyrrolium"   | "pyrrole"
  tautomer       | "N C C C C"   | "1=2 2-3 3=4 4-5 5-1"     | "tautomer"    | "tautomer"
  nitrate        | "O:5 N O O"   | "1-2 2=3 2=4"             | "nitrate"     | "nitric"
  nitric_acid    | "O N:3 O O:5" | "1-2 2=3 2-4"             | "nitric"      | "nitric"
  sulfoxide      | "C S C O"     | "1-2 2-3 2=4"             | "sulfoxide"   | "sulfoxide"
  ylide          | "C S:3 C O:5" | "1-2 2-3 2-4"             | "ylide"       | "ylide"
}

fn charge_of(atom: Str) -> Int { Int(atom.ends_with(":3")) - Int(atom.ends_with(":5")) }

pub fn Piece.charge(self) -> Int { @atoms.words().list().sum(atom => charge_of(atom)) }

// `name` is its piece's position and its number in that piece, however the mixture is numbered.
data Placed { name: (Int, Int), symbol: Text }

pub type Mixture { pieces: List<Piece>, atoms: List<Placed> }

// The atoms come piece by piece.
pub fn Mixture.of(pieces: [Piece]) -> Mixture {
  var atoms = List<Placed>()
  for position, piece in pieces {
    for at, symbol in piece.atoms.words().list() {
      atoms.push(Placed { name: (position, at + 1), symbol })
    }
  }

  Mixture { pieces, atoms }
}

pub fn Mixture.shuffled(take self, edit rng: random.Rng) -> Mixture {
  rng.shuffle(edit @atoms)
  self
}

// The atoms that are left keep their order and their names.
pub fn Mixture.only(self, kept: [Piece]) -> Mixture {
  Mixture { ..self, atoms: @atoms.filter(atom => kept.has(@pieces[atom.name.0])) }
}

// Returns a V line for each atom, with its name as the value.
pub fn Mixture.atom_names(self) -> Text {
  List.filled_by(@atoms.size, at => "V  {three(at + 1)} {@atoms[at].name}").join("\n")
}

// Charges are given as the program writes them, both in their columns and in an M  CHG line.
pub fn Mixture.draw(self, lines: Str = "", title: Str = "") -> Text {
  numbers = Map.of_pairs(List.filled_by(@atoms.size, at => (@atoms[at].name, at + 1)))
  var bonds = List<Text>(), charges = List<Text>(), properties = List<Text>()
  for position, piece in @pieces {
    if not numbers.has((position, 1)) { continue }
    for bond in piece.bonds.words() {
      (first, second) = (numbers[(position, bond[0] - '0')], numbers[(position, bond[2] - '0')])
      bonds.push("{first}{bond[1..2]}{second}")
    }
  }

  for at, atom in @atoms {
    charge = charge_of(atom.symbol)
    if charge != 0 { charges.push(" {three(at + 1)} {three(charge)}") }
  }

  if not charges.is_empty() {
    properties.push("M  CHG{three(charges.size)}{charges.join("")}")
  }

  if not lines.is_empty() { properties.push(lines) }
  draw(@atoms.map(atom => atom.symbol).join(" "), bonds.join(" "), properties.join("\n"), title)
}
