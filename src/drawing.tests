// The helpers that tests share. They write records from a short description, without using the
// program's own writer, and read them back.
import ./annotations
import ./coloring { Colored }
import ./matching
import ./molecule { Molecule }
import ./record { Record }
import ./structure { Structure }

// `atoms` is like "C O:5 Na:3", where a number after a colon fills the charge column. `bonds` is
// like "1-2 2=3 3#4 4:5", for a single, a double, a triple and an aromatic bond.
pub fn draw(atoms: Str, bonds: Str = "", properties: Str = "", title: Str = "") -> Text {
  var text = "{title}\n\n\n{three(atoms.words().count())}{three(bonds.words().count())}"
  text.add("  0  0  0  0  0  0  0  0999 V2000\n")
  for atom in atoms.words() {
    (symbol, code) = atom.cut(':')
    text.add("    0.0000    0.0000    0.0000 {symbol.pad_end(3)} 0{(code else "0").pad_start(3)}\n")
  }

  for bond in bonds.words() {
    for at, sign in "-=#:".bytes {
      if bond.cut_text("{Char(sign)}") is (first, some(second)) {
        text.add("{first.pad_start(3)}{second.pad_start(3)}{three(at + 1)}\n")
      }
    }
  }

  if not properties.is_empty() { text.add("{properties}\n") }
  text + "M  END\n"
}

// States the first atom's valence.
pub fn with_valence(text: Str, valence: Int) -> Text {
  var lines = text.lines().map(line => Text(line))
  lines[4].add("  0  0  0{three(valence)}")
  lines.join("\n") + "\n"
}

pub fn three(number: Int) -> Text { "{number}".pad_start(3) }

// Returns the lines that give an Sgroup its type, its atoms and any label.
pub fn sgroup(number: Int, kind: Str, atoms: [Int], label: Str? = none) -> Text {
  lines = "M  STY  1 {three(number)} {kind}\n{sgroup_list("M  SAL", number, atoms)}"
  if label is some(text) { "{lines}\nM  SMT {three(number)} {text}" } else { lines }
}

// Returns a line such as M  SBL, which lists the numbers of an Sgroup's atoms or bonds.
pub fn sgroup_list(tag: Str, number: Int, items: [Int]) -> Text {
  "{tag} {three(number)}{three(items.size)}" + items.map(item => " {three(item)}").join("")
}

pub fn lines_of(text: Str) -> List<[u8]> { text.lines().map(line => line.bytes) }

pub fn record_of(text: Str) -> Record {
  from text

  record.read(lines_of(text))
}

// Returns the molecule as it's compared with the lists.
pub fn molecule_of(text: Str) -> Molecule {
  from text

  parsed = record_of(text)
  annotations.annotated(parsed.tables.molecule, parsed.properties, :stripping)
}

pub fn structure_of(text: Str) -> Structure { Structure.of(molecule_of(text)) }

pub fn drawn(atoms: Str, bonds: Str = "", properties: Str = "") -> Structure {
  structure_of(draw(atoms, bonds, properties))
}

pub fn same(left: Structure, right: Structure) -> Bool {
  matching.matches(left, Colored.of(left), right)
}

// These two differ, though each atom of one has the same surroundings as an atom of the other.
pub const decalin_bonds = "1-2 2-3 3-4 4-5 5-6 6-1 6-7 7-8 8-9 9-10 10-1"
pub const bicyclopentyl_bonds = "1-2 2-3 3-4 4-5 5-1 1-6 6-7 7-8 8-9 9-10 10-6"
