// The M  CHG, M  RAD and M  ISO lines, which give atoms their charges, radicals and isotopes.
import ./columns
import ./molecule { Atom, Charge, Mass, Radical }
import ./problem { Problem }
import ./tables

const entries_per_line = 8

pub table Kind | tag: Str {
  charge       | "M  CHG"
  radical      | "M  RAD"
  isotope      | "M  ISO"
}

pub fn kind_of(line: [u8]) -> Kind? { Kind.all.first_where(kind => line.starts_with(kind.tag)) }

// Remembers which of the atom lines' columns have been overruled. The format says that one M  CHG
// or M  RAD line overrules the charge column of every atom, and one M  ISO line every mass column.
pub type Reader { has_charge_lines: Bool, has_isotope_lines: Bool }

pub fn Reader.new() -> Reader { Reader { has_charge_lines: false, has_isotope_lines: false } }

pub fn Reader.read(edit self, kind: Kind, line: [u8], edit atoms: [Atom]) {
  @overrule_columns(kind, edit atoms)

  // These lines only hold small numbers, so spaces part them even if a writer misaligned them.
  numbers = line[kind.tag.size..].words().map(word => word.to_int() else fail Problem.bad_property)
  if numbers.size % 2 == 0 or numbers[0] != numbers.size / 2 { fail Problem.bad_property }

  for entry in numbers[1..].chunks(2) {
    edit atom = atoms[tables.atom_index(entry[0], atoms.size)]
    match kind {
      :charge => atom.charge = Charge.of(entry[1]) else fail Problem.bad_property
      :radical => atom.radical = Radical.of(entry[1]) else fail Problem.bad_property
      :isotope => atom.isotope = :mass(Mass.of(entry[1]) else fail Problem.bad_property)
    }
  }
}

fn Reader.overrule_columns(edit self, kind: Kind, edit atoms: [Atom]) {
  if kind is :isotope {
    if replace(edit @has_isotope_lines, true) { return }
    for edit atom in atoms { atom.isotope = :natural }
  } else {
    if replace(edit @has_charge_lines, true) { return }
    for edit atom in atoms {
      atom.charge = 0
      atom.radical = 0
    }
  }
}

// What a line with this kind's tag says of the atom. It has no entry for a 0.
spec fn stated(kind: Kind, atom: Atom) -> Int {
  if kind.tag == "M  CHG" { return atom.charge }
  if kind.tag == "M  RAD" { return atom.radical }
  if kind.tag == "M  ISO" and atom.isotope is :mass(mass) { mass } else { 0 }
}

// The positions of the atoms that have an entry.
spec fn with_entries(kind: Kind, atoms: [Atom]) -> [Int] {
  range_list(0, atoms.size).filter(at => stated(kind, atoms[at]) != 0)
}

spec fn shows_entry(line: [u8], start: Int, kind: Kind, atoms: [Atom], at: Int) -> Bool {
  0 <= at < atoms.size
    and columns.shows(line, start + 1, at + 1)
    and columns.shows(line, start + 5, stated(kind, atoms[at]))
    and line[start + 4] == ' '
    and start >= 0
    and line[start] == ' '
}

// Whether the line is a tag, a count, and the number and the value of just the atoms in `listed`.
spec fn shows_line(line: [u8], kind: Kind, atoms: [Atom], listed: [Int]) -> Bool {
  line.size == 9 + 8 * listed.size
    and line[..6] == kind.tag.bytes
    and columns.shows(line, 6, listed.size)
    and every slot, at in listed { shows_entry(line, 9 + 8 * slot, kind, atoms, at) }
}

pub spec fn line_count(kind: Kind, atoms: [Atom]) -> Int {
  (with_entries(kind, atoms).size + 7) / 8
}

// Whether the lines from `start` on give each atom's value under its number, eight to a line.
pub spec fn shows(lines: [[u8]], start: Int, kind: Kind, atoms: [Atom]) -> Bool {
  listed = with_entries(kind, atoms)
  0 <= start <= lines.size - line_count(kind, atoms) and every row in 0..line_count(kind, atoms) {
    shows_line(lines[start + row], kind, atoms, listed[8 * row..min(8 * row + 8, listed.size)])
  }
}

// Returns the lines of one kind for these atoms, numbered as they stand now.
pub fn lines(kind: Kind, atoms: [Atom]) -> List<List<u8>> {
  claim result.size == line_count(kind, atoms) and shows(result, 0, kind, atoms)
  claim every line in result { not line.has('\n') }

  var listed = List<Int>()
  for at, atom in atoms {
    if value_of(kind, atom) != 0 { listed.push(at) }
  }

  List.filled_by(listed.size.ceil_div(entries_per_line), row => {
    line_of(kind, atoms, listed[entries_per_line * row..].first_items(entries_per_line))
  })
}

fn line_of(kind: Kind, atoms: [Atom], listed: [Int]) -> List<u8> {
  claim shows_line(result, kind, atoms, listed) and not result.has('\n')

  var line = copy kind.tag.bytes
  line.extend(columns.three(listed.size))
  for at in listed {
    line.push(' ')
    line.extend(columns.three(at + 1))
    line.push(' ')
    line.extend(columns.three(value_of(kind, atoms[at])))
  }

  line
}

// Returns 0 if the atom needs no entry.
fn value_of(kind: Kind, atom: Atom) -> Int {
  claim result == stated(kind, atom)

  match kind {
    :charge => atom.charge
    :radical => atom.radical
    :isotope => if atom.isotope is :mass(mass) { mass } else { 0 }
  }
}
