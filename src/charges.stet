// The M  CHG, M  RAD and M  ISO lines, which give atoms their charges, radicals and isotopes.
import ./columns
import ./molecule { Atom, Charge, Mass, Radical }
import ./problem { Problem }
import ./tables

const entries_per_line = 8

pub table Kind | tag: Str {
  charge       | "M  CHG"
  radical      | "M  RAD"
  isotope      | "M  ISO"
}

pub fn kind_of(line: [u8]) -> Kind? { Kind.all.first_where(kind => line.starts_with(kind.tag)) }

// Remembers which of the atom lines' columns have been overruled. The format says that one M  CHG
// or M  RAD line overrules the charge column of every atom, and one M  ISO line every mass column.
pub type Reader { has_charge_lines: Bool, has_isotope_lines: Bool }

pub fn Reader.new() -> Reader { Reader { has_charge_lines: false, has_isotope_lines: false } }

pub fn Reader.read(edit self, kind: Kind, line: [u8], edit atoms: [Atom]) {
  @overrule_columns(kind, edit atoms)

  // These lines only hold small numbers, so spaces part them even if a writer misaligned them.
  numbers = line[kind.tag.size..].words().map(word => word.to_int() else fail Problem.bad_property)
  if numbers.size % 2 == 0 or numbers[0] != numbers.size / 2 { fail Problem.bad_property }

  for entry in numbers[1..].chunks(2) {
    edit atom = atoms[tables.atom_index(entry[0], atoms.size)]
    match kind {
      :charge => atom.charge = Charge.of(entry[1]) else fail Problem.bad_property
      :radical => atom.radical = Radical.of(entry[1]) else fail Problem.bad_property
      :isotope => atom.isotope = :mass(Mass.of(entry[1]) else fail Problem.bad_property)
    }
  }
}

fn Reader.overrule_columns(edit self, kind: Kind, edit atoms: [Atom]) {
  if kind is :isotope {
    if replace(edit @has_isotope_lines, true) { return }
    for edit atom in atoms { atom.isotope = :natural }
  } else {
    if replace(edit @has_charge_lines, true) { return }
    for edit atom in atoms {
      atom.charge = 0
      atom.radical = 0
    }
  }
}

// Adds the lines for these atoms, numbered as they stand now.
pub fn write(atoms: [Atom], edit out: List<u8>) {
  for kind in Kind.all {
    var entries = List<(Int, Int)>()
    for at, atom in atoms {
      value = value_of(kind, atom)
      if value != 0 { entries.push((at + 1, value)) }
    }

    for line in entries.chunks(entries_per_line) {
      out.extend(kind.tag)
      out.extend(columns.three(line.size))
      for (number, value) in line {
        out.extend(concat([" ", columns.three(number), " ", columns.three(value)]))
      }

      out.push('\n')
    }
  }
}

// Returns 0 if the atom needs no entry.
fn value_of(kind: Kind, atom: Atom) -> Int {
  match kind {
    :charge => atom.charge
    :radical => atom.radical
    :isotope => if atom.isotope is :mass(mass) { mass } else { 0 }
  }
}
