// Reads and writes the counts line, the atom lines and the bond lines.
import ./columns
import ./molecule {
  Atom, Bond, BondType, Charge, Index, Isotope, MassDifference, Molecule, Valence,
}
import ./problem { BadRecord, Problem }

// The counts line follows the title, the program line and the comment.
pub const header_lines = 3

const doublet = 2
const doublet_code = 4
const zero_valence_code = 15
const digits = ascii_set("0123456789")

pub data Tables { molecule: Molecule, is_chiral: Bool }

// Returns the position of the line that follows the last bond.
pub fn Tables.end(self) -> Int {
  header_lines + 1 + @molecule.atoms.size + @molecule.bonds.size
}

// Reads the tables from all of a record's lines.
pub fn read(lines: [[u8]]) -> Tables {
  // The counts line says how many atoms and bonds are read, and each is what its own line says.
  claim if succeeds { was_read(lines, result.molecule) }

  var at = header_lines
  {
    counts = read_counts(lines.get(at) else fail Problem.cut_short)
    var atoms = List<Atom>(), bonds = List<Bond>(), joined = Set<(Index, Index)>()
    for _ in 0..counts.atoms {
      invariant every position, atom in atoms { gives_atom(lines[4 + position], atom) }

      at += 1
      atoms.push(read_atom(lines.get(at) else fail Problem.cut_short) else fail Problem.bad_atom)
    }

    for done in 0..counts.bonds {
      invariant bonds.size == done and at == header_lines + atoms.size + done and at < lines.size
      invariant every position, each in bonds { gives_bond(lines[4 + atoms.size + position], each) }

      at += 1
      bond = read_bond(lines.get(at) else fail Problem.cut_short, atoms.size)
      ends = (min(bond.first, bond.second), max(bond.first, bond.second))
      if joined.has(ends) { fail Problem.repeated_bond }
      joined.add(ends)
      bonds.push(bond)
    }

    Tables { molecule: Molecule { atoms, bonds }, is_chiral: counts.is_chiral }
  } catch problem {
    fail BadRecord { line: at, problem }
  }
}

// Whether the columns show no number but this one. They may have it in another form, such as "1  ".
spec fn gives(line: [u8], start: Int, value: Int) -> Bool {
  every shown: columns.Narrow {
    if columns.shows(line, start, shown) { shown == value }
  }
}

spec fn gives_atom(line: [u8], atom: Atom) -> Bool {
  line.size >= 30
    and atom.coordinates == line[..30]
    and if line.size >= 39 and line[36] == ' ' and line[37] == ' ' and line[38] is '0'..='9' {
      charge_of_code(line[38]) == Int(atom.charge)
    }
}

spec fn gives_bond(line: [u8], bond: Bond) -> Bool {
  gives(line, 0, bond.first + 1) and gives(line, 3, bond.second + 1) and gives(line, 6, bond.kind)
}

spec fn was_read(lines: [[u8]], molecule: Molecule) -> Bool {
  (atoms, bonds) = (molecule.atoms, molecule.bonds)
  lines.size >= 4 + atoms.size + bonds.size
    and gives(lines[3], 0, atoms.size)
    and gives(lines[3], 3, bonds.size)
    and every at, atom in atoms { gives_atom(lines[4 + at], atom) }
    and every at, bond in bonds { gives_bond(lines[4 + atoms.size + at], bond) }
}

data Counts { atoms: Size, bonds: Size, is_chiral: Bool }

fn read_counts(line: [u8]) -> Counts {
  claim if succeeds {
    gives(line, 0, result.atoms) and gives(line, 3, result.bonds)
  }

  if line.contains("V3000") { fail Problem.not_v2000 }
  version = columns.rest(line, 33).trim()
  if not version.is_empty() and not line.trim_end().ends_with("V2000") { fail Problem.bad_counts }

  atoms = columns.number(line, 0) else fail Problem.bad_counts
  bonds = columns.number(line, 3) else fail Problem.bad_counts
  lists = columns.number_or_zero(line, 6) else fail Problem.bad_counts
  chiral = columns.number_or_zero(line, 12) else fail Problem.bad_counts
  if atoms < 0 or bonds < 0 { fail Problem.bad_counts }
  if lists != 0 { fail Problem.atom_lists }
  Counts { atoms, bonds, is_chiral: chiral != 0 }
}

fn read_atom(line: [u8]) -> Atom? {
  claim if result is some(atom) { gives_atom(line, atom) }

  name = columns.text(line, 31, 3).trim()
  if name.is_empty() or name[0].is_digit() or name.has(' ') or line[30] != ' ' { return none }
  for start in [0, 10, 20] { _ = try columns.text(line, start, 10).trim().to_float() }

  var symbol: [u8; 3] = [' '; 3]
  for at, letter in name { symbol[at] = letter }

  if is_pushed_out(line, 34, 2) or is_pushed_out(line, 36, 3) { return none }

  difference = try MassDifference.of(try columns.number_or_zero(line, 34, 2))
  code = try columns.number_or_zero(line, 36)
  valence = try columns.number_or_zero(line, 48)
  if not 0 <= code <= 7 { return none }

  Atom {
    coordinates: line[..30],
    symbol,
    // Codes 1 to 7 run from +3 down to -3, and the one in the middle marks a radical.
    charge: if code == 0 { 0 } else { Charge(4 - code) },
    radical: if code == doublet_code { doublet } else { 0 },
    isotope: if difference == 0 { :natural } else { :difference(difference) },
    valence: match valence {
      0 => none
      tables.zero_valence_code => 0
      else => try Valence.of(valence)
    },
    other_columns: columns.rest(line, 39),
  }
}

// A blank column means 0, unless a space too many has pushed its number out. Then the next number
// doesn't end at a column's right edge, which from the charge on is every third position.
fn is_pushed_out(line: [u8], start: Size, width: Size) -> Bool {
  if not columns.text(line, start, width).trim().is_empty() { return false }

  rest = columns.rest(line, start)
  first_digit = rest.find_in(digits) else return false
  (start + rest.skip(first_digit, digits)) % 3 != 0
}

fn read_bond(line: [u8], atom_count: Size) -> Bond {
  claim if succeeds { gives_bond(line, result) }

  first = atom_index(columns.number(line, 0) else fail Problem.bad_bond, atom_count)
  second = atom_index(columns.number(line, 3) else fail Problem.bad_bond, atom_count)
  code = columns.number(line, 6) else fail Problem.bad_bond
  kind = BondType.of(code) else fail Problem.bad_bond
  if first == second { fail Problem.bond_to_itself }
  Bond { first, second, kind, other_columns: columns.rest(line, 9) }
}

// Turns an atom's number in a file into its position.
pub fn atom_index(number: Int, atom_count: Size) -> Index {
  if not 1 <= number <= atom_count { fail Problem.no_such_atom }
  Index(number - 1)
}

// Whether the line at `start` gives the numbers of atoms and bonds, and the lines that it counts
// are the atoms' and then the bonds', in order.
pub spec fn shows(lines: [[u8]], start: Int, molecule: Molecule) -> Bool {
  (atoms, bonds) = (molecule.atoms, molecule.bonds)
  0 <= start < lines.size - atoms.size - bonds.size
    and columns.shows(lines[start], 0, atoms.size)
    and columns.shows(lines[start], 3, bonds.size)
    and every at, atom in atoms { shows_atom(lines[start + 1 + at], atom) }
    and every at, bond in bonds { shows_bond(lines[start + 1 + atoms.size + at], bond) }
}

// Returns the counts line, the atom lines and the bond lines.
pub fn Tables.lines(self) -> List<List<u8>> {
  claim result.size == 1 + @molecule.atoms.size + @molecule.bonds.size
  claim shows(result, 0, @molecule)
  claim every line in result { not line.has('\n') }

  var lines: List<List<u8>> = [@counts_line()]
  for atom in @molecule.atoms { lines.push(atom_line(atom)) }
  for bond in @molecule.bonds { lines.push(bond_line(bond)) }
  lines
}

// The format's codes for the charge column. A 4 marks a radical, which has no charge.
table charge_of_code(code: u8) -> Int? {
  '0' or '4' => 0
  '1'        => 3
  '2'        => 2
  '3'        => 1
  '5'        => -1
  '6'        => -2
  '7'        => -3
  else       => none
}

// The column has the atom's charge if there's a code for it, and never shows another.
spec fn shows_atom(line: [u8], atom: Atom) -> Bool {
  line.size >= 39
    and line[..30] == atom.coordinates
    and line[30] == ' '
    and line[31..34] == atom.symbol[..]
    and line[36] == ' '
    and line[37] == ' '
    and charge_of_code(line[38]) == (if -3 <= atom.charge <= 3 { Int(atom.charge) } else { 0 })
    and (line[38] == '4') == (atom.charge == 0 and atom.radical == 2)
    and line[39..] == atom.other_columns
}

spec fn shows_bond(line: [u8], bond: Bond) -> Bool {
  columns.shows(line, 0, bond.first + 1)
    and columns.shows(line, 3, bond.second + 1)
    and columns.shows(line, 6, bond.kind)
}

// The obsolete counts are all 0, and 999 says that the properties run until M  END.
fn Tables.counts_line(self) -> List<u8> {
  var line = List<u8>()
  line.extend(columns.three(@molecule.atoms.size))
  line.extend(columns.three(@molecule.bonds.size))
  line.extend(if @is_chiral { "  0  0  1" } else { "  0  0  0" })
  line.extend("  0  0  0  0  0999 V2000")
  line
}

fn atom_line(atom: Atom) -> List<u8> {
  claim shows_atom(result, atom) and not result.has('\n')

  difference = if atom.isotope is :difference(amount) { amount } else { 0 }
  var line = List<u8>()
  line.reserve(39 + atom.other_columns.size)
  line.extend(atom.coordinates)
  line.push(' ')
  line.extend(atom.symbol)
  line.extend(columns.three(difference)[1..])
  line.extend(columns.three(charge_code(atom)))
  line.extend(atom.other_columns)
  line
}

// What has no code here is only given by a property line.
fn charge_code(atom: Atom) -> columns.Narrow {
  if atom.charge == 0 {
    return if atom.radical == doublet { doublet_code } else { 0 }
  }

  if -3 <= atom.charge <= 3 { 4 - atom.charge } else { 0 }
}

fn bond_line(bond: Bond) -> List<u8> {
  claim shows_bond(result, bond) and not result.has('\n')

  var line = List<u8>()
  line.extend(columns.three(bond.first + 1))
  line.extend(columns.three(bond.second + 1))
  line.extend(columns.three(bond.kind))
  line.extend(bond.other_columns)
  line
}
