// One SDF record: a header, the tables, property lines and named data fields. A record is read as
// bytes, since catalogs' names and notes aren't always UTF-8.
import ./annotations
import ./bond_orders
import ./charges
import ./fields { Field }
import ./fragments
import ./molecule { Molecule }
import ./output { add_line }
import ./problem { BadRecord, Problem }
import ./properties { Property }
import ./sgroups { Purpose }
import ./tables { Tables, header_lines }

pub const separator = "$$$$"
const group_field = "SALTSTRIP_GROUP"
const end_of_properties = "M  END"

// A record holds no annotations, since they depend on why it's compared. `annotated` works them
// out.
pub data Record {
  header: [[u8]; 3],
  tables: Tables,
  properties: List<Property>,
  fields: List<Field>,
}
  where every line in header { not line.has('\n') },
    every atom in tables.molecule.atoms { atom.annotation is none }

// Reads a record's lines, which don't include the separator.
pub fn read(lines: [[u8]]) -> Record {
  var found = tables.read(lines)
  (others, end) = read_properties(lines, found.end(), edit found.molecule)
  bond_orders.read_overrides(others, edit found.molecule.bonds)
  for at in end + 1..lines.size {
    if is_end(lines[at]) { fail BadRecord { line: at, problem: :no_separator } }
  }

  Record {
    header: [lines[0], lines[1], lines[2]],
    tables: found,
    properties: others,
    fields: fields.read(lines[end + 1..]),
  }
}

pub fn is_end(line: [u8]) -> Bool { line.trim_end() == end_of_properties.bytes }

// Returns the properties that the atoms don't hold, and the position of the M  END line.
fn read_properties(lines: [[u8]], start: Int, edit molecule: Molecule) -> (List<Property>, Int) {
  from lines

  var reader = charges.Reader.new(), others = List<Property>(), at = start
  {
    loop {
      line = lines.get(at) else fail Problem.no_end
      if is_end(line) { return (others, at) }
      if charges.kind_of(line) is some(kind) {
        reader.read(kind, line, edit molecule.atoms)
      } else {
        property = properties.read(lines, at, molecule)
        if property.text_line is not none { at += 1 }
        others.push(property)
      }

      at += 1
    }
  } catch problem {
    fail BadRecord { line: at, problem }
  }
}

pub fn Record.field(self, name: Str) -> Text? {
  (try @fields.first_where(field => field.is_named(name))).value().trim().utf8_lossy()
}

// Returns the record with only the kept atoms, renumbered.
pub fn Record.keep(self, kept: [Bool]) -> Record {
  from self

  Record {
    ..self,
    tables: Tables { ..@tables, molecule: fragments.keep(@tables.molecule, kept) },
    properties: properties.keep(@properties, @tables.molecule, kept),
  }
}

// Returns the molecule to compare. Its annotations come from the property lines that the record has
// now, so brackets that went with a salt don't count.
pub fn Record.annotated(self, purpose: Purpose) -> Molecule {
  from self

  // Apart from those, it has just the record's atoms and bonds.
  claim annotations.differs_only_in_annotations(result, @tables.molecule)

  annotations.annotated(@tables.molecule, @properties, purpose)
}

// Returns the record with its separator. Lines end in LF. A group from an earlier run is dropped,
// since its number means nothing in this one.
pub fn Record.text(self, group: Int? = none) -> List<u8> {
  spec written = output.lines_in(result)
  spec molecule = @tables.molecule
  claim written.size > 3 and written[..3] == @header[..]
  claim shows(written, molecule)

  // The counts line is exact: what follows the lines that it counts is a property line.
  claim written.size > @tables.end() and is_property(written[@tables.end()])

  lines = @first_lines()
  var out = output.joined(lines)
  spec size = out.size
  @add_properties(edit out)
  @add_fields(group, edit out)
  proof output.reads_back(lines, out[size..])
  proof output.first_line_starts(out[size..])
  out
}

// Whether the header is followed by the molecule's tables, and they by its charges, radicals and
// isotopes.
spec fn shows(lines: [[u8]], molecule: Molecule) -> Bool {
  atoms = molecule.atoms
  charges_at = 4 + atoms.size + molecule.bonds.size
  radicals_at = charges_at + charges.line_count(:charge, atoms)
  isotopes_at = radicals_at + charges.line_count(:radical, atoms)
  tables.shows(lines, 3, molecule)
    and charges.shows(lines, charges_at, :charge, atoms)
    and charges.shows(lines, radicals_at, :radical, atoms)
    and charges.shows(lines, isotopes_at, :isotope, atoms)
}

// An atom line or a bond line begins with a number.
spec fn is_property(line: [u8]) -> Bool { line.size > 0 and line[0] is 'A' | 'G' | 'M' | 'V' }

// Returns the header, and the lines that the molecule is written in.
fn Record.first_lines(self) -> List<List<u8>> {
  claim shows(result, @tables.molecule)
  claim result.size >= @tables.end() and result[..3] == @header[..]
  claim every line in result[@tables.end()..] { is_property(line) }
  claim every line in result { not line.has('\n') }

  atoms = @tables.molecule.atoms
  var lines = @header.map(line => copy line)
  lines.append(@tables.lines())
  lines.append(charges.lines(:charge, atoms))
  lines.append(charges.lines(:radical, atoms))
  lines.append(charges.lines(:isotope, atoms))
  lines
}

fn Record.add_properties(self, edit out: List<u8>) {
  claim (old out).is_prefix_of(out) and is_property(out[(old out).size..])

  for property in @properties { property.write(edit out) }
  add_line(edit out, end_of_properties)
}

fn Record.add_fields(self, group: Int?, edit out: List<u8>) {
  claim (old out).is_prefix_of(out)

  for at, field in @fields {
    if field.is_named(group_field) { continue }
    field.write(edit out)

    // Nothing goes between lines that were read together, since they may be one value.
    keeps_next = @fields.get(at + 1) is some(next) and not next.is_named(group_field)
    if not keeps_next { field.close(edit out) }
  }

  if group is some(number) { out.extend("> <{group_field}>\n{number}\n\n") }
  add_line(edit out, separator)
}
