// One SDF record: a header, the tables, property lines and named data fields. A record is read as
// bytes, since catalogs' names and notes aren't always UTF-8.
import ./annotations
import ./charges
import ./fields { Field }
import ./fragments
import ./molecule { Molecule }
import ./problem { BadRecord, Problem }
import ./properties { Property }
import ./tables { Tables, header_lines }

pub const separator = "$$$$"
const group_field = "SALTSTRIP_GROUP"
const end_of_properties = "M  END"

pub data Record {
  header: [[u8]; 3],
  tables: Tables,
  properties: List<Property>,
  fields: List<Field>,
}

// Reads a record's lines, which don't include the separator.
pub fn read(lines: [[u8]]) -> Record {
  var found = tables.read(lines)
  (others, end) = read_properties(lines, found.end(), edit found.molecule)
  annotations.apply(others, edit found.molecule)
  for at in end + 1..lines.size {
    if is_end(lines[at]) { fail BadRecord { line: at, problem: :no_separator } }
  }

  Record {
    header: [lines[0], lines[1], lines[2]],
    tables: found,
    properties: others,
    fields: fields.read(lines[end + 1..]),
  }
}

pub fn is_end(line: [u8]) -> Bool { line.trim_end() == end_of_properties.bytes }

// Returns the properties that the atoms don't hold, and the position of the M  END line.
fn read_properties(lines: [[u8]], start: Int, edit molecule: Molecule) -> (List<Property>, Int) {
  from lines

  var reader = charges.Reader.new(), others = List<Property>(), at = start
  {
    loop {
      line = lines.get(at) else fail Problem.no_end
      if is_end(line) { return (others, at) }
      if charges.kind_of(line) is some(kind) {
        reader.read(kind, line, edit molecule.atoms)
      } else {
        property = properties.read(lines, at, molecule)
        if property.text_line is not none { at += 1 }
        others.push(property)
      }

      at += 1
    }
  } catch problem {
    fail BadRecord { line: at, problem }
  }
}

pub fn Record.field(self, name: Str) -> Text? {
  (try @fields.first_where(field => field.is_named(name))).value().trim().utf8_lossy()
}

// Returns the record with only the kept atoms, renumbered.
pub fn Record.keep(self, kept: [Bool]) -> Record {
  from self

  Record {
    ..self,
    tables: Tables { ..@tables, molecule: fragments.keep(@tables.molecule, kept) },
    properties: properties.keep(@properties, @tables.molecule, kept),
  }
}

// Returns the record with its separator. Lines end in LF. A group from an earlier run is dropped,
// since its number means nothing in this one.
pub fn Record.text(self, group: Int? = none) -> List<u8> {
  var out = List<u8>()
  for line in @header { add_line(edit out, line) }
  for line in @tables.lines() { add_line(edit out, line) }
  for kind in charges.Kind.all {
    for line in charges.lines(kind, @tables.molecule.atoms) { add_line(edit out, line) }
  }

  for property in @properties { property.write(edit out) }
  add_line(edit out, end_of_properties)
  for field in @fields {
    if not field.is_named(group_field) { field.write(edit out) }
  }

  if group is some(number) { out.extend("> <{group_field}>\n{number}\n\n") }
  add_line(edit out, separator)
  out
}

fn add_line(edit out: List<u8>, line: [u8]) {
  out.extend(line)
  out.push('\n')
}
