// The named data fields that follow M  END.

// `lines` are as they were read, with the header and the blank line that ends the value.
pub data Field { name: [u8]?, lines: List<[u8]> }

// A field starts with a line such as `> <ID>`, but only after a blank one, since a value such as
// ">98%" starts the same way. Lines that belong to no field are kept in one with no name.
pub fn read(lines: [[u8]]) -> List<Field> {
  var fields = List<Field>()
  for at, line in lines {
    is_header = line.starts_with(">") and (at == 0 or lines[at - 1].trim().is_empty())
    if is_header or at == 0 or lines[at - 1].is_empty() {
      fields.push(Field { name: if is_header { name_in(line) } else { none }, lines: [] })
    }

    fields[fields.size - 1].lines.push(line)
  }

  fields
}

fn name_in(header: [u8]) -> [u8]? { (try header.cut('<').1).cut('>').0 }

pub fn Field.is_named(self, name: Str) -> Bool { @name is some(own) and own == name.bytes }

// Returns the value's first line.
pub fn Field.value(self) -> [u8] { @lines.get(1) else [] }

// Whether it has text, and no empty line after that. A line of spaces may be the start of a value.
pub fn Field.is_unended(self) -> Bool {
  @lines.any(line => not line.trim().is_empty()) and not @lines.any(line => line.is_empty())
}

pub fn Field.write(self, edit out: List<u8>) {
  for line in @lines {
    out.extend(line)
    out.push('\n')
  }
}

// Supplies a missing empty line, so that what's written next doesn't join this one's value.
pub fn Field.close(self, edit out: List<u8>) {
  if @lines.last() is some(last) and not last.is_empty() { out.push('\n') }
}

test "a value may start like a header" {
  found = read("> <PURITY> (7)\n>98%\n\n>  25  <ID>\nA-1\n".bytes.split('\n').list())
  expect found.size == 2
  expect found[0].is_named("PURITY") and found[0].value() == ">98%".bytes
  expect found[1].is_named("ID") and found[1].value() == "A-1".bytes
}
