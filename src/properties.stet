// The property lines other than charges, radicals and isotopes. They're passed through, with the
// atoms and bonds that they name renumbered.
import ./columns
import ./fragments { new_position }
import ./layouts { Layout }
import ./molecule { Index, Molecule }
import ./problem { BadRecord, Problem }
import ./tables

pub type Part = text([u8]) | atom(Index) | bond(Index) | sgroup(columns.Narrow)

pub data Property {
  line: Int,  // its position in the record, for messages
  layout: Layout,
  head: List<Part>,
  entries: List<List<Part>>,
  rest: [u8],
  text_line: [u8]?,
}

pub fn read(lines: [[u8]], at: Int, molecule: Molecule) -> Property {
  from lines

  layout = layouts.layout_of(lines[at]) else fail Problem.bad_property
  var cursor = Cursor {
    rest: lines[at][layout.tag.size..],
    atoms: molecule.atoms.size,
    bonds: molecule.bonds.size,
  }

  head = cursor.parts(layout.head)
  var entries = List<List<Part>>()
  if not layout.entry.is_empty() {
    count = number_in(cursor.next(3))
    for _ in 0..count { entries.push(cursor.parts(layout.entry)) }
    if count < 0 or not cursor.rest.trim().is_empty() { fail Problem.bad_property }
  } else if not head.is_empty() and cursor.rest.first() is some('0'..='9') {
    fail Problem.bad_property  // The head's last number runs past its columns.
  }

  text_line = if layout.has_text_line() {
    some(lines.get(at + 1) else fail Problem.no_end)
  } else {
    none
  }

  Property { line: at, layout, head, entries, rest: cursor.rest, text_line }
}

// What's left of a line, and how many atoms and bonds there are for it to name.
type Cursor { rest: [u8], atoms: Size, bonds: Size }

fn Cursor.next(edit self, width: Size) -> [u8] {
  text = @rest.first_items(width)
  @rest = columns.rest(@rest, width)
  text
}

fn Cursor.parts(edit self, layout: Str) -> List<Part> {
  var parts = List<Part>()
  for letter in layout.bytes {
    text = @next(match letter {
      ' ' => 1
      'c' => 2
      else => 3
    })

    parts.push(match letter {
      ' ' if not text.trim().is_empty() => fail Problem.bad_property
      'o' if number_in(text) == 0 => :text(text)
      'a' | 'o' => :atom(tables.atom_index(number_in(text), @atoms))
      'b' => :bond(bond_index(number_in(text), @bonds))
      's' => :sgroup(number_in(text))
      else => :text(text)
    })
  }

  parts
}

fn number_in(text: [u8]) -> Int { columns.number(text, 0) else fail Problem.bad_property }

fn bond_index(number: Int, bond_count: Size) -> Index {
  if not 1 <= number <= bond_count { fail Problem.no_such_bond }
  Index(number - 1)
}

// Returns the Sgroup that the whole line is about.
pub fn Property.sgroup(self) -> Int? { sgroup_in(@head) }

pub fn sgroup_in(parts: [Part]) -> Int? {
  for part in parts {
    if part is :sgroup(number) { return number }
  }

  none
}

// Returns the parts that name nothing, without their padding.
pub fn values(parts: [Part]) -> List<u8> {
  var all = List<u8>()
  for part in parts {
    if part is :text(text) { all.extend(text.trim()) }
  }

  all
}

// Sgroups keep their numbers, which the format allows to have gaps.
type Renumbering { atoms: List<Index?>, bonds: List<Index?>, removed_sgroups: Set<Int> }

spec fn gives_new_positions(positions: [Index?], kept: [Bool]) -> Bool {
  positions.size == kept.size and every at, position in positions {
    if position is some(to) { kept[at] and to == new_position(kept, at) }
  }
}

spec fn Renumbering.follows(self, atoms: [Bool], bonds: [Bool]) -> Bool {
  gives_new_positions(@atoms, atoms) and gives_new_positions(@bonds, bonds)
}

// Returns none if the part names something that's removed.
fn Renumbering.part(self, part: Part) -> Part? {
  from part

  match part {
    :text(_) => part
    :atom(at) => :atom(try @atoms[at])
    :bond(at) => :bond(try @bonds[at])
    :sgroup(number) => if @removed_sgroups.has(number) { none } else { part }
  }
}

fn Renumbering.parts(self, parts: [Part]) -> List<Part>? {
  from parts

  claim if result is some(after) {
    after.size == parts.size and every at, part in parts { @part(part) == after[at] }
  }

  var moved = List<Part>()
  for part in parts { moved.push(try @part(part)) }
  moved
}

// Returns none if what the line is about is removed, or all that it lists.
fn Renumbering.property(self, property: Property) -> Property? {
  from property

  claim every atoms: List<Bool> {
    every bonds: List<Bool> {
      if @follows(atoms, bonds) and result is some(after) {
        comes_from(after, property, atoms, bonds)
      }
    }
  }

  entries = property.entries.filter_map(entry => @parts(entry))
  if entries.is_empty() and not property.entries.is_empty() { return none }
  Property { ..property, head: try @parts(property.head), entries }
}

// An Sgroup goes if it had atoms or bonds, and they all do. One that had none, such as data on
// another's brackets, goes with its parent.
fn Renumbering.emptied_sgroups(self, properties: [Property]) -> Set<Int> {
  var lost_one = Set<Int>(), kept_one = Set<Int>()
  for property in properties {
    sgroup = property.sgroup() else continue
    for entry in property.entries {
      if @parts(entry) is none { lost_one.add(sgroup) } else { kept_one.add(sgroup) }
    }
  }

  var removed = lost_one.difference(kept_one)
  children = children_by_parent(properties)
  var parents = removed.keys()
  while parents.pop() is some(parent) {
    for child in children.get(parent) else continue {
      if kept_one.has(child) or removed.has(child) { continue }
      removed.add(child)
      parents.push(child)
    }
  }

  removed
}

fn children_by_parent(properties: [Property]) -> Map<Int, List<Int>> {
  var children = Map<Int, List<Int>>()
  for property in properties {
    if property.layout is not :sgroup_parent { continue }
    for entry in property.entries {
      if entry is [_, :sgroup(child), _, :sgroup(parent)] {
        children.get_or_insert(parent, []).push(child)
      }
    }
  }

  children
}

// Whether `after` names what `before` did, once only the flagged atoms and bonds are left.
spec fn is_moved(after: Part, before: Part, atoms: [Bool], bonds: [Bool]) -> Bool {
  match before {
    :atom(at) => atoms.get(at) == true and after is :atom(to) and to == new_position(atoms, at)
    :bond(at) => bonds.get(at) == true and after is :bond(to) and to == new_position(bonds, at)
    else => after == before
  }
}

spec fn are_moved(after: [Part], before: [Part], atoms: [Bool], bonds: [Bool]) -> Bool {
  after.size == before.size and every at, part in after { is_moved(part, before[at], atoms, bonds) }
}

// Whether `after` says nothing that `before` didn't.
spec fn comes_from(after: Property, before: Property, atoms: [Bool], bonds: [Bool]) -> Bool {
  after.layout == before.layout
    and after.rest == before.rest
    and after.text_line == before.text_line
    and are_moved(after.head, before.head, atoms, bonds)
    and every entry in after.entries {
      any original in before.entries { are_moved(entry, original, atoms, bonds) }
    }
}

pub spec fn follow_their_atoms(
  remaining: [Property],
  originals: [Property],
  molecule: Molecule,
  kept: [Bool],
) -> Bool {
  every after in remaining {
    any before in originals {
      comes_from(after, before, kept, molecule.bonds.map(bond => kept[bond.first]))
    }
  }
}

// Returns the properties of the kept atoms, for the molecule that `fragments.keep` returns.
pub fn keep(properties: [Property], molecule: Molecule, kept: [Bool]) -> List<Property> {
  from properties

  // Only a line that can't be renumbered makes it fail.
  claim fails == (kept.has(false) and properties.any(each => each.layout is :unknown))

  // No line comes to name another atom or bond than it did.
  claim if succeeds { follow_their_atoms(result, properties, molecule, kept) }

  if kept.has(false) and properties.first_where(each => each.layout is :unknown) is some(unknown) {
    fail BadRecord { line: unknown.line, problem: :unknown_property }
  }

  var renumbering = Renumbering {
    atoms: fragments.new_positions(kept),
    bonds: fragments.new_positions(molecule.bonds.map(bond => kept[bond.first])),
    removed_sgroups: Set(),
  }

  renumbering.removed_sgroups = renumbering.emptied_sgroups(properties)
  prove renumbering.follows(kept, molecule.bonds.map(bond => kept[bond.first]))
  properties.filter_map(property => renumbering.property(property))
}

pub fn Property.write(self, edit out: List<u8>) {
  claim (old out + @layout.tag.bytes).is_prefix_of(out)

  out.extend(@layout.tag)
  write_parts(@head, edit out)
  if not @layout.entry.is_empty() { out.extend(columns.three(@entries.size)) }
  for entry in @entries { write_parts(entry, edit out) }
  out.extend(@rest)
  out.push('\n')
  if @text_line is some(text) { out.extend(concat([text, "\n"])) }
}

fn write_parts(parts: [Part], edit out: List<u8>) {
  for part in parts {
    match part {
      :text(text) => out.extend(text)
      :atom(at) | :bond(at) => out.extend(columns.three(at + 1))
      :sgroup(number) => out.extend(columns.three(number))
    }
  }
}
