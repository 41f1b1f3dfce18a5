// Some property lines change what an atom is: a carbon with the alias Boc isn't a methyl, and a
// unit in a polymer's brackets isn't the monomer. This copies them to their atoms, so that such an
// atom only matches one that's annotated in the same way.
import ./layouts { Layout }
import ./molecule { Bond, BondOrder, Index, Molecule }
import ./problem { BadRecord }
import ./properties { Part, Property, sgroup_in }

fn changes_the_atom(layout: Layout) -> Bool {
  layout is :alias | :atom_list | :smarts | :ring_bond_count | :substitution_count | :unsaturated
    | :link_atom | :r_group | :attachment_point | :charge_override | :hydrogen_override
    | :bond_override
}

pub fn apply(all: [Property], edit molecule: Molecule) {
  var notes = Map<Index, List<List<u8>>>()
  polymers = polymer_units(all)
  var in_polymers = Set<Index>()
  for property in all {
    if property.layout is :bond_override { override_bonds(property, edit molecule.bonds) }
    if changes_the_atom(property.layout) {
      for parts in if property.head.is_empty() { property.entries } else { [property.head] } {
        for atom in subjects(parts, molecule) {
          notes.get_or_insert(atom, []).push(note(property, parts))
        }
      }
    } else if property.layout is :sgroup_atoms
        and property.sgroup() is some(sgroup)
        and polymers.get(sgroup) is some(unit) {
      for parts in property.entries {
        for atom in subjects(parts, molecule) {
          notes.get_or_insert(atom, []).push(unit)
          in_polymers.add(atom)
        }
      }
    }
  }

  // Two units with one label would look like a single unit, so the place where they meet is marked.
  for bond in crossing_bonds(all, polymers) {
    ends = subjects(bond, molecule)
    if not ends.all(atom => in_polymers.has(atom)) { continue }
    for atom in ends { notes.get_or_insert(atom, []).push(copy "junction".bytes) }
  }

  // They're sorted so that the order of the lines doesn't matter.
  for atom, texts in notes {
    molecule.atoms[atom].annotation = Frozen.of(texts.sorted().join("\n"))
  }
}

// A note on its atoms can't say which of their bonds is meant, so the bond holds its own order.
fn override_bonds(property: Property, edit bonds: [Bond]) {
  for parts in property.entries {
    order = order_in(parts) else fail BadRecord { line: property.line, problem: :bad_property }
    for part in parts {
      if part is :bond(at) { bonds[at].order = order }
    }
  }
}

fn order_in(parts: [Part]) -> BondOrder? { BondOrder.of(try values(parts).to_int()) }

// Returns the first atom that's named, or both atoms of the first bond.
fn subjects(parts: [Part], molecule: Molecule) -> List<Index> {
  for part in parts {
    if part is :atom(at) { return [at] }
    if part is :bond(at) { return [molecule.bonds[at].first, molecule.bonds[at].second] }
  }

  []
}

// Returns what the line says, without the numbers of any atoms.
fn note(property: Property, parts: [Part]) -> List<u8> {
  concat([
    property.layout.tag,
    values(parts),
    property.rest.trim(),
    (property.text_line else []).trim(),
  ])
}

fn values(parts: [Part]) -> List<u8> {
  var all = List<u8>()
  for part in parts {
    if part is :text(text) { all.extend(text.trim()) }
  }

  all
}

// Abbreviations, multiples and data only change how atoms are shown.
const display_types: List<Text> = ["SUP", "MUL", "DAT"]

// Returns the type and label of each Sgroup that's a unit of a larger structure. Brackets that cut
// no bond, as around the water in "x H2O", don't make one.
fn polymer_units(all: [Property]) -> Map<Int, List<u8>> {
  cuts_a_bond =
    Set.of(all.filter_map(each => if each.layout is :sgroup_bonds { each.sgroup() } else { none }))
  var units = Map<Int, List<u8>>()
  for property in all {
    if property.layout is not :sgroup_type { continue }
    for parts in property.entries {
      kind = values(parts)
      if sgroup_in(parts) is some(sgroup)
          and cuts_a_bond.has(sgroup)
          and not display_types.any(name => name.bytes == kind) {
        units[sgroup] = kind
      }
    }
  }

  for property in all {
    if property.layout is :sgroup_label
        and property.sgroup() is some(sgroup)
        and edit units.get(sgroup) is some(unit) {
      unit.extend(property.rest.trim())
    }
  }

  units
}

// Returns the entries for the bonds that these units' brackets cut.
fn crossing_bonds(all: [Property], units: Map<Int, List<u8>>) -> List<List<Part>> {
  from all

  all
    .filter(each => each.layout is :sgroup_bonds and each.sgroup() is some(at) and units.has(at))
    .flat_map(each => each.entries)
}
