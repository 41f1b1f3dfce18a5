// Some property lines change what an atom is: a carbon with the alias Boc isn't a methyl, and a
// unit in a polymer's brackets isn't the monomer. This copies them to their atoms, so that such an
// atom only matches one that's annotated in the same way.
import ./layouts { Layout }
import ./molecule { Atom, Bond, BondOrder, Index, Molecule }
import ./problem { BadRecord }
import ./properties { Part, Property, values }
import ./sgroups { Purpose }

fn changes_the_atom(layout: Layout) -> Bool {
  layout is :alias | :atom_list | :smarts | :ring_bond_count | :substitution_count | :unsaturated
    | :link_atom | :r_group | :attachment_point | :charge_override | :hydrogen_override
    | :bond_override
}

// Readies a molecule that's just been read for comparing with the salt list.
pub fn apply(all: [Property], edit molecule: Molecule) {
  for property in all {
    if property.layout is :bond_override { override_bonds(property, edit molecule.bonds) }
  }

  annotate_atoms(all, edit molecule, :stripping)
}

// Whether they differ in nothing but their atoms' annotations.
pub spec fn is_reannotated(after: Molecule, before: Molecule) -> Bool {
  after.bonds == before.bonds
    and after.atoms.size == before.atoms.size
    and every at, atom in after.atoms {
      atom == Atom { ..before.atoms[at], annotation: atom.annotation }
    }
}

// Replaces any annotations that the atoms had.
pub fn annotate_atoms(all: [Property], edit molecule: Molecule, purpose: Purpose) {
  claim is_reannotated(molecule, old molecule)

  for at in 0..molecule.atoms.size { molecule.atoms[at].annotation = none }

  var notes = Map<Index, List<List<u8>>>()
  for property in all {
    if changes_the_atom(property.layout) {
      for parts in if property.head.is_empty() { property.entries } else { [property.head] } {
        for atom in subjects(parts, molecule) {
          notes.get_or_insert(atom, []).push(note(property, parts))
        }
      }
    }
  }

  for (atom, text) in sgroups.notes(all, molecule, purpose) {
    notes.get_or_insert(atom, []).push(text)
  }

  // They're sorted so that the order of the lines doesn't matter.
  for atom, texts in notes {
    molecule.atoms[atom].annotation = Frozen.of(texts.sorted().join("\n"))
  }
}

// A note on its atoms can't say which of their bonds is meant, so the bond holds its own order.
fn override_bonds(property: Property, edit bonds: [Bond]) {
  for parts in property.entries {
    order = order_in(parts) else fail BadRecord { line: property.line, problem: :bad_property }
    for part in parts {
      if part is :bond(at) { bonds[at].order = order }
    }
  }
}

fn order_in(parts: [Part]) -> BondOrder? { BondOrder.of(try values(parts).to_int()) }

// Returns the first atom that's named, or both atoms of the first bond.
fn subjects(parts: [Part], molecule: Molecule) -> List<Index> {
  for part in parts {
    if part is :atom(at) { return [at] }
    if part is :bond(at) { return [molecule.bonds[at].first, molecule.bonds[at].second] }
  }

  []
}

// Returns what the line says, without the numbers of any atoms.
fn note(property: Property, parts: [Part]) -> List<u8> {
  concat([
    property.layout.tag,
    values(parts),
    property.rest.trim(),
    (property.text_line else []).trim(),
  ])
}
