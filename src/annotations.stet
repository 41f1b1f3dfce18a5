// Some property lines change what an atom is: a carbon with the alias Boc isn't a methyl, and a
// unit in a polymer's brackets isn't the monomer. This copies them to their atoms, so that such an
// atom only matches one that's annotated in the same way.
import ./layouts { Layout }
import ./molecule { Atom, Index, Molecule }
import ./properties { Part, Property, values }
import ./sgroups { Purpose }

fn changes_the_atom(layout: Layout) -> Bool {
  layout is :alias | :atom_list | :smarts | :ring_bond_count | :substitution_count | :unsaturated
    | :link_atom | :r_group | :attachment_point | :charge_override | :hydrogen_override
    | :bond_override
}

pub spec fn differs_only_in_annotations(after: Molecule, before: Molecule) -> Bool {
  after.bonds == before.bonds
    and after.atoms.size == before.atoms.size
    and every at, atom in after.atoms {
      atom == Atom { ..before.atoms[at], annotation: atom.annotation }
    }
}

// Returns a record's molecule, with what its property lines say of each atom.
pub fn annotated(take molecule: Molecule, all: [Property], purpose: Purpose) -> Molecule {
  from molecule

  claim differs_only_in_annotations(result, old molecule)

  var notes = Map<Index, List<List<u8>>>()
  for property in all {
    if changes_the_atom(property.layout) {
      for parts in if property.head.is_empty() { property.entries } else { [property.head] } {
        for atom in subjects(parts, molecule) {
          notes.get_or_insert(atom, []).push(note(property, parts))
        }
      }
    }
  }

  for (atom, text) in sgroups.notes(all, molecule, purpose) {
    notes.get_or_insert(atom, []).push(text)
  }

  // They're sorted so that the order of the lines doesn't matter.
  for atom, texts in notes {
    molecule.atoms[atom].annotation = Frozen.of(texts.sorted().join("\n"))
  }

  molecule
}

// Returns the first atom that's named, or both atoms of the first bond.
fn subjects(parts: [Part], molecule: Molecule) -> List<Index> {
  for part in parts {
    if part is :atom(at) { return [at] }
    if part is :bond(at) { return [molecule.bonds[at].first, molecule.bonds[at].second] }
  }

  []
}

// Returns what the line says, without the numbers of any atoms.
fn note(property: Property, parts: [Part]) -> List<u8> {
  concat([
    property.layout.tag,
    values(parts),
    property.rest.trim(),
    (property.text_line else []).trim(),
  ])
}
