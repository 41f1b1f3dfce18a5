// The list of salts and solvents, and the choice of which atoms to remove.
import ./fragments { cuts_no_bond }
import ./matching { is_same }
import ./molecule { Molecule }
import ./registry { Registry }
import ./structure { Structure }

// Each structure in `listed` has its name at the same position in `names`.
pub type Salts { listed: Registry, names: List<Text> }

pub fn Salts.new() -> Salts { Salts { listed: Registry.new(), names: [] } }

// Lists each of the molecule's fragments. One that's already listed keeps its first name.
pub fn Salts.add(edit self, name: Str, molecule: Molecule) {
  labels = fragments.labels(molecule)
  for at, label in labels {
    if label != at { continue }
    if @listed.find_or_add(fragment(molecule, labels, label)) == @names.size { @names.push(name) }
  }
}

fn fragment(molecule: Molecule, labels: [Size], wanted: Size) -> Structure {
  Structure.of(fragments.keep(molecule, labels.map(label => label == wanted)))
}

// `kept` has an item for each atom, and `removed` a name for each fragment that goes.
pub data Choice { kept: List<Bool>, removed: List<Text>, is_all_listed: Bool }

// Chooses the listed fragments for removal, unless that would leave nothing.
pub fn Salts.choose(self, molecule: Molecule) -> Choice {
  // A record is never stripped to nothing, and a fragment goes whole or not at all.
  claim if molecule.atoms.size > 0 { result.kept.has(true) }
  claim cuts_no_bond(molecule, result.kept)

  // An atom only goes if its fragment matches one on the list.
  claim every at, label in fragments.labels(molecule) {
    result.kept[at] or any salt in @listed.structures {
      is_same(fragment(molecule, fragments.labels(molecule), label), salt)
    }
  }

  labels = fragments.labels(molecule)
  var is_listed = List.filled(labels.size, false), removed = List<Text>()
  for at, label in labels {
    invariant every first, is_found in is_listed {
      if is_found {
        any salt in @listed.structures { is_same(fragment(molecule, labels, first), salt) }
      }
    }

    if label == at and @listed.find(fragment(molecule, labels, label)) is some(salt) {
      is_listed[label] = true
      removed.push(@names[salt])
    }
  }

  kept = labels.map(label => not is_listed[label])
  if kept.has(true) { return Choice { kept, removed, is_all_listed: false } }
  Choice { kept: List.filled(labels.size, true), removed: [], is_all_listed: labels.size > 0 }
}
