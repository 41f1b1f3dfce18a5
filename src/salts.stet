// The lists of salts and solvents, and the choice of which atoms to remove.
import ./comparison { Comparison }
import ./fragments { cuts_no_bond, drawn_charge }
import ./matching { is_same }
import ./molecule { Molecule }
import ./registry { Registry, is_recognized }
import ./structure { Structure }

// Each structure in `listed` has its names at the same position in `names`. It holds both lists,
// and `solvents` the second one again.
pub type Salts {
  pub readonly comparison: Comparison,
  listed: Registry,
  names: List<List<Text>>,
  solvents: Registry,
}
  claim @names.size == @listed.structures.size

pub fn Salts.new(comparison: Comparison) -> Salts {
  claim result.listed.structures.is_empty() and result.comparison == comparison
  claim result.solvents.structures.is_empty()

  Salts { comparison, listed: Registry.new(), names: [], solvents: Registry.new() }
}

// Lists each of the molecule's fragments. One that's already listed gains the name, if it's new.
pub fn Salts.add(edit self, name: Str, molecule: Molecule) {
  spec before = old @listed.structures
  spec own = fragments.labels(molecule)

  // Every salt is listed for the same comparison, and that doesn't make it a solvent.
  claim @comparison == old @comparison
  claim identical(@solvents, old @solvents)

  // The list only grows, and only by this molecule's fragments.
  claim before.is_prefix_of(@listed.structures)
  claim every at in before.size..@listed.structures.size {
    any label in own {
      @listed.structures[at] == @comparison.fragment(molecule, own, label)
    }
  }

  // Each of them is now on it under this name, or matches one that is.
  claim every label in own {
    is_named(@comparison.fragment(molecule, own, label), name, @listed.structures, @names)
  }

  // No name is lost, moved or repeated, and no other salt gains this one.
  spec names_before = old @names
  claim every salt, names in @names {
    names == names_of(names_before, salt)
      or (gains(names, names_of(names_before, salt), name) and any label in own {
        stands_for(@listed.structures[salt], @comparison.fragment(molecule, own, label))
      })
  }

  labels = fragments.labels(molecule)
  for at, label in labels {
    invariant every first in 0..at {
      if labels[first] == first {
        is_named(@comparison.fragment(molecule, labels, first), name, @listed.structures, @names)
      }
    }

    invariant @names.size == @listed.structures.size and @names.size >= names_before.size
    invariant every salt, names in @names {
      names == names_of(names_before, salt)
        or (gains(names, names_of(names_before, salt), name) and any first in labels {
          stands_for(@listed.structures[salt], @comparison.fragment(molecule, labels, first))
        })
    }

    if label != at { continue }
    salt = @listed.find_or_add(@comparison.fragment(molecule, labels, label))
    if salt == @names.size { @names.push([]) }
    @names[salt].push_unique(name)
  }
}

// Lists each of the molecule's fragments as `add` does, and as a solvent too.
pub fn Salts.add_solvent(edit self, name: Str, molecule: Molecule) {
  spec before = old @solvents.structures
  spec own = fragments.labels(molecule)

  // Apart from the solvents, it does just what `add` does.
  claim identical(self, Salts { ..(old self).with_salt(name, molecule), solvents: @solvents })

  // The solvents only grow, and only by this molecule's fragments.
  claim before.is_prefix_of(@solvents.structures)
  claim every at in before.size..@solvents.structures.size {
    any label in own {
      @solvents.structures[at] == @comparison.fragment(molecule, own, label)
    }
  }

  // Each of those is now among them, or matches one that is.
  claim every label in own {
    any solvent in @solvents.structures {
      stands_for(solvent, @comparison.fragment(molecule, own, label))
    }
  }

  @add(name, molecule)
  labels = fragments.labels(molecule)
  for at, label in labels {
    invariant every first in 0..at {
      if labels[first] == first {
        any solvent in @solvents.structures {
          stands_for(solvent, @comparison.fragment(molecule, labels, first))
        }
      }
    }

    if label == at {
      _ = @solvents.find_or_add(@comparison.fragment(molecule, labels, label))
    }
  }
}

spec fn Salts.with_salt(self, name: Str, molecule: Molecule) -> Salts {
  var salts = self
  salts.add(name, molecule)
  salts
}

spec fn stands_for(salt: Structure, wanted: Structure) -> Bool {
  salt == wanted or is_same(wanted, salt)
}

spec fn names_of(names: [List<Text>], salt: Int) -> [Text] {
  if 0 <= salt < names.size { names[salt] } else { [] }
}

spec fn is_named(wanted: Structure, name: Str, listed: [Structure], names: [List<Text>]) -> Bool {
  any at, salt in listed { stands_for(salt, wanted) and names_of(names, at).has(name) }
}

spec fn gains(after: [Text], before: [Text], name: Str) -> Bool {
  not before.has(name) and after == before + [name]
}

spec fn Salts.are_names_of(self, wanted: Structure, names: [Text]) -> Bool {
  any at, salt in @listed.structures { is_same(wanted, salt) and names == names_of(@names, at) }
}

// `kept` has an item for each atom, and `removed` the names of each fragment that goes.
pub data Choice { kept: List<Bool>, removed: List<List<Text>>, is_all_listed: Bool }

// Chooses the listed fragments for removal, or just the solvents if every fragment is listed. If
// that would still leave nothing, the record is kept whole.
pub fn Salts.choose(self, molecule: Molecule) -> Choice {
  // A record is never stripped to nothing, and a fragment goes whole or not at all.
  claim if molecule.atoms.size > 0 { result.kept.has(true) }
  claim cuts_no_bond(molecule, result.kept)

  // An atom only goes if its fragment matches one on the list.
  spec own = fragments.labels(molecule)
  claim every at, label in own {
    result.kept[at] or any salt in @listed.structures {
      is_same(@comparison.fragment(molecule, own, label), salt)
    }
  }

  // A fragment that's recognized only stays if every fragment is on the list.
  claim every at, label in own {
    if result.kept[at] and not result.is_all_listed {
      every salt in @listed.structures {
        not is_recognized(@comparison.fragment(molecule, own, label), salt)
      }
    }
  }

  // `is_all_listed` is set if every fragment is recognized, and only if each has a match.
  claim if result.is_all_listed {
    every label in own {
      any salt in @listed.structures { is_same(@comparison.fragment(molecule, own, label), salt) }
    }
  }

  claim if own.size > 0 and not result.is_all_listed {
    any label in own {
      every salt in @listed.structures {
        not is_recognized(@comparison.fragment(molecule, own, label), salt)
      }
    }
  }

  // Such a record loses nothing but solvents, and so nothing at all if none is listed.
  claim every at, label in own {
    if result.is_all_listed and not result.kept[at] {
      drawn_charge(molecule, own, label) == 0 and any solvent in @solvents.structures {
        is_same(@comparison.fragment(molecule, own, label), solvent)
      }
    }
  }

  // It loses each solvent that's recognized, unless it has nothing else. Then it's kept whole.
  claim if result.is_all_listed {
    if own.all(label => @is_solvent(molecule, own, label)) {
      not result.kept.has(false)
    } else {
      every at, label in own { result.kept[at] == not @is_solvent(molecule, own, label) }
    }
  }

  // What's reported for a fragment is all the names of a salt that it matches.
  claim every names in result.removed {
    any label in own {
      not result.kept[label] and @are_names_of(@comparison.fragment(molecule, own, label), names)
    }
  }

  claim every at, label in own {
    result.kept[at] or any names in result.removed {
      @are_names_of(@comparison.fragment(molecule, own, label), names)
    }
  }

  labels = fragments.labels(molecule)
  var going = @look_up(molecule, labels)
  is_all_listed = labels.size > 0 and labels.all(label => going[label] is not none)
  if is_all_listed {
    spec listed = going
    for at, label in labels {
      invariant going.size == labels.size
      invariant every first, found in going {
        if first < at
            and labels[first] == first
            and not @is_solvent(molecule, labels, labels[first]) {
          found is none
        } else {
          found == listed[first]
        }
      }

      if label == at and not @is_solvent(molecule, labels, label) { going[at] = none }
    }
  }

  prove every first, found in going {
    if found is some(salt) {
      labels[first] == first
        and salt < @names.size
        and @are_names_of(@comparison.fragment(molecule, labels, first), @names[salt])
    }
  }

  kept = labels.map(label => going[label] is none)
  if not kept.has(true) {
    return Choice { kept: List.filled(labels.size, true), removed: [], is_all_listed }
  }

  Choice { kept, removed: going.filter_map(found => @names[try found]), is_all_listed }
}

// Gives the first atom of each listed fragment its salt's position.
fn Salts.look_up(self, molecule: Molecule, labels: [Size]) -> List<Size?> {
  List.filled_by(labels.size, at => {
    if labels[at] == at { @listed.find(@comparison.fragment(molecule, labels, at)) } else { none }
  })
}

// The charge tells a hydroxide from water, which has the same parent.
fn Salts.is_solvent(self, molecule: Molecule, labels: [Size], label: Size) -> Bool {
  require labels.size == molecule.atoms.size

  // A solvent has no net charge and matches one on its list, and none that's recognized is missed.
  claim if result {
    drawn_charge(molecule, labels, label) == 0 and any solvent in @solvents.structures {
      is_same(@comparison.fragment(molecule, labels, label), solvent)
    }
  }

  claim if not result and drawn_charge(molecule, labels, label) == 0 {
    every solvent in @solvents.structures {
      not is_recognized(@comparison.fragment(molecule, labels, label), solvent)
    }
  }

  not @solvents.structures.is_empty()
    and fragments.charge(molecule, labels, label) == 0
    and @solvents.find(@comparison.fragment(molecule, labels, label)) is not none
}
