// The lists of salts and solvents, and the choice of which atoms to remove.
import ./comparison { Comparison }
import ./fragments { Split, cuts_no_bond, drawn_charge }
import ./matching { is_same }
import ./molecule { Molecule }
import ./registry { Registry, is_recognized }
import ./structure { Structure }

// `listed` has the fragments of both lists, each with its names at the same position in `names`,
// and "salt" here means any of them. `solvents` has just the solvent list's.
pub type Salts {
  pub readonly comparison: Comparison,
  listed: Registry,
  names: List<List<Text>>,
  solvents: Registry,
}
  claim @names.size == @listed.structures.size

pub fn Salts.new(comparison: Comparison) -> Salts {
  claim result.listed.structures.is_empty() and result.comparison == comparison
  claim result.solvents.structures.is_empty()

  Salts { comparison, listed: Registry.new(), names: [], solvents: Registry.new() }
}

// Lists each of the molecule's fragments. One that's already listed gains the name, if it's new.
pub fn Salts.add(edit self, name: Str, molecule: Molecule) {
  spec before = old @listed.structures
  spec own = fragments.of(molecule)

  // Every salt is listed for the same comparison, and that doesn't make it a solvent.
  claim @comparison == old @comparison
  claim identical(@solvents, old @solvents)

  // What's listed only grows, and only by this molecule's fragments.
  claim before.is_prefix_of(@listed.structures)
  claim every at in before.size..@listed.structures.size {
    any fragment in 0..own.count {
      @listed.structures[at] == @comparison.fragment(molecule, own, fragment)
    }
  }

  // Each of them is now listed under this name, or matches one that is.
  claim every fragment in 0..own.count {
    is_named(@comparison.fragment(molecule, own, fragment), name, @listed.structures, @names)
  }

  // No name is lost, moved or repeated, and no other salt gains this one.
  spec names_before = old @names
  claim every salt, names in @names {
    names == names_of(names_before, salt)
      or (gains(names, names_of(names_before, salt), name) and any fragment in 0..own.count {
        stands_for(@listed.structures[salt], @comparison.fragment(molecule, own, fragment))
      })
  }

  split = fragments.of(molecule)
  for fragment in 0..split.count {
    invariant @names.size == @listed.structures.size and @names.size >= names_before.size
    invariant every salt, names in @names {
      names == names_of(names_before, salt)
        or (gains(names, names_of(names_before, salt), name) and any done in 0..split.count {
          stands_for(@listed.structures[salt], @comparison.fragment(molecule, split, done))
        })
    }

    salt = @listed.find_or_add(@comparison.fragment(molecule, split, fragment))
    if salt == @names.size { @names.push([]) }
    @names[salt].push_unique(name)
  }
}

// Lists each of the molecule's fragments as `add` does, and as a solvent too.
pub fn Salts.add_solvent(edit self, name: Str, molecule: Molecule) {
  spec before = old @solvents.structures
  spec own = fragments.of(molecule)

  // Apart from the solvents, it does just what `add` does.
  claim identical(self, Salts { ..(old self).with_salt(name, molecule), solvents: @solvents })

  // The solvents only grow, and only by this molecule's fragments.
  claim before.is_prefix_of(@solvents.structures)
  claim every at in before.size..@solvents.structures.size {
    any fragment in 0..own.count {
      @solvents.structures[at] == @comparison.fragment(molecule, own, fragment)
    }
  }

  // Each of those is now among them, or matches one that is.
  claim every fragment in 0..own.count {
    any solvent in @solvents.structures {
      stands_for(solvent, @comparison.fragment(molecule, own, fragment))
    }
  }

  @add(name, molecule)
  split = fragments.of(molecule)
  for fragment in 0..split.count {
    _ = @solvents.find_or_add(@comparison.fragment(molecule, split, fragment))
  }
}

spec fn Salts.with_salt(self, name: Str, molecule: Molecule) -> Salts {
  var salts = self
  salts.add(name, molecule)
  salts
}

spec fn stands_for(salt: Structure, wanted: Structure) -> Bool {
  salt == wanted or is_same(wanted, salt)
}

spec fn names_of(names: [List<Text>], salt: Int) -> [Text] {
  if 0 <= salt < names.size { names[salt] } else { [] }
}

spec fn is_named(wanted: Structure, name: Str, listed: [Structure], names: [List<Text>]) -> Bool {
  any at, salt in listed { stands_for(salt, wanted) and names_of(names, at).has(name) }
}

spec fn gains(after: [Text], before: [Text], name: Str) -> Bool {
  not before.has(name) and after == before + [name]
}

spec fn Salts.are_names_of(self, wanted: Structure, names: [Text]) -> Bool {
  any at, salt in @listed.structures { is_same(wanted, salt) and names == names_of(@names, at) }
}

// `kept` has an item for each atom, and `removed` the names of each fragment that goes.
pub data Choice { kept: List<Bool>, removed: List<List<Text>>, is_all_listed: Bool }

// Chooses the listed fragments for removal, or just the solvents if every fragment is listed. If
// that would still leave nothing, the record is kept whole.
pub fn Salts.choose(self, molecule: Molecule) -> Choice {
  // A record is never stripped to nothing, and a fragment goes whole or not at all.
  claim if molecule.atoms.size > 0 { result.kept.has(true) }
  claim cuts_no_bond(molecule, result.kept)

  // An atom only goes if its fragment matches one on either list.
  spec own = fragments.of(molecule)
  claim every at, fragment in own.fragment_of {
    result.kept[at] or any salt in @listed.structures {
      is_same(@comparison.fragment(molecule, own, fragment), salt)
    }
  }

  // A fragment that's recognized only stays if every fragment is listed.
  claim every at, fragment in own.fragment_of {
    if result.kept[at] and not result.is_all_listed {
      every salt in @listed.structures {
        not is_recognized(@comparison.fragment(molecule, own, fragment), salt)
      }
    }
  }

  // `is_all_listed` is set if every fragment is recognized, and only if each has a match.
  claim if result.is_all_listed {
    every fragment in 0..own.count {
      any salt in @listed.structures {
        is_same(@comparison.fragment(molecule, own, fragment), salt)
      }
    }
  }

  claim if molecule.atoms.size > 0 and not result.is_all_listed {
    any fragment in 0..own.count {
      every salt in @listed.structures {
        not is_recognized(@comparison.fragment(molecule, own, fragment), salt)
      }
    }
  }

  // Such a record loses nothing but solvents, and so nothing at all if none is listed.
  claim every at, fragment in own.fragment_of {
    if result.is_all_listed and not result.kept[at] {
      drawn_charge(molecule, own, fragment) == 0 and any solvent in @solvents.structures {
        is_same(@comparison.fragment(molecule, own, fragment), solvent)
      }
    }
  }

  // It loses each solvent that's recognized, unless it has nothing else. Then it's kept whole.
  claim if result.is_all_listed {
    if every fragment in 0..own.count { @is_solvent(molecule, own, fragment) } {
      not result.kept.has(false)
    } else {
      every at, fragment in own.fragment_of {
        result.kept[at] == not @is_solvent(molecule, own, fragment)
      }
    }
  }

  // What's reported for a fragment is all the names of a salt that it matches.
  claim every names in result.removed {
    any at, fragment in own.fragment_of {
      not result.kept[at] and @are_names_of(@comparison.fragment(molecule, own, fragment), names)
    }
  }

  claim every at, fragment in own.fragment_of {
    result.kept[at] or any names in result.removed {
      @are_names_of(@comparison.fragment(molecule, own, fragment), names)
    }
  }

  split = fragments.of(molecule)
  listed_as = @look_up(molecule, split)
  is_all_listed = split.count > 0 and listed_as.all(salt => salt is not none)

  // Each fragment that's to be removed has its position in `listed` here.
  removed_as = List.filled_by(split.count, fragment => {
    is_spared = is_all_listed and not @is_solvent(molecule, split, fragment)
    if is_spared { none } else { listed_as[fragment] }
  })

  prove every fragment, found in removed_as {
    if found is some(salt) {
      salt < @names.size
        and @are_names_of(@comparison.fragment(molecule, split, fragment), @names[salt])
    }
  }

  kept = split.fragment_of.map(fragment => removed_as[fragment] is none)
  if not kept.has(true) {
    return Choice { kept: List.filled(kept.size, true), removed: [], is_all_listed }
  }

  removed = removed_as.filter_map(found => @names[try found])

  prove every names in removed {
    any found in removed_as { found is some(salt) and names == @names[salt] }
  }

  Choice { kept, removed, is_all_listed }
}

// Returns each fragment's position in `listed`, or none for one that's on neither list.
fn Salts.look_up(self, molecule: Molecule, split: Split) -> List<Size?> {
  claim result.size == split.count
  claim every fragment in 0..split.count {
    wanted = @comparison.fragment(molecule, split, fragment)
    if result[fragment] is some(salt) {
      salt < @listed.structures.size and is_same(wanted, @listed.structures[salt])
    } else {
      every salt in @listed.structures { not is_recognized(wanted, salt) }
    }
  }

  List.filled_by(
    split.count,
    fragment => @listed.find(@comparison.fragment(molecule, split, fragment)),
  )
}

// The charge tells a hydroxide from water, which has the same parent.
fn Salts.is_solvent(self, molecule: Molecule, split: Split, fragment: Size) -> Bool {
  require split.fragment_of.size == molecule.atoms.size

  // A solvent has no net charge and matches one on the solvent list, and none that's recognized is
  // missed.
  claim if result {
    drawn_charge(molecule, split, fragment) == 0 and any solvent in @solvents.structures {
      is_same(@comparison.fragment(molecule, split, fragment), solvent)
    }
  }

  claim if not result and drawn_charge(molecule, split, fragment) == 0 {
    every solvent in @solvents.structures {
      not is_recognized(@comparison.fragment(molecule, split, fragment), solvent)
    }
  }

  not @solvents.structures.is_empty()
    and fragments.charge(molecule, split, fragment) == 0
    and @solvents.find(@comparison.fragment(molecule, split, fragment)) is not none
}
