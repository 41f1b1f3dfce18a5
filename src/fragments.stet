// Finds a molecule's disconnected fragments, and renumbers what's kept of it.
import graph
import ./columns { max_count }
import ./molecule { Atom, Bond, Index, Molecule }

// Whether a path of bonds joins two atoms, which is so if they can't be parted without cutting one.
pub spec fn is_joined(molecule: Molecule, first: Int, second: Int) -> Bool {
  0 <= first < molecule.atoms.size
    and 0 <= second < molecule.atoms.size
    and every kept: List<Bool> {
      if cuts_no_bond(molecule, kept) { kept[first] == kept[second] }
    }
}

// A molecule's fragments, numbered from 0. `fragment_of` has an item for each atom.
pub data Split { count: Size, fragment_of: List<Size> }

pub fn of(molecule: Molecule) -> Split {
  spec numbers = result.fragment_of
  claim numbers.size == molecule.atoms.size
  claim every bond in molecule.bonds { numbers[bond.first] == numbers[bond.second] }

  // So atoms of one fragment share a number, and no others do.
  claim every first in 0..numbers.size {
    every second in 0..numbers.size {
      (numbers[first] == numbers[second]) == is_joined(molecule, first, second)
    }
  }

  // The count is exact, and fragments are numbered in the order of their first atoms.
  claim is_numbered_in_order(numbers, result.count)

  firsts = first_atoms(molecule)
  var fragment_of = List.filled(firsts.size, Size(0)), count: Size = 0
  for at, first in firsts {
    invariant is_numbered_in_order(fragment_of[..at], count)
    invariant every one in 0..at {
      every other in 0..at {
        (fragment_of[one] == fragment_of[other]) == (firsts[one] == firsts[other])
      }
    }

    if first == at {
      fragment_of[at] = count
      count += 1
    } else {
      fragment_of[at] = fragment_of[first]
    }
  }

  Split { count, fragment_of }
}

// Whether just the numbers below `count` are used, and each only after the one below it.
spec fn is_numbered_in_order(numbers: [Size], count: Int) -> Bool {
  every at, number in numbers {
    number < count and (number == 0 or numbers[..at].has(number - 1))
  } and every number in 0..count { numbers.has(number) }
}

// Returns for each atom the position of its fragment's first atom.
fn first_atoms(molecule: Molecule) -> List<Size> {
  claim result.size == molecule.atoms.size
  claim every bond in molecule.bonds { result[bond.first] == result[bond.second] }
  claim every first in 0..result.size {
    every second in 0..result.size {
      (result[first] == result[second]) == is_joined(molecule, first, second)
    }
  }

  claim every at, first in result { first <= at and result[first] == first }

  var sets = graph.UnionFind.new()
  for bond in molecule.bonds {
    invariant every at in 0..molecule.atoms.size {
      is_joined(molecule, at, sets.smallest_in_set(at))
    }

    _ = sets.union(bond.first, bond.second)
  }

  found = sets.labels(molecule.atoms.size)

  prove every at in 0..found.size {
    cuts_no_bond(molecule, found.map(first => first == found[at]))
  } by {
    one_fragment_cuts_no_bond(molecule, found, found[at])
  }

  found
}

// Keeping just the atoms that have one first atom parts them from all the others.
proof fn one_fragment_cuts_no_bond(molecule: Molecule, found: [Size], wanted: Size) {
  require found.size == molecule.atoms.size
  require every bond in molecule.bonds { found[bond.first] == found[bond.second] }

  claim cuts_no_bond(molecule, found.map(first => first == wanted))
}

// The sum of a fragment's charges, as they're drawn.
pub spec fn drawn_charge(molecule: Molecule, split: Split, wanted: Size) -> Int {
  range_list(0, min(split.fragment_of.size, molecule.atoms.size))
    .sum(at => if split.fragment_of[at] == wanted { Int(molecule.atoms[at].charge) } else { 0 })
}

pub fn charge(molecule: Molecule, split: Split, wanted: Size) -> Int {
  require split.fragment_of.size == molecule.atoms.size

  claim result == drawn_charge(molecule, split, wanted)

  var total = 0
  for at, atom in molecule.atoms {
    if split.fragment_of[at] == wanted { total += atom.charge }
  }

  total
}

// Where an item ends up: after the kept items that came before it.
pub spec fn new_position(kept: [Bool], at: Int) -> Int {
  if 0 <= at <= kept.size { kept[..at].count(is_kept => is_kept) } else { 0 }
}

// Returns each item's new position, or none for one that isn't kept.
pub fn new_positions(kept: [Bool]) -> List<Index?> {
  require kept.size <= max_count

  claim result.size == kept.size
  claim every at in 0..kept.size {
    if kept[at] {
      result[at] is some(moved) and moved == new_position(kept, at)
    } else {
      result[at] is none
    }
  }

  var positions = List<Index?>(), next = 0
  positions.reserve(kept.size)
  for is_kept in kept {
    if is_kept {
      positions.push(Index(next))
      next += 1
    } else {
      positions.push(none)
    }
  }

  positions
}

// Whether each bond's atoms are kept or removed together.
pub fn cuts_no_bond(molecule: Molecule, kept: [Bool]) -> Bool {
  kept.size == molecule.atoms.size
    and molecule.bonds.all(bond => kept[bond.first] == kept[bond.second])
}

spec fn is_moved(after: Bond, before: Bond, kept: [Bool]) -> Bool {
  after.first == new_position(kept, before.first)
    and after.second == new_position(kept, before.second)
    and after.kind == before.kind
    and after.order_override == before.order_override
    and after.other_columns == before.other_columns
}

// Returns the kept atoms and their bonds, in their old order. That order, and each bond's
// direction, give the stereo columns their meaning.
pub fn keep(molecule: Molecule, kept: [Bool]) -> Molecule {
  from molecule
  require cuts_no_bond(molecule, kept)

  // Each kept atom, with its charge, is at its new position, and there's no other atom.
  claim result.atoms.size == kept.count(is_kept => is_kept)
  claim every at, atom in molecule.atoms {
    if kept[at] { result.atoms[new_position(kept, at)] == atom }
  }

  // The bonds are just those of the kept atoms, and each one joins their new positions.
  spec kept_bonds = molecule.bonds.filter(bond => kept[bond.first])
  claim result.bonds.size == kept_bonds.size
  claim every at, bond in result.bonds { is_moved(bond, kept_bonds[at], kept) }

  // So no bond comes to join atoms of other elements, charges or coordinates.
  claim every at, bond in result.bonds {
    result.atoms[bond.first] == molecule.atoms[kept_bonds[at].first]
      and result.atoms[bond.second] == molecule.atoms[kept_bonds[at].second]
  }

  positions = new_positions(kept)
  bonds = molecule.bonds.filter(bond => kept[bond.first]).map(bond => Bond {
    ..bond,
    first: positions[bond.first] else panic("a kept bond's atoms are kept"),
    second: positions[bond.second] else panic("a kept bond's atoms are kept"),
  })

  Molecule { atoms: select(molecule.atoms, kept), bonds }
}

fn select(atoms: [Atom], kept: [Bool]) -> List<Atom> {
  from atoms
  require kept.size == atoms.size

  claim result.size == kept.count(is_kept => is_kept)
  claim every at, atom in atoms {
    if kept[at] {
      new_position(kept, at) < result.size and result[new_position(kept, at)] == atom
    }
  }

  var selected = List<Atom>()
  selected.reserve(kept.count(is_kept => is_kept))
  for at, atom in atoms {
    if kept[at] { selected.push(atom) }
  }

  selected
}
