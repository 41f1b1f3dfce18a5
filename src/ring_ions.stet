// Finds the charged carbon of an ion such as cyclopentadienide or tropylium. Its two aromatic bonds
// add up to all of its valence, but the rest of its ring takes the double bonds, so it has a
// hydrogen. In the phenyl anion's ring of six, one double bond is its own, and it has none.
import ./molecule { Atom, Index, Molecule, aromatic }

// Whether the atom is such a carbon, with its hydrogen neither drawn nor given by a stated valence.
pub fn implies_hydrogen(molecule: Molecule, at: Size) -> Bool {
  atom = molecule.atoms[at]
  atom.charge is 1 | -1
    and is_carbon(atom)
    and atom.radical == 0
    and atom.valence is none
    and molecule.bonds.count(bond => bond.first == at or bond.second == at) == 2
    and is_in_ring_of_five_or_seven(aromatic_neighbors(molecule), Index(at))
}

fn is_carbon(atom: Atom) -> Bool { atom.symbol[..] == "C  ".bytes }

// For each carbon, the carbons that it has an aromatic bond to. One that M  ZBO sets isn't
// aromatic.
fn aromatic_neighbors(molecule: Molecule) -> List<List<Index>> {
  var neighbors = List.filled(molecule.atoms.size, List<Index>())
  for bond in molecule.bonds {
    if bond.kind == aromatic
        and bond.order is none
        and is_carbon(molecule.atoms[bond.first])
        and is_carbon(molecule.atoms[bond.second]) {
      neighbors[bond.first].push(bond.second)
      neighbors[bond.second].push(bond.first)
    }
  }

  neighbors
}

// A path that leads away from the charged carbon, which it leaves out.
type Arm = List<Index>

fn end_of(arm: [Index]) -> Index { arm[arm.size - 1] }

// Such a ring is the center and two arms of two or three atoms, with a bond between their ends.
// Following one path all the way around would take too long if atoms had many bonds.
fn is_in_ring_of_five_or_seven(neighbors: [List<Index>], center: Index) -> Bool {
  [first, second] = neighbors[center] else return false
  var left: List<Arm> = [[first]], right: List<Arm> = [[second]]
  for _ in 2..=3 {
    left = longer(left, neighbors, avoided: [center, second])
    right = longer(right, neighbors, avoided: [center, first])
    if any_meet(left, right, neighbors) { return true }
  }

  false
}

// Returns every way of adding one atom to an arm.
fn longer(arms: [Arm], neighbors: [List<Index>], avoided: [Index]) -> List<Arm> {
  var found = List<Arm>()
  for arm in arms {
    for next in neighbors[end_of(arm)] {
      if not arm.has(next) and not avoided.has(next) { found.push(arm + [next]) }
    }
  }

  found
}

// Whether a left arm and a right one have no atom in common, and a bond between their ends.
fn any_meet(left: [Arm], right: [Arm], neighbors: [List<Index>]) -> Bool {
  right_by_end = right.group_by(arm => end_of(arm))
  for end, arms in left.group_by(arm => end_of(arm)) {
    for next in neighbors[end] {
      for other in right_by_end.get(next) else continue {
        if arms.any(arm => not arm.any(atom => other.has(atom))) { return true }
      }
    }
  }

  false
}
