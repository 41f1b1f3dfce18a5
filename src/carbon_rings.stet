// Searches for an aromatic ring of five or seven carbons.
import ./elements { is_carbon }
import ./molecule { Index, Molecule, aromatic }

// Whether the atom has just two aromatic bonds to carbons, and such a ring passes through them.
//
// The ring is that atom and two arms of two or three atoms, with a bond between their ends.
// Following one path all the way around would take too long if atoms had many bonds.
pub fn is_in_ring_of_five_or_seven(molecule: Molecule, at: Size) -> Bool {
  (center, neighbors) = (Index(at), aromatic_neighbors(molecule))
  [first, second] = neighbors[center] else return false
  var left: List<Arm> = [[first]], right: List<Arm> = [[second]]
  for _ in 2..=3 {
    left = longer(left, neighbors, avoided: [center, second])
    right = longer(right, neighbors, avoided: [center, first])
    if any_meet(left, right, neighbors) { return true }
  }

  false
}

// For each carbon, the carbons that it has an aromatic bond to. One that M  ZBO sets isn't
// aromatic.
fn aromatic_neighbors(molecule: Molecule) -> List<List<Index>> {
  var neighbors = List.filled(molecule.atoms.size, List<Index>())
  for bond in molecule.bonds {
    if bond.kind == aromatic
        and bond.order_override is none
        and is_carbon(molecule.atoms[bond.first])
        and is_carbon(molecule.atoms[bond.second]) {
      neighbors[bond.first].push(bond.second)
      neighbors[bond.second].push(bond.first)
    }
  }

  neighbors
}

// A path that leads away from the center, which it leaves out.
type Arm = List<Index>

fn end_of(arm: [Index]) -> Index { arm[arm.size - 1] }

// Returns every way of adding one atom to an arm.
fn longer(arms: [Arm], neighbors: [List<Index>], avoided: [Index]) -> List<Arm> {
  var found = List<Arm>()
  for arm in arms {
    for next in neighbors[end_of(arm)] {
      if not arm.has(next) and not avoided.has(next) { found.push(arm + [next]) }
    }
  }

  found
}

// Whether a left arm and a right one have no atom in common, and a bond between their ends.
fn any_meet(left: [Arm], right: [Arm], neighbors: [List<Index>]) -> Bool {
  right_by_end = right.group_by(arm => end_of(arm))
  for end, arms in left.group_by(arm => end_of(arm)) {
    for next in neighbors[end] {
      for other in right_by_end.get(next) else continue {
        if arms.any(arm => not arm.any(atom => other.has(atom))) { return true }
      }
    }
  }

  false
}
