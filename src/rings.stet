// Finds the bonds that lie in a ring.
import ./molecule { Index }
import ./structure { Link, Structure }

// Says of each link whether its atoms would still be joined without it.
//
// The links are added to a forest one by one. A link whose atoms are already in one tree closes a
// ring, with the tree's path between them. Every link that's in any ring is in one of those.
pub fn links_in_rings(whole: Structure) -> List<Bool> {
  claim result.size == whole.links.size

  var in_ring = List.filled(whole.links.size, false), path = List<Size>()
  var forest = Forest { upward: List.filled(whole.atoms.size, none) }
  for at, link in whole.links {
    forest.make_root(link.low, whole.links)
    if forest.climb(link.high, whole.links, edit path) == link.low {
      in_ring[at] = true
      for step in path { in_ring[step] = true }
    } else {
      forest.upward[link.low] = at
    }
  }

  in_ring
}

// For each atom but a root, the position of the link that leads toward its tree's root.
type Forest { upward: List<Size?> }

// Reverses the path from the atom to its old root.
fn Forest.make_root(edit self, root: Index, links: [Link]) {
  var atom = root, back: Size? = none
  while replace(edit @upward[atom], back) is some(step) {
    atom = links[step].other_end(atom)
    back = step
  }
}

// Returns the atom's root, and leaves the links that lead there in `path`.
fn Forest.climb(self, start: Index, links: [Link], edit path: List<Size>) -> Index {
  path.clear()
  var atom = start
  while @upward[atom] is some(step) {
    path.push(step)
    atom = links[step].other_end(atom)
  }

  atom
}
