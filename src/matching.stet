// Decides whether two structures are the same, atom for atom.
import ./coloring { Colored }
import ./molecule { Index }
import ./search
import ./structure { Link, Structure }

// Whether `link` joins the partners of `original`'s atoms, by the same kind of bond.
spec fn is_image(link: Link, original: Link, partners: [Size]) -> Bool {
  original.high < partners.size
    and link.kind == original.kind
    and link.order_override == original.order_override
    and ((link.low == partners[original.low] and link.high == partners[original.high])
      or (link.low == partners[original.high] and link.high == partners[original.low]))
}

// Each atom on the left has its own partner on the right, of the same kind, and none is left over.
// Each bond on either side is also on the other, between the partners.
pub spec fn is_pairing(left: Structure, right: Structure, partners: [Size]) -> Bool {
  partners.size == left.atoms.size
    and partners.size == right.atoms.size
    and every at, partner in partners {
      partner < right.atoms.size and right.atoms[partner] == left.atoms[at]
    }
    and every i in 0..partners.size {
      every j in 0..i { partners[i] != partners[j] }
    }
    and every original in left.links {
      any link in right.links { is_image(link, original, partners) }
    }
    and every link in right.links {
      any original in left.links { is_image(link, original, partners) }
    }
}

pub spec fn is_same(left: Structure, right: Structure) -> Bool {
  any partners: List<Size> { is_pairing(left, right, partners) }
}

// `colored` is `left`'s coloring, which the caller keeps for all of its comparisons.
pub fn matches(left: Structure, colored: Colored, right: Structure) -> Bool {
  claim if result { is_same(left, right) }

  // A pairing that the search finds is never turned down.
  claim if search.propose(colored, Colored.of(right)) is some(partners) {
    result == is_pairing(left, right, partners)
  }

  partners = search.propose(colored, Colored.of(right)) else return false
  check(left, right, partners)
}

fn check(left: Structure, right: Structure, partners: [Size]) -> Bool {
  claim result == is_pairing(left, right, partners)

  if partners.size != left.atoms.size or partners.size != right.atoms.size { return false }
  for at, partner in partners {
    if partner >= right.atoms.size or right.atoms[partner] != left.atoms[at] { return false }
    if partners[..at].has(partner) { return false }
  }

  images = left.links.map(link => {
    Link.between(
      Index(partners[link.low]),
      Index(partners[link.high]),
      link.kind,
      link.order_override,
    )
  })

  images.all(link => right.links.has(link)) and right.links.all(link => images.has(link))
}
