// What a run compares: structures as they're drawn, or their parents.
import ./coloring { Colored }
import ./fragments { Split }
import ./matching { is_same }
import ./molecule { Molecule }
import ./parent
import ./registry { is_recognized }
import ./structure { Structure }

pub type Comparison = as_drawn | by_parent

pub fn Comparison.structure(self, molecule: Molecule) -> Structure {
  match self {
    :as_drawn => Structure.of(molecule)
    :by_parent => parent.of(molecule)
  }
}

pub fn Comparison.fragment(self, molecule: Molecule, split: Split, wanted: Size) -> Structure {
  // The claims that call this rely on its being the structure of just that fragment's atoms.
  claim every own: List<Bool> {
    if own.size == split.fragment_of.size
        and every at, is_own in own { is_own == (split.fragment_of[at] == wanted) } {
      result == @structure(fragments.keep(molecule, own))
    }
  }

  @structure(fragments.keep(molecule, split.fragment_of.map(fragment => fragment == wanted)))
}

// What a record is grouped by, and how many copies of that it holds.
pub data Compound { structure: Structure, copies: Int }

// Fragments that all have the same parent count as one of them. Otherwise every copy counts.
pub fn Comparison.compound(self, molecule: Molecule) -> Compound {
  // A fragment is only left out if its parent matches the first one's, and then each is a copy.
  spec own = fragments.of(molecule)
  claim if result.copies == 1 {
    result.structure == @structure(molecule)
  } else {
    self is :by_parent
      and result.structure == @fragment(molecule, own, 0)
      and result.copies == own.count
      and every other in 1..own.count { is_same(result.structure, @fragment(molecule, own, other)) }
  }

  // By parent, several fragments only stay whole if one of them isn't recognized as the first.
  claim if self is :by_parent and result.copies == 1 and own.count > 1 {
    any other in 1..own.count {
      not is_recognized(@fragment(molecule, own, 0), @fragment(molecule, own, other))
    }
  }

  if self is :by_parent and @repeated_fragment(molecule) is some(repeated) { return repeated }
  Compound { structure: @structure(molecule), copies: 1 }
}

// Returns the first fragment, if there are others and they all match it.
fn Comparison.repeated_fragment(self, molecule: Molecule) -> Compound? {
  spec own = fragments.of(molecule)
  claim if result is some(found) {
    found.copies > 1
      and found.copies == own.count
      and found.structure == @fragment(molecule, own, 0)
      and every other in 1..own.count { is_same(found.structure, @fragment(molecule, own, other)) }
  }

  claim if result is none and own.count > 1 {
    any other in 1..own.count {
      not is_recognized(@fragment(molecule, own, 0), @fragment(molecule, own, other))
    }
  }

  split = fragments.of(molecule)
  if split.count <= 1 { return none }

  first = @fragment(molecule, split, 0)
  colored = Colored.of(first)
  for other in 1..split.count {
    if not matching.matches(first, colored, @fragment(molecule, split, other)) { return none }
  }

  Compound { structure: first, copies: split.count }
}
