// What a run compares: structures as they're drawn, or their parents.
import ./coloring { Colored }
import ./fragments
import ./matching { is_same }
import ./molecule { Molecule }
import ./parent
import ./registry { is_recognized }
import ./structure { Structure }

pub type Comparison = as_drawn | by_parent

pub fn Comparison.structure(self, molecule: Molecule) -> Structure {
  match self {
    :as_drawn => Structure.of(molecule)
    :by_parent => parent.of(molecule)
  }
}

pub fn Comparison.fragment(self, molecule: Molecule, labels: [Size], wanted: Size) -> Structure {
  // The claims that call this rely on its being the structure of just the atoms with that label.
  claim every own: List<Bool> {
    if own.size == labels.size and every at, is_own in own { is_own == (labels[at] == wanted) } {
      result == @structure(fragments.keep(molecule, own))
    }
  }

  @structure(fragments.keep(molecule, labels.map(label => label == wanted)))
}

// What a record is grouped by, and how many copies of that it holds.
pub data Compound { structure: Structure, copies: Int }

// A fragment's label is its first atom.
spec fn fragment_count(labels: [Size]) -> Int {
  range_list(0, labels.size).count(at => labels[at] == at)
}

// Fragments that all have the same parent count as one of them. Otherwise every copy counts.
pub fn Comparison.compound(self, molecule: Molecule) -> Compound {
  // A fragment is only left out if its parent matches the first one's, and then each is a copy.
  spec own = fragments.labels(molecule)
  claim if result.copies == 1 {
    result.structure == @structure(molecule)
  } else {
    self is :by_parent
      and result.structure == @fragment(molecule, own, 0)
      and result.copies == fragment_count(own)
      and every label in own {
        label == 0 or is_same(result.structure, @fragment(molecule, own, label))
      }
  }

  // By parent, several fragments only stay whole if one of them isn't recognized as the first.
  claim if self is :by_parent and result.copies == 1 and own.any(label => label != 0) {
    any label in own {
      label != 0 and not is_recognized(@fragment(molecule, own, 0), @fragment(molecule, own, label))
    }
  }

  if self is :by_parent and @repeated_fragment(molecule) is some(repeated) { return repeated }
  Compound { structure: @structure(molecule), copies: 1 }
}

// Returns the first fragment, if there are others and they all match it.
fn Comparison.repeated_fragment(self, molecule: Molecule) -> Compound? {
  spec own = fragments.labels(molecule)
  claim if result is some(found) {
    found.copies > 1
      and found.copies == fragment_count(own)
      and found.structure == @fragment(molecule, own, 0)
      and every label in own {
        label == 0 or is_same(found.structure, @fragment(molecule, own, label))
      }
  }

  claim if result is none and own.any(label => label != 0) {
    any label in own {
      label != 0 and not is_recognized(@fragment(molecule, own, 0), @fragment(molecule, own, label))
    }
  }

  labels = fragments.labels(molecule)
  if labels.all(label => label == 0) { return none }

  first = @fragment(molecule, labels, 0)
  colored = Colored.of(first)
  var copies = 1
  for at in 1..labels.size {
    invariant copies == fragment_count(labels[..at])
    invariant (copies > 1) == labels[..at].any(label => label != 0)
    invariant every other in 1..at {
      if labels[other] == other { is_same(first, @fragment(molecule, labels, labels[other])) }
    }

    if labels[at] != at { continue }
    if not matching.matches(first, colored, @fragment(molecule, labels, labels[at])) { return none }
    copies += 1
  }

  Compound { structure: first, copies }
}
