// What a run compares: structures as they're drawn, or their parents.
import ./coloring { Colored }
import ./fragments
import ./matching
import ./molecule { Molecule }
import ./parent
import ./structure { Structure }

pub type Comparison = as_drawn | by_parent

pub fn Comparison.structure(self, molecule: Molecule) -> Structure {
  match self {
    :as_drawn => Structure.of(molecule)
    :by_parent => parent.of(molecule)
  }
}

pub fn Comparison.fragment(self, molecule: Molecule, labels: [Size], wanted: Size) -> Structure {
  // The claims that call this rely on its being the structure of just the atoms with that label.
  claim every own: List<Bool> {
    if own.size == labels.size and every at, is_own in own { is_own == (labels[at] == wanted) } {
      result == @structure(fragments.keep(molecule, own))
    }
  }

  @structure(fragments.keep(molecule, labels.map(label => label == wanted)))
}

// What a record is grouped by, and how many copies of that it holds.
pub data Compound { structure: Structure, copies: Int }

// Fragments that all have the same parent count as one of them. Otherwise every copy counts.
pub fn Comparison.compound(self, molecule: Molecule) -> Compound {
  if self is :by_parent and @repeated_fragment(molecule) is some(repeated) { return repeated }
  Compound { structure: @structure(molecule), copies: 1 }
}

// Returns the first fragment, if there are others and they all match it.
fn Comparison.repeated_fragment(self, molecule: Molecule) -> Compound? {
  labels = fragments.labels(molecule)
  if labels.all(label => label == 0) { return none }

  first = @fragment(molecule, labels, 0)
  colored = Colored.of(first)
  var copies = 1
  for at in 1..labels.size {
    if labels[at] != at { continue }
    if not matching.matches(first, colored, @fragment(molecule, labels, labels[at])) { return none }
    copies += 1
  }

  Compound { structure: first, copies }
}
