// What a run compares: structures as they're drawn, or their parents.
import ./fragments
import ./molecule { Molecule }
import ./parent
import ./structure { Structure }

pub type Comparison = as_drawn | by_parent

pub fn Comparison.structure(self, molecule: Molecule) -> Structure {
  match self {
    :as_drawn => Structure.of(molecule)
    :by_parent => parent.of(molecule)
  }
}

pub fn Comparison.fragment(self, molecule: Molecule, labels: [Size], wanted: Size) -> Structure {
  // The claims that call this rely on its being the structure of just the atoms with that label.
  claim every own: List<Bool> {
    if own.size == labels.size and every at, is_own in own { is_own == (labels[at] == wanted) } {
      result == @structure(fragments.keep(molecule, own))
    }
  }

  @structure(fragments.keep(molecule, labels.map(label => label == wanted)))
}
