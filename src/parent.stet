// A molecule's parent, which is what its acids, bases and drawings have in common. A parent is only
// compared, and never written.
import ./molecule { Molecule }
import ./structure { AtomKind, Structure }

// No rule looks beyond an atom's own fragment, so this holds the parent of each fragment.
pub fn of(molecule: Molecule) -> Structure {
  drawn = Structure.of(molecule)
  Structure { atoms: drawn.atoms.map(atom => neutralized(atom)), links: drawn.links }
}

fn neutralized(atom: AtomKind) -> AtomKind {
  if atom.charge < 0 and takes_protons(atom.symbol) {
    return AtomKind { ..atom, charge: 0, hydrogens: atom.hydrogens + u16(-atom.charge) }
  }

  if atom.charge == 1 and atom.symbol[..] == "N  ".bytes and atom.hydrogens > 0 {
    return AtomKind { ..atom, charge: 0, hydrogens: atom.hydrogens - 1 }
  }

  atom
}

fn takes_protons(symbol: [u8]) -> Bool {
  ["N  ", "O  ", "S  ", "F  ", "Cl ", "Br ", "I  "].any(each => each.bytes == symbol)
}
