// A molecule's parent, which is what its acids, bases and drawings have in common. A parent is only
// compared, and never written.
import ./molecule { Index, Molecule }
import ./structure { AtomKind, Link, Structure }

const single = 1
const double = 2

// No rule looks beyond an atom's own fragment, so this holds the parent of each fragment.
pub fn of(molecule: Molecule) -> Structure {
  var found = Structure.of(molecule)
  charge_nitro_groups(edit found)
  Structure { atoms: found.atoms.map(atom => neutralized(atom)), links: found.links }
}

// Redraws each N(=O)=O as [N+](=O)[O-].
fn charge_nitro_groups(edit found: Structure) {
  for at in 0..found.atoms.size {
    nitrogen = Index(at)
    bond = nitro_bond(found, nitrogen) else continue
    oxygen = found.links[bond].other_end(nitrogen)
    found.atoms[nitrogen].charge = 1
    found.atoms[oxygen].charge = -1
    found.links[bond].kind = single
  }
}

// If the atom is the nitrogen of an uncharged nitro or nitrate group, returns the position of one
// of its double bonds. The oxygens have to be alike, or else the numbering would decide which of
// them gets the charge.
fn nitro_bond(found: Structure, nitrogen: Index) -> Size? {
  atom = found.atoms[nitrogen]
  if atom.symbol[..] != "N  ".bytes or atom.charge != 0 { return none }

  bonds = links_at(found, nitrogen)
  if bonds.size + atom.hydrogens != 3 { return none }

  [first, second] = bonds.filter(at => is_oxo(found, found.links[at], nitrogen)) else return none
  are_alike = found.atoms[found.links[first].other_end(nitrogen)]
    == found.atoms[found.links[second].other_end(nitrogen)]
  if are_alike { first } else { none }
}

// Whether this is a double bond from `center` to an uncharged oxygen that has nothing else.
fn is_oxo(found: Structure, link: Link, center: Index) -> Bool {
  end = link.other_end(center)
  atom = found.atoms[end]
  link.kind == double
    and link.order is none
    and atom.symbol[..] == "O  ".bytes
    and atom.charge == 0
    and atom.hydrogens == 0
    and links_at(found, end).size == 1
}

fn links_at(found: Structure, atom: Index) -> List<Size> {
  var positions = List<Size>()
  for at, link in found.links {
    if link.low == atom or link.high == atom { positions.push(at) }
  }

  positions
}

fn neutralized(atom: AtomKind) -> AtomKind {
  if atom.charge < 0 and takes_protons(atom.symbol) {
    return AtomKind { ..atom, charge: 0, hydrogens: atom.hydrogens + u16(-atom.charge) }
  }

  if atom.charge == 1 and atom.symbol[..] == "N  ".bytes and atom.hydrogens > 0 {
    return AtomKind { ..atom, charge: 0, hydrogens: atom.hydrogens - 1 }
  }

  atom
}

fn takes_protons(symbol: [u8]) -> Bool {
  ["N  ", "O  ", "S  ", "F  ", "Cl ", "Br ", "I  "].any(each => each.bytes == symbol)
}
