// A molecule's parent, which is what its acids, bases and drawings have in common. A parent is only
// compared, and never written.
import ./molecule { Index, Molecule }
import ./rings
import ./structure { AtomKind, Link, Structure }

const single = 1
const double = 2
const aromatic = 4

// No rule looks beyond an atom's own fragment, so this holds the parent of each fragment.
pub fn of(molecule: Molecule) -> Structure {
  var found = Structure.of(with_aromatic_sulfurs_full(molecule))
  charge_nitro_groups(edit found)
  Structure {
    atoms: found.atoms.map(atom => neutralized(atom)),
    links: with_ring_bonds_alike(found),
  }
}

// Two aromatic bonds add up to three, so thiophene's sulfur would be given a hydrogen to make four.
// Stating a valence of 0 keeps any from being implied, and leaves those that are drawn.
fn with_aromatic_sulfurs_full(molecule: Molecule) -> Molecule {
  from molecule

  var atoms = molecule.atoms
  for bond in molecule.bonds {
    if bond.kind != aromatic { continue }
    for end in [bond.first, bond.second] {
      if atoms[end].symbol[..] == "S  ".bytes or atoms[end].symbol[..] == "Se ".bytes {
        atoms[end].valence = 0
      }
    }
  }

  Molecule { ..molecule, atoms }
}

// Calls a ring's single and double bonds aromatic. The hydrogens have been counted by now, so they
// still tell benzene from cyclohexane. An aromatic bond outside a ring can't be taken for one of
// these, since a match pairs rings with rings.
fn with_ring_bonds_alike(found: Structure) -> List<Link> {
  in_ring = rings.links_in_rings(found)
  List.filled_by(found.links.size, at => {
    link = found.links[at]
    is_redrawn = in_ring[at] and link.order is none and (link.kind == single or link.kind == double)
    if is_redrawn { Link { ..link, kind: aromatic } } else { link }
  })
}

// Redraws each N(=O)=O as [N+](=O)[O-].
fn charge_nitro_groups(edit found: Structure) {
  for at in 0..found.atoms.size {
    nitrogen = Index(at)
    bond = nitro_bond(found, nitrogen) else continue
    oxygen = found.links[bond].other_end(nitrogen)
    found.atoms[nitrogen].charge = 1
    found.atoms[oxygen].charge = -1
    found.links[bond].kind = single
  }
}

// If the atom is the nitrogen of an uncharged nitro or nitrate group, returns the position of one
// of its double bonds. The oxygens have to be alike, or else the numbering would decide which of
// them gets the charge.
fn nitro_bond(found: Structure, nitrogen: Index) -> Size? {
  atom = found.atoms[nitrogen]
  if atom.symbol[..] != "N  ".bytes or atom.charge != 0 { return none }

  bonds = links_at(found, nitrogen)
  if bonds.size + atom.hydrogens != 3 { return none }

  [first, second] = bonds.filter(at => is_oxo(found, found.links[at], nitrogen)) else return none
  are_alike = found.atoms[found.links[first].other_end(nitrogen)]
    == found.atoms[found.links[second].other_end(nitrogen)]
  if are_alike { first } else { none }
}

// Whether this is a double bond from `center` to an uncharged oxygen that has nothing else.
fn is_oxo(found: Structure, link: Link, center: Index) -> Bool {
  end = link.other_end(center)
  atom = found.atoms[end]
  link.kind == double
    and link.order is none
    and atom.symbol[..] == "O  ".bytes
    and atom.charge == 0
    and atom.hydrogens == 0
    and links_at(found, end).size == 1
}

fn links_at(found: Structure, atom: Index) -> List<Size> {
  var positions = List<Size>()
  for at, link in found.links {
    if link.low == atom or link.high == atom { positions.push(at) }
  }

  positions
}

fn neutralized(atom: AtomKind) -> AtomKind {
  if atom.charge < 0 and takes_protons(atom.symbol) {
    return AtomKind { ..atom, charge: 0, hydrogens: atom.hydrogens + u16(-atom.charge) }
  }

  if atom.charge == 1 and atom.symbol[..] == "N  ".bytes and atom.hydrogens > 0 {
    return AtomKind { ..atom, charge: 0, hydrogens: atom.hydrogens - 1 }
  }

  atom
}

fn takes_protons(symbol: [u8]) -> Bool {
  ["N  ", "O  ", "S  ", "F  ", "Cl ", "Br ", "I  "].any(each => each.bytes == symbol)
}
