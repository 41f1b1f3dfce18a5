// A molecule's parent, which is what its acids, bases and drawings have in common. A parent is only
// compared, and never written.
import ./elements
import ./fragments { new_position }
import ./molecule { Bond, Index, Molecule, aromatic, double, single }
import ./rings
import ./structure { AtomKind, Link, Structure, counted }

spec fn joins_the_same_atoms(links: [Link], bonds: [Bond], kept: [Bool]) -> Bool {
  kept_bonds = bonds.filter(bond => kept.get(bond.first) == true and kept.get(bond.second) == true)
  links.size == kept_bonds.size and every at, bond in kept_bonds {
    (first, second) = (new_position(kept, bond.first), new_position(kept, bond.second))
    links[at].low == min(first, second)
      and links[at].high == max(first, second)
      and links[at].order_override == bond.order_override
  }
}

// The charge that would be left if every hydrogen went as a proton.
spec fn bare_charge(atoms: [AtomKind]) -> Int {
  atoms.sum(atom => Int(atom.charge) - Int(atom.hydrogens))
}

spec fn is_nitrogen(atom: AtomKind) -> Bool { atom.symbol[..] == "N  ".bytes }

spec fn is_oxygen(atom: AtomKind) -> Bool { atom.symbol[..] == "O  ".bytes }

spec fn is_neutralized_anion(atom: AtomKind) -> Bool {
  atom.charge < 0
    and (is_nitrogen(atom)
      or is_oxygen(atom)
      or atom.symbol[..] == "S  ".bytes
      or atom.symbol[..] == "F  ".bytes
      or atom.symbol[..] == "Cl ".bytes
      or atom.symbol[..] == "Br ".bytes
      or atom.symbol[..] == "I  ".bytes)
}

spec fn is_neutralized(atom: AtomKind) -> Bool {
  is_neutralized_anion(atom) or (is_nitrogen(atom) and atom.charge == 1 and atom.hydrogens > 0)
}

// No rule looks beyond an atom's own fragment, so this holds the parent of each fragment.
pub fn of(molecule: Molecule) -> Structure {
  // Ordinary hydrogens aside, it has just the molecule's atoms, and just the same ones are bonded.
  spec kept = counted(molecule)
  claim result.atoms.size == kept.count(is_kept => is_kept)
  claim every at, atom in molecule.atoms {
    if kept[at] {
      kind = result.atoms[new_position(kept, at)]
      (kind.symbol, kind.isotope) == elements.nuclide(atom)
        and kind.radical == atom.radical
        and kind.annotation == atom.annotation
    }
  }

  claim joins_the_same_atoms(result.links, molecule.bonds, kept)

  // Hydrogens only come and go as protons, each with its charge.
  spec drawn = Structure.of(molecule, sulfur: :full)
  claim bare_charge(result.atoms) == bare_charge(drawn.atoms)

  // An atom that was drawn with a charge loses it by the rule for protons, or else keeps it.
  claim every at, atom in drawn.atoms {
    if is_neutralized(atom) {
      result.atoms[at].charge == 0
        and Int(result.atoms[at].hydrogens) == Int(atom.hydrogens) - atom.charge
    } else if atom.charge != 0 or not (is_nitrogen(atom) or is_oxygen(atom)) {
      result.atoms[at] == atom
    }
  }

  // A triple bond, a query bond and a bond that M  ZBO sets aren't redrawn, and none is made.
  claim every at, link in drawn.links {
    if link.kind is 1 | 2 | 4 and link.order_override is none {
      result.links[at].kind is 1 | 2 | 4
    } else {
      result.links[at] == link
    }
  }

  var found = Structure.of(molecule, sulfur: :full)
  charge_nitro_groups(edit found)
  Structure { atoms: all_neutralized(found.atoms), links: with_ring_bonds_alike(found) }
}

// Calls a ring's single and double bonds aromatic. The hydrogens have been counted by now, so they
// still tell benzene from cyclohexane. An aromatic bond outside a ring can't be taken for one of
// these, since a match pairs rings with rings.
fn with_ring_bonds_alike(found: Structure) -> List<Link> {
  claim result.size == found.links.size
  claim every at, link in found.links {
    result[at] == link
      or (link.kind is 1 | 2
        and link.order_override is none
        and result[at] == Link { ..link, kind: 4 })
  }

  in_ring = rings.links_in_rings(found)
  List.filled_by(found.links.size, at => {
    link = found.links[at]
    is_redrawn =
      in_ring[at] and link.order_override is none and (link.kind == single or link.kind == double)
    if is_redrawn { Link { ..link, kind: aromatic } } else { link }
  })
}

// Whether all that's changed is the charges of uncharged nitrogens and oxygens, by as much up as
// down, and double bonds that are now single.
spec fn only_parts_charges(after: Structure, before: Structure) -> Bool {
  after.atoms.size == before.atoms.size
    and after.links.size == before.links.size
    and bare_charge(after.atoms) == bare_charge(before.atoms)
    and every at, atom in before.atoms {
      after.atoms[at] == atom
        or (atom.charge == 0
          and is_nitrogen(atom)
          and after.atoms[at] == AtomKind { ..atom, charge: 1 })
        or (atom.charge == 0
          and is_oxygen(atom)
          and after.atoms[at] == AtomKind { ..atom, charge: -1 })
    }
    and every at, link in before.links {
      after.links[at] == link
        or (link.kind == 2
          and link.order_override is none
          and after.links[at] == Link { ..link, kind: 1 })
    }
}

// Redraws each N(=O)=O as [N+](=O)[O-].
fn charge_nitro_groups(edit found: Structure) {
  claim only_parts_charges(found, old found)

  for at in 0..found.atoms.size {
    nitrogen = Index(at)
    bond = nitro_bond(found, nitrogen) else continue
    oxygen = found.links[bond].other_end(nitrogen)
    found.atoms[nitrogen].charge = 1
    found.atoms[oxygen].charge = -1
    found.links[bond].kind = single
  }
}

// If the atom is the nitrogen of an uncharged nitro or nitrate group, returns the position of one
// of its double bonds. The oxygens have to be alike, or else the numbering would decide which of
// them gets the charge.
fn nitro_bond(found: Structure, nitrogen: Index) -> Size? {
  claim if result is some(bond) {
    bond < found.links.size
      and is_nitrogen(found.atoms[nitrogen])
      and found.atoms[nitrogen].charge == 0
      and is_oxo(found, found.links[bond], nitrogen)
  }

  atom = found.atoms[nitrogen]
  if atom.symbol[..] != "N  ".bytes or atom.charge != 0 { return none }

  bonds = links_at(found, nitrogen)
  if bonds.size + atom.hydrogens != 3 { return none }

  [first, second] = bonds.filter(at => is_oxo(found, found.links[at], nitrogen)) else return none
  are_alike = found.atoms[found.links[first].other_end(nitrogen)]
    == found.atoms[found.links[second].other_end(nitrogen)]
  if are_alike { first } else { none }
}

// Whether this is a double bond from `center` to an uncharged oxygen that has nothing else.
fn is_oxo(found: Structure, link: Link, center: Index) -> Bool {
  end = link.other_end(center)
  atom = found.atoms[end]
  link.kind == double
    and link.order_override is none
    and atom.symbol[..] == "O  ".bytes
    and atom.charge == 0
    and atom.hydrogens == 0
    and links_at(found, end).size == 1
}

fn links_at(found: Structure, atom: Index) -> List<Size> {
  var positions = List<Size>()
  for at, link in found.links {
    if link.low == atom or link.high == atom { positions.push(at) }
  }

  positions
}

fn all_neutralized(atoms: [AtomKind]) -> List<AtomKind> {
  claim bare_charge(result) == bare_charge(atoms)

  atoms.map(atom => neutralized(atom))
}

fn neutralized(atom: AtomKind) -> AtomKind {
  if atom.charge < 0 and takes_protons(atom.symbol) {
    return AtomKind { ..atom, charge: 0, hydrogens: atom.hydrogens + u16(-atom.charge) }
  }

  if atom.charge == 1 and atom.symbol[..] == "N  ".bytes and atom.hydrogens > 0 {
    return AtomKind { ..atom, charge: 0, hydrogens: atom.hydrogens - 1 }
  }

  atom
}

fn takes_protons(symbol: [u8]) -> Bool {
  ["N  ", "O  ", "S  ", "F  ", "Cl ", "Br ", "I  "].any(each => each.bytes == symbol)
}
