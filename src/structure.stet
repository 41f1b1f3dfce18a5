// What a molecule is compared by: its atoms and bonds, without their arrangement in space.
import ./columns { max_count }
import ./elements { is_hydrogen }
import ./fragments { new_position }
import ./implied_hydrogens { AromaticSulfur }
import ./molecule {
  Annotation, Atom, Bond, BondOrder, BondType, Charge, Index, Isotope, Molecule, Radical, single,
}

// Two atoms can be matched only if these are equal.
pub data AtomKind {
  symbol: [u8; 3],
  charge: Charge,
  radical: Radical,
  isotope: Isotope,
  hydrogens: u16,  // both drawn and implied
  annotation: Annotation?,
}

// A bond, without a direction.
pub data Link { low: Index, high: Index, kind: BondType, order_override: BondOrder? }
  where low <= high

pub fn Link.between(
  first: Index,
  second: Index,
  kind: BondType,
  order_override: BondOrder? = none,
) -> Link {
  Link { low: min(first, second), high: max(first, second), kind, order_override }
}

pub fn Link.other_end(self, end: Index) -> Index {
  if end == @low { @high } else { @low }
}

pub data Structure { atoms: List<AtomKind>, links: List<Link> }
  where atoms.size <= max_count, every link in links { link.high < atoms.size }

// How many bonds and drawn hydrogens an atom has, and whether it's such a hydrogen itself.
data Tally { bonds: Int = 0, hydrogens: u16 = 0, is_folded: Bool = false }

// How many ends of this bond are at the atom.
spec fn ends_at(bond: Bond, at: Int) -> Int { Int(bond.first == at) + Int(bond.second == at) }

spec fn bonds_at(bonds: [Bond], at: Int) -> Int { bonds.sum(bond => ends_at(bond, at)) }

spec fn is_ordinary_hydrogen(atom: Atom) -> Bool {
  atom.symbol[..] == "H  ".bytes
    and atom.charge == 0
    and atom.radical == 0
    and atom.isotope is :natural
    and atom.annotation is none
}

// Whether `end` is an ordinary hydrogen, and this is its only bond: a single one, to `neighbor`,
// which is something else.
spec fn hangs_from(molecule: Molecule, bond: Bond, end: Int, neighbor: Int) -> Bool {
  0 <= end < molecule.atoms.size
    and 0 <= neighbor < molecule.atoms.size
    and bond.kind == 1
    and bonds_at(molecule.bonds, end) == 1
    and is_ordinary_hydrogen(molecule.atoms[end])
    and not is_ordinary_hydrogen(molecule.atoms[neighbor])
}

spec fn folds(molecule: Molecule, bond: Bond, at: Int) -> Bool {
  (bond.first == at and hangs_from(molecule, bond, at, bond.second))
    or (bond.second == at and hangs_from(molecule, bond, at, bond.first))
}

spec fn adds_hydrogen(molecule: Molecule, bond: Bond, at: Int) -> Bool {
  (bond.first == at and hangs_from(molecule, bond, bond.second, at))
    or (bond.second == at and hangs_from(molecule, bond, bond.first, at))
}

// Says of each atom whether it's in the structure. Only a hydrogen that hangs from another isn't.
pub spec fn counted(molecule: Molecule) -> [Bool] {
  range_list(0, molecule.atoms.size)
    .map(at => not molecule.bonds.any(bond => folds(molecule, bond, at)))
}

spec fn drawn_hydrogens(molecule: Molecule, at: Int) -> Int {
  molecule.bonds.count(bond => adds_hydrogen(molecule, bond, at))
}

spec fn are_links(links: [Link], bonds: [Bond], kept: [Bool]) -> Bool {
  kept_bonds = bonds.filter(bond => kept.get(bond.first) == true and kept.get(bond.second) == true)
  links.size == kept_bonds.size and every at, bond in kept_bonds {
    (first, second) = (new_position(kept, bond.first), new_position(kept, bond.second))
    links[at].low == min(first, second)
      and links[at].high == max(first, second)
      and links[at].kind == bond.kind
      and links[at].order_override == bond.order_override
  }
}

// An ordinary hydrogen is folded into its neighbor's count, so it doesn't matter if it was drawn.
pub fn Structure.of(molecule: Molecule, sulfur: AromaticSulfur = :by_valence) -> Structure {
  // The atoms are the molecule's, in order, apart from those hydrogens.
  spec kept = counted(molecule)
  claim result.atoms.size == kept.count(is_kept => is_kept)
  claim every at, atom in molecule.atoms {
    if kept[at] {
      kind = result.atoms[new_position(kept, at)]
      kind.charge == atom.charge
        and kind.radical == atom.radical
        and kind.annotation == atom.annotation
        and (kind.symbol, kind.isotope) == elements.nuclide(atom)
        and kind.hydrogens
          == drawn_hydrogens(molecule, at) + implied_hydrogens.counts(molecule, sulfur)[at]
    }
  }

  // The links are just the bonds between those atoms, each of its own type.
  claim are_links(result.links, molecule.bonds, kept)

  // So whatever is folded, no charge is lost, and no atom of another element.
  claim result.atoms.sum(kind => kind.charge) == molecule.atoms.sum(atom => atom.charge)
  claim result.atoms.count(kind => not is_hydrogen(kind.symbol))
    == molecule.atoms.count(atom => not is_hydrogen(atom.symbol))

  tallies = tally_bonds(molecule)
  implied = implied_hydrogens.counts(molecule, sulfur)
  var atoms = List<AtomKind>(), positions = List<Index?>()
  atoms.reserve(tallies.count(tally => not tally.is_folded))
  for at in 0..molecule.atoms.size {
    invariant positions.size == at and atoms.size == new_position(kept, at)
    invariant atoms.sum(kind => kind.charge) == molecule.atoms[..at].sum(each => each.charge)
    invariant atoms.count(kind => not is_hydrogen(kind.symbol))
      == molecule.atoms[..at].count(each => not is_hydrogen(each.symbol))
    invariant every before, position in positions {
      if kept[before] {
        position is some(moved)
          and moved == new_position(kept, before)
          and moved < atoms.size
          and atoms[moved]
            == kind_of(molecule.atoms[before], tallies[before].hydrogens + implied[before])
      } else {
        position is none
      }
    }

    if tallies[at].is_folded {
      positions.push(none)
    } else {
      positions.push(Index(atoms.size))
      atoms.push(kind_of(molecule.atoms[at], tallies[at].hydrogens + implied[at]))
    }
  }

  Structure { atoms, links: links_between(molecule.bonds, positions, proof_only(kept)) }
}

fn links_between(bonds: [Bond], positions: [Index?], kept: ProofOnly<[Bool]>) -> List<Link> {
  proved require positions.size == kept.size
  proved require every bond in bonds { bond.first < kept.size and bond.second < kept.size }
  proved require every at, position in positions {
    if position is some(moved) {
      kept[at] and moved == new_position(kept, at)
    } else {
      not kept[at]
    }
  }

  claim are_links(result, bonds, kept)

  bonds.filter_map(bond => {
    Link.between(
      try positions[bond.first],
      try positions[bond.second],
      bond.kind,
      bond.order_override,
    )
  })
}

fn tally_bonds(molecule: Molecule) -> List<Tally> {
  claim result.size == molecule.atoms.size
  claim every at, tally in result {
    tally.hydrogens == drawn_hydrogens(molecule, at)
      and tally.is_folded == not counted(molecule)[at]
  }

  var tallies = count_bonds(molecule)
  for done, bond in molecule.bonds {
    invariant every at, tally in tallies { tally.bonds == bonds_at(molecule.bonds, at) }

    invariant every at, tally in tallies {
      tally.hydrogens == molecule.bonds[..done].count(other => adds_hydrogen(molecule, other, at))
    }

    invariant every at, tally in tallies {
      tally.is_folded == molecule.bonds[..done].any(other => folds(molecule, other, at))
    }

    if bond.kind != single { continue }
    fold(edit tallies, molecule.atoms, bond.first, bond.second)
    fold(edit tallies, molecule.atoms, bond.second, bond.first)
  }

  tallies
}

fn count_bonds(molecule: Molecule) -> List<Tally> {
  claim result.size == molecule.atoms.size
  claim every at, tally in result {
    tally.bonds == bonds_at(molecule.bonds, at) and tally.hydrogens == 0 and not tally.is_folded
  }

  var tallies = List.filled(molecule.atoms.size, Tally {})
  for done, bond in molecule.bonds {
    invariant every at, tally in tallies { tally.bonds == bonds_at(molecule.bonds[..done], at) }

    tallies[bond.first].bonds += 1
    tallies[bond.second].bonds += 1
  }

  tallies
}

// Folds one end of a single bond into the other, if it's a hydrogen that hangs from it.
fn fold(edit tallies: [Tally], atoms: [Atom], end: Index, neighbor: Index) {
  if tallies[end].bonds == 1
      and is_plain_hydrogen(atoms[end])
      and not is_plain_hydrogen(atoms[neighbor]) {
    tallies[end].is_folded = true
    tallies[neighbor].hydrogens += 1
  }
}

pub fn is_plain_hydrogen(atom: Atom) -> Bool {
  claim result == is_ordinary_hydrogen(atom)

  atom.symbol == elements.hydrogen
    and atom.charge == 0
    and atom.radical == 0
    and atom.isotope is :natural
    and atom.annotation is none
}

fn kind_of(atom: Atom, hydrogens: u16) -> AtomKind {
  (symbol, isotope) = elements.nuclide(atom)
  AtomKind {
    symbol,
    charge: atom.charge,
    radical: atom.radical,
    isotope,
    hydrogens,
    annotation: atom.annotation,
  }
}
