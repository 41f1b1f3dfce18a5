// What a molecule is compared by: its atoms and bonds, without their arrangement in space.
import ./columns { max_count }
import ./elements
import ./molecule { Annotation, Atom, Bond, BondType, Charge, Index, Isotope, Molecule, Radical }

// Two atoms can be matched only if these are equal.
pub data AtomKind {
  symbol: [u8; 3],
  charge: Charge,
  radical: Radical,
  isotope: Isotope,
  hydrogens: u16,  // both drawn and implied
  annotation: Annotation?,
}

// A bond, without a direction.
pub data Link { low: Index, high: Index, kind: BondType } where low <= high

pub fn Link.between(first: Index, second: Index, kind: BondType) -> Link {
  Link { low: min(first, second), high: max(first, second), kind }
}

pub data Structure { atoms: List<AtomKind>, links: List<Link> }
  where atoms.size <= max_count, every link in links { link.high < atoms.size }

// In halves, since an aromatic bond counts as one and a half. A query bond counts as single.
table half_orders(kind: BondType) -> Int {
  2    => 4
  3    => 6
  4    => 3
  else => 2
}

// What an atom's bonds add up to.
data Tally { bonds: Int = 0, half_orders: Int = 0, hydrogens: u16 = 0, is_folded: Bool = false }

// An ordinary hydrogen is folded into its neighbor's count, so it doesn't matter if it was drawn.
pub fn Structure.of(molecule: Molecule) -> Structure {
  tallies = tally_bonds(molecule)
  var atoms = List<AtomKind>(), positions = List<Index?>()
  atoms.reserve(tallies.count(tally => not tally.is_folded))
  for at, atom in molecule.atoms {
    if tallies[at].is_folded {
      positions.push(none)
    } else {
      positions.push(Index(atoms.size))
      atoms.push(kind_of(atom, tallies[at]))
    }
  }

  links = molecule.bonds.filter_map(bond => {
    Link.between(try positions[bond.first], try positions[bond.second], bond.kind)
  })

  Structure { atoms, links }
}

fn tally_bonds(molecule: Molecule) -> List<Tally> {
  var tallies = List.filled(molecule.atoms.size, Tally {})
  for bond in molecule.bonds {
    for end in [bond.first, bond.second] {
      tallies[end].bonds += 1
      tallies[end].half_orders += half_orders(bond.kind)
    }
  }

  for bond in molecule.bonds {
    if bond.kind != 1 { continue }
    for (end, neighbor) in [(bond.first, bond.second), (bond.second, bond.first)] {
      if tallies[end].bonds == 1
          and is_plain_hydrogen(molecule.atoms[end])
          and not is_plain_hydrogen(molecule.atoms[neighbor]) {
        tallies[end].is_folded = true
        tallies[neighbor].hydrogens += 1
      }
    }
  }

  tallies
}

fn is_plain_hydrogen(atom: Atom) -> Bool {
  atom.symbol == elements.hydrogen
    and atom.charge == 0
    and atom.radical == 0
    and atom.isotope is :natural
    and atom.annotation is none
}

fn kind_of(atom: Atom, tally: Tally) -> AtomKind {
  (symbol, isotope) = elements.nuclide(atom)
  implied = elements.implied_hydrogens(atom, tally.half_orders / 2)
  AtomKind {
    symbol,
    charge: atom.charge,
    radical: atom.radical,
    isotope,
    hydrogens: tally.hydrogens + u16(implied),
    annotation: atom.annotation,
  }
}
