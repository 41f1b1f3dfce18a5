// The whole rule for how many hydrogens an atom has, beyond those that are drawn.
import ./carbon_rings
import ./elements
import ./molecule { Atom, Bond, Molecule, aromatic, double, triple }

// What's implied on a sulfur or selenium with an aromatic bond. Two such bonds add up to three, so
// by its valence, thiophene's sulfur is given a hydrogen to make four. One that's full gets none.
pub type AromaticSulfur = by_valence | full

spec fn used_halves_at(bonds: [Bond], at: Int, atom: Atom) -> Int {
  bonds.sum(bond => {
    by_type = if bond.kind <= 3 { 2 * bond.kind } else if bond.kind == 4 { 3 } else { 2 }
    halves = if bond.order_override == 0 and atom.valence is none { 0 } else { by_type }
    (if bond.first == at { halves } else { 0 }) + (if bond.second == at { halves } else { 0 })
  })
}

// Returns the number for each atom.
pub fn counts(molecule: Molecule, sulfur: AromaticSulfur) -> List<u16> {
  claim result.size == molecule.atoms.size
  claim every at, atom in molecule.atoms {
    is_sulfur = atom.symbol[..] == "S  ".bytes or atom.symbol[..] == "Se ".bytes
    is_aromatic = molecule.bonds.any(bond => {
      bond.kind == 4
        and (bond.first == at or bond.second == at)
        and not (bond.order_override == 0 and atom.valence is none)
    })

    if sulfur is :full and is_sulfur and is_aromatic {
      result[at] == 0
    } else {
      result[at]
        == unused_valence(atom, used_halves_at(molecule.bonds, at, atom) / 2)
          + Int(is_ring_ion(molecule, at))
    }
  }

  halves = used_halves(molecule)
  List.filled_by(molecule.atoms.size, at => {
    if sulfur is :full and is_aromatic_sulfur(molecule, at) { return u16(0) }
    u16(unused_valence(molecule.atoms[at], halves[at] / 2) + Int(is_ring_ion(molecule, at)))
  })
}

// Returns how much of each atom's valence its bonds use, in halves.
fn used_halves(molecule: Molecule) -> List<Int> {
  claim result.size == molecule.atoms.size
  claim every at, halves in result {
    halves == used_halves_at(molecule.bonds, at, molecule.atoms[at])
  }

  var used = List.filled(molecule.atoms.size, 0)
  for done, bond in molecule.bonds {
    invariant every at, halves in used {
      halves == used_halves_at(molecule.bonds[..done], at, molecule.atoms[at])
    }

    used[bond.first] += halves_used_by(bond, molecule.atoms[bond.first])
    used[bond.second] += halves_used_by(bond, molecule.atoms[bond.second])
  }

  used
}

// An aromatic bond counts as one and a half, and a query bond as single. A bond that M  ZBO sets to
// an order other than 0 still counts by its type.
fn halves_used_by(bond: Bond, atom: Atom) -> Int {
  if not uses_valence(bond, atom) { return 0 }
  if bond.kind == double { return 4 }
  if bond.kind == triple { return 6 }
  if bond.kind == aromatic { 3 } else { 2 }
}

// A bond of order 0 takes the place of no hydrogen. But a stated valence is taken to include it.
fn uses_valence(bond: Bond, atom: Atom) -> Bool {
  bond.order_override != 0 or atom.valence is not none
}

// Returns what's left of the atom's stated or usual valence, when its bonds use `bonded`.
fn unused_valence(atom: Atom, bonded: Int) -> Int {
  if atom.valence is some(stated) { return max(stated - bonded, 0) }

  element = elements.element_of(atom.symbol) else return 0
  used = bonded + unshared_electrons(atom.radical)
  electrons = element.outer_electrons - atom.charge
  var valence = min(electrons, 8 - electrons)
  while element.can_expand and valence < used and valence + 2 <= electrons { valence += 2 }
  max(valence - used, 0)
}

table unshared_electrons(radical: u8) -> Int {
  0    => 0
  2    => 1
  else => 2
}

// Whether this is the charged carbon of an ion such as cyclopentadienide or tropylium, with its
// hydrogen neither drawn nor given by a stated valence. Its two aromatic bonds add up to all of its
// valence, but the rest of its ring takes the double bonds, so it has a hydrogen. In the phenyl
// anion's ring of six, one double bond is its own, and it has none.
fn is_ring_ion(molecule: Molecule, at: Size) -> Bool {
  atom = molecule.atoms[at]
  atom.charge is 1 | -1
    and elements.is_carbon(atom)
    and atom.radical == 0
    and atom.valence is none
    and molecule.bonds.count(bond => bond.first == at or bond.second == at) == 2
    and carbon_rings.is_in_ring_of_five_or_seven(molecule, at)
}

// Selenium counts as sulfur here.
fn is_aromatic_sulfur(molecule: Molecule, at: Size) -> Bool {
  atom = molecule.atoms[at]
  (atom.symbol[..] == "S  ".bytes or atom.symbol[..] == "Se ".bytes)
    and molecule.bonds.any(bond => {
      bond.kind == aromatic and (bond.first == at or bond.second == at) and uses_valence(bond, atom)
    })
}
