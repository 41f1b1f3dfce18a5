// Says what a polymer's brackets make of the atoms inside them and of those just outside, and what
// an abbreviation makes of an atom that stands in for others.
import ./molecule { Atom, Bond, Index, Molecule }
import ./properties { Property, sgroup_in, values }
import ./structure { is_plain_hydrogen }

// Why a structure is being compared.
pub type Purpose = stripping | grouping

// What the property lines say of one Sgroup.
data Sgroup {
  kind: List<u8> = [],
  subtype: List<u8> = [],
  connectivity: List<u8> = copy "EU".bytes,  // "either or unknown", which is the format's default
  label: List<u8> = [],
  atoms: Set<Index> = Set(),
  listed_bonds: Set<Index> = Set(),
}

pub fn notes(all: [Property], molecule: Molecule, purpose: Purpose) -> List<(Index, List<u8>)> {
  sgroups = read_sgroups(all)
  label_notes(sgroups, molecule) + unit_notes(sgroups, molecule, purpose)
}

// Returns a note for each different label that a placeholder is abbreviated by.
fn label_notes(sgroups: Map<Int, Sgroup>, molecule: Molecule) -> List<(Index, List<u8>)> {
  var found = Set<(Index, List<u8>)>()
  for _, sgroup in sgroups {
    if sgroup.kind != "SUP".bytes or sgroup.label.is_empty() { continue }
    for atom in sgroup.atoms {
      if is_placeholder(molecule.atoms[atom]) { found.add((atom, concat(["SUP\t", sgroup.label]))) }
    }
  }

  found.keys()
}

// Such an atom stands for a group that isn't drawn, so only a label can say which.
fn is_placeholder(atom: Atom) -> Bool { atom.symbol[..] is ['*' | 'A' | 'R', ' ', ' '] }

// Returns a note for each atom of a unit, and for both atoms of each bond that its brackets cut.
// The second kind shows where two units meet, and keeps a hydrogen that's an end group from being
// counted as one of the unit's own.
fn unit_notes(
  sgroups: Map<Int, Sgroup>,
  molecule: Molecule,
  purpose: Purpose,
) -> List<(Index, List<u8>)> {
  var found = List<(Index, List<u8>)>()
  for _, sgroup in sgroups {
    cut = sgroup.cut_bonds(molecule)
    held = sgroup.unit_atoms(molecule, purpose, cuts_a_bond: not cut.is_empty()) else continue

    unit = [sgroup.kind, sgroup.subtype, sgroup.connectivity, sgroup.label].join("\t")
    for atom in held { found.push((atom, unit)) }
    for bond in cut {
      for atom in [bond.first, bond.second] { found.push((atom, concat(["cut by ", unit]))) }
    }
  }

  found
}

// Returns the atoms that are noted as a polymer's unit, or none if the brackets aren't a polymer's.
fn Sgroup.unit_atoms(
  self,
  molecule: Molecule,
  purpose: Purpose,
  cuts_a_bond: Bool,
) -> List<Index>? {
  match @kind.utf8() else "" {
    // Abbreviations, multiples and data aren't a polymer's brackets.
    "SUP" | "MUL" | "DAT" | "" => none
    // These are only used for polymers, which may be drawn as whole monomers.
    "MON" | "MER" | "COP" | "CRO" | "GRA" | "MOD" => @without_hydrogens(molecule)
    // Once the salts are gone, these are a polymer's too, even if hydrogens are all that they hold.
    "SRU" if purpose is :grouping => {
      others = @without_hydrogens(molecule)
      if others.is_empty() { @atoms.keys() } else { others }
    }
    // Otherwise brackets may just give an amount, as around the water in "x H2O".
    else => if cuts_a_bond { @without_hydrogens(molecule) } else { none }
  }
}

// A note would keep a drawn hydrogen from being counted on its atom, like an implied one.
fn Sgroup.without_hydrogens(self, molecule: Molecule) -> List<Index> {
  @atoms.keys().filter(atom => not is_plain_hydrogen(molecule.atoms[atom]))
}

// Writers may leave out M  SBL. But they also leave a unit's own hydrogens out of M  SAL, so a bond
// to a hydrogen is only cut if it's listed.
fn Sgroup.cut_bonds(self, molecule: Molecule) -> List<Bond> {
  from molecule

  var cut = List<Bond>()
  for at, bond in molecule.bonds {
    if @listed_bonds.has(Index(at))
        or (@atoms.has(bond.first) != @atoms.has(bond.second)
          and not [bond.first, bond.second].any(end => is_plain_hydrogen(molecule.atoms[end]))) {
      cut.push(bond)
    }
  }

  cut
}

fn read_sgroups(all: [Property]) -> Map<Int, Sgroup> {
  var sgroups = Map<Int, Sgroup>()
  for property in all {
    if property.layout is :sgroup_label and property.sgroup() is some(number) {
      sgroups.get_or_insert(number, Sgroup {}).label.extend(property.rest.trim())
    }

    for parts in property.entries {
      number = (property.sgroup() else sgroup_in(parts)) else continue
      edit sgroup = sgroups.get_or_insert(number, Sgroup {})
      match (property.layout, parts.last()) {
        (:sgroup_type, _) => sgroup.kind = values(parts)
        (:sgroup_subtype, _) => sgroup.subtype = values(parts)
        (:sgroup_connectivity, _) => sgroup.connectivity = values(parts)
        (:sgroup_atoms, some(:atom(at))) => sgroup.atoms.add(at)
        (:sgroup_bonds, some(:bond(at))) => sgroup.listed_bonds.add(at)
        else => {}
      }
    }
  }

  sgroups
}
