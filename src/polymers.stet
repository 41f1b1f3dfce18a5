// Says what a polymer's brackets make of the atoms inside them, and of those just outside.
import ./molecule { Bond, Index, Molecule }
import ./properties { Property, sgroup_in, values }
import ./structure { is_plain_hydrogen }

// What the property lines say of one Sgroup.
data Sgroup {
  kind: List<u8> = [],
  subtype: List<u8> = [],
  connectivity: List<u8> = copy "EU".bytes,  // "either or unknown", which is the format's default
  label: List<u8> = [],
  atoms: Set<Index> = Set(),
  listed_bonds: Set<Index> = Set(),
}

// Returns a note for each atom of a unit, and for both atoms of each bond that its brackets cut.
// The second kind shows where two units meet, and keeps a hydrogen that's an end group from being
// counted as one of the unit's own.
pub fn notes(all: [Property], molecule: Molecule) -> List<(Index, List<u8>)> {
  var found = List<(Index, List<u8>)>()
  for _, sgroup in read_sgroups(all) {
    cut = sgroup.cut_bonds(molecule)
    if not is_unit(sgroup.kind, cuts_a_bond: not cut.is_empty()) { continue }

    unit = [sgroup.kind, sgroup.subtype, sgroup.connectivity, sgroup.label].join("\t")
    for atom in sgroup.atoms {
      // A note would keep a drawn hydrogen from being counted on its atom, like an implied one.
      if not is_plain_hydrogen(molecule.atoms[atom]) { found.push((atom, unit)) }
    }

    for bond in cut {
      for atom in [bond.first, bond.second] { found.push((atom, concat(["cut by ", unit]))) }
    }
  }

  found
}

fn is_unit(kind: [u8], cuts_a_bond: Bool) -> Bool {
  match kind.utf8() else "" {
    // Abbreviations, multiples and data only change how atoms are shown.
    "SUP" | "MUL" | "DAT" | "" => false
    // These are only used for polymers, which may be drawn as whole monomers.
    "MON" | "MER" | "COP" | "CRO" | "GRA" | "MOD" => true
    // Other brackets may just give an amount, as around the water in "x H2O".
    else => cuts_a_bond
  }
}

// Writers may leave out M  SBL. But they also leave a unit's own hydrogens out of M  SAL, so a bond
// to a hydrogen is only cut if it's listed.
fn Sgroup.cut_bonds(self, molecule: Molecule) -> List<Bond> {
  from molecule

  var cut = List<Bond>()
  for at, bond in molecule.bonds {
    if @listed_bonds.has(Index(at))
        or (@atoms.has(bond.first) != @atoms.has(bond.second)
          and not [bond.first, bond.second].any(end => is_plain_hydrogen(molecule.atoms[end]))) {
      cut.push(bond)
    }
  }

  cut
}

fn read_sgroups(all: [Property]) -> Map<Int, Sgroup> {
  var sgroups = Map<Int, Sgroup>()
  for property in all {
    if property.layout is :sgroup_label and property.sgroup() is some(number) {
      sgroups.get_or_insert(number, Sgroup {}).label.extend(property.rest.trim())
    }

    for parts in property.entries {
      number = (property.sgroup() else sgroup_in(parts)) else continue
      edit sgroup = sgroups.get_or_insert(number, Sgroup {})
      match (property.layout, parts.last()) {
        (:sgroup_type, _) => sgroup.kind = values(parts)
        (:sgroup_subtype, _) => sgroup.subtype = values(parts)
        (:sgroup_connectivity, _) => sgroup.connectivity = values(parts)
        (:sgroup_atoms, some(:atom(at))) => sgroup.atoms.add(at)
        (:sgroup_bonds, some(:bond(at))) => sgroup.listed_bonds.add(at)
        else => {}
      }
    }
  }

  sgroups
}
