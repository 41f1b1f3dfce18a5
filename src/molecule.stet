// A record's atoms and bonds. Atoms are numbered from 0 here, and from 1 in a file.
import ./columns { max_count }

pub type Index = u16 where it < max_count

// These ranges are the format's.
pub type Charge = i8 where -15 <= it <= 15
pub type Radical = u8 where it <= 3  // none, singlet, doublet or triplet
pub type Valence = u8 where it <= 14
pub type BondType = u8 where 1 <= it <= 8  // single, double, triple, aromatic, and four for queries
pub type BondOrder = u8 where it <= 8
pub type Mass = u16 where 1 <= it <= max_count
pub type MassDifference = i8 where -9 <= it <= 99

// The types of bond. Claims spell these numbers out instead, so that a slip here doesn't change
// them too.
pub const single = 1
pub const double = 2
pub const triple = 3
pub const aromatic = 4

pub type Isotope = natural | mass(Mass) | difference(MassDifference)

// What property lines say an atom stands for. It's only set in the copy of a molecule that
// `Record.annotated` makes for comparing, and is never written.
pub type Annotation = Frozen<List<u8>>

// An atom holds its own charge, radical and isotope, wherever the file gave them, so renumbering
// can't part it from them.
pub data Atom {
  coordinates: [u8],
  symbol: [u8; 3],  // padded with spaces
  charge: Charge,
  radical: Radical,
  isotope: Isotope,
  valence: Valence?,  // none unless the file states it
  annotation: Annotation? = none,
  other_columns: [u8],  // all that follows the charge, as it was read
}
  where coordinates.size == 30,
    not coordinates.has('\n') and not symbol.has('\n') and not other_columns.has('\n')

pub data Bond {
  first: Index,
  second: Index,
  kind: BondType,
  order_override: BondOrder? = none,  // none unless an M  ZBO line sets it. It's only compared.
  other_columns: [u8],
} where not other_columns.has('\n')

pub data Molecule { atoms: List<Atom>, bonds: List<Bond> }
  where atoms.size <= max_count and bonds.size <= max_count,
    every bond in bonds { bond.first < atoms.size and bond.second < atoms.size }
