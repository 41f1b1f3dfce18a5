// The little chemistry that's needed to see that two drawings show the same atom.
import ./molecule { Atom, Isotope, Mass }

// The elements that carry hydrogens without their being drawn. `mass` is what an atom line's mass
// difference counts from, and is none where programs disagree on it.
pub table Element | symbol: Str | outer_electrons: Int | can_expand: Bool | mass: Int? {
  boron           | "B  "       | 3                    | false            | 11
  carbon          | "C  "       | 4                    | false            | 12
  silicon         | "Si "       | 4                    | false            | 28
  nitrogen        | "N  "       | 5                    | false            | 14
  phosphorus      | "P  "       | 5                    | true             | 31
  arsenic         | "As "       | 5                    | true             | 75
  oxygen          | "O  "       | 6                    | false            | 16
  sulfur          | "S  "       | 6                    | true             | 32
  selenium        | "Se "       | 6                    | true             | none
  tellurium       | "Te "       | 6                    | true             | none
  fluorine        | "F  "       | 7                    | false            | 19
  chlorine        | "Cl "       | 7                    | false            | 35
  bromine         | "Br "       | 7                    | false            | none
  iodine          | "I  "       | 7                    | false            | 127
}

pub const hydrogen: [u8; 3] = ['H', ' ', ' ']

pub spec fn is_hydrogen(symbol: [u8; 3]) -> Bool {
  symbol[0] is 'H' | 'D' | 'T' and symbol[1] == ' ' and symbol[2] == ' '
}

pub fn is_carbon(atom: Atom) -> Bool { atom.symbol[..] == "C  ".bytes }

pub fn element_of(symbol: [u8]) -> Element? {
  Element.all.first_where(element => element.symbol.bytes == symbol)
}

// Returns the symbol and the isotope in one spelling, so that D is hydrogen of mass 2, and carbon
// with a mass difference of 1 is carbon of mass 13.
pub fn nuclide(atom: Atom) -> ([u8; 3], Isotope) {
  // The element never changes, and an isotope is never taken for the natural mix.
  claim if atom.symbol[..] == "D  ".bytes {
    result.0[..] == "H  ".bytes and result.1 == :mass(2)
  } else if atom.symbol[..] == "T  ".bytes {
    result.0[..] == "H  ".bytes and result.1 == :mass(3)
  } else {
    result.0 == atom.symbol
      and (result.1 == atom.isotope or (atom.isotope is :difference(_) and result.1 is :mass(_)))
  }

  if atom.symbol[..] == "D  ".bytes { return (hydrogen, :mass(2)) }
  if atom.symbol[..] == "T  ".bytes { return (hydrogen, :mass(3)) }
  if atom.isotope is :difference(difference) and mass_of(atom.symbol, difference) is some(mass) {
    return (atom.symbol, :mass(mass))
  }

  (atom.symbol, atom.isotope)
}

fn mass_of(symbol: [u8; 3], difference: Int) -> Mass? {
  usual = if symbol == hydrogen { 1 } else { try (try element_of(symbol)).mass }
  Mass.of(usual + difference)
}
