import ./drawing { draw, drawn, structure_of }

// How many hydrogens a lone atom has with a charge of -1, 0 and +1, as in OH-, H2O and H3O+.
test "each element has the hydrogens of its hydride" {
  for (symbols, expected) in [
    ("B", [4, 3, 2]),
    ("C Si", [3, 4, 3]),
    ("N P As", [2, 3, 4]),
    ("O S Se Te", [1, 2, 3]),
    ("F Cl Br I", [0, 1, 2]),
    ("H Na Ca Fe Co", [0, 0, 0]),
  ] {
    for symbol in symbols.words() {
      atoms = drawn("{symbol}:5 {symbol} {symbol}:3").atoms
      expect atoms.map(atom => Int(atom.hydrogens)) == expected[..]
    }
  }
}

test "only the heavier elements of groups 15 and 16 take a higher valence" {
  for (symbols, expected) in [("P As", 1), ("N", 0)] {
    for symbol in symbols.words() {
      expect drawn("{symbol} O C C", "1=2 1-3 1-4").atoms[0].hydrogens == expected
    }
  }

  for (symbols, expected) in [("S Se Te", 1), ("O B F Cl Br I", 0)] {
    for symbol in symbols.words() {
      expect drawn("{symbol} O C", "1=2 1-3").atoms[0].hydrogens == expected
    }
  }
}

test "a radical takes the place of one hydrogen or two" {
  carbons = drawn("C C C", "", "M  RAD  3   1   1   2   2   3   3")
  expect carbons.atoms.map(atom => Int(atom.hydrogens)) == [2, 3, 2]
}

fn isotope_of(symbol: Str, difference: Int) -> Isotope {
  name = symbol.pad_end(3)
  structure_of(
    draw(symbol).replace("{name} 0", name + "{difference}".pad_start(2))
  ).atoms[0].isotope
}

test "a mass difference counts from the element's usual mass, if programs agree on one" {
  difference = each(-1, 1, 2)
  for entry in "B:11 C:12 N:14 O:16 F:19 Si:28 P:31 S:32 Cl:35 As:75 I:127".words() {
    (symbol, mass) = entry.cut(':')
    expect isotope_of(symbol, difference) == :mass(Mass((try (try mass).to_int()) + difference))
  }

  for symbol in "Se Te Br Fe".words() {
    expect isotope_of(symbol, difference) is :difference(kept) and kept == difference
  }
}
