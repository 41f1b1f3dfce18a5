import ./drawing { draw, structure_of }

fn isotope_of(symbol: Str, difference: Int) -> Isotope {
  name = symbol.pad_end(3)
  structure_of(
    draw(symbol).replace("{name} 0", name + "{difference}".pad_start(2))
  ).atoms[0].isotope
}

test "a mass difference counts from the element's usual mass, if programs agree on one" {
  difference = each(-1, 1, 2)
  for entry in "B:11 C:12 N:14 O:16 F:19 Si:28 P:31 S:32 Cl:35 As:75 I:127".words() {
    (symbol, mass) = entry.cut(':')
    expect isotope_of(symbol, difference) == :mass(Mass((try (try mass).to_int()) + difference))
  }

  for symbol in "Se Te Br Fe".words() {
    expect isotope_of(symbol, difference) is :difference(kept) and kept == difference
  }
}
