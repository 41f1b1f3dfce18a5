import random
import ./drawing { draw, drawn, structure_of, with_valence }

test "it doesn't matter whether ordinary hydrogens are drawn" {
  expect drawn("H O H", "1-2 2-3") == drawn("O")
  expect drawn("H Cl", "2-1") == drawn("Cl")
  expect drawn("C H O", "1-3 3-2") == drawn("C O", "1-2")
}

test "a hydrogen that changes the compound still counts" {
  expect drawn("Na H", "1-2") != drawn("Na")
  expect drawn("N C C C C H", "1:2 2:3 3:4 4:5 5:1 1-6")
    != drawn("N C C C C", "1:2 2:3 3:4 4:5 5:1")
  expect drawn("H H", "1-2").atoms.size == 2
  expect drawn("D O D", "1-2 2-3").atoms.size == 3
  expect drawn("B H B", "1-2 2-3").atoms.size == 3
  expect drawn("H:3").atoms.size == 1
}

test "a stated valence only matters if it changes the hydrogens" {
  expect structure_of(with_valence(draw("Na:3"), 15)) == drawn("Na:3")
  expect structure_of(with_valence(draw("C"), 4)) == drawn("C")
  expect structure_of(with_valence(draw("C"), 15)) != drawn("C")
}

test "an isotope is the same however it's spelled" {
  expect drawn("D") == drawn("H", "", "M  ISO  1   1   2")
  expect structure_of(draw("H").replace("H   0", "H   2")) == drawn("T")
  expect structure_of(draw("C").replace("C   0", "C   1")) == drawn("C", "", "M  ISO  1   1  13")
  expect drawn("C", "", "M  ISO  1   1  13") != drawn("C")
}

test "coordinates, wedges, parities and a bond's direction are left out" {
  moved = draw("C N", "2-1")
    .replace("0.0000 C   0  0", "1.5000 C   0  0  1")
    .replace("  2  1  1", "  2  1  1  6")
  expect structure_of(moved) == drawn("C N", "1-2")
}

test "any of a molecule's implied hydrogens can be drawn without changing it" (seed: u32) {
  var rng = random.new(seed), bonds = ""
  symbols = ["C", "C:4", "N", "N:3", "O", "O:5", "S", "P", "B:5", "Cl", "Na"]
  var atoms = List.filled_by(5, _ => Text(symbols[rng.below(symbols.size)]))
  for atom in 2..=5 {
    if rng.chance(0.8) {
      bonds.add("{1 + rng.below(atom - 1)}{Char("--=#:"[rng.below(5)])}{atom} ")
    }
  }

  bare = drawn(atoms.join(" "), bonds)
  for at, kind in bare.atoms {
    for _ in 0..rng.below(Int(kind.hydrogens) + 1) {
      atoms.push("H")
      bonds.add(if rng.chance(0.5) { "{at + 1}-{atoms.size} " } else { "{atoms.size}-{at + 1} " })
    }
  }

  expect drawn(atoms.join(" "), bonds) == bare
}
