import ./drawing { draw, drawn, molecule_of, same, with_valence }

fn parent_of(atoms: Str, bonds: Str = "", lines: Str = "") -> Structure {
  text = draw(atoms, bonds, lines)
  of(molecule_of(text))
}

fn is_own_parent(atoms: Str, bonds: Str = "", lines: Str = "") -> Bool {
  parent_of(atoms, bonds, lines) == drawn(atoms, bonds, lines)
}

test "a negative nitrogen, oxygen, sulfur or halogen gains a hydrogen for each unit" {
  expect parent_of("N:5 O:5 S:5 F:5 Cl:5 Br:5 I:5") == drawn("N O S F Cl Br I")
  expect parent_of("N:6 N:7 O:6 S:6") == drawn("N N O S")
}

test "a positive nitrogen loses one ordinary hydrogen, drawn or implied" {
  expect parent_of("N:3") == drawn("N")
  expect parent_of("N:3 C C C H", "1-2 1-3 1-4 1-5") == drawn("N C C C", "1-2 1-3 1-4")
  expect parent_of("N:3 D D D", "1-2 1-3 1-4") == drawn("N D D D", "1-2 1-3 1-4")
}

test "every other charge stays" {
  expect is_own_parent("C:5 B:5 P:5 Se:5 H:5 Fe:5 Si:5 In:5 Os:5")
  expect is_own_parent("Na:3 Ni:3 C:3 O:3 S:3 P:3 H:3 N:2")
  expect is_own_parent("N:3 C C C C", "1-2 1-3 1-4 1-5")
  expect is_own_parent("N:3 D D D D", "1-2 1-3 1-4 1-5")
  expect is_own_parent("N:3 C C C H", "1-2 1-3 1-4 1-5", "A    5\nBn")
}

test "an atom keeps its isotope, radical and alias when it gains or loses a proton" {
  line = each("M  ISO  1   1  15", "M  RAD  1   1   2", "A    1\nNBoc")
  (charge, neutral) = (each(" -1", "  1"), drawn("N", "", line))
  expect parent_of("N", "", "M  CHG  1   1 {charge}\n{line}") == neutral
  expect neutral != parent_of("N")
}

test "a nitro or nitrate group counts as drawn with charges" {
  nitromethane = drawn("C N:3 O O", "1-2 2=3 2-4")
  expect same(parent_of("C N O O", "1-2 2=3 2=4"), nitromethane)
  expect same(parent_of("O O N C", "3=1 2=3 4-3"), nitromethane)
  expect same(parent_of("C N:3 O O:5", "1-2 2=3 2-4"), nitromethane)

  nitrate = parent_of("O:5 N:3 O O:5", "1-2 2=3 2-4")
  expect same(parent_of("O:5 N O O", "1-2 2=3 2=4"), nitrate)
  expect same(parent_of("O N O O", "1-2 2=3 2=4"), nitrate)

  expect same(
    parent_of("O O N C N O O", "1=3 2=3 3-4 4-5 5=6 5=7"),
    parent_of("O O N C N:3 O O:5", "1=3 2=3 3-4 4-5 5=6 5-7"),
  )

  expect same(parent_of("H N O O", "1-2 2=3 2=4"), parent_of("H N:3 O O:5", "1-2 2=3 2-4"))
}

test "a nitro group is only redrawn if its oxygens are alike" {
  (bonds, both) = ("1-2 2=3 2=4", "M  ISO  2   3  18   4  18")
  expect same(parent_of("C N O O", bonds, both), parent_of("C N:3 O O:5", "1-2 2=3 2-4", both))
  for line in ["M  ISO  1   3  18", "M  ISO  1   4  18", "A    3\nX", "M  RAD  1   4   2"] {
    expect is_own_parent("C N O O", bonds, line)
  }
}

test "what only looks like a nitro group isn't redrawn" {
  expect is_own_parent("O N O", "1=2 2=3")
  expect is_own_parent("O N:3 O", "1=2 2=3")
  expect is_own_parent("O N O O", "1=2 2=3 2=4")
  expect is_own_parent("C N O O C", "1-2 2=3 2=4 2-5")
  expect is_own_parent("C N O O C C", "1-2 2=3 2=4 3-5 4-6")
  expect is_own_parent("C N O O H H", "1-2 2=3 2=4 3-5 4-6")
  expect is_own_parent("C N O O", "1-2 2=3 2=4", "M  ZBO  2   2   0   3   0")
  for atoms in ["C P O O", "C N S S", "C N:3 O O", "C N O:3 O:3"] {
    expect is_own_parent(atoms, "1-2 2=3 2=4")
  }
}

const kekule = "1=2 2-3 3=4 4-5 5=6 6-1"

test "a ring's drawings match, and its hydrogens still count" {
  (atoms, methyls) = ("C C C C C C C C", "1-7 2-8")
  xylene = parent_of(atoms, "{kekule} {methyls}")
  expect same(xylene, parent_of(atoms, "1-2 2=3 3-4 4=5 5-6 6=1 {methyls}"))
  expect same(xylene, parent_of(atoms, "1:2 2:3 3:4 4:5 5:6 6:1 {methyls}"))
  expect not same(xylene, parent_of(atoms, "1=2 2-3 3=4 4-5 5-6 6-1 {methyls}"))
  expect same(
    parent_of("C ".repeat(10), "{kekule} 1-7 7=8 8-9 9=10 10-2"),
    parent_of("C ".repeat(10), "1:2 2:3 3:4 4:5 5:6 6:1 1:7 7:8 8:9 9:10 10:2"),
  )
}

test "no hydrogen is implied on a sulfur or selenium with aromatic bonds" {
  (plain, circled) = ("1-2 2=3 3-4 4=5 5-1", "1:2 2:3 3:4 4:5 5:1")
  for symbol in ["S", "Se", "O"] {
    atoms = "{symbol} C C C C"
    expect same(parent_of(atoms, plain), parent_of(atoms, circled))
    expect not same(parent_of(atoms, plain), parent_of("{atoms} H", "{circled} 1-6"))
  }

  expect not same(parent_of("Te C C C C", plain), parent_of("Te C C C C", circled))
  expect parent_of("C S S", "1:2 3:1").atoms.map(atom => Int(atom.hydrogens)) == [1, 0, 0]
  expect is_own_parent("S C C", "1-2 2:3")

  stated = with_valence(draw("S C C C C", circled), 4)
  expect same(of(molecule_of(stated)), parent_of("S C C C C", plain))
}

// No hydrogen is implied on an X, so only the type of the bond from 1 to 2 tells these apart.
fn with_first_bond(kind: Int, other_bonds: Str, lines: Str = "") -> Structure {
  text = draw("X X X X X X", "1-2 {other_bonds}", lines).replace("  1  2  1", "  1  2  {kind}")
  of(molecule_of(text))
}

test "only single, double and aromatic bonds in a ring match another type" {
  (first, second) = (each(1..9), each(1..9))
  ring = "2-3 3-1"
  expect same(with_first_bond(first, ring), with_first_bond(second, ring))
    == (first == second or (first is 1 | 2 | 4 and second is 1 | 2 | 4))

  between_rings = "1-3 3-4 4-1 2-5 5-6 6-2"
  for (bonds, lines) in [("", ""), (between_rings, ""), (ring, "M  ZBO  1   1   0")] {
    expect same(with_first_bond(first, bonds, lines), with_first_bond(second, bonds, lines))
      == (first == second)
  }
}

test "any kind of bond can close a ring" {
  (bonds, lines) = each(("2-3 3#1", ""), ("2-3 3-1", "M  ZBO  1   3   0"))
  expect same(with_first_bond(1, bonds, lines), with_first_bond(2, bonds, lines))
}
