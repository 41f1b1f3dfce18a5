import ./drawing { draw, drawn, lines_of }
import ./record

fn parent_of(atoms: Str, bonds: Str = "", lines: Str = "") -> Structure {
  text = draw(atoms, bonds, lines)
  of(record.read(lines_of(text)).tables.molecule)
}

fn is_own_parent(atoms: Str, bonds: Str = "", lines: Str = "") -> Bool {
  parent_of(atoms, bonds, lines) == drawn(atoms, bonds, lines)
}

test "a negative nitrogen, oxygen, sulfur or halogen gains a hydrogen for each unit" {
  expect parent_of("N:5 O:5 S:5 F:5 Cl:5 Br:5 I:5") == drawn("N O S F Cl Br I")
  expect parent_of("N:6 N:7 O:6 S:6") == drawn("N N O S")
}

test "a positive nitrogen loses one ordinary hydrogen, drawn or implied" {
  expect parent_of("N:3") == drawn("N")
  expect parent_of("N:3 C C C H", "1-2 1-3 1-4 1-5") == drawn("N C C C", "1-2 1-3 1-4")
  expect parent_of("N:3 D D D", "1-2 1-3 1-4") == drawn("N D D D", "1-2 1-3 1-4")
}

test "every other charge stays" {
  expect is_own_parent("C:5 B:5 P:5 Se:5 H:5 Fe:5 Si:5 In:5 Os:5")
  expect is_own_parent("Na:3 Ni:3 C:3 O:3 S:3 P:3 H:3 N:2")
  expect is_own_parent("N:3 C C C C", "1-2 1-3 1-4 1-5")
  expect is_own_parent("N:3 D D D D", "1-2 1-3 1-4 1-5")
  expect is_own_parent("N:3 C C C H", "1-2 1-3 1-4 1-5", "A    5\nBn")
}

test "an atom keeps its isotope, radical and alias when it gains or loses a proton" {
  line = each("M  ISO  1   1  15", "M  RAD  1   1   2", "A    1\nNBoc")
  (charge, neutral) = (each(" -1", "  1"), drawn("N", "", line))
  expect parent_of("N", "", "M  CHG  1   1 {charge}\n{line}") == neutral
  expect neutral != parent_of("N")
}
