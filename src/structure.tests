import random
import ./comparison { Comparison }
import ./drawing { draw, drawn, molecule_of, structure_of, three }

fn hydrogens(structure: Structure) -> List<Int> { structure.atoms.map(atom => Int(atom.hydrogens)) }

test "hydrogens are implied by the usual valences" {
  expect hydrogens(drawn("C C O O", "1-2 2=3 2-4")) == [3, 0, 0, 1]
  expect hydrogens(drawn("C N", "1#2")) == [1, 0]
  expect hydrogens(drawn("N:3 Cl:5 Cl O:5 B:5 C:4 Na")) == [4, 0, 1, 1, 4, 3, 0]
  expect hydrogens(drawn("P O O O", "1=2 1-3 1-4")) == [1, 0, 1, 1]
  expect hydrogens(drawn("S O O O C", "1=2 1=3 1-4 1-5")) == [0, 0, 0, 1, 3]
  expect hydrogens(drawn("N C C C C C", "1:2 2:3 3:4 4:5 5:6 6:1")) == [0, 1, 1, 1, 1, 1]
}

test "it doesn't matter whether ordinary hydrogens are drawn" {
  expect drawn("H O H", "1-2 2-3") == drawn("O")
  expect drawn("H Cl", "2-1") == drawn("Cl")
  expect drawn("C H O", "1-3 3-2") == drawn("C O", "1-2")
}

test "a hydrogen that changes the compound still counts" {
  expect drawn("Na H", "1-2") != drawn("Na")
  expect drawn("N C C C C H", "1:2 2:3 3:4 4:5 5:1 1-6")
    != drawn("N C C C C", "1:2 2:3 3:4 4:5 5:1")
  expect drawn("H H", "1-2").atoms.size == 2
  expect drawn("D O D", "1-2 2-3").atoms.size == 3
  expect drawn("B H B", "1-2 2-3").atoms.size == 3
  expect drawn("H:3").atoms.size == 1
}

test "a stated valence only matters if it changes the hydrogens" {
  expect structure_of(draw("Na:3").replace("Na  0  3", "Na  0  3  0  0  0 15")) == drawn("Na:3")
  expect structure_of(draw("C").replace("C   0  0", "C   0  0  0  0  0  4")) == drawn("C")
  expect structure_of(draw("C").replace("C   0  0", "C   0  0  0  0  0 15")) != drawn("C")
}

test "an isotope is the same however it's spelled" {
  expect drawn("D") == drawn("H", "", "M  ISO  1   1   2")
  expect structure_of(draw("H").replace("H   0", "H   2")) == drawn("T")
  expect structure_of(draw("C").replace("C   0", "C   1")) == drawn("C", "", "M  ISO  1   1  13")
  expect drawn("C", "", "M  ISO  1   1  13") != drawn("C")
}

test "coordinates, wedges, parities and a bond's direction are left out" {
  moved = draw("C N", "2-1")
    .replace("0.0000 C   0  0", "1.5000 C   0  0  1")
    .replace("  2  1  1", "  2  1  1  6")
  expect structure_of(moved) == drawn("C N", "1-2")
}

test "any of a molecule's implied hydrogens can be drawn without changing it" (seed: u32) {
  var rng = random.new(seed), bonds = ""
  symbols = ["C", "C:4", "N", "N:3", "O", "O:5", "S", "P", "B:5", "Cl", "Na"]
  var atoms = List.filled_by(5, _ => Text(symbols[rng.below(symbols.size)]))
  for atom in 2..=5 {
    if rng.chance(0.8) {
      bonds.add("{1 + rng.below(atom - 1)}{Char("--=#:"[rng.below(5)])}{atom} ")
    }
  }

  bare = drawn(atoms.join(" "), bonds)
  for at, kind in bare.atoms {
    for _ in 0..rng.below(Int(kind.hydrogens) + 1) {
      atoms.push("H")
      bonds.add(if rng.chance(0.5) { "{at + 1}-{atoms.size} " } else { "{atoms.size}-{at + 1} " })
    }
  }

  expect drawn(atoms.join(" "), bonds) == bare
}

fn first_hydrogens(comparison: Comparison, text: Str) -> Int {
  comparison.structure(molecule_of(text)).atoms[0].hydrogens
}

// States the first atom's valence.
fn with_valence(text: Str, valence: Int) -> Text {
  var lines = text.lines().map(line => Text(line))
  lines[4].add("  0  0  0{three(valence)}")
  lines.join("\n")
}

test "a bond of order 0 takes no hydrogen's place, unless the valence is stated" {
  (comparison, sign) = (each(Comparison.all), each("-", "=", "#", ":"))
  for atom in "B C C:5 C:4 N N:3 O O:5 P S Se Cl".words() {
    for others in ["", "1-3", "1=3", "1-3 1-4", "1:3 1:4", "1-3 1-4 1-5"] {
      (atoms, bonds) = ("{atom} Pt C C C", "1{sign}2 {others}")
      for order in 0..=8 {
        set = draw(atoms, bonds, "M  ZBO  1   1   {order}")
        counts_as = draw(atoms, if order == 0 { others } else { bonds })
        expect first_hydrogens(comparison, set) == first_hydrogens(comparison, counts_as)
        expect first_hydrogens(comparison, with_valence(set, 4))
          == first_hydrogens(comparison, with_valence(draw(atoms, bonds), 4))
      }
    }
  }
}

// The model: tries every way of going on from the path, along the given bonds.
fn closes_ring(path: [Int], bonds: [(Int, Int)], sizes: [Int]) -> Bool {
  last = path[path.size - 1]
  bonds.any(((first, second)) => {
    if first != last and second != last { return false }
    next = first + second - last
    if next == path[0] { return sizes.has(path.size) }
    not path.has(next) and closes_ring(path + [next], bonds, sizes)
  })
}

test "a charged carbon has a hydrogen just if it's in an aromatic ring of five or seven carbons" (
  seed: u32,
) {
  var rng = random.new(seed), pairs = List<(Int, Int)>()
  size = each(3..=9)
  for at in 1..=size {
    pairs.push(if at < size { (at, at + 1) } else { (1, size) })
  }

  // Other bonds fuse more rings to this one, or hang atoms from it.
  for second in 3..=size + 2 {
    for first in 2..second {
      if rng.chance(0.15) { pairs.push_unique((first, second)) }
    }
  }

  rng.shuffle(edit pairs)
  others = List.filled_by(size + 1, _ => if rng.chance(0.9) { "C" } else { "N" })
  signs = pairs.map(_ => if rng.chance(0.9) { ":" } else { "-" })
  var bonds = "", ring_bonds = List<(Int, Int)>(), has_room = false
  for at, (first, second) in pairs {
    bonds.add(
      if rng.chance(0.5) { "{first}{signs[at]}{second} " } else { "{second}{signs[at]}{first} " }
    )

    // A single bond leaves room for a hydrogen anyway.
    if first == 1 and signs[at] == "-" { has_room = true }
    if signs[at] == ":" and [first, second].all(atom => atom == 1 or others[atom - 2] == "C") {
      ring_bonds.push((first, second))
    }
  }

  expected = has_room or closes_ring([1], ring_bonds, [5, 7])
  for ion in ["C:3", "C:5"] {
    expect drawn("{ion} {others.join(" ")}", bonds).atoms[0].hydrogens == u16(Int(expected))
  }
}

test "no other atom gains a hydrogen from such a ring" {
  (others, ring) =
    each(("C C C C", "1:2 2:3 3:4 4:5 5:1"), ("C C C C C C", "1:2 2:3 3:4 4:5 5:6 6:7 7:1"))
  last = others.words().count() + 2
  ion = "C:5 {others}"
  for (text, expected) in [
    (draw(ion, ring), 1),
    (draw(ion, ring, "M  ISO  2   1  13   2  13"), 1),
    (draw("{ion} H", "{ring} 1-{last}"), 1),
    (draw("C {others}", ring), 1),
    (with_valence(draw(ion, ring), 4), 1),
    (with_valence(draw(ion, ring), 3), 0),
    (draw("C:2 {others}", ring), 0),
    (draw("C:6 {others}", ring), 0),
    (draw("Si:5 {others}", ring), 0),
    (draw("N:5 {others}", ring), 0),
    (draw(ion, ring, "M  CHG  1   1  -1\nM  RAD  1   1   2"), 0),
    (draw("{ion} C", "{ring} 1-{last}"), 0),
    (draw("{ion} D", "{ring} 1-{last}"), 0),
    (draw("{ion} Fe", "1-{last} {ring}", "M  ZBO  1   1   0"), 0),
    (draw("{ion} Fe", "2-{last} {ring}", "M  ZBO  1   1   0"), 1),
    (draw(ion, ring, "M  ZBO  1   3   0"), 0),
    (draw(ion, ring, "M  ZBO  1   3   1"), 0),
  ] {
    expect first_hydrogens(:as_drawn, text) == expected
  }
}
