import random
import ./comparison { Comparison }
import ./drawing { draw, drawn, molecule_of, with_valence }
import ./structure { Structure }

fn hydrogens(structure: Structure) -> List<Int> { structure.atoms.map(atom => Int(atom.hydrogens)) }

fn first_hydrogens(comparison: Comparison, text: Str) -> Int {
  comparison.structure(molecule_of(text)).atoms[0].hydrogens
}

test "hydrogens are implied by the usual valences" {
  expect hydrogens(drawn("C C O O", "1-2 2=3 2-4")) == [3, 0, 0, 1]
  expect hydrogens(drawn("C N", "1#2")) == [1, 0]
  expect hydrogens(drawn("N:3 Cl:5 Cl O:5 B:5 C:4 Na")) == [4, 0, 1, 1, 4, 3, 0]
  expect hydrogens(drawn("P O O O", "1=2 1-3 1-4")) == [1, 0, 1, 1]
  expect hydrogens(drawn("S O O O C", "1=2 1=3 1-4 1-5")) == [0, 0, 0, 1, 3]
  expect hydrogens(drawn("N C C C C C", "1:2 2:3 3:4 4:5 5:6 6:1")) == [0, 1, 1, 1, 1, 1]
}

// How many hydrogens a lone atom has with a charge of -1, 0 and +1, as in OH-, H2O and H3O+.
test "each element has the hydrogens of its hydride" {
  for (symbols, expected) in [
    ("B", [4, 3, 2]),
    ("C Si", [3, 4, 3]),
    ("N P As", [2, 3, 4]),
    ("O S Se Te", [1, 2, 3]),
    ("F Cl Br I", [0, 1, 2]),
    ("H Na Ca Fe Co", [0, 0, 0]),
  ] {
    for symbol in symbols.words() {
      atoms = drawn("{symbol}:5 {symbol} {symbol}:3").atoms
      expect atoms.map(atom => Int(atom.hydrogens)) == expected[..]
    }
  }
}

test "only the heavier elements of groups 15 and 16 take a higher valence" {
  for (symbols, expected) in [("P As", 1), ("N", 0)] {
    for symbol in symbols.words() {
      expect drawn("{symbol} O C C", "1=2 1-3 1-4").atoms[0].hydrogens == expected
    }
  }

  for (symbols, expected) in [("S Se Te", 1), ("O B F Cl Br I", 0)] {
    for symbol in symbols.words() {
      expect drawn("{symbol} O C", "1=2 1-3").atoms[0].hydrogens == expected
    }
  }
}

test "a radical takes the place of one hydrogen or two" {
  carbons = drawn("C C C", "", "M  RAD  3   1   1   2   2   3   3")
  expect carbons.atoms.map(atom => Int(atom.hydrogens)) == [2, 3, 2]
}

test "a bond of order 0 takes no hydrogen's place, unless the valence is stated" {
  (comparison, sign) = (each(Comparison.all), each("-", "=", "#", ":"))
  for atom in "B C C:5 C:4 N N:3 O O:5 P S Se Cl".words() {
    for others in ["", "1-3", "1=3", "1-3 1-4", "1:3 1:4", "1-3 1-4 1-5"] {
      (atoms, bonds) = ("{atom} Pt C C C", "1{sign}2 {others}")
      for order in 0..=8 {
        set = draw(atoms, bonds, "M  ZBO  1   1   {order}")
        counts_as = draw(atoms, if order == 0 { others } else { bonds })
        expect first_hydrogens(comparison, set) == first_hydrogens(comparison, counts_as)
        expect first_hydrogens(comparison, with_valence(set, 4))
          == first_hydrogens(comparison, with_valence(draw(atoms, bonds), 4))
      }
    }
  }
}

// The model: tries every way of going on from the path, along the given bonds.
fn closes_ring(path: [Int], bonds: [(Int, Int)], sizes: [Int]) -> Bool {
  last = path[path.size - 1]
  bonds.any(((first, second)) => {
    if first != last and second != last { return false }
    next = first + second - last
    if next == path[0] { return sizes.has(path.size) }
    not path.has(next) and closes_ring(path + [next], bonds, sizes)
  })
}

test "a charged carbon has a hydrogen just if it's in an aromatic ring of five or seven carbons" (
  seed: u32,
) {
  var rng = random.new(seed), pairs = List<(Int, Int)>()
  size = each(3..=9)
  for at in 1..=size {
    pairs.push(if at < size { (at, at + 1) } else { (1, size) })
  }

  // Other bonds fuse more rings to this one, or hang atoms from it.
  for second in 3..=size + 2 {
    for first in 2..second {
      if rng.chance(0.15) { pairs.push_unique((first, second)) }
    }
  }

  rng.shuffle(edit pairs)
  others = List.filled_by(size + 1, _ => if rng.chance(0.9) { "C" } else { "N" })
  signs = pairs.map(_ => if rng.chance(0.9) { ":" } else { "-" })
  var bonds = "", ring_bonds = List<(Int, Int)>(), has_room = false
  for at, (first, second) in pairs {
    bonds.add(
      if rng.chance(0.5) { "{first}{signs[at]}{second} " } else { "{second}{signs[at]}{first} " }
    )

    // A single bond leaves room for a hydrogen anyway.
    if first == 1 and signs[at] == "-" { has_room = true }
    if signs[at] == ":" and [first, second].all(atom => atom == 1 or others[atom - 2] == "C") {
      ring_bonds.push((first, second))
    }
  }

  expected = has_room or closes_ring([1], ring_bonds, [5, 7])
  for ion in ["C:3", "C:5"] {
    expect drawn("{ion} {others.join(" ")}", bonds).atoms[0].hydrogens == u16(Int(expected))
  }
}

test "no other atom gains a hydrogen from such a ring" {
  (others, ring) =
    each(("C C C C", "1:2 2:3 3:4 4:5 5:1"), ("C C C C C C", "1:2 2:3 3:4 4:5 5:6 6:7 7:1"))
  last = others.words().count() + 2
  ion = "C:5 {others}"
  for (text, expected) in [
    (draw(ion, ring), 1),
    (draw(ion, ring, "M  ISO  2   1  13   2  13"), 1),
    (draw("{ion} H", "{ring} 1-{last}"), 1),
    (draw("C {others}", ring), 1),
    (with_valence(draw(ion, ring), 4), 1),
    (with_valence(draw(ion, ring), 3), 0),
    (draw("C:2 {others}", ring), 0),
    (draw("C:6 {others}", ring), 0),
    (draw("Si:5 {others}", ring), 0),
    (draw("N:5 {others}", ring), 0),
    (draw(ion, ring, "M  CHG  1   1  -1\nM  RAD  1   1   2"), 0),
    (draw("{ion} C", "{ring} 1-{last}"), 0),
    (draw("{ion} D", "{ring} 1-{last}"), 0),
    (draw("{ion} Fe", "1-{last} {ring}", "M  ZBO  1   1   0"), 0),
    (draw("{ion} Fe", "2-{last} {ring}", "M  ZBO  1   1   0"), 1),
    (draw(ion, ring, "M  ZBO  1   3   0"), 0),
    (draw(ion, ring, "M  ZBO  1   3   1"), 0),
  ] {
    expect first_hydrogens(:as_drawn, text) == expected
  }
}
