import random
import ./drawing { bicyclopentyl_bonds, decalin_bonds, drawn, same }

// Every atom is of one kind, so only the bonds tell them apart.
fn skeleton(size: Int, bonds: [(Int, Int)]) -> Structure {
  Structure {
    atoms: List.filled(size, drawn("X").atoms[0]),
    links: bonds.map(((first, second)) => Link.between(Index(first), Index(second), 1)),
  }
}

fn shuffled(original: Structure, seed: Int) -> Structure {
  var rng = random.new(seed), moved = List.filled_by(original.atoms.size, at => Index(at))
  rng.shuffle(edit moved)
  var atoms = original.atoms
  for at, atom in original.atoms { atoms[moved[at]] = atom }
  var links = original.links.map(link => Link.between(moved[link.low], moved[link.high], link.kind))
  rng.shuffle(edit links)
  Structure { atoms, links }
}

fn bond_between(whole: Structure, first: Int, second: Int) -> Int {
  link = whole.links.first_where(
    link => link.low == min(first, second) and link.high == max(first, second)
  )
  if link is some(found) { found.kind } else { 0 }
}

// The model: tries every partner for each atom in turn.
fn can_extend(left: Structure, right: Structure, partners: List<Int>) -> Bool {
  if left.atoms.size != right.atoms.size { return false }
  next = partners.size
  if next == left.atoms.size { return true }
  for partner in 0..right.atoms.size {
    var fits = left.atoms[next] == right.atoms[partner] and not partners.has(partner)
    for at, earlier in partners {
      fits = fits and bond_between(left, at, next) == bond_between(right, earlier, partner)
    }

    if fits and can_extend(left, right, partners + [partner]) { return true }
  }

  false
}

// Each atom has `degree` bonds, so that colors alone decide nothing.
fn regular(size: Int, degree: Int, edit rng: random.Rng) -> Structure {
  loop {
    var ends = List.filled_by(size * degree, at => at / degree)
    rng.shuffle(edit ends)
    bonds = ends.chunks(2).map(pair => (min(pair[0], pair[1]), max(pair[0], pair[1])))
    if Set.of(bonds).size == bonds.size and bonds.all(((a, b)) => a != b) {
      return skeleton(size, bonds)
    }
  }
}

test "agrees with trying every pairing, where all atoms look alike" (seed: u32) {
  var rng = random.new(seed)
  (size, degree) = each((9, 2), (8, 3))
  (left, right) = (regular(size, degree, edit rng), regular(size, degree, edit rng))
  expect same(left, right) == can_extend(left, right, [])
  expect same(left, shuffled(left, seed))
}

fn small_molecule(edit rng: random.Rng) -> Structure {
  var atoms = "", bonds = ""
  for atom in 1..=4 {
    atoms.add(if rng.chance(0.8) { "X " } else { "Y " })
    for other in 1..atom {
      if rng.chance(0.5) {
        bonds.add("{other}{if rng.chance(0.9) { "-" } else { "=" }}{atom} ")
      }
    }
  }

  drawn(atoms, bonds)
}

test "agrees with trying every pairing, for mixed atoms and bonds" (seed: u32) {
  var rng = random.new(seed)
  molecules = List.filled_by(6, _ => small_molecule(edit rng))
  for left in molecules {
    for right in molecules { expect same(left, right) == can_extend(left, right, []) }
  }
}

test "an equal fingerprint isn't a match" {
  carbons = "C ".repeat(10)
  expect not same(drawn(carbons, decalin_bonds), drawn(carbons, bicyclopentyl_bonds))
}

test "the check refuses a wrong pairing" {
  propane = skeleton(3, [(0, 1), (1, 2)])
  expect check(propane, propane, [2, 1, 0])
  for partners in [[1, 0, 2], [0, 1, 0], [0, 1, 3]] {
    expect not check(propane, propane, partners.map(at => Size(at)))
  }

  expect not check(propane, skeleton(3, [(0, 1), (1, 2), (0, 2)]), [0, 1, 2])
  expect not check(drawn("C"), drawn("N"), [0])
}

fn rings(sizes: [Int]) -> Structure {
  var bonds = List<(Int, Int)>()
  for size in sizes {
    start = bonds.size
    for at in 0..size { bonds.push((start + at, start + (at + 1) % size)) }
  }

  skeleton(bonds.size, bonds)
}

test "many like fragments don't multiply the search" {
  hexagons = List.filled(100, 6)
  mixed = rings(hexagons + [3, 3])
  expect same(mixed, shuffled(mixed, 1))
  expect not same(rings(hexagons + [6]), shuffled(mixed, 1))
}

// The cages of Cai, Fürer and Immerman, which are built to defeat coloring. Each corner of a prism
// becomes ten atoms, and one crossed pair of bonds makes a different structure.
fn cage(sides: Int, is_twisted: Bool) -> Structure {
  var bonds = List<(Int, Int)>()
  for corner in 0..2 * sides {
    for middle, choices in [[0, 0, 0], [0, 1, 1], [1, 0, 1], [1, 1, 0]] {
      for port, choice in choices {
        bonds.push((10 * corner + 6 + middle, 10 * corner + 2 * port + choice))
      }
    }

    for choice in 0..2 {
      bonds.push((10 * corner + choice, 10 * ((corner + 2) % (2 * sides)) + 2 + choice))
      crossed = if is_twisted and corner == 0 { 1 - choice } else { choice }
      if corner % 2 == 0 {
        bonds.push((10 * corner + 4 + choice, 10 * corner + 14 + crossed))
      }
    }
  }

  skeleton(20 * sides, bonds)
}

test "a cage that's built to defeat coloring is decided" {
  plain = cage(14, false)
  expect same(plain, shuffled(plain, 1))
  expect not same(shuffled(plain, 2), shuffled(cage(14, true), 3))
}
