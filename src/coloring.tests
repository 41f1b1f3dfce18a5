import ./drawing { bicyclopentyl_bonds, decalin_bonds, drawn }

fn fingerprint(atoms: Str, bonds: Str) -> u64 { Colored.of(drawn(atoms, bonds)).fingerprint() }

test "numbering doesn't change a fingerprint" {
  expect fingerprint("C C O N", "1-2 2=3 2-4") == fingerprint("N O C C", "3-4 4-1 2=4")
}

test "isomers have different fingerprints" {
  expect fingerprint("C C O", "1-2 2-3") != fingerprint("C O C", "1-2 2-3")
  expect fingerprint("C C C C C O C", "1-2 2-3 3-4 4-5 5-6 6-7")
    != fingerprint("C C C C O C C", "1-2 2-3 3-4 4-5 5-6 6-7")
}

test "a fingerprint alone can't tell every pair apart" {
  carbons = "C ".repeat(10)
  expect fingerprint(carbons, decalin_bonds) == fingerprint(carbons, bicyclopentyl_bonds)
}

test "symmetric parts are left undecided, until one of their atoms is marked" {
  // Two ethyl groups on a nitrogen.
  amine = Colored.of(drawn("C C N C C", "1-2 2-3 3-4 4-5"))
  expect amine.undecided_pieces().map(piece => piece.nodes.map(node => Int(node.atom)))
    == [[0, 1], [3, 4]]
  expect amine.with_marked(0).undecided_pieces().is_empty()
}
