import ./drawing { bicyclopentyl_bonds, decalin_bonds, draw, drawn, record_of }

fn Comparison.compound_of(self, atoms: Str, bonds: Str = "") -> Compound {
  text = draw(atoms, bonds)
  @compound(record_of(text).annotated(:grouping))
}

test "fragments count as one only by parent, and only if they all have the same one" {
  expect Comparison.by_parent.compound_of("O:5 H O O:6", "2-3")
    == Compound { structure: drawn("O"), copies: 3 }
  expect Comparison.as_drawn.compound_of("O O") == Compound { structure: drawn("O O"), copies: 1 }
  for atoms in ["O", "N O O", "O N O", "O O N", "O O N N"] {
    expect Comparison.by_parent.compound_of(atoms)
      == Compound { structure: drawn(atoms), copies: 1 }
  }
}

test "fragments that only share a fingerprint aren't copies" {
  moved = bicyclopentyl_bonds.words().map(bond => {
    bond.split('-').map(atom => "{(atom.to_int() else panic("it's a number")) + 10}").join("-")
  })

  both = Comparison.by_parent.compound_of("C ".repeat(20), "{decalin_bonds} {moved.join(" ")}")
  expect both.copies == 1 and both.structure.atoms.size == 20
}
