import ./drawing { draw, molecule_of }

fn sample_list() -> Salts {
  var salts = Salts.new(:as_drawn)
  for (name, text) in [
    ("water", draw("O")),
    ("sodium acetate", draw("Na:3 C C O O:5", "2-3 3=4 3-5")),
    ("water again", draw("H O H", "1-2 2-3")),
  ] {
    salts.add(name, molecule_of(text))
  }

  salts
}

fn choice(atoms: Str, bonds: Str = "") -> Choice {
  text = draw(atoms, bonds)
  sample_list().choose(molecule_of(text))
}

test "every copy of a listed fragment is removed" {
  expect choice("O H Na:3 C O:5 O H", "2-6 6-7 4-5") == Choice {
    kept: [false, false, false, true, true, false, false],
    removed: [["water", "water again"], ["water", "water again"], ["sodium acetate"]],
    is_all_listed: false,
  }
}

test "a part of a fragment, or a fragment with another charge or isotope, stays" {
  expect choice("C O Na", "1-2 2-3").kept == [true, true, true]
  expect choice("C O:5 Na D O D", "4-5 5-6").removed.is_empty()
}

test "a record whose fragments are all listed is kept whole" {
  expect choice("O") == Choice { kept: [true], removed: [], is_all_listed: true }
  expect choice("Na:3 O") == Choice { kept: [true, true], removed: [], is_all_listed: true }
}

test "a record may have no atoms" {
  expect choice("") == Choice { kept: [], removed: [], is_all_listed: false }
}
