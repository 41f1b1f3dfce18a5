import ./drawing { lines_of }

const sample = """
  methoxide
    drawn by hand

    3  1  0  0  1  0  0  0  0  0999 V2000
      0.0000   -1.2500    0.0000 C   1  0  0  0  0  0  0  0  0  0  0  0
  -1234.5678-1234.5678    0.0000 O   0  5  0  0  0  0  0  0  0  0  0  0
      3.0000    0.0000    0.0000 Na  0  3  0  0  0 15  0  0  0  0  0  0
    2  1  1  6  0  0  0
  """

fn problem_with(part: Str, replacement: Str) -> (Int, Problem)? {
  text = sample.replace(part, replacement)
  _ = read(lines_of(text)) catch bad { return (bad.line, bad.problem) }
  none
}

test "reads each column" {
  tables = read(lines_of(sample))
  atoms = tables.molecule.atoms
  expect tables.is_chiral and tables.end() == 8
  expect atoms.map(atom => Int(atom.charge)) == [0, -1, 1]
  expect atoms[0].isotope == :difference(1) and atoms[0].valence is none
  expect atoms[2].symbol[..] == "Na ".bytes and atoms[2].valence == 0
  expect tables.molecule.bonds
    == [Bond { first: 1, second: 0, kind: 1, other_columns: "  6  0  0  0" }]
}

test "writes what it read" {
  code = each(0..=7)
  text = sample.replace("O   0  5", "O   0  {code}")
  expect read(lines_of(text)).lines() == lines_of(text)[3..].map(line => copy line)
}

test "lines may stop after their last needed column" {
  tables = read(lines_of("\n\n\n  1  0\n    0.0000    0.0000    0.0000 O"))
  expect tables.lines().map(line => line.utf8_lossy())
    == ["  1  0  0  0  0  0  0  0  0  0999 V2000", "    0.0000    0.0000    0.0000 O   0  0"]
}

test "says which line is wrong, and why" {
  expect problem_with("V2000", "V3000") == (3, :not_v2000)
  expect problem_with("  3  1  0", " -3  1  0") == (3, :bad_counts)
  expect problem_with("  3  1  0", "  3  1  1") == (3, :atom_lists)
  expect problem_with("  3  1  0", "  4  1  0") == (7, :bad_atom)
  expect problem_with("  3  1  0", "  2  1  0") == (6, :bad_bond)
  expect problem_with("  3  1  0", "  3  2  0") == (8, :cut_short)
  expect problem_with("O   0  5", "O   0  8") == (5, :bad_atom)
  expect problem_with("0.0000 Na", "0.0000Na ") == (6, :bad_atom)
  expect problem_with("  2  1  1", "  4  1  1") == (7, :no_such_atom)
  expect problem_with("  2  1  1", "  2  0  1") == (7, :no_such_atom)
  expect problem_with("  2  1  1", "  2  2  1") == (7, :bond_to_itself)
  expect problem_with("  2  1  1", "  2  1  0") == (7, :bad_bond)
}

test "two atoms have at most one bond" {
  text = sample.replace("  3  1  0", "  3  2  0") + "\n  1  2  2"
  expect read(lines_of(text)) fails BadRecord { line: 8, problem: :repeated_bond }
}

// Returns the charge and the isotope, or none if the line is refused.
fn atom_with(ending: Str) -> (Int, Isotope)? {
  line = "    0.0000    0.0000    0.0000 {ending}"
  atom = try read_atom(line.bytes)
  (Int(atom.charge), atom.isotope)
}

test "a line in its columns is read, and one or two more spaces never change its atom" {
  (symbol, mass) = (each("N  ", "Na "), each("  ", " 0", " 1", "-1"))
  isotope: Isotope = match mass {
    " 1" => :difference(1)
    "-1" => :difference(-1)
    else => :natural
  }

  for (code, charge) in [("   ", 0), ("  0", 0), ("  1", 3), ("  3", 1), ("  5", -1), ("  7", -3)] {
    for rest in ["", " ", "  0", "     0", " -1  0", " 12  0", "  0  0  0  0  0  0  0  0  0  0"] {
      ending = "{symbol}{mass}{code}{rest}"
      expect atom_with(ending) == (charge, isotope)
      expect atom_with(ending.trim_end()) == (charge, isotope)

      // The spaces go anywhere from the symbol's end to the charge's digit, but not into a number.
      for at in symbol.trim().size..=7 {
        if mass == "-1" and at == 4 { continue }
        for spaces in [" ", "  "] {
          found = atom_with("{ending[..at]}{spaces}{ending[at..]}")
          expect found is none or found == (charge, isotope)
        }
      }
    }
  }
}

test "after a blank mass or charge, just the next number has to end at a column's edge" {
  (start, number) = (each("Na    ", "Na  0   ", "Na      "), each("3", "03"))
  for spaces in 0..9 {
    ending = "{start}{" ".repeat(spaces)}{number}"
    is_at_edge = [39, 42, 45, 48, 51].has(31 + ending.size)
    for rest in ["", " 0", "  0"] {
      expect (atom_with("{ending}{rest}") is not none) == is_at_edge
    }
  }
}
