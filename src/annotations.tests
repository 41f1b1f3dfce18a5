import random
import ./drawing { draw, drawn, record_of, same, sgroup, sgroup_list, structure_of, three }
import ./registry { Registry }
import ./structure { Structure }

// Returns the structure, which has to be the same in stripping and in grouping.
fn for_both_purposes(atoms: Str, bonds: Str = "", lines: Str = "") -> Structure {
  text = draw(atoms, bonds, lines)
  in_grouping = Structure.of(record_of(text).annotated(:grouping))
  expect in_grouping == structure_of(text)
  in_grouping
}

fn glycol(lines: Str = "") -> Structure { for_both_purposes("O C C O", "1-2 2-3 3-4", lines) }

fn bracketed(kind: Str, label: Str) -> Structure {
  glycol("M  STY  1   1 {kind}\nM  SAL   1  3   2   3   4\nM  SBL   1  1   1\nM  SMT   1 {label}")
}

test "an alias makes a different atom" {
  expect glycol("A    1\nOBn") != glycol()
  expect glycol("A    1\nOBn") != glycol("A    1\nOMe")
  expect glycol("A    1\nOBn") == glycol("A    1\nOBn  ")
  expect for_both_purposes("O H", "1-2", "A    2\nBoc").atoms.size == 2
}

test "R-groups differ by their number, and not by the order of their lines" {
  expect glycol("M  RGP  1   1   1") != glycol("M  RGP  1   1   2")
  expect glycol("M  RGP  2   1   1   4   2\nM  UNS  1   1   1")
    == glycol("M  UNS  1   1   1\nM  RGP  1   4   2\nM  RGP  1   1   1")
}

test "a polymer isn't its monomer, or another length of it" {
  expect bracketed("SRU", "n") != glycol()
  expect bracketed("SRU", "4") != bracketed("SRU", "12")
}

test "what only changes the display is ignored" {
  expect bracketed("SUP", "EtOH") == glycol()
  expect glycol("V    1 checked") == glycol()
}

test "in stripping, SRU brackets that cut no bond are ignored" {
  expect drawn("O", "", sgroup(1, "SRU", [1], "x")) == for_both_purposes("O")
}

test "an overridden bond only matches a bond that's overridden in the same way" {
  // Each atom has one bond of order 0 either way, so the atoms alone don't say which they are.
  first = for_both_purposes("Pd Cl Pt Br", "1-2 2-3 3-4 4-1", "M  ZBO  2   1   0   3   0")
  expect not same(
    first,
    for_both_purposes("Pd Cl Pt Br", "1-2 2-3 3-4 4-1", "M  ZBO  2   2   0   4   0"),
  )
  expect same(
    first,
    for_both_purposes("Br Pd Cl Pt", "1-2 2-3 3-4 4-1", "M  ZBO  2   2   0   4   0"),
  )
}

test "two blocks aren't one repeating unit of the same atoms" {
  (atoms, bonds) = ("Cl C O C S Br", "1-2 2-3 3-4 4-5 5-6")
  alternating = """
    M  STY  1   1 SRU
    M  SAL   1  4   2   3   4   5
    M  SBL   1  2   1   5
    M  SMT   1 n
    """
  blocks = """
    M  STY  2   1 SRU   2 SRU
    M  SAL   1  2   2   3
    M  SBL   1  2   1   3
    M  SMT   1 n
    M  SAL   2  2   4   5
    M  SBL   2  2   3   5
    M  SMT   2 n
    """
  expect not same(
    for_both_purposes(atoms, bonds, alternating),
    for_both_purposes(atoms, bonds, blocks),
  )
  expect same(
    for_both_purposes(atoms, bonds, blocks),
    for_both_purposes("Br S C O C Cl", bonds, blocks),
  )
}

test "every kind of query or override makes a different atom" {
  line = each(
    "M  ALS   1  1 F N   ",
    "M  MRV SMA   1 [#8]",
    "M  RBC  1   1   2",
    "M  SUB  1   1   2",
    "M  UNS  1   1   1",
    "M  LIN  1   2   3   1   3",
    "M  APO  1   1   1",
    "M  ZCH  1   1   1",
    "M  HYD  1   1   2",
    "M  ZBO  1   1   0",
  )
  expect not same(glycol(line), glycol())
}

const whole_unit = "M  STY  1   1 SRU\nM  SAL   1  3   2   3   4\nM  SBL   1  2   1   4"

test "polyethylene glycol isn't polyvinyl alcohol, though both units are ethanol with their ends" {
  expect not same(
    for_both_purposes("H O C C H", "1-2 2-3 3-4 4-5", whole_unit),
    for_both_purposes("H C C O H", "1-2 2-3 3-4 3-5", whole_unit),
  )
}

fn vinyl(lines: Str) -> Structure { for_both_purposes("* C C Cl *", "1-2 2-3 3-4 3-5", lines) }

test "polymers differ by how their units are joined" {
  expect not same(
    vinyl("{whole_unit}\nM  SCN  1   1 HT "),
    vinyl("{whole_unit}\nM  SCN  1   1 HH "),
  )

  copolymer = whole_unit.replace("SRU", "COP")
  expect not same(vinyl("{copolymer}\nM  SST  1   1 ALT"), vinyl("{copolymer}\nM  SST  1   1 BLO"))
}

test "a polymer that lists no crossing bonds isn't its monomer" {
  expect not same(glycol(sgroup(1, "MON", [1, 2, 3, 4])), glycol())
  expect not same(glycol(sgroup(1, "SRU", [2, 3, 4])), glycol())
}

test "a polymer's own hydrogens may be drawn inside its brackets" {
  lines = "M  STY  1   1 SRU\nM  SAL   1  4   2   3   4   6\nM  SBL   1  2   1   4"
  expect same(for_both_purposes("* C C Cl * H", "1-2 2-3 3-4 3-5 3-6", lines), vinyl(whole_unit))
}

// Every polymer here is cut from the chain Si-C-N. That has no symmetry, so two of them are the
// same just when their descriptions are.
data Polymer { units: List<List<Int>>, style: Style, end_group: Str, ends_on: (Int, Int) }

// `lines` are about Sgroup #.
table Style    | kind: Str | lines: List<Text> {
  plain        | "SRU"     | []
  labeled      | "SRU"     | ["M  SMT # n"]
  four_long    | "SRU"     | ["M  SMT # 4"]
  head_to_tail | "SRU"     | ["M  SMT # n", "M  SCN  1 # HT "]
  head_to_head | "SRU"     | ["M  SMT # n", "M  SCN  1 # HH "]
  copolymer    | "COP"     | []
  alternating  | "COP"     | ["M  SST  1 # ALT"]
  block        | "COP"     | ["M  SST  1 # BLO"]
  mer          | "MER"     | []
}

fn all_polymers() -> List<Polymer> {
  var all = List<Polymer>()
  splits: List<List<List<Int>>> = [
    [[0, 1, 2]],
    [[0], [1, 2]],
    [[0, 1], [2]],
    [[0], [1], [2]],
    [[1]],
  ]
  for units in splits {
    for style in Style.all {
      for end_group in ["H", "*"] {
        for ends_on in [(0, 0), (0, 1), (0, 2), (1, 1), (1, 2), (2, 2)] {
          // Hydrogens outside the brackets are no different from those that aren't drawn.
          if end_group == "H" and units == [[1]] and ends_on != (0, 2) { continue }
          all.push(Polymer { units, style, end_group, ends_on })
        }
      }
    }
  }

  all
}

// Draws it with its atoms, bonds, Sgroups and lines in any order, and any of its hydrogens.
fn Polymer.drawn(self, edit rng: random.Rng) -> Structure {
  var symbols: List<Str> = ["Si", "C", "N", @end_group, @end_group]
  var bonds: List<(Int, Int)> = [(0, 1), (1, 2), (@ends_on.0, 3), (@ends_on.1, 4)]
  always_drawn = symbols.size
  var units = @units
  for atom, valence in [4, 4, 3] {
    for _ in 0..rng.below(valence - bonds.count(bond => bond.0 == atom or bond.1 == atom) + 1) {
      // A program that adds hydrogens may or may not add them to their atom's Sgroup.
      for edit unit in units {
        if unit.has(atom) and rng.chance(0.5) { unit.push(symbols.size) }
      }

      bonds.push((atom, symbols.size))
      symbols.push("H")
    }
  }

  var order = List.filled_by(symbols.size, at => at)
  rng.shuffle(edit bonds)
  rng.shuffle(edit units)
  rng.shuffle(edit order)
  numbers = List.filled_by(order.size, at => (order.find(at) else panic("it's a shuffle")) + 1)

  // Only M  SBL can say that a hydrogen is an end group. Other crossing bonds go without saying.
  lists_bonds = @end_group == "H" or rng.chance(0.5)
  var lines = List<Text>()
  for at, unit in units {
    number = at + 1
    held = sgroup(number, @style.kind, unit.map(atom => numbers[atom]))
    lines.extend(held.lines().map(line => Text(line)))
    lines.extend(@style.lines.map(line => line.replace("#", three(number))))
    crossing = List
      .filled_by(bonds.size, bond => bond)
      .filter(
        bond => bonds[bond].1 < always_drawn and unit.has(bonds[bond].0) != unit.has(bonds[bond].1)
      )
    if lists_bonds {
      lines.push(sgroup_list("M  SBL", number, crossing.map(bond => bond + 1)))
    }
  }

  rng.shuffle(edit lines)
  for_both_purposes(
    order.map(atom => symbols[atom]).join(" "),
    bonds.map(((first, second)) => "{numbers[first]}-{numbers[second]}").join(" "),
    lines.join("\n"),
  )
}

test "each polymer has a group of its own, however it's drawn" {
  var rng = random.new(1), groups = Registry.new()
  _ = groups.find_or_add(for_both_purposes("Si C N", "1-2 2-3"))
  for at, polymer in all_polymers() {
    for _ in 0..6 { expect groups.find_or_add(polymer.drawn(edit rng)) == at + 1 }
  }
}
