import ./coloring { Colored }
import ./drawing { drawn }
import ./matching { matches }
import ./structure { Structure }

fn glycol(lines: Str = "") -> Structure { drawn("O C C O", "1-2 2-3 3-4", lines) }

fn bracketed(kind: Str, label: Str) -> Structure {
  glycol("M  STY  1   1 {kind}\nM  SAL   1  3   2   3   4\nM  SBL   1  1   1\nM  SMT   1 {label}")
}

test "an alias makes a different atom" {
  expect glycol("A    1\nOBn") != glycol()
  expect glycol("A    1\nOBn") != glycol("A    1\nOMe")
  expect glycol("A    1\nOBn") == glycol("A    1\nOBn  ")
  expect drawn("O H", "1-2", "A    2\nBoc").atoms.size == 2
}

test "R-groups differ by their number, and not by the order of their lines" {
  expect glycol("M  RGP  1   1   1") != glycol("M  RGP  1   1   2")
  expect glycol("M  RGP  2   1   1   4   2\nM  UNS  1   1   1")
    == glycol("M  UNS  1   1   1\nM  RGP  1   4   2\nM  RGP  1   1   1")
}

test "a polymer isn't its monomer, or another length of it" {
  expect bracketed("SRU", "n") != glycol()
  expect bracketed("SRU", "4") != bracketed("SRU", "12")
}

test "what only changes the display is ignored" {
  expect bracketed("SUP", "EtOH") == glycol()
  expect glycol("V    1 checked") == glycol()
  expect drawn("O", "", "M  STY  1   1 SRU\nM  SAL   1  1   1\nM  SMT   1 x") == drawn("O")
}

fn same(left: Structure, right: Structure) -> Bool { matches(left, Colored.of(left), right) }

test "an overridden bond only matches a bond that's overridden in the same way" {
  // Each atom has one bond of order 0 either way, so the atoms alone don't say which they are.
  first = drawn("Pd Cl Pt Br", "1-2 2-3 3-4 4-1", "M  ZBO  2   1   0   3   0")
  expect not same(first, drawn("Pd Cl Pt Br", "1-2 2-3 3-4 4-1", "M  ZBO  2   2   0   4   0"))
  expect same(first, drawn("Br Pd Cl Pt", "1-2 2-3 3-4 4-1", "M  ZBO  2   2   0   4   0"))
}

test "two blocks aren't one repeating unit of the same atoms" {
  (atoms, bonds) = ("Cl C O C S Br", "1-2 2-3 3-4 4-5 5-6")
  alternating = """
    M  STY  1   1 SRU
    M  SAL   1  4   2   3   4   5
    M  SBL   1  2   1   5
    M  SMT   1 n
    """
  blocks = """
    M  STY  2   1 SRU   2 SRU
    M  SAL   1  2   2   3
    M  SBL   1  2   1   3
    M  SMT   1 n
    M  SAL   2  2   4   5
    M  SBL   2  2   3   5
    M  SMT   2 n
    """
  expect not same(drawn(atoms, bonds, alternating), drawn(atoms, bonds, blocks))
  expect same(drawn(atoms, bonds, blocks), drawn("Br S C O C Cl", bonds, blocks))
}

test "every kind of query or override makes a different atom" {
  line = each(
    "M  ALS   1  1 F N   ",
    "M  MRV SMA   1 [#8]",
    "M  RBC  1   1   2",
    "M  SUB  1   1   2",
    "M  UNS  1   1   1",
    "M  LIN  1   2   3   1   3",
    "M  APO  1   1   1",
    "M  ZCH  1   1   1",
    "M  HYD  1   1   2",
    "M  ZBO  1   1   0",
  )
  expect not same(glycol(line), glycol())
}

const whole_unit = "M  STY  1   1 SRU\nM  SAL   1  3   2   3   4\nM  SBL   1  2   1   4"

test "polyethylene glycol isn't polyvinyl alcohol, though both units are ethanol with their ends" {
  expect not same(
    drawn("H O C C H", "1-2 2-3 3-4 4-5", whole_unit),
    drawn("H C C O H", "1-2 2-3 3-4 3-5", whole_unit),
  )
}

fn vinyl(lines: Str) -> Structure { drawn("* C C Cl *", "1-2 2-3 3-4 3-5", lines) }

test "polymers differ by how their units are joined" {
  expect not same(
    vinyl("{whole_unit}\nM  SCN  1   1 HT "),
    vinyl("{whole_unit}\nM  SCN  1   1 HH "),
  )

  copolymer = whole_unit.replace("SRU", "COP")
  expect not same(vinyl("{copolymer}\nM  SST  1   1 ALT"), vinyl("{copolymer}\nM  SST  1   1 BLO"))
}

test "a polymer that lists no crossing bonds isn't its monomer" {
  expect not same(glycol("M  STY  1   1 MON\nM  SAL   1  4   1   2   3   4"), glycol())
  expect not same(glycol("M  STY  1   1 SRU\nM  SAL   1  3   2   3   4"), glycol())
}
