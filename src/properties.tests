import random
import ./drawing { draw, record_of, three }

// Returns the property lines that are left of a water with one hydrogen drawn and an ethanol, when
// the water is removed. Atoms 3 to 5 become 1 to 3, and bonds 2 and 3 become 1 and 2.
fn without_water(lines: Str) -> Text {
  text = draw("O H C C O", "1-2 3-4 4-5", lines)
  written = record_of(text).keep([false, false, true, true, true]).text().utf8_lossy()
  all = written.lines()
  all[9..all.size - 2].join("\n")
}

test "a line about one atom follows it, or goes with it" {
  expect without_water("A    1\nH2O\nA    5\nOH\nV    2 wet\nV    3 first")
    == "A    3\nOH\nV    1 first"
  expect without_water("G    3  4\nMe\nM  ALS   5  2 F O   S   ")
    == "G    1  2\nMe\nM  ALS   3  2 F O   S   "
}

test "an alias's text isn't read as a property" {
  expect without_water("A    4\nM  CHG  1   1   1") == "A    2\nM  CHG  1   1   1"
}

test "a list loses the removed entries, and its count follows" {
  expect without_water("M  RGP  3   5   1   1   2   3   3") == "M  RGP  2   3   1   1   3"
  expect without_water("M  SUB  1   1  -1\nM  ZBO  2   1   0   3   0") == "M  ZBO  1   2   0"
  expect without_water("M  LIN  1   4   3   3   0") == "M  LIN  1   2   3   1   0"
}

test "an Sgroup goes with its last atom" {
  before = """
    M  STY  4   1 SUP   2 SUP   3 MIX   4 DAT
    M  SPL  2   1   3   2   3
    M  SAL   1  2   1   2
    M  SMT   1 H2O
    M  SAL   2  2   3   4
    M  SBL   2  1   3
    M  SMT   2 Et
    M  SBV   2   3    0.5000    0.8000
    M  SAP   2  1   4   5  1
    M  SDS EXP  1   1
    M  SAL   3  2   1   2
    M  SAL   3  3   3   4   5
    M  SED   4 about the whole record
    """
  expect without_water(before) == """
    M  STY  3   2 SUP   3 MIX   4 DAT
    M  SPL  1   2   3
    M  SAL   2  2   1   2
    M  SBL   2  1   2
    M  SMT   2 Et
    M  SBV   2   2    0.5000    0.8000
    M  SAP   2  1   2   3  1
    M  SAL   3  3   1   2   3
    M  SED   4 about the whole record
    """
}

test "data on a salt's brackets doesn't become data on what's left" {
  lines = """
    M  STY  2   1 GEN   2 DAT
    M  SAL   1  2   1   2
    M  SPL  1   2   1
    M  SDT   2 ratio
    M  SED   2 0.5
    """
  expect without_water(lines) == ""
}

test "an unknown line passes through, unless it would have to be renumbered" {
  text = draw("C", "", "M  XYZ  1   1   7")
  expect record_of(text).keep([true]).text() == (text + "$$$$\n").bytes
  expect without_water("M  XYZ  1   3   7") fails BadRecord { line: 12, problem: :unknown_property }
}

test "a damaged or misaligned line is refused" {
  for line in [
    "M  RGP  2   1   1",
    "M  RGP  1   1   1   2   1",
    "M  SAL   1  1    3",
    "V    12 x",
    "M  ZBO  1   2   x",
  ] {
    expect without_water(line) fails BadRecord { problem: :bad_property, .. }
  }

  expect without_water("V    6 x") fails BadRecord { problem: :no_such_atom, .. }
  expect without_water("M  SBL   1  1   4") fails BadRecord { problem: :no_such_bond, .. }
}

// Each known kind of line, before and after the water goes. They're written from the format, and
// not from the table of layouts. Values and Sgroups are 4 or 3, so one that's taken for an atom or
// a bond would change.
const every_kind: List<(Text, Text)> = [
  ("A    5\n  4", "A    3\n  4"),
  ("V    5   4", "V    3   4"),
  ("G    5  4\n  4", "G    3  2\n  4"),
  ("M  ALS   5  1 T N   ", "M  ALS   3  1 T N   "),
  ("M  MRV SMA   5 [#8]", "M  MRV SMA   3 [#8]"),
  ("M  PXA   5    4.0000", "M  PXA   3    4.0000"),
  ("M  RBC  1   5   3", "M  RBC  1   3   3"),
  ("M  SUB  1   5   3", "M  SUB  1   3   3"),
  ("M  UNS  1   5   3", "M  UNS  1   3   3"),
  ("M  LIN  1   4   3   3   5", "M  LIN  1   2   3   1   3"),
  ("M  RGP  1   5   3", "M  RGP  1   3   3"),
  ("M  APO  1   5   3", "M  APO  1   3   3"),
  ("M  AAL   4  2   3   3   5   4", "M  AAL   2  2   1   3   3   4"),
  ("M  ZCH  2   1   3   5   3", "M  ZCH  1   3   3"),
  ("M  HYD  1   5   3", "M  HYD  1   3   3"),
  ("M  ZBO  1   3   3", "M  ZBO  1   2   3"),
  ("M  LOG  1   4   3   0", "M  LOG  1   4   3   0"),
  ("M  REG   4", "M  REG   4"),
  ("M  STY  1   4 SUP", "M  STY  1   4 SUP"),
  ("M  SST  1   4 ALT", "M  SST  1   4 ALT"),
  ("M  SLB  1   4   3", "M  SLB  1   4   3"),
  ("M  SCN  1   4 HT ", "M  SCN  1   4 HT "),
  ("M  SBT  1   4   3", "M  SBT  1   4   3"),
  ("M  SNC  1   4   3", "M  SNC  1   4   3"),
  ("M  SPL  1   4   3", "M  SPL  1   4   3"),
  ("M  SDS EXP  1   4", "M  SDS EXP  1   4"),
  ("M  SAL   4  1   5", "M  SAL   4  1   3"),
  ("M  SPA   4  1   5", "M  SPA   4  1   3"),
  ("M  SBL   4  1   3", "M  SBL   4  1   2"),
  ("M  CRS   4  1   3", "M  CRS   4  1   2"),
  ("M  SAP   4  1   5   4  3", "M  SAP   4  1   3   2  3"),
  ("M  SBV   4   3    4.0000", "M  SBV   4   2    4.0000"),
  ("M  SMT   4 3", "M  SMT   4 3"),
  ("M  SCL   4 3", "M  SCL   4 3"),
  ("M  SDI   4  4    3.0000", "M  SDI   4  4    3.0000"),
  ("M  SDT   4 pH", "M  SDT   4 pH"),
  ("M  SDD   4     3.0000", "M  SDD   4     3.0000"),
  ("M  SCD   4 3", "M  SCD   4 3"),
  ("M  SED   4 3", "M  SED   4 3"),
]

test "every known kind of line is renumbered" {
  for (before, after) in every_kind { expect without_water(before) == after }

  tried = every_kind.filter_map(((before, _)) => layouts.layout_of(before))
  expect Layout.all.all(layout => layout is :unknown or tried.has(layout))
}

test "every kind of line about an Sgroup goes with it" {
  for (line, _) in every_kind {
    if line.starts_with("M  S")
        and line.first_bytes(6) is not "M  SUB" | "M  SAL" | "M  SPA" | "M  SBL" | "M  SAP" {
      expect without_water("M  SAL   4  1   1\n{line}") == ""
    }
  }
}

// Returns the lines of a random tree of Sgroups, numbered from `first`. Its root has the atom, and
// each of the others may have it or no atoms at all.
fn sgroup_tree(seed: Int, first: Int, atom: Int) -> List<Text> {
  var rng = random.new(seed), numbers = List.filled_by(5, at => three(first + at))
  rng.shuffle(edit numbers)
  var lines = List<Text>()
  for at, number in numbers {
    lines.append(["M  STY  1 {number} DAT", "M  SED {number} note {at}"])
    if at > 0 { lines.push("M  SPL  1 {number} {numbers[rng.below(at)]}") }
    if at == 0 or rng.chance(0.3) { lines.push("M  SAL {number}  1 {three(atom)}") }
  }

  rng.shuffle(edit lines)
  lines
}

test "a stripped record has the Sgroups of one that never had the salt" (salt: u32, rest: u32) {
  expect without_water((sgroup_tree(salt, 1, atom: 1) + sgroup_tree(rest, 6, atom: 3)).join("\n"))
    == sgroup_tree(rest, 6, atom: 1).join("\n")
}
