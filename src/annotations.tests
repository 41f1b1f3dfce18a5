import ./drawing { drawn }
import ./structure { Structure }

fn glycol(lines: Str = "") -> Structure { drawn("O C C O", "1-2 2-3 3-4", lines) }

fn bracketed(kind: Str, label: Str) -> Structure {
  glycol("M  STY  1   1 {kind}\nM  SAL   1  3   2   3   4\nM  SBL   1  1   1\nM  SMT   1 {label}")
}

test "an alias makes a different atom" {
  expect glycol("A    1\nOBn") != glycol()
  expect glycol("A    1\nOBn") != glycol("A    1\nOMe")
  expect glycol("A    1\nOBn") == glycol("A    1\nOBn  ")
  expect drawn("O H", "1-2", "A    2\nBoc").atoms.size == 2
}

test "R-groups differ by their number, and not by the order of their lines" {
  expect glycol("M  RGP  1   1   1") != glycol("M  RGP  1   1   2")
  expect glycol("M  RGP  2   1   1   4   2\nM  UNS  1   1   1")
    == glycol("M  UNS  1   1   1\nM  RGP  1   4   2\nM  RGP  1   1   1")
}

test "a polymer isn't its monomer, or another length of it" {
  expect bracketed("SRU", "n") != glycol()
  expect bracketed("SRU", "4") != bracketed("SRU", "12")
}

test "what only changes the display is ignored" {
  expect bracketed("SUP", "EtOH") == glycol()
  expect glycol("V    1 checked") == glycol()
  expect drawn("O", "", "M  STY  1   1 SRU\nM  SAL   1  1   1\nM  SMT   1 x") == drawn("O")
}
