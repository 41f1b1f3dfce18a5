import random
import ./comparison { Comparison }
import ./drawing { draw, molecule_of, record_of, sgroup }
import ./mixtures { Mixture, Piece }
import ./splitter { Entry }

const tried: List<Piece> = [
  :ethanol,
  :ethanol_with_h,
  :ether,
  :ethoxide,
  :water,
  :water_with_h,
  :sodium,
]

type Tried = Piece where tried.has(it)
type Pieces = List<Tried> where 1 <= it.size <= 4

// Whether it's on `new_cleaner`'s list.
fn is_salt(piece: Piece) -> Bool { piece.compound is "water" | "sodium" }

fn new_cleaner(comparison: Comparison = :as_drawn) -> Cleaner {
  var salts = Salts.new(comparison)
  text = draw("O Na:3")
  salts.add("salt", molecule_of(text))
  Cleaner.new(salts)
}

fn cleaned_text(edit cleaner: Cleaner, text: [u8]) -> List<u8> {
  entry = Entry { text: copy text, number: 1, first_line: 1, has_separator: true }
  parsed = entry.parse()
  cleaned = cleaner.clean(parsed)
  cleaned.record.text(cleaned.group)
}

test "matches a model that knows what each record was made of" (catalog: List<Pieces>, seed: u32) {
  var cleaner = new_cleaner(), rng = random.new(seed), groups = List<List<Str>>()
  for pieces in catalog {
    whole = Mixture.of(pieces).shuffled(edit rng)
    keeps_salts = pieces.all(piece => is_salt(piece))
    kept = pieces.filter(piece => keeps_salts or not is_salt(piece))
    remaining = kept.map(piece => piece.compound).sorted()
    groups.push_unique(remaining)
    group = (try groups.find(remaining)) + 1
    stripped = whole.only(kept)
    expect cleaned_text(edit cleaner, whole.draw(whole.atom_names())).utf8_lossy()
      == stripped.draw(stripped.atom_names()) + "> <SALTSTRIP_GROUP>\n{group}\n\n$$$$\n"
  }
}

const every_part = """
  M  CHG  2   1   1   4  -1
  M  ISO  1   2  13
  M  RAD  1   2   2
  A    3
  CH2
  M  ZBO  1   2   0
  M  STY  2   1 SRU   2 SUP
  M  SAL   1  2   2   3
  M  SBL   1  1   2
  M  SAP   1  1   3   4  1
  M  SAL   2  1   5
  M  SMT   2 H2O
  """

test "a damaged record is refused, or else cleaned for good" {
  valid = draw("Na C C O O", "2-3 3-4", every_part) + "> <ID>\n7\n\n"
  damage = each("", "0", "1", "9", "-", " ", "\n")
  comparison = each(Comparison.all)
  for at in 0..valid.size - 1 {
    text = concat([valid.bytes[..at], damage, valid.bytes[at + 1..]])
    var cleaner = new_cleaner(comparison)
    once = cleaned_text(edit cleaner, text) catch _ { continue }
    expect cleaned_text(edit cleaner, try once.strip_suffix("$$$$\n")) == once
  }
}

// Returns the group that the record joins, and what's written for it, without the separator.
fn grouped(edit cleaner: Cleaner, text: Str) -> (Int?, Text) {
  parsed = record_of(text)
  cleaned = cleaner.clean(parsed)
  (cleaned.group, cleaned.record.text().utf8_lossy().replace("$$$$\n", ""))
}

test "whichever atoms are left in SRU brackets, the record isn't grouped with one that has none" {
  (atoms, bonds) = each(
    ("C O H H H O H Na:3", "1-2 2-3 4-5 6-7"),
    ("O H Na:3", "1-2"),
    ("H", ""),
    ("N:3 H N H N", "1-2 3-4"),
  )

  var cleaner = new_cleaner(each(Comparison.all))
  (bare, _) = grouped(edit cleaner, draw(atoms, bonds))
  numbers = List.filled_by(atoms.words().count(), at => at + 1)
  for subset in 1..(1 << numbers.size) {
    held = numbers.filter(atom => ((subset >> (atom - 1)) & 1) == 1)
    (group, written) = grouped(edit cleaner, draw(atoms, bonds, sgroup(1, "SRU", held)))
    expect (group != bare) == written.contains("SRU")
    expect grouped(edit cleaner, written).0 == group
  }
}

// Brackets with the same `polymer` agree. `lines` are about Sgroup 1.
table Brackets | kind: Str | lines: Str                        | polymer: Str {
  generic      | "GEN"     | "M  SMT   1 n"                    | ""
  multiple     | "MUL"     | "M  SMT   1 2"                    | ""
  monomer      | "MON"     | "M  SMT   1 n"                    | "MON"
  repeated     | "SRU"     | "M  SMT   1 n"                    | "n"
  either_way   | "SRU"     | "M  SMT   1 n\nM  SCN  1   1 EU " | "n"
  head_to_tail | "SRU"     | "M  SMT   1 n\nM  SCN  1   1 HT " | "n, HT"
  alternating  | "SRU"     | "M  SMT   1 n\nM  SST  1   1 ALT" | "n, ALT"
  four_long    | "SRU"     | "M  SMT   1 4"                    | "4"
}

type Water = dry | loose | in_own_brackets | in_same_brackets

// Draws the whole piece in the brackets. Any water comes first, so that the rest is renumbered.
fn draw_bracketed(piece: Piece, brackets: Brackets, water: Water) -> Text {
  pieces: List<Piece> = if water is :dry { [piece] } else { [:water, piece] }
  first = if water is :dry { 1 } else { 2 }
  var held = List.filled_by(piece.atoms.words().count(), at => first + at)
  if water is :in_same_brackets { held.push(1) }
  var lines = "{sgroup(1, brackets.kind, held)}\n{brackets.lines}"
  if water is :in_own_brackets { lines.add("\n{sgroup(2, "SRU", [1], "x")}") }
  Mixture.of(pieces).draw(lines)
}

test "records in brackets that cut no bond are grouped just if what remains of them agrees" {
  var cleaner = new_cleaner(), groups = List<(Str, Str, Water)>()
  for piece in tried.filter(piece => piece.compound != "water") {
    for brackets in Brackets.all {
      for water in Water.all {
        // Water only stays if it's in MON brackets, or if the rest is a salt that isn't in them.
        remaining: Water = match water {
          :in_same_brackets if brackets is :monomer => water
          _ if not is_salt(piece) or brackets is :monomer => :dry
          :in_same_brackets if brackets.polymer == "" => :loose
          else => water
        }

        compound = (piece.compound, brackets.polymer, remaining)
        groups.push_unique(compound)
        expect grouped(edit cleaner, draw_bracketed(piece, brackets, water)).0
          == (try groups.find(compound)) + 1
      }
    }
  }
}

test "it doesn't matter that brackets cut a bond in a fragment that was removed" {
  var salts = Salts.new(:as_drawn)
  resin = draw("* S", "1-2", sgroup(1, "SRU", [2]))
  salts.add("resin", molecule_of(resin))
  var cleaner = Cleaner.new(salts)
  alone = draw("N", "", sgroup(1, "SRU", [1]))
  for text in [alone, draw("N * S", "2-3", sgroup(1, "SRU", [1, 3]))] {
    expect grouped(edit cleaner, text) == (some(1), alone)
  }
}

test "copies only count as one if their brackets agree" {
  var cleaner = new_cleaner(:by_parent)
  groups = [
    draw("N"),
    draw("N", "", sgroup(1, "SRU", [1])),
    draw("N N:5", "", sgroup(1, "SRU", [1, 2])),
    draw("N N", "", "{sgroup(1, "SRU", [1])}\n{sgroup(2, "SRU", [2])}"),
    draw("N N", "", sgroup(1, "SRU", [1])),
    draw("N N", "", sgroup(1, "SRU", [2])),
  ].map(text => grouped(edit cleaner, text).0 else 0)
  expect groups[..] == [1, 2, 2, 2, 3, 3]
}

// The Sgroups around one atom, each with its type and any label. `means` is what they say a
// placeholder stands for.
table Marking | sgroups: List<(Str, Str?)>                 | means: Str {
  bare        | []                                         | ""
  unlabeled   | [("SUP", none)]                            | ""
  blank       | [("SUP", some("  "))]                      | ""
  multiple    | [("MUL", some("Boc"))]                     | ""
  boc         | [("SUP", some("Boc"))]                     | "Boc"
  padded      | [("SUP", some("Boc  "))]                   | "Boc"
  boc_twice   | [("SUP", some("Boc")), ("SUP", some("Boc"))] | "Boc"
  with_data   | [("DAT", some("x")), ("SUP", some("Boc"))] | "Boc"
  capitals    | [("SUP", some("BOC"))]                     | "BOC"
  fmoc        | [("SUP", some("Fmoc"))]                    | "Fmoc"
  nested      | [("SUP", some("Boc")), ("SUP", some("NHBoc"))] | "Boc in NHBoc"
  reordered   | [("SUP", some("NHBoc")), ("SUP", some("Boc"))] | "Boc in NHBoc"
}

fn Marking.lines(self, atoms: [Int]) -> Text {
  var lines = List<Text>()
  for at, (kind, label) in @sgroups { lines.push(sgroup(at + 1, kind, atoms, label)) }

  lines.join("\n")
}

test "an abbreviation's label tells placeholders apart, and no other atoms" {
  (symbol, is_placeholder) =
    each(("*", true), ("A", true), ("R", true), ("C", false), ("R#", false), ("Al", false))
  comparison = each(Comparison.all)
  for listed in Marking.all {
    salt = draw("N {symbol}", "1-2", listed.lines([2]))
    var salts = Salts.new(comparison)
    salts.add("salt", molecule_of(salt))
    for other in Marking.all {
      are_alike = not is_placeholder or listed.means == other.means

      // The water goes, so the atom is renumbered. Its Sgroups hold the nitrogen too.
      var cleaner = new_cleaner(comparison)
      wet = draw("O {symbol} N", "2-3", other.lines([2, 3]))
      expect (grouped(edit cleaner, salt).0 == grouped(edit cleaner, wet).0) == are_alike
      expect salts.choose(molecule_of(wet)).kept == [true, not are_alike, not are_alike]
    }
  }
}
