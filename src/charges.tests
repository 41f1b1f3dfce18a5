import random
import ./drawing { draw, record_of, three }

// Returns the lines that give each atom, numbered from 1, its value, `per_line` at a time.
fn listing(tag: Str, entries: [(Int, Int)], per_line: Int) -> List<Text> {
  entries.chunks(per_line).map(chunk => {
    pairs = chunk.map(((number, value)) => " {three(number)} {three(value)}")
    "{tag}{three(chunk.size)}{pairs.join("")}"
  })
}

fn numbered(values: [Int]) -> List<(Int, Int)> {
  List.filled_by(values.size, at => (at + 1, values[at])).filter(((_, value)) => value != 0)
}

test "charges, radicals and isotopes follow their atoms, however they're listed" (seed: u32) {
  var rng = random.new(seed), before = List<Text>(), after = List<Text>()
  size = each(3, 120)
  kept = List.filled_by(size, _ => rng.chance(0.9))
  for (tag, low, high) in [("M  CHG", -15, 15), ("M  RAD", 0, 3), ("M  ISO", 1, 999)] {
    values =
      List.filled_by(size, _ => if rng.chance(0.5) { 0 } else { low + rng.below(high - low + 1) })
    var entries = numbered(values)
    rng.shuffle(edit entries)
    before.append(listing(tag, entries, 1 + rng.below(8)))

    left = List.filled_by(size, at => at).filter(at => kept[at]).map(at => values[at])
    after.append(listing(tag, numbered(left), 8))
  }

  rng.shuffle(edit before)
  text = draw("C ".repeat(size), "", before.join("\n"))
  written = record_of(text).keep(kept).text().utf8_lossy()
  expect written.lines()[4 + kept.count(is_kept => is_kept)..].join("\n")
    == (after + ["M  END", "$$$$"]).join("\n")
}
