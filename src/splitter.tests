import ./drawing { draw }

fn entries_in(text: Str) -> List<Entry> {
  var splitter = Splitter.new(), entries = List<Entry>()
  for line in text.lines() {
    if splitter.add(line) is some(entry) { entries.push(entry) }
  }

  if splitter.finish() is some(entry) { entries.push(entry) }
  entries
}

test "wherever a file is cut, its record is refused unless its last part is whole" {
  parts = [
    draw("C N", "1-2", "M  CHG  1   2   1", title: "methylammonium"),
    "> <WEIGHT>\n   32.07\n\n",
    "> <EMPTY>\n\n",
    "> <NOTE>\ntwo\n  lines\n\n",
  ]

  var before = ""
  for at, part in parts {
    for size in 1..=part.size {
      entries = entries_in(before + part[..size])
      expect entries.size == 1

      // M  END needs no LF, but only an empty line shows that a value is over.
      if size == part.size or (at == 0 and size == part.size - 1) {
        expect entries[0].parse().fields.size == at
      } else {
        expect entries[0].parse() fails BadRecord { .. }
      }
    }

    before.add(part)
  }
}

test "spaces after the last whole part aren't a cut" {
  text = draw("C") + each("", "> <ID>\n7\n\n") + each(" ", " \n \n", "\n ")
  expect entries_in(text)[0].parse().tables.molecule.atoms.size == 1
}
