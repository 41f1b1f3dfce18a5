// Compares whole runs with a model that knows what each fragment is.
import random
import server/scenarios { read_file, run_command, write_file }
import /src/drawing { draw }
import /src/main { in_group, kept_whole, sdf, solvents_removed, with_tool }
import /src/mixtures { Mixture, Piece }

const tried: List<Piece> = [
  :water_with_h,
  :hydroxide,
  :hydronium,
  :sodium,
  :pyrrole,
  :circled,
  :pyrrolide,
  :pyrrolium,
  :tautomer,
  :nitrate,
  :nitric_acid,
  :sulfoxide,
  :ylide,
]

type Tried = Piece where tried.has(it)
type Pieces = List<Tried> where 1 <= it.size <= 3
type Catalog = List<Pieces> where it.size <= 6

fn Piece.compared_as(self, by_parent: Bool) -> Str {
  if by_parent { @parent } else { @compound }
}

fn shuffled(parts: [Piece], seed: u32) -> Mixture {
  var rng = random.new(seed)
  Mixture.of(parts).shuffled(edit rng)
}

fn check_model(catalog: [Pieces], salts: [Piece], solvents: [Piece], by_parent: Bool, seed: u32) {
  list = salts + solvents
  listed = list.map(salt => salt.compared_as(by_parent))
  var groups = List<List<Str>>(), stdout = "", rows = List<Text>()
  for at, parts in catalog {
    is_all_salt = parts.all(part => listed.has(part.compared_as(by_parent)))
    var kept = parts.filter(part => if is_all_salt {
      part.charge() != 0
        or solvents.all(solvent => solvent.compared_as(by_parent) != part.compared_as(by_parent))
    } else {
      not listed.has(part.compared_as(by_parent))
    })

    if kept.is_empty() { kept = parts }
    is_repeated = by_parent and kept.all(part => part.parent == kept[0].parent)
    compounds = kept[..if is_repeated { 1 } else { kept.size }]
      .map(part => part.compared_as(by_parent))
      .sorted()
    groups.push_unique(compounds)
    group = (groups.find(compounds) else panic("it was just added")) + 1
    stdout.add(shuffled(parts, seed).only(kept).draw() + in_group(group))

    removed = parts.filter(part => not kept.has(part)).map(part => {
      var names = List<Str>()
      for salt in list {
        if salt.compared_as(by_parent) == part.compared_as(by_parent) {
          names.push_unique(salt.name)
        }
      }

      names.join(" or ")
    })

    status = match (is_all_salt, removed.is_empty()) {
      (true, true) => kept_whole
      (true, false) => solvents_removed
      (false, true) => "unchanged"
      (false, false) => "stripped"
    }

    charge = kept.sum(part => part.charge())
    copies = if is_repeated { kept.size } else { 1 }
    form = if by_parent { " {charge} {copies}" } else { "" }
    rows.push("{at + 1} {group} {removed.sorted().join("; ")} {status}{form}")
  }

  for (file, pieces) in [("s.sdf", salts), ("v.sdf", solvents)] {
    write_file(file, sdf(pieces.map(salt => draw(salt.atoms, salt.bonds, title: salt.name))))
  }

  write_file("c.sdf", sdf(catalog.map(parts => shuffled(parts, seed).draw())))
  var command = "c.sdf -s s.sdf -g groups.csv"
  if by_parent { command.add(" --parent") }
  if not solvents.is_empty() { command.add(" --solvents v.sdf") }
  result = run_command(command)
  expect result.exit_code == 0 and result.stdout == stdout

  table_text = read_file("groups.csv") else panic("the table is written")
  found = table_text.lines()[1..].map(line => line.split(',').list()).map(row => {
    "{row[3]} {row[0]} {row[5].split_text("; ").list().sorted().join("; ")} {row[6..].join(" ")}"
  })

  expect found.sorted() == rows
}

test "--parent matches a model that knows each fragment's parent" (
  catalog: Catalog,
  list: Pieces,
  seed: u32,
) with scenarios {
  with_tool(() => check_model(catalog, list, solvents: [], by_parent: true, seed: seed))
}

// Most pieces are on the salt list, so that many records are all salt.
test "--solvents matches that model too, with and without --parent" (
  catalog: Catalog,
  left_out: Pieces,
  solvents: Pieces,
  seed: u32,
) with scenarios {
  with_tool(() => {
    salts = tried.filter(piece => not left_out.has(piece))
    for by_parent in [false, true] { check_model(catalog, salts, solvents, by_parent, seed) }
  })
}
