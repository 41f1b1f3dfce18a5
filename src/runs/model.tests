// Compares whole runs with a model that knows what each fragment is.
import random
import server/scenarios { read_file, run_command, write_file }
import /src/drawing { draw, three }
import /src/main { in_group, kept_whole, sdf, solvents_removed, with_tool }

// Drawings with the same `parent` have one parent, by the rules in README.md.
table Drawing  | atoms: Str    | bonds: Str                | parent: Str {
  water        | "H O H"       | "1-2 2-3"                 | "water"
  hydroxide    | "O:5"         | ""                        | "water"
  hydronium    | "O:3"         | ""                        | "hydronium"
  sodium       | "Na:3"        | ""                        | "sodium"
  pyrrole      | "N C C C C"   | "1-2 2=3 3-4 4=5 5-1"     | "pyrrole"
  circled      | "N C C C C H" | "1:2 2:3 3:4 4:5 5:1 1-6" | "pyrrole"
  pyrrolide    | "N:5 C C C C" | "1:2 2:3 3:4 4:5 5:1"     | "pyrrole"
  pyrrolium    | "N:3 C C C C" | "1-2 2=3 3-4 4=5 5-1"     | "pyrrole"
  tautomer     | "N C C C C"   | "1=2 2-3 3=4 4-5 5-1"     | "2H-pyrrole"
  nitrate      | "O:5 N O O"   | "1-2 2=3 2=4"             | "nitric acid"
  nitric_acid  | "O N:3 O O:5" | "1-2 2=3 2-4"             | "nitric acid"
  sulfoxide    | "C S C O"     | "1-2 2-3 2=4"             | "sulfoxide"
  with_charges | "C S:3 C O:5" | "1-2 2-3 2-4"             | "charged sulfoxide"
}

type Mixture = List<Drawing> where 1 <= it.size <= 3
type Mixtures = List<Mixture> where it.size <= 6

fn charge_of(atom: Str) -> Int { Int(atom.ends_with(":3")) - Int(atom.ends_with(":5")) }

fn Drawing.charge(self) -> Int { @atoms.words().list().sum(atom => charge_of(atom)) }

fn Drawing.compound(self, by_parent: Bool) -> Str {
  if by_parent { @parent } else { @name }
}

// Draws the kept parts of a mixture, with their atoms in the order that the seed gives to all of
// it.
fn draw_mixture(parts: [Drawing], seed: u32, is_kept: fn(Drawing) -> Bool) -> Text {
  var order = List<(Int, Text, Str)>(), bonds = List<Text>(), rng = random.new(seed)
  for part, drawing in parts {
    for at, atom in drawing.atoms.words().list() { order.push((part, "{at + 1}", atom)) }
  }

  rng.shuffle(edit order)
  order.retain(((part, _, _)) => is_kept(parts[part]))
  numbers = Map.of_pairs(List.filled_by(order.size, at => ((order[at].0, order[at].1), at + 1)))
  for part, drawing in parts {
    if not is_kept(drawing) { continue }
    for bond in drawing.bonds.words() {
      (first, second) = (numbers[(part, Text(bond[..1]))], numbers[(part, Text(bond[2..]))])
      bonds.push("{first}{bond[1..2]}{second}")
    }
  }

  var charges = List<Text>()
  for at, (_, _, atom) in order {
    if charge_of(atom) != 0 { charges.push(" {three(at + 1)} {three(charge_of(atom))}") }
  }

  line = if charges.is_empty() { "" } else { "M  CHG{three(charges.size)}{charges.join("")}" }
  draw(order.map(each => each.2).join(" "), bonds.join(" "), line)
}

// Compares a run with a model that knows what each drawing is. No two match without --parent.
fn check_model(
  catalog: [Mixture],
  salts: [Drawing],
  solvents: [Drawing],
  by_parent: Bool,
  seed: u32,
) {
  list = salts + solvents
  listed = list.map(salt => salt.compound(by_parent))
  var groups = List<List<Str>>(), stdout = "", rows = List<Text>()
  for at, parts in catalog {
    is_all_salt = parts.all(part => listed.has(part.compound(by_parent)))
    var kept = parts.filter(part => if is_all_salt {
      part.charge() != 0
        or solvents.all(solvent => solvent.compound(by_parent) != part.compound(by_parent))
    } else {
      not listed.has(part.compound(by_parent))
    })

    if kept.is_empty() { kept = parts }
    is_repeated = by_parent and kept.all(part => part.parent == kept[0].parent)
    compounds =
      kept[..if is_repeated { 1 } else { kept.size }].map(part => part.compound(by_parent)).sorted()
    groups.push_unique(compounds)
    group = (groups.find(compounds) else panic("it was just added")) + 1
    stdout.add(draw_mixture(parts, seed, part => kept.has(part)) + in_group(group))

    removed = parts.filter(part => not kept.has(part)).map(part => {
      var names = List<Str>()
      for salt in list {
        if salt.compound(by_parent) == part.compound(by_parent) { names.push_unique(salt.name) }
      }

      names.join(" or ")
    })

    status = match (is_all_salt, removed.is_empty()) {
      (true, true) => kept_whole
      (true, false) => solvents_removed
      (false, true) => "unchanged"
      (false, false) => "stripped"
    }

    charge = kept.sum(part => part.charge())
    copies = if is_repeated { kept.size } else { 1 }
    form = if by_parent { " {charge} {copies}" } else { "" }
    rows.push("{at + 1} {group} {removed.sorted().join("; ")} {status}{form}")
  }

  for (file, drawings) in [("s.sdf", salts), ("v.sdf", solvents)] {
    write_file(file, sdf(drawings.map(salt => draw(salt.atoms, salt.bonds, title: salt.name))))
  }

  write_file("c.sdf", sdf(catalog.map(parts => draw_mixture(parts, seed, _ => true))))
  var command = "c.sdf -s s.sdf -g groups.csv"
  if by_parent { command.add(" --parent") }
  if not solvents.is_empty() { command.add(" --solvents v.sdf") }
  result = run_command(command)
  expect result.exit_code == 0 and result.stdout == stdout

  table_text = read_file("groups.csv") else panic("the table is written")
  found = table_text.lines()[1..].map(line => line.split(',').list()).map(row => {
    "{row[3]} {row[0]} {row[5].split_text("; ").list().sorted().join("; ")} {row[6..].join(" ")}"
  })

  expect found.sorted() == rows
}

test "--parent matches a model that knows each fragment's parent" (
  catalog: Mixtures,
  list: Mixture,
  seed: u32,
) with scenarios {
  with_tool(() => check_model(catalog, list, solvents: [], by_parent: true, seed: seed))
}

// Most drawings are on the salt list, so that many records are all salt.
test "--solvents matches that model too, with and without --parent" (
  catalog: Mixtures,
  left_out: Mixture,
  solvents: Mixture,
  seed: u32,
) with scenarios {
  with_tool(() => {
    salts = Drawing.all.filter(drawing => not left_out.has(drawing))
    for by_parent in [false, true] { check_model(catalog, salts, solvents, by_parent, seed) }
  })
}
