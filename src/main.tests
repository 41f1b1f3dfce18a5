// These tests run the real main on a simulated machine.
import random
import server/scenarios { CommandResult, read_file, run_command, write_file }
import ./drawing { draw, three }

pub const kept_whole = "kept whole: every fragment is listed"
pub const solvents_removed = "all salt: solvents removed"
pub const missing_separator = "the file ends too soon: $$$$ is missing"

pub fn sdf(records: [Text]) -> Text { records.map(text => text + "$$$$\n").join("") }

pub fn water() -> Text { draw("O", title: "water") }

pub fn ethanol() -> Text { draw("C C O", "1-2 2-3", title: "ethanol") }

// Runs the scene with a salts.sdf that lists water, sodium and, with no title, hydrogen chloride.
pub fn with_tool(scene: fn()) {
  scenarios.run(main, autostart: false, files: [], () => {
    write_file("salts.sdf", sdf([water(), draw("Na:3", title: "sodium"), draw("Cl")]))
    scene()
  })
}

// Runs the program on one catalog, with that salts.sdf.
pub fn run_on(catalog: Str) -> CommandResult {
  write_file("in.sdf", catalog)
  run_command("-s salts.sdf in.sdf")
}

// Returns the table's rows, without its header, from a run that skips nothing.
pub fn rows_for(catalog: [Text], salts: [Text], flags: Str = "") -> List<Text> {
  write_file("c.sdf", sdf(catalog))
  write_file("s.sdf", sdf(salts))
  expect run_command("c.sdf -s s.sdf -g groups.csv {flags}".trim()).exit_code == 0
  table_text = read_file("groups.csv") else panic("the table is written")
  table_text.lines()[1..].map(line => Text(line))
}

// Like `rows_for`, with a list of solvents too.
pub fn rows_with_solvents(
  catalog: [Text],
  salts: [Text],
  solvents: [Text],
  flags: Str = "",
) -> List<Text> {
  write_file("v.sdf", sdf(solvents))
  rows_for(catalog, salts, "--solvents v.sdf {flags}")
}

// Returns what's written at the end of a record in this group.
pub fn in_group(number: Int) -> Text { "> <SALTSTRIP_GROUP>\n{number}\n\n$$$$\n" }

// Returns the result of a run that skips nothing.
pub fn wrote(summary: Str, stdout: Str = "") -> CommandResult {
  CommandResult { stdout, stderr: "saltstrip: wrote {summary}\n" }
}

// Drawings with the same `parent` have one parent, by the rules in README.md.
table Drawing  | atoms: Str    | bonds: Str                | parent: Str {
  water        | "H O H"       | "1-2 2-3"                 | "water"
  hydroxide    | "O:5"         | ""                        | "water"
  hydronium    | "O:3"         | ""                        | "hydronium"
  sodium       | "Na:3"        | ""                        | "sodium"
  pyrrole      | "N C C C C"   | "1-2 2=3 3-4 4=5 5-1"     | "pyrrole"
  circled      | "N C C C C H" | "1:2 2:3 3:4 4:5 5:1 1-6" | "pyrrole"
  pyrrolide    | "N:5 C C C C" | "1:2 2:3 3:4 4:5 5:1"     | "pyrrole"
  pyrrolium    | "N:3 C C C C" | "1-2 2=3 3-4 4=5 5-1"     | "pyrrole"
  tautomer     | "N C C C C"   | "1=2 2-3 3=4 4-5 5-1"     | "2H-pyrrole"
  nitrate      | "O:5 N O O"   | "1-2 2=3 2=4"             | "nitric acid"
  nitric_acid  | "O N:3 O O:5" | "1-2 2=3 2-4"             | "nitric acid"
  sulfoxide    | "C S C O"     | "1-2 2-3 2=4"             | "sulfoxide"
  with_charges | "C S:3 C O:5" | "1-2 2-3 2-4"             | "charged sulfoxide"
}

type Mixture = List<Drawing> where 1 <= it.size <= 3
type Mixtures = List<Mixture> where it.size <= 6

fn charge_of(atom: Str) -> Int { Int(atom.ends_with(":3")) - Int(atom.ends_with(":5")) }

fn Drawing.charge(self) -> Int { @atoms.words().list().sum(atom => charge_of(atom)) }

fn Drawing.compound(self, by_parent: Bool) -> Str {
  if by_parent { @parent } else { @name }
}

// Draws the kept parts of a mixture, with their atoms in the order that the seed gives to all of
// it.
fn draw_mixture(parts: [Drawing], seed: u32, is_kept: fn(Drawing) -> Bool) -> Text {
  var order = List<(Int, Text, Str)>(), bonds = List<Text>(), rng = random.new(seed)
  for part, drawing in parts {
    for at, atom in drawing.atoms.words().list() { order.push((part, "{at + 1}", atom)) }
  }

  rng.shuffle(edit order)
  order.retain(((part, _, _)) => is_kept(parts[part]))
  numbers = Map.of_pairs(List.filled_by(order.size, at => ((order[at].0, order[at].1), at + 1)))
  for part, drawing in parts {
    if not is_kept(drawing) { continue }
    for bond in drawing.bonds.words() {
      (first, second) = (numbers[(part, Text(bond[..1]))], numbers[(part, Text(bond[2..]))])
      bonds.push("{first}{bond[1..2]}{second}")
    }
  }

  var charges = List<Text>()
  for at, (_, _, atom) in order {
    if charge_of(atom) != 0 { charges.push(" {three(at + 1)} {three(charge_of(atom))}") }
  }

  line = if charges.is_empty() { "" } else { "M  CHG{three(charges.size)}{charges.join("")}" }
  draw(order.map(each => each.2).join(" "), bonds.join(" "), line)
}

// Compares a run with a model that knows what each drawing is. No two match without --parent.
fn check_model(
  catalog: [Mixture],
  salts: [Drawing],
  solvents: [Drawing],
  by_parent: Bool,
  seed: u32,
) {
  list = salts + solvents
  listed = list.map(salt => salt.compound(by_parent))
  var groups = List<List<Str>>(), stdout = "", rows = List<Text>()
  for at, parts in catalog {
    is_all_salt = parts.all(part => listed.has(part.compound(by_parent)))
    var kept = parts.filter(part => if is_all_salt {
      part.charge() != 0
        or solvents.all(solvent => solvent.compound(by_parent) != part.compound(by_parent))
    } else {
      not listed.has(part.compound(by_parent))
    })

    if kept.is_empty() { kept = parts }
    is_repeated = by_parent and kept.all(part => part.parent == kept[0].parent)
    compounds =
      kept[..if is_repeated { 1 } else { kept.size }].map(part => part.compound(by_parent)).sorted()
    groups.push_unique(compounds)
    group = (groups.find(compounds) else panic("it was just added")) + 1
    stdout.add(draw_mixture(parts, seed, part => kept.has(part)) + in_group(group))

    removed = parts.filter(part => not kept.has(part)).map(part => {
      var names = List<Str>()
      for salt in list {
        if salt.compound(by_parent) == part.compound(by_parent) { names.push_unique(salt.name) }
      }

      names.join(" or ")
    })

    status = match (is_all_salt, removed.is_empty()) {
      (true, true) => kept_whole
      (true, false) => solvents_removed
      (false, true) => "unchanged"
      (false, false) => "stripped"
    }

    charge = kept.sum(part => part.charge())
    copies = if is_repeated { kept.size } else { 1 }
    form = if by_parent { " {charge} {copies}" } else { "" }
    rows.push("{at + 1} {group} {removed.sorted().join("; ")} {status}{form}")
  }

  for (file, drawings) in [("s.sdf", salts), ("v.sdf", solvents)] {
    write_file(file, sdf(drawings.map(salt => draw(salt.atoms, salt.bonds, title: salt.name))))
  }

  write_file("c.sdf", sdf(catalog.map(parts => draw_mixture(parts, seed, _ => true))))
  var command = "c.sdf -s s.sdf -g groups.csv"
  if by_parent { command.add(" --parent") }
  if not solvents.is_empty() { command.add(" --solvents v.sdf") }
  result = run_command(command)
  expect result.exit_code == 0 and result.stdout == stdout

  table_text = read_file("groups.csv") else panic("the table is written")
  found = table_text.lines()[1..].map(line => line.split(',').list()).map(row => {
    "{row[3]} {row[0]} {row[5].split_text("; ").list().sorted().join("; ")} {row[6..].join(" ")}"
  })

  expect found.sorted() == rows
}

test "--parent matches a model that knows each fragment's parent" (
  catalog: Mixtures,
  list: Mixture,
  seed: u32,
) with scenarios {
  with_tool(() => check_model(catalog, list, solvents: [], by_parent: true, seed: seed))
}

// Most drawings are on the salt list, so that many records are all salt.
test "--solvents matches that model too, with and without --parent" (
  catalog: Mixtures,
  left_out: Mixture,
  solvents: Mixture,
  seed: u32,
) with scenarios {
  with_tool(() => {
    salts = Drawing.all.filter(drawing => not left_out.has(drawing))
    for by_parent in [false, true] { check_model(catalog, salts, solvents, by_parent, seed) }
  })
}

fn ions() -> List<Text> {
  [
    draw("Na:3", title: "sodium"),
    draw("Ca:2", title: "calcium"),
    draw("Cl:5", title: "chloride"),
    draw("C C O O:5", "1-2 2=3 2-4", title: "acetate"),
  ]
}

test "a record that's all salt only loses its water if that's on the solvent list" with scenarios {
  with_tool(() => {
    glycine = "1-2 2-3 3=4 3-5"
    catalog = [
      draw("C C O O:5 Na:3", "1-2 2=3 2-4", title: "sodium acetate"),
      draw("O C C O O:5 O Na:3 O", "2-3 3=4 3-5", title: "trihydrate"),
      draw("Ca:2 Cl:5 Cl:5 O O", title: "dihydrate"),
      draw("Cl:5 Ca:2 Cl:5", title: "calcium chloride"),
      draw("N C C O O O Cl", glycine, title: "glycine hydrochloride hydrate"),
      draw("N C C O O", glycine, title: "glycine"),
    ]

    salts = ions() + [draw("Cl", title: "hydrogen chloride")]
    expect rows_with_solvents(catalog, salts, [water()]) == [
      "1,2,c.sdf,1,sodium acetate,,{kept_whole}",
      "1,2,c.sdf,2,trihydrate,water; water; water,{solvents_removed}",
      "2,2,c.sdf,3,dihydrate,water; water,{solvents_removed}",
      "2,2,c.sdf,4,calcium chloride,,{kept_whole}",
      "3,2,c.sdf,5,glycine hydrochloride hydrate,water; hydrogen chloride,stripped",
      "3,2,c.sdf,6,glycine,,unchanged",
    ]

    expect run_command("c.sdf -s s.sdf --solvents v.sdf -o out.sdf")
      == wrote("6 records in 3 groups (1 stripped, 4 all salt)")

    expect rows_for(catalog, salts + [water()]) == [
      "1,1,c.sdf,1,sodium acetate,,{kept_whole}",
      "2,1,c.sdf,2,trihydrate,,{kept_whole}",
      "3,1,c.sdf,3,dihydrate,,{kept_whole}",
      "4,1,c.sdf,4,calcium chloride,,{kept_whole}",
      "5,2,c.sdf,5,glycine hydrochloride hydrate,water; hydrogen chloride,stripped",
      "5,2,c.sdf,6,glycine,,unchanged",
    ]

    expect run_command("c.sdf -s s.sdf -o out.sdf")
      == wrote("6 records in 5 groups (1 stripped, 4 all salt)")
  })
}

test "a salt that loses its solvents is renumbered, or skipped if it can't be" with scenarios {
  with_tool(() => {
    write_file("s.sdf", sdf(ions() + [draw("Cl:5", "", "M  ISO  1   1  37")]))
    write_file("v.sdf", water())
    (charges, id) = ("M  CHG  3   2  -1   6   2   7  -1", "> <ID>\nV-204\n\n")
    write_file("a.sdf", sdf([
      draw("O Cl:5 O H H Ca:2 Cl:5", "3-4 3-5", "{charges}\nM  ISO  1   7  37") + id,
    ]))
    dry = draw("Cl:5 Ca:2 Cl:5", "", "M  CHG  3   1  -1   2   2   3  -1\nM  ISO  1   3  37") + id
    expect run_command("a.sdf -s s.sdf --solvents v.sdf")
      == wrote("1 record in 1 group (0 stripped, 1 all salt)", dry + in_group(1))

    write_file("a.sdf", draw("O Na:3 Cl:5", "", "M  XYZ"))
    result = run_command("a.sdf -s s.sdf --solvents v.sdf")
    expect result.exit_code == 1 and result.stderr.contains("so it can't be renumbered")
  })
}

test "a solvent may be on both lists, but has to match one on the second" with scenarios {
  with_tool(() => {
    salts = ions() + [draw("O", title: "H2O"), ethanol(), draw("C O", "1-2", title: "methanol")]
    solvents = [water(), draw("C C C O", "1-2 2-3 2=4"), draw("O C C", "1-2 2-3", title: "ethanol")]
    catalog = [
      draw("C C O Na:3 Cl:5 O", "1-2 2-3", title: "wet"),
      draw("Na:3 Cl:5 C C C O", "3-4 4-5 4=6", title: "with acetone"),
      draw("Na:3 Cl:5 C O", "3-4", title: "methanolate"),
      draw("Na:3 Cl:5 H O H", "3-4 4-5", "M  ISO  2   3   2   5   2", "with heavy water"),
    ]

    expect rows_with_solvents(catalog, salts, solvents) == [
      "1,2,c.sdf,1,wet,ethanol; H2O or water,{solvents_removed}",
      "1,2,c.sdf,2,with acetone,solvent 2,{solvents_removed}",
      "2,1,c.sdf,3,methanolate,,{kept_whole}",
      "3,1,c.sdf,4,with heavy water,sodium; chloride,stripped",
    ]
  })
}

test "with --parent, a salt keeps the ion of a solvent" with scenarios {
  with_tool(() => {
    acetic = "1-2 2=3 2-4"
    catalog = [
      draw("Na:3 O:5 H", "2-3", title: "sodium hydroxide"),
      draw("O Na:3 O:5 H", "3-4", title: "its hydrate"),
      draw("C C O O:5 Na:3", acetic, title: "sodium acetate"),
      draw("C C O O C C O O:5 Na:3", "{acetic} 5-6 6=7 6-8", title: "sodium diacetate"),
      draw("C N:3 C C C C O O:5 H", "1-2 2-3 2-4 2-5 5-6 6-7 8-9", title: "choline hydroxide"),
      draw("Na:3 Cl:5 C C C N C C", "3:4 4:5 5:6 6:7 7:8 3:8", title: "with pyridine"),
    ]

    salts = [draw("Na:3", title: "sodium"), draw("Cl", title: "hydrogen chloride")]
    solvents = [
      water(),
      draw("C C O {each("O", "O:5")}", acetic, title: "acetic acid"),
      draw("C C C N C C", "1=2 2-3 3=4 4-5 5=6 1-6", title: "pyridine"),
    ]

    expect rows_with_solvents(catalog, salts, solvents, "--parent") == [
      "1,2,c.sdf,1,sodium hydroxide,,{kept_whole},0,1",
      "1,2,c.sdf,2,its hydrate,water,{solvents_removed},0,1",
      "2,2,c.sdf,3,sodium acetate,,{kept_whole},0,1",
      "2,2,c.sdf,4,sodium diacetate,acetic acid,{solvents_removed},0,1",
      "3,1,c.sdf,5,choline hydroxide,water,stripped,1,1",
      "4,1,c.sdf,6,with pyridine,pyridine,{solvents_removed},0,1",
    ]
  })
}

test "a solvent may have charges, but only if they add up to 0" with scenarios {
  with_tool(() => {
    solvents = [draw("C N:3 O O:5", "1-2 2=3 2-4", title: "nitromethane"), draw("Na:3 Cl:5")]
    expect rows_with_solvents([draw("Na:3 C N:3 O O:5 Cl:5", "2-3 3=4 3-5")], [], solvents)
      == ["1,1,c.sdf,1,,nitromethane,{solvents_removed}"]
  })
}

test "a record of nothing but solvents is kept whole" with scenarios {
  with_tool(() => {
    catalog = [water(), draw("O O"), draw("C C O O", "1-2 2-3", title: "wet ethanol"), ethanol()]
    salts = if each(false, true) { [ethanol()] } else { List<Text>() }
    expect rows_with_solvents(catalog, salts, [water(), ethanol()]) == [
      "1,1,c.sdf,1,water,,{kept_whole}",
      "2,1,c.sdf,2,,,{kept_whole}",
      "3,1,c.sdf,3,wet ethanol,,{kept_whole}",
      "4,1,c.sdf,4,ethanol,,{kept_whole}",
    ]
  })
}
