// These tests run the real main on a simulated machine.
import random
import server/scenarios { CommandResult, read_file, run_command, write_file }
import ./drawing { draw, sgroup, three }

pub const kept_whole = "kept whole: every fragment is listed"
pub const solvents_removed = "all salt: solvents removed"
pub const missing_separator = "the file ends too soon: $$$$ is missing"

pub fn sdf(records: [Text]) -> Text { records.map(text => text + "$$$$\n").join("") }

pub fn water() -> Text { draw("O", title: "water") }

pub fn ethanol() -> Text { draw("C C O", "1-2 2-3", title: "ethanol") }

// Runs the scene with a salts.sdf that lists water, sodium and, with no title, hydrogen chloride.
pub fn with_tool(scene: fn()) {
  scenarios.run(main, autostart: false, files: [], () => {
    write_file("salts.sdf", sdf([water(), draw("Na:3", title: "sodium"), draw("Cl")]))
    scene()
  })
}

// Runs the program on one catalog, with that salts.sdf.
pub fn run_on(catalog: Str) -> CommandResult {
  write_file("in.sdf", catalog)
  run_command("-s salts.sdf in.sdf")
}

// Returns the table's rows, without its header, from a run that skips nothing.
pub fn rows_for(catalog: [Text], salts: [Text], flags: Str = "") -> List<Text> {
  write_file("c.sdf", sdf(catalog))
  write_file("s.sdf", sdf(salts))
  expect run_command("c.sdf -s s.sdf -g groups.csv {flags}".trim()).exit_code == 0
  table_text = read_file("groups.csv") else panic("the table is written")
  table_text.lines()[1..].map(line => Text(line))
}

// Like `rows_for`, with a list of solvents too.
pub fn rows_with_solvents(
  catalog: [Text],
  salts: [Text],
  solvents: [Text],
  flags: Str = "",
) -> List<Text> {
  write_file("v.sdf", sdf(solvents))
  rows_for(catalog, salts, "--solvents v.sdf {flags}")
}

// Returns what's written at the end of a record in this group.
pub fn in_group(number: Int) -> Text { "> <SALTSTRIP_GROUP>\n{number}\n\n$$$$\n" }

// Returns the result of a run that skips nothing.
pub fn wrote(summary: Str, stdout: Str = "") -> CommandResult {
  CommandResult { stdout, stderr: "saltstrip: wrote {summary}\n" }
}

test "records are grouped by what remains" with scenarios {
  with_tool(() => {
    ether = draw("C O C", "1-2 2-3")
    hydrate = draw("O O H C C", "2-3 2-4 5-4")
    expect run_on(sdf([ethanol(), ether, hydrate])).stdout
      == ethanol()
        + in_group(1)
        + ether
        + in_group(2)
        + draw("O H C C", "1-2 1-3 4-3")
        + in_group(1)
  })
}

test "a whole monomer in SRU brackets is a polymer, but x H2O is still water" with scenarios {
  with_tool(() => {
    pvc = sgroup(1, "SRU", [1, 2, 3], "n")
    wet_pvc = sgroup(1, "SRU", [1], "x") + "\n" + sgroup(2, "SRU", [2, 3, 4], "n")
    wet = sgroup(1, "SRU", [4], "x")
    catalog = [
      draw("C C Cl", "1=2 2-3", title: "vinyl chloride"),
      draw("C C Cl", "1=2 2-3", pvc, title: "PVC"),
      draw("O Cl C C", "2-3 3=4", wet_pvc, title: "wet PVC"),
      draw("C C Cl O", "1=2 2-3", wet, title: "wet vinyl chloride"),
    ]

    expect rows_for(catalog, [water()]) == [
      "1,2,c.sdf,1,vinyl chloride,,unchanged",
      "1,2,c.sdf,4,wet vinyl chloride,water,stripped",
      "2,2,c.sdf,2,PVC,,unchanged",
      "2,2,c.sdf,3,wet PVC,water,stripped",
    ]
  })
}

test "a polymer that's kept whole isn't grouped with its monomer" with scenarios {
  with_tool(() => {
    peg = sgroup(1, "SRU", [1, 2, 3, 4], "n")
    glycol = draw("O C C O", "1-2 2-3 3-4", title: "glycol")
    expect rows_for([glycol, draw("O C C O", "1-2 2-3 3-4", peg, title: "PEG")], [glycol])
      == ["1,1,c.sdf,1,glycol,,{kept_whole}", "2,1,c.sdf,2,PEG,,{kept_whole}"]
  })
}

test "with --parent, an acid or a base is grouped with its salts" with scenarios {
  with_tool(() => {
    betaine = "1-2 2-3 2-4 2-5 5-6 6=7 6-8"
    catalog = [
      draw("C C C O O", "1-2 2-3 3=4 3-5", title: "propanoic acid"),
      draw("Na:3 C C C O O:5", "2-3 3-4 4=5 4-6", title: "sodium propanoate"),
      draw("N C C O O", "1-2 2-3 3=4 3-5", title: "glycine"),
      draw("N:3 C C O O:5", "1-2 2-3 3=4 3-5", title: "glycine zwitterion"),
      draw("N:3 H H H C C O O Cl:5", "1-2 1-3 1-4 1-5 5-6 6=7 6-8", title: "glycinium chloride"),
      draw("C N:3 C C C C O O:5", betaine, title: "betaine"),
      draw("C N:3 C C C C O O Cl:5", betaine, title: "betaine hydrochloride"),
      draw("C C", "1-2", title: "ethane"),
      draw("C C:5 Na:3", "1-2", title: "ethylsodium"),
    ]

    salts = [draw("Na:3", title: "sodium"), draw("Cl", title: "hydrogen chloride")]
    expect rows_for(catalog, salts, "--parent") == [
      "1,2,c.sdf,1,propanoic acid,,unchanged,0,1",
      "1,2,c.sdf,2,sodium propanoate,sodium,stripped,-1,1",
      "2,3,c.sdf,3,glycine,,unchanged,0,1",
      "2,3,c.sdf,4,glycine zwitterion,,unchanged,0,1",
      "2,3,c.sdf,5,glycinium chloride,hydrogen chloride,stripped,1,1",
      "3,2,c.sdf,6,betaine,,unchanged,0,1",
      "3,2,c.sdf,7,betaine hydrochloride,hydrogen chloride,stripped,1,1",
      "4,1,c.sdf,8,ethane,,unchanged,0,1",
      "5,1,c.sdf,9,ethylsodium,sodium,stripped,-1,1",
    ]
  })
}

test "with --parent, a ring's drawings are grouped, but not its tautomers" with scenarios {
  with_tool(() => {
    catalog = [
      draw("C C C C C C C O", "1-2 2=3 3-4 4=5 5-6 6=7 2-7 7-8", title: "o-cresol"),
      draw("C C C O C C C C", "1-2 2=3 3-4 3-5 5=6 6-7 7=8 2-8", title: "o-cresol shifted"),
      draw("C C C C C C C O", "1-2 2:3 3:4 4:5 5:6 6:7 2:7 7-8", title: "o-cresol aromatic"),
      draw("C C C O C C C C", "1-2 2=3 3-4 3-5 5=6 6-7 7-8 2-8", title: "a dihydrocresol"),
      draw("C C S C C", "1=2 2-3 3-4 4=5 1-5", title: "thiophene"),
      draw("C C C S C", "1:2 2:3 3:4 4:5 1:5", title: "thiophene aromatic"),
      draw("C C N C C", "1=2 2-3 3-4 4=5 1-5", title: "pyrrole"),
      draw("C C C N H C", "1:2 2:3 3:4 4-5 4:6 1:6", title: "pyrrole aromatic"),
      draw("C C C N C", "1:2 2:3 3:4 4:5 1:5", title: "pyrrole with no H drawn"),
      draw("O C C C C C N", "1-2 2=3 3-4 4=5 5-6 6=7 2-7", title: "2-hydroxypyridine"),
      draw("O C C C C C N", "1=2 2-3 3=4 4-5 5=6 6-7 2-7", title: "2-pyridone"),
    ]

    expect rows_for(catalog, [water()], "--parent") == [
      "1,3,c.sdf,1,o-cresol,,unchanged,0,1",
      "1,3,c.sdf,2,o-cresol shifted,,unchanged,0,1",
      "1,3,c.sdf,3,o-cresol aromatic,,unchanged,0,1",
      "2,1,c.sdf,4,a dihydrocresol,,unchanged,0,1",
      "3,2,c.sdf,5,thiophene,,unchanged,0,1",
      "3,2,c.sdf,6,thiophene aromatic,,unchanged,0,1",
      "4,2,c.sdf,7,pyrrole,,unchanged,0,1",
      "4,2,c.sdf,8,pyrrole aromatic,,unchanged,0,1",
      "5,1,c.sdf,9,pyrrole with no H drawn,,unchanged,0,1",
      "6,1,c.sdf,10,2-hydroxypyridine,,unchanged,0,1",
      "7,1,c.sdf,11,2-pyridone,,unchanged,0,1",
    ]
  })
}

test "a fragment is only removed for its parent with --parent" with scenarios {
  with_tool(() => {
    (tosylate, choline) = ("4-5 5:6 6:7 7:8 8:9 9:10 5:10 8-11", "1-2 2-3 2-4 2-5 5-6 6-7")
    catalog = [
      draw("C C N Cl", "1-2 2-3", title: "ethylamine hydrochloride"),
      draw(
        "C C N:3 C C C C C C C S O O O:5",
        "1-2 2-3 {tosylate} 11=12 11=13 11-14",
        title: "ethylammonium tosylate",
      ),
      draw("C N:3 C C C C O O:5", choline, title: "choline hydroxide"),
      draw("C N:3 C C C C O Cl:5", choline, title: "choline chloride"),
      draw("C C O O:5 Na:3", "1-2 2=3 2-4", title: "sodium acetate"),
      draw("C C N H O H", "1-2 2-3 4-5 5-6", "M  ISO  2   4   2   6   2", "ethylamine in D2O"),
    ]

    tosic_acid = "1-2 2=3 3-4 4=5 5-6 6=7 2-7 5-8 8=9 8=10 8-11"
    salts = [
      draw("Cl:5", title: "chloride"),
      draw("C C C C C C C S O O O", tosic_acid, title: "tosic acid"),
      draw("Cl", title: "hydrogen chloride"),
      water(),
      draw("C C O O", "1-2 2=3 2-4", title: "acetic acid"),
      draw("Na:3", title: "sodium"),
    ]

    expect rows_for(catalog, salts, "--parent") == [
      "1,2,c.sdf,1,ethylamine hydrochloride,chloride or hydrogen chloride,stripped,0,1",
      "1,2,c.sdf,2,ethylammonium tosylate,tosic acid,stripped,1,1",
      "2,2,c.sdf,3,choline hydroxide,water,stripped,1,1",
      "2,2,c.sdf,4,choline chloride,chloride or hydrogen chloride,stripped,1,1",
      "3,1,c.sdf,5,sodium acetate,,{kept_whole},0,1",
      "4,1,c.sdf,6,ethylamine in D2O,,unchanged,0,1",
    ]

    expect rows_for(catalog, salts) == [
      "1,1,c.sdf,1,ethylamine hydrochloride,hydrogen chloride,stripped",
      "2,1,c.sdf,2,ethylammonium tosylate,,unchanged",
      "3,1,c.sdf,3,choline hydroxide,,unchanged",
      "4,1,c.sdf,4,choline chloride,chloride,stripped",
      "5,1,c.sdf,5,sodium acetate,sodium,stripped",
      "6,1,c.sdf,6,ethylamine in D2O,,unchanged",
    ]
  })
}

test "with --parent, copies of one parent count as one, but a mixture's don't" with scenarios {
  with_tool(() => {
    acid = "1-2 2-3 3=4 3-5"
    catalog = [
      draw("C C C O O", acid, title: "propanoic acid"),
      draw("C C C O O:5 Ca:2 O:5 C O C C O", "{acid} 7-8 8=9 8-10 10-11", title: "calcium salt"),
      draw("C C C O O C C C O O:5 Na:3", "{acid} 6-7 7-8 8=9 8-10", title: "acid sodium salt"),
      draw("C C C O O C N", "{acid} 6-7", title: "methylamine 1:1"),
      draw("C N:3 C C C O O:5", "1-2 3-4 4-5 5=6 5-7", title: "methylammonium 1:1"),
      draw("C C C O O C N C C C O O", "{acid} 6-7 8-9 9-10 10=11 10-12", title: "methylamine 2:1"),
      draw("Na:3 Na:3 O:5 S O O O:5", "3-4 4=5 4=6 4-7", title: "sodium sulfate"),
      draw("Na:3 O S O O O:5", "2-3 3=4 3=5 3-6", title: "sodium bisulfate"),
      water(),
      draw("O O", title: "two waters"),
    ]

    salts = [
      draw("Ca:2", title: "calcium"),
      water(),
      draw("Na:3", title: "sodium"),
      draw("O S O O O", "1-2 2=3 2=4 2-5", title: "sulfuric acid"),
    ]

    expect rows_for(catalog, salts, "--parent") == [
      "1,3,c.sdf,1,propanoic acid,,unchanged,0,1",
      "1,3,c.sdf,2,calcium salt,calcium; water,stripped,-2,2",
      "1,3,c.sdf,3,acid sodium salt,sodium,stripped,-1,2",
      "2,2,c.sdf,4,methylamine 1:1,,unchanged,0,1",
      "2,2,c.sdf,5,methylammonium 1:1,,unchanged,0,1",
      "3,1,c.sdf,6,methylamine 2:1,,unchanged,0,1",
      "4,1,c.sdf,7,sodium sulfate,,{kept_whole},0,1",
      "5,1,c.sdf,8,sodium bisulfate,,{kept_whole},0,1",
      "6,2,c.sdf,9,water,,{kept_whole},0,1",
      "6,2,c.sdf,10,two waters,,{kept_whole},0,2",
    ]
  })
}

// Drawings with the same `parent` have one parent, by the rules in README.md.
table Drawing  | atoms: Str    | bonds: Str                | parent: Str {
  water        | "H O H"       | "1-2 2-3"                 | "water"
  hydroxide    | "O:5"         | ""                        | "water"
  hydronium    | "O:3"         | ""                        | "hydronium"
  sodium       | "Na:3"        | ""                        | "sodium"
  pyrrole      | "N C C C C"   | "1-2 2=3 3-4 4=5 5-1"     | "pyrrole"
  circled      | "N C C C C H" | "1:2 2:3 3:4 4:5 5:1 1-6" | "pyrrole"
  pyrrolide    | "N:5 C C C C" | "1:2 2:3 3:4 4:5 5:1"     | "pyrrole"
  pyrrolium    | "N:3 C C C C" | "1-2 2=3 3-4 4=5 5-1"     | "pyrrole"
  tautomer     | "N C C C C"   | "1=2 2-3 3=4 4-5 5-1"     | "2H-pyrrole"
  nitrate      | "O:5 N O O"   | "1-2 2=3 2=4"             | "nitric acid"
  nitric_acid  | "O N:3 O O:5" | "1-2 2=3 2-4"             | "nitric acid"
  sulfoxide    | "C S C O"     | "1-2 2-3 2=4"             | "sulfoxide"
  with_charges | "C S:3 C O:5" | "1-2 2-3 2-4"             | "charged sulfoxide"
}

type Mixture = List<Drawing> where 1 <= it.size <= 3
type Mixtures = List<Mixture> where it.size <= 6

fn charge_of(atom: Str) -> Int { Int(atom.ends_with(":3")) - Int(atom.ends_with(":5")) }

fn Drawing.charge(self) -> Int { @atoms.words().list().sum(atom => charge_of(atom)) }

fn Drawing.compound(self, by_parent: Bool) -> Str {
  if by_parent { @parent } else { @name }
}

// Draws the kept parts of a mixture, with their atoms in the order that the seed gives to all of
// it.
fn draw_mixture(parts: [Drawing], seed: u32, is_kept: fn(Drawing) -> Bool) -> Text {
  var order = List<(Int, Text, Str)>(), bonds = List<Text>(), rng = random.new(seed)
  for part, drawing in parts {
    for at, atom in drawing.atoms.words().list() { order.push((part, "{at + 1}", atom)) }
  }

  rng.shuffle(edit order)
  order.retain(((part, _, _)) => is_kept(parts[part]))
  numbers = Map.of_pairs(List.filled_by(order.size, at => ((order[at].0, order[at].1), at + 1)))
  for part, drawing in parts {
    if not is_kept(drawing) { continue }
    for bond in drawing.bonds.words() {
      (first, second) = (numbers[(part, Text(bond[..1]))], numbers[(part, Text(bond[2..]))])
      bonds.push("{first}{bond[1..2]}{second}")
    }
  }

  var charges = List<Text>()
  for at, (_, _, atom) in order {
    if charge_of(atom) != 0 { charges.push(" {three(at + 1)} {three(charge_of(atom))}") }
  }

  line = if charges.is_empty() { "" } else { "M  CHG{three(charges.size)}{charges.join("")}" }
  draw(order.map(each => each.2).join(" "), bonds.join(" "), line)
}

// Compares a run with a model that knows what each drawing is. No two match without --parent.
fn check_model(
  catalog: [Mixture],
  salts: [Drawing],
  solvents: [Drawing],
  by_parent: Bool,
  seed: u32,
) {
  list = salts + solvents
  listed = list.map(salt => salt.compound(by_parent))
  var groups = List<List<Str>>(), stdout = "", rows = List<Text>()
  for at, parts in catalog {
    is_all_salt = parts.all(part => listed.has(part.compound(by_parent)))
    var kept = parts.filter(part => if is_all_salt {
      part.charge() != 0
        or solvents.all(solvent => solvent.compound(by_parent) != part.compound(by_parent))
    } else {
      not listed.has(part.compound(by_parent))
    })

    if kept.is_empty() { kept = parts }
    is_repeated = by_parent and kept.all(part => part.parent == kept[0].parent)
    compounds =
      kept[..if is_repeated { 1 } else { kept.size }].map(part => part.compound(by_parent)).sorted()
    groups.push_unique(compounds)
    group = (groups.find(compounds) else panic("it was just added")) + 1
    stdout.add(draw_mixture(parts, seed, part => kept.has(part)) + in_group(group))

    removed = parts.filter(part => not kept.has(part)).map(part => {
      var names = List<Str>()
      for salt in list {
        if salt.compound(by_parent) == part.compound(by_parent) { names.push_unique(salt.name) }
      }

      names.join(" or ")
    })

    status = match (is_all_salt, removed.is_empty()) {
      (true, true) => kept_whole
      (true, false) => solvents_removed
      (false, true) => "unchanged"
      (false, false) => "stripped"
    }

    charge = kept.sum(part => part.charge())
    copies = if is_repeated { kept.size } else { 1 }
    form = if by_parent { " {charge} {copies}" } else { "" }
    rows.push("{at + 1} {group} {removed.sorted().join("; ")} {status}{form}")
  }

  for (file, drawings) in [("s.sdf", salts), ("v.sdf", solvents)] {
    write_file(file, sdf(drawings.map(salt => draw(salt.atoms, salt.bonds, title: salt.name))))
  }

  write_file("c.sdf", sdf(catalog.map(parts => draw_mixture(parts, seed, _ => true))))
  var command = "c.sdf -s s.sdf -g groups.csv"
  if by_parent { command.add(" --parent") }
  if not solvents.is_empty() { command.add(" --solvents v.sdf") }
  result = run_command(command)
  expect result.exit_code == 0 and result.stdout == stdout

  table_text = read_file("groups.csv") else panic("the table is written")
  found = table_text.lines()[1..].map(line => line.split(',').list()).map(row => {
    "{row[3]} {row[0]} {row[5].split_text("; ").list().sorted().join("; ")} {row[6..].join(" ")}"
  })

  expect found.sorted() == rows
}

test "--parent matches a model that knows each fragment's parent" (
  catalog: Mixtures,
  list: Mixture,
  seed: u32,
) with scenarios {
  with_tool(() => check_model(catalog, list, solvents: [], by_parent: true, seed: seed))
}

// Most drawings are on the salt list, so that many records are all salt.
test "--solvents matches that model too, with and without --parent" (
  catalog: Mixtures,
  left_out: Mixture,
  solvents: Mixture,
  seed: u32,
) with scenarios {
  with_tool(() => {
    salts = Drawing.all.filter(drawing => not left_out.has(drawing))
    for by_parent in [false, true] { check_model(catalog, salts, solvents, by_parent, seed) }
  })
}

fn ions() -> List<Text> {
  [
    draw("Na:3", title: "sodium"),
    draw("Ca:2", title: "calcium"),
    draw("Cl:5", title: "chloride"),
    draw("C C O O:5", "1-2 2=3 2-4", title: "acetate"),
  ]
}

test "a record that's all salt only loses its water if that's on the solvent list" with scenarios {
  with_tool(() => {
    glycine = "1-2 2-3 3=4 3-5"
    catalog = [
      draw("C C O O:5 Na:3", "1-2 2=3 2-4", title: "sodium acetate"),
      draw("O C C O O:5 O Na:3 O", "2-3 3=4 3-5", title: "trihydrate"),
      draw("Ca:2 Cl:5 Cl:5 O O", title: "dihydrate"),
      draw("Cl:5 Ca:2 Cl:5", title: "calcium chloride"),
      draw("N C C O O O Cl", glycine, title: "glycine hydrochloride hydrate"),
      draw("N C C O O", glycine, title: "glycine"),
    ]

    salts = ions() + [draw("Cl", title: "hydrogen chloride")]
    expect rows_with_solvents(catalog, salts, [water()]) == [
      "1,2,c.sdf,1,sodium acetate,,{kept_whole}",
      "1,2,c.sdf,2,trihydrate,water; water; water,{solvents_removed}",
      "2,2,c.sdf,3,dihydrate,water; water,{solvents_removed}",
      "2,2,c.sdf,4,calcium chloride,,{kept_whole}",
      "3,2,c.sdf,5,glycine hydrochloride hydrate,water; hydrogen chloride,stripped",
      "3,2,c.sdf,6,glycine,,unchanged",
    ]

    expect run_command("c.sdf -s s.sdf --solvents v.sdf -o out.sdf")
      == wrote("6 records in 3 groups (1 stripped, 4 all salt)")

    expect rows_for(catalog, salts + [water()]) == [
      "1,1,c.sdf,1,sodium acetate,,{kept_whole}",
      "2,1,c.sdf,2,trihydrate,,{kept_whole}",
      "3,1,c.sdf,3,dihydrate,,{kept_whole}",
      "4,1,c.sdf,4,calcium chloride,,{kept_whole}",
      "5,2,c.sdf,5,glycine hydrochloride hydrate,water; hydrogen chloride,stripped",
      "5,2,c.sdf,6,glycine,,unchanged",
    ]

    expect run_command("c.sdf -s s.sdf -o out.sdf")
      == wrote("6 records in 5 groups (1 stripped, 4 all salt)")
  })
}

test "a salt that loses its solvents is renumbered, or skipped if it can't be" with scenarios {
  with_tool(() => {
    write_file("s.sdf", sdf(ions() + [draw("Cl:5", "", "M  ISO  1   1  37")]))
    write_file("v.sdf", water())
    (charges, id) = ("M  CHG  3   2  -1   6   2   7  -1", "> <ID>\nV-204\n\n")
    write_file("a.sdf", sdf([
      draw("O Cl:5 O H H Ca:2 Cl:5", "3-4 3-5", "{charges}\nM  ISO  1   7  37") + id,
    ]))
    dry = draw("Cl:5 Ca:2 Cl:5", "", "M  CHG  3   1  -1   2   2   3  -1\nM  ISO  1   3  37") + id
    expect run_command("a.sdf -s s.sdf --solvents v.sdf")
      == wrote("1 record in 1 group (0 stripped, 1 all salt)", dry + in_group(1))

    write_file("a.sdf", draw("O Na:3 Cl:5", "", "M  XYZ"))
    result = run_command("a.sdf -s s.sdf --solvents v.sdf")
    expect result.exit_code == 1 and result.stderr.contains("so it can't be renumbered")
  })
}

test "a solvent may be on both lists, but has to match one on the second" with scenarios {
  with_tool(() => {
    salts = ions() + [draw("O", title: "H2O"), ethanol(), draw("C O", "1-2", title: "methanol")]
    solvents = [water(), draw("C C C O", "1-2 2-3 2=4"), draw("O C C", "1-2 2-3", title: "ethanol")]
    catalog = [
      draw("C C O Na:3 Cl:5 O", "1-2 2-3", title: "wet"),
      draw("Na:3 Cl:5 C C C O", "3-4 4-5 4=6", title: "with acetone"),
      draw("Na:3 Cl:5 C O", "3-4", title: "methanolate"),
      draw("Na:3 Cl:5 H O H", "3-4 4-5", "M  ISO  2   3   2   5   2", "with heavy water"),
    ]

    expect rows_with_solvents(catalog, salts, solvents) == [
      "1,2,c.sdf,1,wet,ethanol; H2O or water,{solvents_removed}",
      "1,2,c.sdf,2,with acetone,solvent 2,{solvents_removed}",
      "2,1,c.sdf,3,methanolate,,{kept_whole}",
      "3,1,c.sdf,4,with heavy water,sodium; chloride,stripped",
    ]
  })
}

test "with --parent, a salt keeps the ion of a solvent" with scenarios {
  with_tool(() => {
    acetic = "1-2 2=3 2-4"
    catalog = [
      draw("Na:3 O:5 H", "2-3", title: "sodium hydroxide"),
      draw("O Na:3 O:5 H", "3-4", title: "its hydrate"),
      draw("C C O O:5 Na:3", acetic, title: "sodium acetate"),
      draw("C C O O C C O O:5 Na:3", "{acetic} 5-6 6=7 6-8", title: "sodium diacetate"),
      draw("C N:3 C C C C O O:5 H", "1-2 2-3 2-4 2-5 5-6 6-7 8-9", title: "choline hydroxide"),
      draw("Na:3 Cl:5 C C C N C C", "3:4 4:5 5:6 6:7 7:8 3:8", title: "with pyridine"),
    ]

    salts = [draw("Na:3", title: "sodium"), draw("Cl", title: "hydrogen chloride")]
    solvents = [
      water(),
      draw("C C O {each("O", "O:5")}", acetic, title: "acetic acid"),
      draw("C C C N C C", "1=2 2-3 3=4 4-5 5=6 1-6", title: "pyridine"),
    ]

    expect rows_with_solvents(catalog, salts, solvents, "--parent") == [
      "1,2,c.sdf,1,sodium hydroxide,,{kept_whole},0,1",
      "1,2,c.sdf,2,its hydrate,water,{solvents_removed},0,1",
      "2,2,c.sdf,3,sodium acetate,,{kept_whole},0,1",
      "2,2,c.sdf,4,sodium diacetate,acetic acid,{solvents_removed},0,1",
      "3,1,c.sdf,5,choline hydroxide,water,stripped,1,1",
      "4,1,c.sdf,6,with pyridine,pyridine,{solvents_removed},0,1",
    ]
  })
}

test "a solvent may have charges, but only if they add up to 0" with scenarios {
  with_tool(() => {
    solvents = [draw("C N:3 O O:5", "1-2 2=3 2-4", title: "nitromethane"), draw("Na:3 Cl:5")]
    expect rows_with_solvents([draw("Na:3 C N:3 O O:5 Cl:5", "2-3 3=4 3-5")], [], solvents)
      == ["1,1,c.sdf,1,,nitromethane,{solvents_removed}"]
  })
}

test "a record of nothing but solvents is kept whole" with scenarios {
  with_tool(() => {
    catalog = [water(), draw("O O"), draw("C C O O", "1-2 2-3", title: "wet ethanol"), ethanol()]
    salts = if each(false, true) { [ethanol()] } else { List<Text>() }
    expect rows_with_solvents(catalog, salts, [water(), ethanol()]) == [
      "1,1,c.sdf,1,water,,{kept_whole}",
      "2,1,c.sdf,2,,,{kept_whole}",
      "3,1,c.sdf,3,wet ethanol,,{kept_whole}",
      "4,1,c.sdf,4,ethanol,,{kept_whole}",
    ]
  })
}

test "Boc isn't Fmoc, though each is only a label on a placeholder atom" with scenarios {
  with_tool(() => {
    (amine, acid) = ("1-2 2-3", "1-2 2=3 2-4")
    carboxyl = "M  STY  1   1 SUP\nM  SAL   1  3   2   3   4\nM  SBL   1  1   1\nM  SMT   1 COOH"
    catalog = [
      draw("C N *", amine, "{sgroup(1, "SUP", [3], "Boc")}\nM  SBL   1  1   2", "Boc"),
      draw("C N *", amine, "{sgroup(1, "SUP", [3], "Fmoc")}\nM  SBL   1  1   2", "Fmoc"),
      draw(
        "O * N C",
        "2-3 3-4",
        "{sgroup(7, "SUP", [2], "Boc")}\nM  SBL   7  1   1",
        "Boc hydrate",
      ),
      draw("C N *", amine, title: "no label"),
      draw("C C O O", acid, title: "acetic acid"),
      draw("C C O O", acid, carboxyl, "abbreviated"),
      draw("C C O O R", acid, sgroup(1, "SUP", [5], "TFA"), "with TFA"),
      draw("C C O O R", acid, sgroup(1, "SUP", [5], "resin"), "with resin"),
    ]

    salts = [water(), draw("R", "", sgroup(1, "SUP", [1], "TFA"), "trifluoroacetic acid")]
    expect rows_for(catalog, salts) == [
      "1,2,c.sdf,1,Boc,,unchanged",
      "1,2,c.sdf,3,Boc hydrate,water,stripped",
      "2,1,c.sdf,2,Fmoc,,unchanged",
      "3,1,c.sdf,4,no label,,unchanged",
      "4,3,c.sdf,5,acetic acid,,unchanged",
      "4,3,c.sdf,6,abbreviated,,unchanged",
      "4,3,c.sdf,7,with TFA,trifluoroacetic acid,stripped",
      "5,1,c.sdf,8,with resin,,unchanged",
    ]
  })
}

test "drawing its hydrogens doesn't put ferrocene or cisplatin in another group" with scenarios {
  with_tool(() => {
    ferrocene = "Fe:2 C:5 C C C C C:5 C C C C"
    rings = "2:3 3:4 4:5 5:6 2:6 7:8 8:9 9:10 10:11 7:11"
    ring_hydrogens = List.filled_by(10, at => "{at + 2}-{at + 12}").join(" ")
    (tropylium, seven) = ("C:3 C C C C C C", "1:2 2:3 3:4 4:5 5:6 6:7 1:7")
    (cisplatin, square) = ("N Pt Cl Cl N", "1-2 2-3 2-4 2-5")
    dative = "M  ZBO  2   1   0   4   0"
    catalog = [
      draw(ferrocene, rings),
      draw(ferrocene + " H".repeat(10), "{rings} {ring_hydrogens}"),
      draw(ferrocene, "2-3 3=4 4-5 5=6 2-6 7-8 8=9 9-10 10=11 7-11"),
      draw(tropylium, seven),
      draw("{tropylium} H", "{seven} 1-8"),
      draw(tropylium, "1-2 2=3 3-4 4=5 5-6 6=7 1-7"),
      draw(cisplatin, square, dative),
      draw(cisplatin + " H".repeat(6), "{square} 1-6 1-7 1-8 5-9 5-10 5-11", dative),
      draw(cisplatin, square),
      // The phenyl and furyl anions have no hydrogen on their charged carbons.
      draw("C:5 C C C C C", "1:2 2:3 3:4 4:5 5:6 1:6"),
      draw("C:5 C C C C C", "1=2 2-3 3=4 4-5 5=6 1-6"),
      draw("C:5 C C C O", "1:2 2:3 3:4 4:5 1:5"),
      draw("C:5 C C C O", "1=2 2-3 3=4 4-5 1-5"),
    ]

    (flags, groups) =
      each(("", "1 1 2 3 3 4 5 5 6 7 8 9 10"), ("--parent", "1 1 1 2 2 2 3 3 4 5 5 6 6"))
    expect rows_for(catalog, [], flags).map(row => row.cut(',').0).join(" ") == groups
  })
}
