// What --solvents removes from a record that's all salt.
import server/scenarios { run_command, write_file }
import /src/drawing { draw }
import /src/main {
  ethanol, in_group, kept_whole, rows_for, rows_with_solvents, sdf, solvents_removed, water,
  with_tool, wrote,
}

fn ions() -> List<Text> {
  [
    draw("Na:3", title: "sodium"),
    draw("Ca:2", title: "calcium"),
    draw("Cl:5", title: "chloride"),
    draw("C C O O:5", "1-2 2=3 2-4", title: "acetate"),
  ]
}

test "a record that's all salt only loses its water if that's on the solvent list" with scenarios {
  with_tool(() => {
    glycine = "1-2 2-3 3=4 3-5"
    catalog = [
      draw("C C O O:5 Na:3", "1-2 2=3 2-4", title: "sodium acetate"),
      draw("O C C O O:5 O Na:3 O", "2-3 3=4 3-5", title: "trihydrate"),
      draw("Ca:2 Cl:5 Cl:5 O O", title: "dihydrate"),
      draw("Cl:5 Ca:2 Cl:5", title: "calcium chloride"),
      draw("N C C O O O Cl", glycine, title: "glycine hydrochloride hydrate"),
      draw("N C C O O", glycine, title: "glycine"),
    ]

    salts = ions() + [draw("Cl", title: "hydrogen chloride")]
    expect rows_with_solvents(catalog, salts, [water()]) == [
      "1,2,c.sdf,1,sodium acetate,,{kept_whole}",
      "1,2,c.sdf,2,trihydrate,water; water; water,{solvents_removed}",
      "2,2,c.sdf,3,dihydrate,water; water,{solvents_removed}",
      "2,2,c.sdf,4,calcium chloride,,{kept_whole}",
      "3,2,c.sdf,5,glycine hydrochloride hydrate,water; hydrogen chloride,stripped",
      "3,2,c.sdf,6,glycine,,unchanged",
    ]

    expect run_command("c.sdf -s s.sdf --solvents v.sdf -o out.sdf")
      == wrote("6 records in 3 groups (1 stripped, 4 all salt)")

    expect rows_for(catalog, salts + [water()]) == [
      "1,1,c.sdf,1,sodium acetate,,{kept_whole}",
      "2,1,c.sdf,2,trihydrate,,{kept_whole}",
      "3,1,c.sdf,3,dihydrate,,{kept_whole}",
      "4,1,c.sdf,4,calcium chloride,,{kept_whole}",
      "5,2,c.sdf,5,glycine hydrochloride hydrate,water; hydrogen chloride,stripped",
      "5,2,c.sdf,6,glycine,,unchanged",
    ]

    expect run_command("c.sdf -s s.sdf -o out.sdf")
      == wrote("6 records in 5 groups (1 stripped, 4 all salt)")
  })
}

test "a salt that loses its solvents is renumbered, or skipped if it can't be" with scenarios {
  with_tool(() => {
    write_file("s.sdf", sdf(ions() + [draw("Cl:5", "", "M  ISO  1   1  37")]))
    write_file("v.sdf", water())
    (charges, id) = ("M  CHG  3   2  -1   6   2   7  -1", "> <ID>\nV-204\n\n")
    write_file("a.sdf", sdf([
      draw("O Cl:5 O H H Ca:2 Cl:5", "3-4 3-5", "{charges}\nM  ISO  1   7  37") + id,
    ]))
    dry = draw("Cl:5 Ca:2 Cl:5", "", "M  CHG  3   1  -1   2   2   3  -1\nM  ISO  1   3  37") + id
    expect run_command("a.sdf -s s.sdf --solvents v.sdf")
      == wrote("1 record in 1 group (0 stripped, 1 all salt)", dry + in_group(1))

    write_file("a.sdf", draw("O Na:3 Cl:5", "", "M  XYZ"))
    result = run_command("a.sdf -s s.sdf --solvents v.sdf")
    expect result.exit_code == 1 and result.stderr.contains("so it can't be renumbered")
  })
}

test "a solvent may be on both lists, but has to match one on the second" with scenarios {
  with_tool(() => {
    salts = ions() + [draw("O", title: "H2O"), ethanol(), draw("C O", "1-2", title: "methanol")]
    solvents = [water(), draw("C C C O", "1-2 2-3 2=4"), draw("O C C", "1-2 2-3", title: "ethanol")]
    catalog = [
      draw("C C O Na:3 Cl:5 O", "1-2 2-3", title: "wet"),
      draw("Na:3 Cl:5 C C C O", "3-4 4-5 4=6", title: "with acetone"),
      draw("Na:3 Cl:5 C O", "3-4", title: "methanolate"),
      draw("Na:3 Cl:5 H O H", "3-4 4-5", "M  ISO  2   3   2   5   2", "with heavy water"),
    ]

    expect rows_with_solvents(catalog, salts, solvents) == [
      "1,2,c.sdf,1,wet,ethanol; H2O or water,{solvents_removed}",
      "1,2,c.sdf,2,with acetone,solvent 2,{solvents_removed}",
      "2,1,c.sdf,3,methanolate,,{kept_whole}",
      "3,1,c.sdf,4,with heavy water,sodium; chloride,stripped",
    ]
  })
}

test "with --parent, a salt keeps the ion of a solvent" with scenarios {
  with_tool(() => {
    acetic = "1-2 2=3 2-4"
    catalog = [
      draw("Na:3 O:5 H", "2-3", title: "sodium hydroxide"),
      draw("O Na:3 O:5 H", "3-4", title: "its hydrate"),
      draw("C C O O:5 Na:3", acetic, title: "sodium acetate"),
      draw("C C O O C C O O:5 Na:3", "{acetic} 5-6 6=7 6-8", title: "sodium diacetate"),
      draw("C N:3 C C C C O O:5 H", "1-2 2-3 2-4 2-5 5-6 6-7 8-9", title: "choline hydroxide"),
      draw("Na:3 Cl:5 C C C N C C", "3:4 4:5 5:6 6:7 7:8 3:8", title: "with pyridine"),
    ]

    salts = [draw("Na:3", title: "sodium"), draw("Cl", title: "hydrogen chloride")]
    solvents = [
      water(),
      draw("C C O {each("O", "O:5")}", acetic, title: "acetic acid"),
      draw("C C C N C C", "1=2 2-3 3=4 4-5 5=6 1-6", title: "pyridine"),
    ]

    expect rows_with_solvents(catalog, salts, solvents, "--parent") == [
      "1,2,c.sdf,1,sodium hydroxide,,{kept_whole},0,1",
      "1,2,c.sdf,2,its hydrate,water,{solvents_removed},0,1",
      "2,2,c.sdf,3,sodium acetate,,{kept_whole},0,1",
      "2,2,c.sdf,4,sodium diacetate,acetic acid,{solvents_removed},0,1",
      "3,1,c.sdf,5,choline hydroxide,water,stripped,1,1",
      "4,1,c.sdf,6,with pyridine,pyridine,{solvents_removed},0,1",
    ]
  })
}

test "a solvent may have charges, but only if they add up to 0" with scenarios {
  with_tool(() => {
    solvents = [draw("C N:3 O O:5", "1-2 2=3 2-4", title: "nitromethane"), draw("Na:3 Cl:5")]
    expect rows_with_solvents([draw("Na:3 C N:3 O O:5 Cl:5", "2-3 3=4 3-5")], [], solvents)
      == ["1,1,c.sdf,1,,nitromethane,{solvents_removed}"]
  })
}

test "a record of nothing but solvents is kept whole" with scenarios {
  with_tool(() => {
    catalog = [water(), draw("O O"), draw("C C O O", "1-2 2-3", title: "wet ethanol"), ethanol()]
    salts = if each(false, true) { [ethanol()] } else { List<Text>() }
    expect rows_with_solvents(catalog, salts, [water(), ethanol()]) == [
      "1,1,c.sdf,1,water,,{kept_whole}",
      "2,1,c.sdf,2,,,{kept_whole}",
      "3,1,c.sdf,3,wet ethanol,,{kept_whole}",
      "4,1,c.sdf,4,ethanol,,{kept_whole}",
    ]
  })
}
