// The records that are written.
import server/scenarios { read_file_bytes, run_command, write_file }
import /src/drawing { draw }
import /src/main { ethanol, in_group, rows_for, run_on, sdf, water, with_tool, wrote }

test "removes salts, and renumbers what's left" with scenarios {
  with_tool(() => {
    salted = draw("Na O C H O C", "2-4 6-3 5-6", "M  CHG  2   1   1   5  -1\nM  ISO  1   6  13")
    stripped = draw("C O:5 C", "3-1 2-3", "M  CHG  1   2  -1\nM  ISO  1   3  13")
    expect run_on(salted)
      == wrote("1 record in 1 group (1 stripped, 0 all salt)", stripped + in_group(1))
  })
}

test "an overruled charge doesn't come back when the last charged atom goes" with scenarios {
  with_tool(() => {
    expect run_on(draw("N:3 Na", "", "M  CHG  1   2   1")).stdout == draw("N") + in_group(1)
  })
}

test "a record of nothing but salts is kept whole" with scenarios {
  with_tool(() => {
    expect run_on(draw("Cl O")).stdout == draw("Cl O") + in_group(1)
  })
}

test "records without atoms are written, but not grouped" with scenarios {
  with_tool(() => {
    catalog = (draw("") + "$$$$\n").repeat(2)
    expect run_on(catalog).stdout == catalog
  })
}

test "with --parent, a record is still written as it was drawn" with scenarios {
  with_tool(() => {
    pyridinium = "2:3 3:4 4:5 5-6 5:7 7:8 2:8"
    (formic_acid, pyridine) =
      (draw("O C O", "1-2 2=3"), draw("C C C N C C", "1=2 2-3 3=4 4-5 5=6 1-6"))
    write_file("salts.sdf", sdf([draw("Ca:2"), draw("Cl")]))
    write_file("a.sdf", sdf([
      draw("Ca:2 O:5 C O O C O:5", "2-3 3=4 5=6 6-7", "M  CHG  3   1   2   2  -1   7  -1"),
      formic_acid,
      draw("Cl:5 C C C N:3 H C C", pyridinium, "M  CHG  2   1  -1   5   1"),
      pyridine,
      draw("C N O O Cl", "1-2 2=3 2=4"),
    ]))

    written = [
      draw("O:5 C O O C O:5", "1-2 2=3 4=5 5-6", "M  CHG  2   1  -1   6  -1") + in_group(1),
      formic_acid + in_group(1),
      draw("C C C N:3 H C C", "1:2 2:3 3:4 4-5 4:6 6:7 1:7", "M  CHG  1   4   1") + in_group(2),
      pyridine + in_group(2),
      draw("C N O O", "1-2 2=3 2=4") + in_group(3),
    ]

    expect run_command("--parent a.sdf -s salts.sdf")
      == wrote("5 records in 3 groups (3 stripped, 0 all salt)", written.join(""))
  })
}

test "keeps bytes that aren't UTF-8" with scenarios {
  with_tool(() => {
    micro: [u8] = [0xb5]
    catalog = concat([ethanol(), "> <AMOUNT>\n5 ", micro, "g\n\n", in_group(1)])
    write_file("a.sdf", catalog)
    expect run_command("-s salts.sdf a.sdf -o out.sdf").exit_code == 0
    expect read_file_bytes("out.sdf") == catalog
  })
}

test "an earlier run's group is replaced, and an unended field is ended" with scenarios {
  with_tool(() => {
    expect run_on(ethanol() + "> <SALTSTRIP_GROUP>\n9\n\n> <ID>\n7\n$$$$\n").stdout
      == ethanol() + "> <ID>\n7\n\n" + in_group(1)
  })
}

test "a line of spaces doesn't cut a value in two, and a field after one is still found"
    with scenarios {
  with_tool(() => {
    (note, lot) =
      ("> <NOTE>\nassay\n \n>98% pure\n\n> <ID>\nA1\n\n", "> <LOT>\n7\n  \n> <ID>\nA2\n \n")
    (methylamine, ethane) = (draw("C N", "1-2"), draw("C C", "1-2"))
    catalog = [draw("C N O", "1-2") + note, ethane + lot]
    expect run_on(sdf(catalog)).stdout
      == methylamine + note + in_group(1) + ethane + lot + "\n" + in_group(2)
    expect rows_for(catalog, [water()], "--name-field ID")
      == ["1,1,c.sdf,1,A1,water,stripped", "2,1,c.sdf,2,A2,,unchanged"]
  })
}

test "an alias, a value and an Sgroup follow their atoms, in a file with CR LF" with scenarios {
  with_tool(() => {
    before = """
      A    4
      NHBoc
      V    1 wet
      V    2 first
      M  STY  2   1 SUP   2 SUP
      M  SAL   1  1   1
      M  SMT   1 H2O
      M  SAL   2  2   2   3
      M  SBL   2  1   2
      M  SMT   2 Et
      """
    after = """
      A    3
      NHBoc
      V    1 first
      M  STY  1   2 SUP
      M  SAL   2  2   1   2
      M  SBL   2  1   2
      M  SMT   2 Et
      """
    id = "> <ID>\nA-7\n\n"
    salted = draw("O C C N Cl", "2-3 3-4", before) + "> <SALTSTRIP_GROUP>\n9\n\n" + id
    expect run_on(sdf([salted]).replace("\n", "\r\n")) == wrote(
      "1 record in 1 group (1 stripped, 0 all salt)",
      draw("C C N", "1-2 2-3", after) + id + in_group(1),
    )
  })
}

test "nine charges take two lines, and a radical's line overrules a salt's charge" with scenarios {
  with_tool(() => {
    before = "M  CHG  8   2   4   3  -1   4  -1   5  -1   6  -1   7  -1   8  -1   9   1"
    after = "M  CHG  8   1   4   2  -1   3  -1   4  -1   5  -1   6  -1   7  -1   8   1"
    radical = "M  RAD  1   1   2"
    catalog = [
      draw("O Ti F F F F F F K K", "", "{before}\nM  CHG  1  10   1"),
      draw("C O:5 Na:3", "1-2", radical),
    ]

    written = [
      draw("Ti F:5 F:5 F:5 F:5 F:5 F:5 K:3 K:3", "", "{after}\nM  CHG  1   9   1") + in_group(1),
      draw("C:4 O Na", "1-2", radical) + in_group(2),
    ]

    expect run_on(sdf(catalog))
      == wrote("2 records in 2 groups (1 stripped, 0 all salt)", written.join(""))
  })
}
