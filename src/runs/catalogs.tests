// Reading catalogs, including ones that are damaged or cut short.
import server/scenarios { CommandResult, read_file, run_command, write_file }
import /src/drawing { draw }
import /src/main { ethanol, in_group, missing_separator, run_on, sdf, with_tool, wrote }

const one_unchanged = "1 record in 1 group (0 stripped, 0 all salt)"

test "reads one catalog or several" with scenarios {
  with_tool(() => {
    catalog = ethanol() + "> <ID>\n7\n\n" + in_group(1)
    write_file("a.sdf", catalog)
    expect run_on(catalog) == wrote(one_unchanged, catalog)
    expect run_command("-s salts.sdf a.sdf a.sdf -o out.sdf")
      == wrote("2 records in 1 group (0 stripped, 0 all salt)")
    expect read_file("out.sdf") == catalog + catalog
    expect run_on("") == wrote("0 records in 0 groups (0 stripped, 0 all salt)")
  })
}

test "accepts CR LF, blank lines at the end, and a file with no separator" with scenarios {
  with_tool(() => {
    clean = ethanol() + in_group(1)
    for input in [clean.replace("\n", "\r\n"), clean + "\n \n", ethanol(), Text(clean.trim())] {
      expect run_on(input) == wrote(one_unchanged, clean)
    }
  })
}

test "a molfile needs no separator, even after a file that had one" with scenarios {
  with_tool(() => {
    (wet, dry) = (draw("N O") + "> <ID>\n7\n\n", draw("N") + "> <ID>\n7\n\n")
    write_file("a.sdf", wet + "$$$$\n\n\n")
    write_file("b.mol", wet)
    write_file("c.sdf", wet + "$$$$\n" + wet + "$$$$")
    write_file("water.mol", draw("O"))
    expect run_command("a.sdf b.mol c.sdf -s water.mol")
      == wrote("4 records in 1 group (4 stripped, 0 all salt)", (dry + in_group(1)).repeat(4))
  })
}

test "a damaged record is reported, and the rest are written" with scenarios {
  with_tool(() => {
    good = ethanol() + in_group(1)
    write_file("a.sdf", good + draw("C", "1-2") + "$$$$\n" + good + ethanol() + "> <ID>\nA-1")
    expect run_command("-s salts.sdf a.sdf") == CommandResult {
      exit_code: 1,
      stdout: good + good,
      stderr: "saltstrip: skipped a.sdf:20: record 2: this names an atom that the record doesn't have\n"
        + "saltstrip: skipped a.sdf:48: record 4: the file ends in the middle of a data field\n"
        + "saltstrip: wrote 2 records in 1 group (0 stripped, 0 all salt), and skipped 2\n",
    }
  })
}

test "a file that ends in the spaces before a value is cut short" with scenarios {
  with_tool(() => {
    expect run_on(ethanol() + "> <WEIGHT>\n   ").stderr.starts_with(
      "saltstrip: skipped in.sdf:12: record 1: the file ends in the middle of a data field\n"
    )
  })
}

test "a catalog that stops after a whole part of its second record is cut short" with scenarios {
  with_tool(() => {
    (fields, line, name) = each(("", 23, "wet"), ("> <ID>\nA-2\n\n", 26, "A-2"))
    first = ethanol() + "> <ID>\nA-1\n\n"
    write_file("a.sdf", first + "$$$$\n" + draw("N C O", "1-2", title: "wet") + fields)
    write_file("b.mol", draw("S"))
    expect run_command("-s salts.sdf a.sdf b.mol -g groups.csv --name-field ID") == CommandResult {
      exit_code: 1,
      stdout: first + in_group(1) + draw("S") + in_group(2),
      stderr: "saltstrip: skipped a.sdf:{line}: record 2: {missing_separator}\n"
        + "saltstrip: wrote 2 records in 2 groups (0 stripped, 0 all salt), and skipped 1\n",
    }

    expect read_file("groups.csv") == """
      group,group_size,file,record,name,removed,status
      1,1,a.sdf,1,A-1,,unchanged
      2,1,b.mol,1,,,unchanged
      ,,a.sdf,2,{name},,skipped: {missing_separator}

      """
  })
}

test "once a file has had a separator, a cut only passes between records" with scenarios {
  with_tool(() => {
    whole = sdf([draw("N"), draw("S") + "> <ID>\n7\n\n> <PRICE>\n 30\n\n"])
      .replace("\n", each("\n", "\r\n"))
    for size in 0..=whole.size {
      text = whole[..size]
      if not text.contains("$$$$") { continue }
      is_between_records = text.trim_end().ends_with("$$$$")
      write_file("cut.sdf", text)

      as_catalog = run_command("cut.sdf -s salts.sdf")
      expect as_catalog.exit_code == if is_between_records { 0 } else { 1 }
      expect as_catalog.stdout.count("M  END") == text.count("$$$$")
      expect run_command("salts.sdf -s cut.sdf").exit_code == if is_between_records { 0 } else { 2 }
    }
  })
}

fn methoxide(title: Str, sodium: Str, lines: Str = "") -> Text {
  draw("C O:5 Na", "1-2", lines, title).replace("Na  0  0", sodium)
}

test "an atom line with a space too many is reported, in a catalog or a list" with scenarios {
  with_tool(() => {
    write_file("c.sdf", sdf([
      methoxide("a space before the mass", "Na   0  3  0"),
      methoxide("in its columns", "Na  0  3  0"),
      methoxide("a space before the charge", "Na  0   3  0"),
      methoxide("blank mass", "Na     3  0"),
      methoxide("two spaces and a charge line", "Na    0  3  0", "M  CHG  2   2  -1   3   1"),
      methoxide("a space too few", "Na 0  3  0"),
      methoxide("short line", "Na  0  3").replace("C   0  0", "C"),
    ]))

    result = run_command("c.sdf -s salts.sdf -g groups.csv")
    expect result.exit_code == 1
    expect result.stderr.starts_with(
      "saltstrip: skipped c.sdf:7: record 1: expected an atom line\n"
    )
    expect read_file("groups.csv") == """
      group,group_size,file,record,name,removed,status
      1,4,c.sdf,2,in its columns,sodium,stripped
      1,4,c.sdf,4,blank mass,sodium,stripped
      1,4,c.sdf,6,a space too few,sodium,stripped
      1,4,c.sdf,7,short line,sodium,stripped
      ,,c.sdf,1,a space before the mass,,skipped: expected an atom line
      ,,c.sdf,3,a space before the charge,,skipped: expected an atom line
      ,,c.sdf,5,two spaces and a charge line,,skipped: expected an atom line

      """

    write_file("s.sdf", sdf([draw("Cl").replace("Cl  0  0", "Cl   0  5  0")]))
    expect run_command("c.sdf {each("-s", "-s salts.sdf --solvents")} s.sdf") == CommandResult {
      exit_code: 2,
      stderr: "saltstrip: s.sdf:5: record 1: expected an atom line\n",
    }
  })
}
