// The table of groups: its rows, their order and their columns.
import server/scenarios { read_file, run_command, write_file }
import /src/drawing { draw, sgroup }
import /src/main { ethanol, in_group, kept_whole, missing_separator, rows_for, sdf, with_tool }

test "the table has a row for every record, with each group's together" with scenarios {
  with_tool(() => {
    write_file("a.sdf", sdf([ethanol(), draw(""), draw("Cl O", title: "acid, 37%")]))
    write_file("b.sdf", sdf([
      draw("C", "1-1", title: "bad"),
      draw("Cl C O C O", "2-3 2-4", title: "wet") + "> <ID>\nB-2\n\n",
    ]))

    result = run_command("-s salts.sdf a.sdf b.sdf -g groups.csv --name-field ID")
    expect result.stderr.ends_with(
      "wrote 4 records in 2 groups (1 stripped, 1 all salt), and skipped 1\n"
    )
    expect read_file("groups.csv") == """
      group,group_size,file,record,name,removed,status
      1,2,a.sdf,1,ethanol,,unchanged
      1,2,b.sdf,2,B-2,salt 3; water,stripped
      2,1,a.sdf,3,"acid, 37%",,kept whole: every fragment is listed
      ,,a.sdf,2,,,no atoms
      ,,b.sdf,1,bad,,skipped: this bond joins an atom to itself

      """
  })
}

test "with --parent, the table ends in a charge and copies, where there's a group" with scenarios {
  with_tool(() => {
    acrylic = "1=2 2-3 3=4 3-5"
    brackets = sgroup(1, "SRU", [1, 2, 3, 4, 5], "n")
    whole = sdf([
      draw("C N:3 O O:5", "1-2 2=3 2-4", title: "nitromethane"),
      draw("C N O O", "1-2 2=3 2=4", title: "nitromethane uncharged"),
      draw("C O N O", "1-2 2-3 3=4", title: "methyl nitrite"),
      draw("C C C O O", acrylic, title: "acrylic acid"),
      draw("C C C O O", acrylic, brackets, "polyacrylic acid"),
      draw("C C C O O:5 Na:3", acrylic, brackets, "sodium polyacrylate"),
      draw("C C C O O:5 Na:3", acrylic, "M  ISO  1   3  13", "labeled acrylate"),
      draw("C C N:3 O:5 N O O", "1-2 2-3 4-5 5=6 5=7", title: "ethylammonium nitrate"),
      draw("", title: "empty"),
    ])

    write_file("c.sdf", whole + draw("C C", "1-2", title: "cut"))
    write_file("s.sdf", sdf([
      draw("Na:3", title: "sodium"),
      draw("O N:3 O O:5", "1-2 2=3 2-4", title: "nitric acid"),
    ]))

    result = run_command("c.sdf -s s.sdf -g groups.csv --parent")
    expect result.exit_code == 1 and result.stderr.contains(missing_separator)
    expect read_file("groups.csv") == """
      group,group_size,file,record,name,removed,status,charge,copies
      1,2,c.sdf,1,nitromethane,,unchanged,0,1
      1,2,c.sdf,2,nitromethane uncharged,,unchanged,0,1
      2,1,c.sdf,3,methyl nitrite,,unchanged,0,1
      3,1,c.sdf,4,acrylic acid,,unchanged,0,1
      4,2,c.sdf,5,polyacrylic acid,,unchanged,0,1
      4,2,c.sdf,6,sodium polyacrylate,sodium,stripped,-1,1
      5,1,c.sdf,7,labeled acrylate,sodium,stripped,-1,1
      6,1,c.sdf,8,ethylammonium nitrate,nitric acid,stripped,1,1
      ,,c.sdf,9,empty,,no atoms,,
      ,,c.sdf,10,cut,,skipped: the file ends too soon: $$$$ is missing,,

      """
  })
}

test "the largest charges and the most copies fit in the table" with scenarios {
  with_tool(() => {
    catalog = [15, -15].map(charge => {
      lines = List.filled_by(999, at => "M  CHG  1 {at + 1} {charge}")
      draw("O ".repeat(999), "", lines.join("\n"))
    })

    expect rows_for(catalog[..], [], "--parent")
      == ["1,1,c.sdf,1,,,unchanged,14985,999", "2,1,c.sdf,2,,,unchanged,-14985,999"]
  })
}

// What a catalog may hold between two separators.
table Sample   | status: Str {
  plain        | "unchanged"
  wet          | "stripped"
  salt         | kept_whole
  no_atoms     | "no atoms"
  blank        | "skipped: the record ends too soon"
  bad_bond     | "skipped: this bond joins an atom to itself"
  unknown_line | "skipped: this kind of property line is unknown, so it can't be renumbered"
}

// Returns the record, and what's written for it.
fn Sample.texts(self) -> (Text, Text?) {
  match self {
    :plain => (draw("C"), draw("C"))
    :wet => (draw("O C"), draw("C"))
    :salt => (draw("O"), draw("O"))
    :no_atoms => (draw(""), draw(""))
    :blank => ("\n", none)
    :bad_bond => (draw("N", "1-1"), none)
    :unknown_line => (draw("O N", "", "M  XYZ"), none)
  }
}

type Samples = List<Sample> where it.size <= 6

test "every record is either written or named, and has one row" (first: Samples, second: Samples)
    with scenarios {
  with_tool(() => {
    var stdout = "", groups = List<Text>(), skipped = List<Text>(), rows = List<Text>()
    for (file, samples) in [("a.sdf", first), ("b.sdf", second)] {
      write_file(file, sdf(samples.map(sample => sample.texts().0)))
      for at, sample in samples {
        rows.push("{file} {at + 1} {sample.status}")
        written = sample.texts().1 else {
          skipped.push("{file} record {at + 1}")
          continue
        }

        if sample is not :no_atoms { groups.push_unique(written) }
        stdout.add(
          written + if groups.find(written) is some(group) { in_group(group + 1) } else { "$$$$\n" }
        )
      }
    }

    result = run_command("-s salts.sdf a.sdf b.sdf -g groups.csv")
    expect result.stdout == stdout
    expect result.exit_code == if skipped.is_empty() { 0 } else { 1 }

    messages = result.stderr.lines().filter_map(line => line.strip_prefix("saltstrip: skipped "))
    expect messages.map(line => line.split(':').list()).map(parts => "{parts[0]}{parts[2]}")
      == skipped

    table_text = read_file("groups.csv") else panic("the table is written")
    cells = table_text.lines()[1..].map(line => line.split(',').list())
    expect cells.map(row => "{row[2]} {row[3]} {row[6..].join(",").trim_chars("\"")}").sorted()
      == rows
  })
}

test "--name-field names each record that has the field and could be read" with scenarios {
  with_tool(() => {
    unknown = "M  XYZ  1   1   7"
    v3000 = """
      new format


        0  0  0     0  0            999 V3000
      M  V30 BEGIN CTAB
      M  V30 COUNTS 1 0 0 0 0
      M  V30 BEGIN ATOM
      M  V30 1 C 0 0 0 0
      M  V30 END ATOM
      M  V30 END CTAB
      M  END

      """
    write_file("c.sdf", sdf([
      draw("C N", "1-2", unknown, "dry") + "> <ID>\nA-1, \"fine\"\n\n",
      draw("C N O", "1-2", unknown, "wet") + "> <ID>\nA-2\n\n",
      v3000 + "> <ID>\nA-3\n\n",
      draw("N C O", "1-2", title: "no ID"),
      draw("C N", "1-2", title: "empty ID") + "> <ID>\n\n\n",
    ]))

    result = run_command("c.sdf -s salts.sdf -o clean.sdf -g /dev/stdout --name-field ID")
    expect result.exit_code == 1 and result.stderr.contains("skipped 2")
    expect result.stdout == """
      group,group_size,file,record,name,removed,status
      1,3,c.sdf,1,"A-1, ""fine\""",,unchanged
      1,3,c.sdf,4,no ID,water,stripped
      1,3,c.sdf,5,,,unchanged
      ,,c.sdf,2,A-2,,"skipped: this kind of property line is unknown, so it can't be renumbered"
      ,,c.sdf,3,new format,,skipped: only V2000 records are supported

      """
  })
}
