// Reading the two lists, and the names that they give to what's removed.
import server/scenarios { CommandResult, run_command, write_file }
import /src/drawing { draw }
import /src/main {
  ethanol, missing_separator, rows_for, rows_with_solvents, run_on, sdf, water, with_tool,
}
import /src/mixtures { Mixture, Piece }

test "a damaged salt list stops the run" with scenarios {
  with_tool(() => {
    write_file("salts.sdf", draw("O") + "$$$$\n" + draw(""))
    expect run_on(ethanol()) == CommandResult {
      exit_code: 2,
      stderr: "saltstrip: salts.sdf:11: record 2: a listed salt has to have an atom\n",
    }
  })
}

test "a salt list that stops after its second record's M  END stops the run" with scenarios {
  with_tool(() => {
    write_file("salts.sdf", draw("O") + "$$$$\n" + draw("Cl"))
    expect run_on(ethanol()) == CommandResult {
      exit_code: 2,
      stderr: "saltstrip: salts.sdf:13: record 2: {missing_separator}\n",
    }
  })
}

test "a solvent list that's missing or damaged stops the run, as a salt list does" with scenarios {
  with_tool(() => {
    (second, message) = each(
      (
        draw("C C O", "1-2 2-7") + "$$$$\n",
        "16: record 2: this names an atom that the record doesn't have",
      ),
      (draw("") + "$$$$\n", "11: record 2: a listed salt has to have an atom"),
      (draw("N"), "13: record 2: {missing_separator}"),
    )

    write_file("a.sdf", ethanol())
    command = "a.sdf -s salts.sdf --solvents v.sdf"
    expect run_command(command)
      == CommandResult { exit_code: 2, stderr: "saltstrip: v.sdf: no such file or folder\n" }

    write_file("v.sdf", sdf([draw("O")]) + second)
    expect run_command(command)
      == CommandResult { exit_code: 2, stderr: "saltstrip: v.sdf:{message}\n" }
  })
}

test "the table doesn't choose between stereoisomers on the list" with scenarios {
  with_tool(() => {
    (atoms, bonds) = ("O C O C C C O O", "1-2 2=3 2-4 4=5 5-6 6=7 6-8")
    salts = [
      draw(atoms, bonds, title: "maleic acid"),
      water(),
      draw(atoms, bonds, title: "fumaric acid").replace("0.0000 O", "1.3000 O"),
    ]

    catalog = [
      draw("{atoms} N C C O", "{bonds} 9-10 10-11", title: "fumarate hydrate"),
      draw("{atoms} N C C", "{bonds} 9-10 10-11", title: "maleate"),
    ]

    expect rows_for(catalog, salts) == [
      "1,2,c.sdf,1,fumarate hydrate,maleic acid or fumaric acid; water,stripped",
      "1,2,c.sdf,2,maleate,maleic acid or fumaric acid,stripped",
    ]
  })
}

test "a salt's different names are each given once, for each copy of it" with scenarios {
  with_tool(() => {
    salts = [
      water(),
      draw("Cl", title: "HCl"),
      draw("O H H", "1-2 1-3"),
      water(),
      draw("Cl H", "1-2", title: "HCl"),
    ]

    expect rows_for([draw("N C C Cl O O", "1-2 2-3")], salts)
      == ["1,1,c.sdf,1,,HCl; water or salt 3; water or salt 3,stripped"]
  })
}

test "a drug loses its solvents too, whose names come after the salt list's" with scenarios {
  with_tool(() => {
    salts = [draw("Cl"), draw("O", title: "H2O"), draw("C C O", "1-2 2-3", title: "ethanol")]
    solvents = [water(), draw("C O", "1-2"), ethanol(), draw("Cl")]
    catalog = [draw("N"), draw("O N C O O C C Cl", "3-4 5-6 6-7")]
    expect rows_with_solvents(catalog, salts, solvents) == [
      "1,2,c.sdf,1,,,unchanged",
      "1,2,c.sdf,2,,H2O or water; solvent 2; ethanol; salt 1 or solvent 4,stripped",
    ]
  })
}

const tried: List<Piece> = [:water, :water_with_h, :ethanol, :reversed, :ether]

type Tried = Piece where tried.has(it)
type Pieces = List<Tried> where 1 <= it.size <= 3

// One name may be a part of another.
table Title | text: Str {
  blank     | ""
  a         | "a"
  b         | "b"
  both      | "a or b"
}

type SaltList = List<(Title, Pieces)> where it.size <= 6

test "each removed fragment has all of the list's names for it, and no other" (list: SaltList)
    with scenarios {
  with_tool(() => {
    var removed = List<Text>()
    for fragment in tried {
      var names = List<Text>()
      for at, (title, listed) in list {
        if listed.any(salt => salt.compound == fragment.compound) {
          names.push_unique(if title is :blank { "salt {at + 1}" } else { title.text })
        }
      }

      if not names.is_empty() { removed.push(names.join(" or ")) }
    }

    salts = list.map(((title, listed)) => Mixture.of(listed).draw(title: title.text))
    status = if removed.is_empty() { "unchanged" } else { "stripped" }
    expect rows_for([Mixture.of([Piece.ammonia] + tried).draw()], salts)
      == ["1,1,c.sdf,1,,{removed.join("; ")},{status}"]
  })
}
