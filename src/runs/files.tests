// No input is overwritten or dropped, and each output is replaced whole or not at all. The scripts
// in test/ try links and pipes.
import server/scenarios { CommandResult, read_file, run_command, write_file }
import /src/drawing { draw }
import /src/main { ethanol, in_group, sdf, water, with_tool }

test "an input is never overwritten" with scenarios {
  with_tool(() => {
    write_file("a.sdf", ethanol())
    expect run_command("-s salts.sdf a.sdf {each("-o", "-g")} ./a.sdf") == CommandResult {
      exit_code: 2,
      stderr: "saltstrip: ./a.sdf is an input, so it can't be written to\n",
    }

    expect read_file("a.sdf") == ethanol()
    expect run_command("-s salts.sdf a.sdf -o salts.sdf").exit_code == 2
    expect run_command("-s salts.sdf a.sdf -g a.sdf").exit_code == 2

    write_file("b.sdf", ethanol())
    for flag in ["-o", "-g"] {
      for name in ["a.sdf", "b.sdf", "salts.sdf"] {
        before = read_file(name)
        expect run_command("-s salts.sdf a.sdf b.sdf {flag} {name}").exit_code == 2
        expect read_file(name) == before
      }
    }
  })
}

test "a solvent list doesn't stand in for the salt list, and is never overwritten" with scenarios {
  with_tool(() => {
    write_file("a.sdf", ethanol())
    write_file("v.sdf", draw("O"))
    expect run_command("a.sdf --solvents v.sdf").exit_code == 2
    expect run_command("a.sdf -s salts.sdf --solvents v.sdf {each("-o", "-g")} ./v.sdf")
      == CommandResult {
        exit_code: 2,
        stderr: "saltstrip: ./v.sdf is an input, so it can't be written to\n",
      }

    expect read_file("v.sdf") == draw("O")
  })
}

fn given_twice(option: Str) -> CommandResult {
  CommandResult { exit_code: 2, stderr: "saltstrip: {option} was given twice (see --help)\n" }
}

test "a second list doesn't take the first one's place" with scenarios {
  with_tool(() => {
    write_file("c.sdf", sdf([draw("C N Cl O", "1-2")]))
    write_file("s.sdf", sdf([draw("Cl")]))
    for name in ["v.sdf", "w.sdf"] { write_file(name, sdf([water()])) }
    expect run_command("c.sdf -s s.sdf --salts v.sdf") == given_twice("--salts")
    expect run_command("c.sdf -s s.sdf --solvents v.sdf --solvents w.sdf -o v.sdf -g /dev/stdout")
      == given_twice("--solvents")
    expect read_file("v.sdf") == sdf([water()])
  })
}

// The options come from the help, so one that's added later is tried too.
test "any option with a value is refused if it's given twice, however it's spelled" with scenarios {
  with_tool(() => {
    for name in ["c.sdf", "a", "b"] { write_file(name, water()) }
    var tried = 0
    for line in run_command("--help").stdout.lines() {
      words = line.trim().cut_text("  ").0.words().map(word => word.trim_suffix(","))
      if not line.starts_with("  -") or words[words.size - 1].starts_with("-") { continue }

      long = words[words.size - 2]
      var spellings: List<Text> = ["{long} ", "{long}="]
      if words[0] != long { spellings.extend(["{words[0]} ", "{words[0]}"]) }
      others = if long == "--salts" { "c.sdf" } else { "c.sdf -s salts.sdf" }
      for first in spellings {
        for second in spellings {
          for value in ["a", "b"] {
            expect run_command("{first}a {others} {second}{value}") == given_twice(long)
          }
        }
      }

      tried += 1
    }

    expect tried >= 5 and read_file("a") == water() and read_file("b") == water()
    expect run_command("c.sdf -s salts.sdf --parent --parent").exit_code == 0
  })
}

test "a catalog that can't be read leaves the output as it was" with scenarios {
  with_tool(() => {
    write_file("a.sdf", ethanol())
    write_file("out.sdf", "old")
    expect run_command("-s salts.sdf a.sdf b.sdf -o out.sdf")
      == CommandResult { exit_code: 2, stderr: "saltstrip: b.sdf: no such file or folder\n" }
    expect read_file("out.sdf") == "old"
  })
}

test "the records aren't replaced unless their table is" with scenarios {
  with_tool(() => {
    write_file("a.sdf", ethanol())
    expect run_command("-s salts.sdf a.sdf -o out -g ./out") == CommandResult {
      exit_code: 2,
      stderr: "saltstrip: --out and --groups have to be different files\n",
    }

    expect run_command("-s salts.sdf a.sdf -o out -g missing/groups.csv").exit_code == 2
    expect read_file("out") is none
  })
}

test "an output is never half written, or newer than its table" with scenarios {
  with_tool(() => {
    (catalog, list) = (sdf([ethanol(), draw("C O")]), read_file("salts.sdf"))
    write_file("a.sdf", catalog)
    for name in ["out.sdf", "groups.csv"] { write_file(name, "old") }
    result = simulate(() => run_command("-s salts.sdf a.sdf -o out.sdf -g groups.csv"))

    records = ethanol() + in_group(1) + draw("C") + in_group(2)
    rows = "group,group_size,file,record,name,removed,status\n"
      + "1,1,a.sdf,1,ethanol,,unchanged\n2,1,a.sdf,2,,water,stripped\n"
    (out, groups) = (read_file("out.sdf"), read_file("groups.csv"))
    if result.exit_code == 0 or out != "old" { expect out == records and groups == rows }
    expect groups == "old" or groups == rows
    expect read_file("a.sdf") == catalog and read_file("salts.sdf") == list
  })
}
