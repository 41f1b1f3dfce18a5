// The helpers for tests that run the real main on a simulated machine. Those tests are in runs/, in
// a file for each subject.
import server/scenarios { CommandResult, read_file, run_command, write_file }
import ./drawing { draw }

pub const kept_whole = "kept whole: every fragment is listed"
pub const solvents_removed = "all salt: solvents removed"
pub const missing_separator = "the file ends too soon: $$$$ is missing"

pub fn sdf(records: [Text]) -> Text { records.map(text => text + "$$$$\n").join("") }

pub fn water() -> Text { draw("O", title: "water") }

pub fn ethanol() -> Text { draw("C C O", "1-2 2-3", title: "ethanol") }

// Runs the scene with a salts.sdf that lists water, sodium and, with no title, hydrogen chloride.
pub fn with_tool(scene: fn()) {
  scenarios.run(main, autostart: false, files: [], () => {
    write_file("salts.sdf", sdf([water(), draw("Na:3", title: "sodium"), draw("Cl")]))
    scene()
  })
}

// Runs the program on one catalog, with that salts.sdf.
pub fn run_on(catalog: Str) -> CommandResult {
  write_file("in.sdf", catalog)
  run_command("-s salts.sdf in.sdf")
}

// Returns the table's rows, without its header, from a run that skips nothing.
pub fn rows_for(catalog: [Text], salts: [Text], flags: Str = "") -> List<Text> {
  write_file("c.sdf", sdf(catalog))
  write_file("s.sdf", sdf(salts))
  expect run_command("c.sdf -s s.sdf -g groups.csv {flags}".trim()).exit_code == 0
  table_text = read_file("groups.csv") else panic("the table is written")
  table_text.lines()[1..].map(line => Text(line))
}

// Like `rows_for`, with a list of solvents too.
pub fn rows_with_solvents(
  catalog: [Text],
  salts: [Text],
  solvents: [Text],
  flags: Str = "",
) -> List<Text> {
  write_file("v.sdf", sdf(solvents))
  rows_for(catalog, salts, "--solvents v.sdf {flags}")
}

// Returns what's written at the end of a record in this group.
pub fn in_group(number: Int) -> Text { "> <SALTSTRIP_GROUP>\n{number}\n\n$$$$\n" }

// Returns the result of a run that skips nothing.
pub fn wrote(summary: Str, stdout: Str = "") -> CommandResult {
  CommandResult { stdout, stderr: "saltstrip: wrote {summary}\n" }
}
