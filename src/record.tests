import ./drawing { draw, lines_of }

fn rewritten(text: Str) -> Text { read(lines_of(text)).text().utf8_lossy() }

fn problem_in(text: Str) -> (Int, Problem)? {
  _ = read(lines_of(text)) catch bad { return (bad.line, bad.problem) }
  none
}

test "the header and the data fields pass through" {
  text = draw("C O", "1-2", title: "methanol") + "> <ID>\nA-1\n\n> <NOTE>\ntwo\nlines\n\n"
  expect rewritten(text) == text + "$$$$\n"
}

test "a charge is written both in its column and in a property line" {
  both = draw("N:3 Cl:5", "", "M  CHG  2   1   1   2  -1") + "$$$$\n"
  expect rewritten(draw("N:3 Cl:5")) == both
  expect rewritten(draw("N Cl", "", "M  CHG  1   2  -1\nM  CHG  1   1   1")) == both
}

test "a charge that has no code is only in the property line" {
  text = draw("Ti W", "", "M  CHG  2   1   4   2 -15")
  expect rewritten(text) == text + "$$$$\n"
}

test "a charge or radical line overrules every charge column" {
  expect rewritten(draw("N:3 C:4 Na", "", "M  CHG  1   3   1"))
    == draw("N C Na:3", "", "M  CHG  1   3   1") + "$$$$\n"
  expect rewritten(draw("N:3 C", "", "M  RAD  1   2   2"))
    == draw("N C:4", "", "M  RAD  1   2   2") + "$$$$\n"
}

test "an isotope line overrules every mass column, and no charge column" {
  text = draw("C N:3", "", "M  ISO  1   2  15").replace(" C   0", " C   1")
  expect rewritten(text) == draw("C N:3", "", "M  CHG  1   2   1\nM  ISO  1   2  15") + "$$$$\n"
}

test "a property line holds at most eight entries" {
  lines = rewritten(draw("K:3 ".repeat(9))).lines().map(line => Text(line))
  expect lines[13].starts_with("M  CHG  8   1   1") and lines[14] == "M  CHG  1   9   1"
}

test "damaged property lines are refused" {
  expect problem_in(draw("C", "", "M  CHG  1   2   1")) == (5, :no_such_atom)
  expect problem_in(draw("C", "", "M  CHG  2   1   1")) == (5, :bad_property)
  expect problem_in(draw("C", "", "M  CHG  1   1  16")) == (5, :bad_property)
  expect problem_in(draw("C", "", "M  CHG")) == (5, :bad_property)
  expect problem_in(draw("C").replace("M  END\n", "")) == (5, :no_end)
}

test "a bond that the counts line leaves out isn't dropped" {
  expect problem_in(draw("C C", "", "  1  2  1  0")) == (6, :bad_property)
}

test "a record that follows without a separator isn't taken for data" {
  expect problem_in(draw("C") + draw("N")) == (11, :no_separator)
}

test "text that follows an earlier run's group isn't dropped with it" {
  expect rewritten(draw("C") + "> <SALTSTRIP_GROUP>\n9\n\n > <ID>\n7\n\n")
    == draw("C") + " > <ID>\n7\n\n$$$$\n"
}

table DataLine | text: Str {
  header       | "> <ID>"
  indented     | " > <ID>"
  value        | "7"
  like_header  | ">98%"
  spaces       | "  "
  empty        | ""
}

fn text_of(lines: [DataLine]) -> Text { lines.map(line => "{line.text}\n").join("") }

test "an earlier run's group leaves no trace" (before: List<DataLine>, after: List<DataLine>) {
  start = draw("C") + text_of(before) + "\n"
  expect rewritten(start + "> <SALTSTRIP_GROUP>\n9\n\n" + text_of(after))
    == rewritten(start + text_of(after))
}

// Returns the lines, and then an empty one unless they end in one already.
fn closed(lines: [DataLine]) -> Text {
  text_of(lines) + if lines.last() is none | some(:empty) { "" } else { "\n" }
}

test "data lines are written just as they were read, and the last field is closed" (
  lines: List<DataLine>,
) {
  expect rewritten(draw("C") + text_of(lines)) == draw("C") + closed(lines) + "$$$$\n"
}

test "what was on either side of an earlier run's group isn't joined" (
  start: List<DataLine>,
  rest: List<DataLine>,
) {
  before = start + [each(DataLine.spaces, DataLine.empty)]
  after = [DataLine.header] + rest
  group = "> <SALTSTRIP_GROUP>\n9\n{each("", " ")}\n"
  expect rewritten(draw("C") + text_of(before) + group + text_of(after))
    == draw("C") + closed(before) + closed(after) + "$$$$\n"
}
