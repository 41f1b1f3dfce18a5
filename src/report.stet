// The table of groups, which has a row for every record that was read, and the closing summary.
import csv
import ./cleaner { Cleaned }
import ./problem { Problem }

type Outcome = unchanged | stripped | kept_whole | solvents_removed | no_atoms | skipped(Problem)

// `file` is the catalog's position on the command line, and `number` the record's place in it.
pub data Source { file: Size, number: Int, name: Text }

// How a grouped record differs from its neutral, single form.
data Form { charge: i16, copies: u16 }

data Row { source: Source, group: Int?, removed: Text, outcome: Outcome, form: Form? }

pub type Report { files: List<Text>, rows: List<Row> }

pub fn Report.new(take files: List<Text>) -> Report { Report { files, rows: [] } }

pub fn Report.add(edit self, take source: Source, cleaned: Cleaned) {
  @rows.push(Row {
    source,
    group: cleaned.group,
    removed: cleaned.removed.map(names => names.join(" or ")).join("; "),
    outcome: outcome_of(cleaned),
    form: form_of(cleaned),
  })
}

pub fn Report.add_skipped(edit self, take source: Source, problem: Problem) {
  @rows.push(Row { source, group: none, removed: "", outcome: :skipped(problem), form: none })
}

fn outcome_of(cleaned: Cleaned) -> Outcome {
  if cleaned.group is none { return :no_atoms }
  if cleaned.is_all_listed {
    return if cleaned.removed.is_empty() { :kept_whole } else { :solvents_removed }
  }

  if cleaned.removed.is_empty() { :unchanged } else { :stripped }
}

fn form_of(cleaned: Cleaned) -> Form? {
  if cleaned.group is none { return none }
  charge = cleaned.record.tables.molecule.atoms.sum(atom => Int(atom.charge))
  Form { charge: i16(charge), copies: u16(cleaned.copies) }
}

fn Outcome.words(self) -> Text {
  match self {
    :unchanged => "unchanged"
    :stripped => "stripped"
    :kept_whole => "kept whole: every fragment is listed"
    :solvents_removed => "all salt: solvents removed"
    :no_atoms => "no atoms"
    :skipped(problem) => "skipped: {problem.message}"
  }
}

pub fn Report.has_skipped(self) -> Bool { @rows.any(row => row.outcome is :skipped(_)) }

fn Report.group_sizes(self) -> Map<Int, Int> {
  var sizes = Map<Int, Int>()
  for row in @rows {
    if row.group is some(group) { sizes.increment(group) }
  }

  sizes
}

pub fn Report.summary(self) -> Text {
  skipped = @rows.count(row => row.outcome is :skipped(_))
  stripped = @rows.count(row => row.outcome is :stripped)
  salts = @rows.count(row => row.outcome is :kept_whole | :solvents_removed)
  written = (@rows.size - skipped).with_noun("record", "records")
  groups = @group_sizes().size.with_noun("group", "groups")
  "wrote {written} in {groups} ({stripped.with_commas()} stripped, {salts.with_commas()} all salt)"
    + if skipped > 0 { ", and skipped {skipped.with_commas()}" } else { "" }
}

// Writes each group's rows together, in the order they were read, and then those with no group.
pub fn Report.write_csv<E>(self, shows_forms: Bool, write: fn([u8]) fails E) {
  write("group,group_size,file,record,name,removed,status")
  write(if shows_forms { ",charge,copies\n" } else { "\n" })
  sizes = @group_sizes()
  var order = List.filled_by(@rows.size, at => at)
  order.sort_by_int(at => @rows[at].group else Int.max_value())
  for at in order {
    row = @rows[at]
    var cells: List<Text> = [
      if row.group is some(group) { "{group}" } else { "" },
      if row.group is some(group) { "{sizes[group]}" } else { "" },
      @files[row.source.file],
      "{row.source.number}",
      row.source.name,
      row.removed,
      row.outcome.words(),
    ]

    if shows_forms {
      cells.push(if row.form is some(form) { "{form.charge}" } else { "" })
      cells.push(if row.form is some(form) { "{form.copies}" } else { "" })
    }

    var line = ""
    csv.add_exact_row(edit line, cells, ',', :lf)
    write(line)
  }
}
