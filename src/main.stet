// Reads the lists and the catalogs, saves the outputs and chooses the exit code. The only other
// module that uses a port is file_checks.
import cli
import file_details
import io
import system
import ./cleaner { Cleaner }
import ./file_checks { check_inputs, check_outputs, destination, is_input }
import ./molecule { Molecule }
import ./options { Options }
import ./problem { BadRecord, Stop }
import ./record { Record }
import ./report { Report, Source }
import ./salts { Salts }
import ./splitter { Entry, Splitter }
import ./tables

// Files are only changed by `save_or_print`, and only once the outputs have passed their check.
claim never uses files except [
  io.reader,
  io.Reader.each_line,
  io.stat,
  io.is_within,
  file_details.resolve_link,
  io.save_or_print,
]

claim before io.save_or_print(_, _) { check_outputs returned _ }

// No record is used, as a salt or from a catalog, unless it has any separator that it needs.
claim before Salts.add(_, _, _) {
  last Entry.parse(entry) returned _ and Entry.check_separator(entry) returned _
}

claim before Cleaner.clean(_, _) {
  last Entry.parse(entry) returned _ and Entry.check_separator(entry) returned _
}

const some_records_skipped = 1
const could_not_run = 2

fn for_each_entry<E>(file: cli.File, handle: fn(Entry) fails E) {
  var splitter = Splitter.new()
  io.reader(file.path()).each_line(line => {
    if splitter.add(line) is some(entry) { handle(entry) }
  })

  if splitter.finish() is some(entry) { handle(entry) }
}

fn describe(file: cli.File, entry: Entry, bad: BadRecord) -> Text {
  "{file.text()}:{entry.first_line + bad.line}: record {entry.number}: {bad.problem.message}"
}

fn say(message: Str) { Log.line("saltstrip: {system.unquoted_line(message)}") }

// A damaged list stops the run, since going on would leave that salt in every record.
fn read_list(file: cli.File, kind: Str, add: fn(Str, Molecule)) {
  for_each_entry(file, entry => {
    {
      salt = entry.parse()
      if salt.tables.molecule.atoms.is_empty() {
        fail BadRecord { line: tables.header_lines, problem: :empty_salt }
      }

      entry.check_separator()
      title = entry.title()
      add(
        if title.is_empty() { "{kind} {entry.number}" } else { title },
        salt.annotated(:stripping),
      )
    } catch bad {
      fail Stop { message: describe(file, entry, bad) }
    }
  })
}

// The solvents come last, so that their names follow the salt list's.
fn read_salts(options: Options) -> Salts {
  var salts = Salts.new(if options.parent { :by_parent } else { :as_drawn })
  read_list(options.salts, "salt", (name, molecule) => salts.add(name, molecule))
  if options.solvents is some(file) {
    read_list(file, "solvent", (name, molecule) => salts.add_solvent(name, molecule))
  }

  salts
}

// Writes each record as soon as it's cleaned, so that a catalog needn't fit in memory.
fn clean_catalogs(
  options: Options,
  take salts: Salts,
  edit report: Report,
  write: fn([u8]) fails io.Error,
) {
  // What's turned into text is the record that was just cleaned, with its group.
  claim before Record.text(record, group) {
    last Cleaner.clean returned cleaned
      and identical(record, cleaned.record)
      and group == cleaned.group
  }

  var cleaner = Cleaner.new(salts)
  for position, file in options.catalogs {
    for_each_entry(file, entry => {
      var source = Source { file: position, number: entry.number, name: entry.title() }
      {
        record = entry.parse()
        if options.name_field is some(field) and record.field(field) is some(name) {
          source.name = name
        }

        entry.check_separator()
        cleaned = cleaner.clean(record)
        write(cleaned.record.text(cleaned.group))
        report.add(source, cleaned)
      } catch BadRecord(bad) {
        say("skipped {describe(file, entry, bad)}")
        report.add_skipped(source, bad.problem)
      }
    })
  }
}

fn run(options: Options) -> u8 {
  // Whatever is written to has itself passed the test for being an input.
  claim before io.save_or_print(output, _) { is_input(destination(output), options) returned false }

  check_outputs(options)
  check_inputs(options)
  salts = read_salts(options)
  var report = Report.new(options.catalogs.map(file => file.text()))

  // The table is saved first, so that if it can't be, the old records still go with the old table.
  io.save_or_print(options.out?.path(), write => {
    clean_catalogs(options, salts, edit report, write)
    if options.groups is some(groups) {
      io.save_or_print(
        groups.path(),
        write_row => report.write_csv(shows_forms: options.parent, write: write_row),
      )
    }
  })

  say(report.summary())
  if report.has_skipped() { some_records_skipped } else { 0 }
}

fn main() -> u8 {
  options = cli.read<Options>("saltstrip", reject_repeats: true) catch e { return cli.report(e) }
  run(options) catch failure {
    match failure {
      Stop(stop) => say(stop.message)
      io.Error(error) => say("{error.unquoted()}")
    }

    could_not_run
  }
}
