// The command line, the files and the exit codes. No other module uses a port.
import cli
import file_details
import io
import system
import ./cleaner { Cleaner }
import ./molecule { Molecule }
import ./problem { BadRecord }
import ./record { Record }
import ./report { Report, Source }
import ./salts { Salts }
import ./splitter { Entry, Splitter }
import ./tables

// Removes listed salts and solvents from SDF records, and groups the records by what remains.
data Options {
  catalogs: Files,      // SDF files to read
  salts: cli.File,      // an SDF file of the fragments to remove
  solvents: cli.File?,  // a second list, which is also removed from records that are all salt
  out: cli.File?,       // where to write the cleaned records, in place of standard output
  groups: cli.File?,    // where to write a CSV table of the groups
  name_field: Text?,    // the data field that names a record in that table, in place of its title
  parent: Bool,         // compare fragments by their parents, so that an acid matches its anion
}

type Files = List<cli.File> where it.size > 0

Options is cli.Cli {
  catalogs as "CATALOG",
  salts as "-s --salts FILE",
  solvents as "--solvents FILE",
  out as "-o --out FILE",
  groups as "-g --groups FILE",
  name_field as "--name-field NAME"
}

// Files are only changed by `save_or_print`, and only once the outputs have passed their check.
claim never uses files except [
  io.reader,
  io.Reader.each_line,
  io.stat,
  io.is_within,
  file_details.resolve_link,
  io.save_or_print,
]

claim before io.save_or_print(_, _) { check_outputs returned _ }

// No record is used, as a salt or from a catalog, unless it has any separator that it needs.
claim before Salts.add(_, _, _) {
  last Entry.parse(entry) returned _ and Entry.check_separator(entry) returned _
}

claim before Cleaner.clean(_, _) {
  last Entry.parse(entry) returned _ and Entry.check_separator(entry) returned _
}

const some_records_skipped = 1
const could_not_run = 2

// Ends the run, with a message for the user.
type Stop { message: Text }

fn for_each_entry<E>(file: cli.File, handle: fn(Entry) fails E) {
  var splitter = Splitter.new()
  io.reader(file.path()).each_line(line => {
    if splitter.add(line) is some(entry) { handle(entry) }
  })

  if splitter.finish() is some(entry) { handle(entry) }
}

fn describe(file: cli.File, entry: Entry, bad: BadRecord) -> Text {
  "{file.text()}:{entry.first_line + bad.line}: record {entry.number}: {bad.problem.message}"
}

fn say(message: Str) { Log.line("saltstrip: {system.unquoted_line(message)}") }

// Standard output has a path too, since the shell may have sent it to any file.
fn destination(output: Path?) -> Path { output else "/dev/stdout" }

// Whether the file at `first` is the one at `second`. A terminal or /dev/null doesn't count, since
// it keeps nothing that could be spoiled.
fn is_one_file(first: Path, second: Path) -> Bool {
  (some(one), some(other)) = (io.stat(first), io.stat(second)) else return false
  one.is_same_file(other) and one.kind is not :char_device
}

// Only missing files are compared by their full paths, since a pipe has none.
fn is_one_new_file(first: Path, second: Path) -> Bool {
  if io.stat(first) is not none or io.stat(second) is not none { return false }

  // `is_within` doesn't see through a link to a missing file.
  io.is_within(file_details.resolve_link(second), file_details.resolve_link(first))
}

fn Options.inputs(self) -> List<cli.File> {
  var files: List<cli.File> = [@salts]
  if @solvents is some(solvents) { files.push(solvents) }
  files + @catalogs
}

// A pipe can only be read once, so its second reader would find it empty, or wait for ever.
fn check_inputs(options: Options) {
  var pipes = Map<(Int, Int), Text>()
  for file in options.inputs() {
    stat = io.stat(file.path()) else continue
    if stat.kind is not :pipe { continue }
    if pipes.get((stat.device, stat.inode)) is some(earlier) {
      fail Stop { message: "{earlier} and {file.text()} are one pipe, which can't be read twice" }
    }

    pipes[(stat.device, stat.inode)] = file.text()
  }
}

fn is_input(path: Path, options: Options) -> Bool {
  options.inputs().any(file => is_one_file(path, file.path()))
}

fn check_outputs(options: Options) {
  claim if succeeds {
    is_input(destination(options.out?.path()), options) returned false
  }

  claim if succeeds and options.groups is some(file) {
    is_input(file.path(), options) returned false
  }

  records = destination(options.out?.path())
  if is_input(records, options) {
    name = options.out?.text() else "standard output"
    fail Stop { message: "{name} is an input, so it can't be written to" }
  }

  groups = options.groups else return
  if is_input(groups.path(), options) {
    fail Stop { message: "{groups.text()} is an input, so it can't be written to" }
  }

  if is_one_file(records, groups.path())
      or (options.out is some(out) and is_one_new_file(out.path(), groups.path())) {
    name = if options.out is none { "standard output" } else { "--out" }
    fail Stop { message: "{name} and --groups have to be different files" }
  }
}

// A damaged list stops the run, since going on would leave that salt in every record.
fn read_list(file: cli.File, kind: Str, add: fn(Str, Molecule)) {
  for_each_entry(file, entry => {
    {
      salt = entry.parse()
      if salt.tables.molecule.atoms.is_empty() {
        fail BadRecord { line: tables.header_lines, problem: :empty_salt }
      }

      entry.check_separator()
      title = entry.title()
      add(
        if title.is_empty() { "{kind} {entry.number}" } else { title },
        salt.annotated(:stripping),
      )
    } catch bad {
      fail Stop { message: describe(file, entry, bad) }
    }
  })
}

// The solvents come last, so that their names follow the salt list's.
fn read_salts(options: Options) -> Salts {
  var salts = Salts.new(if options.parent { :by_parent } else { :as_drawn })
  read_list(options.salts, "salt", (name, molecule) => salts.add(name, molecule))
  if options.solvents is some(file) {
    read_list(file, "solvent", (name, molecule) => salts.add_solvent(name, molecule))
  }

  salts
}

// Writes each record as soon as it's cleaned, so that a catalog needn't fit in memory.
fn clean_catalogs(options: Options, take salts: Salts, write: fn([u8]) fails io.Error) -> Report {
  // What's turned into text is the record that was just cleaned, with its group.
  claim before Record.text(record, group) {
    last Cleaner.clean returned cleaned
      and identical(record, cleaned.record)
      and group == cleaned.group
  }

  var cleaner = Cleaner.new(salts), report = Report.new(options.catalogs.map(file => file.text()))
  for position, file in options.catalogs {
    for_each_entry(file, entry => {
      var source = Source { file: position, number: entry.number, name: entry.title() }
      {
        record = entry.parse()
        if options.name_field is some(field) and record.field(field) is some(name) {
          source.name = name
        }

        entry.check_separator()
        cleaned = cleaner.clean(record)
        write(cleaned.record.text(cleaned.group))
        report.add(source, cleaned)
      } catch BadRecord(bad) {
        say("skipped {describe(file, entry, bad)}")
        report.add_skipped(source, bad.problem)
      }
    })
  }

  report
}

fn run(options: Options) -> u8 {
  // Whatever is written to has itself passed the test for being an input.
  claim before io.save_or_print(output, _) { is_input(destination(output), options) returned false }

  check_outputs(options)
  check_inputs(options)
  salts = read_salts(options)

  // The table is saved first, so that if it can't be, the old records still go with the old table.
  var report = Report.new([])
  io.save_or_print(options.out?.path(), write => {
    report = clean_catalogs(options, salts, write)
    if options.groups is some(groups) {
      io.save_or_print(
        groups.path(),
        write_row => report.write_csv(shows_forms: options.parent, write: write_row),
      )
    }
  })

  say(report.summary())
  if report.has_skipped() { some_records_skipped } else { 0 }
}

fn main() -> u8 {
  options = cli.read<Options>("saltstrip", reject_repeats: true) catch e { return cli.report(e) }
  run(options) catch failure {
    match failure {
      Stop(stop) => say(stop.message)
      io.Error(error) => say("{error.unquoted()}")
    }

    could_not_run
  }
}
