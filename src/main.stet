// The command line, the files and the exit codes. No other module uses a port.
import cli
import io
import system
import ./cleaner { Cleaner }
import ./problem { BadRecord }
import ./salts { Salts }
import ./splitter { Entry, Splitter }
import ./tables

// Removes listed salts and solvents from SDF records, and groups the records by what remains.
data Options {
  catalogs: Files,  // SDF files to read
  salts: cli.File,  // an SDF file of the fragments to remove
  out: cli.File?,   // where to write the cleaned records, in place of standard output
}

type Files = List<cli.File> where it.size > 0

Options is cli.Cli {
  catalogs as "CATALOG", salts as "-s --salts FILE", out as "-o --out FILE"
}

const some_records_skipped = 1
const could_not_run = 2

// Ends the run, with a message for the user.
type Stop { message: Text }

fn for_each_entry<E>(file: cli.File, handle: fn(Entry) fails E) {
  var splitter = Splitter.new()
  io.reader(file.path()).each_line(line => {
    if splitter.add(line) is some(entry) { handle(entry) }
  })

  if splitter.finish() is some(entry) { handle(entry) }
}

fn describe(file: cli.File, entry: Entry, bad: BadRecord) -> Text {
  "{file.text()}:{entry.first_line + bad.line}: record {entry.number}: {bad.problem.message}"
}

fn say(message: Str) { Log.line("saltstrip: {system.unquoted_line(message)}") }

fn is_input(file: cli.File, options: Options) -> Bool {
  io.is_same_file(file.path(), options.salts.path())
    or options.catalogs.any(catalog => io.is_same_file(file.path(), catalog.path()))
}

fn refuse_to_overwrite_inputs(options: Options) {
  if options.out is some(out) and is_input(out, options) {
    fail Stop { message: "{out.text()} is an input, so it can't be written to" }
  }
}

// A damaged list stops the run, since going on would leave that salt in every record.
fn read_salts(file: cli.File) -> Salts {
  var salts = Salts.new()
  for_each_entry(file, entry => {
    {
      salt = entry.parse()
      if salt.tables.molecule.atoms.is_empty() {
        fail BadRecord { line: tables.header_lines, problem: :empty_salt }
      }

      title = salt.title()
      salts.add(if title.is_empty() { "salt {entry.number}" } else { title }, salt.tables.molecule)
    } catch bad {
      fail Stop { message: describe(file, entry, bad) }
    }
  })

  salts
}

// Returns how many records were skipped.
fn run(options: Options) -> Int {
  refuse_to_overwrite_inputs(options)

  var cleaner = Cleaner.new(read_salts(options.salts)), skipped = 0
  io.save_or_print(
    options.out?.path(),
    write => for file in options.catalogs {
      for_each_entry(file, entry => {
        cleaned = cleaner.clean(entry.parse()) catch bad {
          say("skipped {describe(file, entry, bad)}")
          skipped += 1
          return
        }

        write(cleaned.record.text(cleaned.group))
      })
    },
  )

  skipped
}

fn main() -> u8 {
  options = cli.read<Options>("saltstrip") catch e { return cli.report(e) }
  skipped = run(options) catch failure {
    match failure {
      Stop(stop) => say(stop.message)
      io.Error(error) => say("{error.unquoted()}")
    }

    return could_not_run
  }

  if skipped > 0 { some_records_skipped } else { 0 }
}
