// Cuts a file's lines into records. This comes before parsing, so that a damaged record can't spoil
// the ones after it.
import ./problem { BadRecord }
import ./record { Record }

// One record's lines, not yet parsed. `number` and `first_line` count from 1, within the file.
pub data Entry { text: List<u8>, number: Int, first_line: Int, has_separator: Bool }

// Even a damaged record has a title.
pub fn Entry.title(self) -> Text { @text.cut('\n').0.trim().utf8_lossy() }

pub fn Entry.parse(self) -> Record {
  var lines = @text.split('\n').list()
  _ = lines.pop()  // Nothing follows the last line's LF.
  parsed = record.read(lines)

  // A plain molfile has no separator, but even there a value may not be cut off.
  if not @has_separator and parsed.fields.last() is some(field) and field.is_unended() {
    fail BadRecord { line: lines.size - 1, problem: :unfinished }
  }

  parsed
}

// Only a file's first record may lack its separator. This is apart from `parse` so that a caller
// can report any other damage first.
pub fn Entry.check_separator(self) {
  if not @has_separator and @number > 1 {
    fail BadRecord { line: @text.count(byte => byte == '\n') - 1, problem: :cut_off }
  }
}

pub type Splitter { pending: Entry, lines_read: Int }

pub fn Splitter.new() -> Splitter { Splitter { pending: empty_entry(1, 1), lines_read: 0 } }

fn empty_entry(number: Int, first_line: Int) -> Entry {
  Entry { text: [], number, first_line, has_separator: false }
}

// Takes the next line, without its ending, and returns the record that it completes.
pub fn Splitter.add(edit self, line: [u8]) -> Entry? {
  @lines_read += 1
  if line.trim_end() == record.separator.bytes {
    @pending.has_separator = true
    next = empty_entry(@pending.number + 1, @lines_read + 1)
    return replace(edit @pending, next)
  }

  @pending.text.extend(line)
  @pending.text.push('\n')
  none
}

// Returns what follows the last separator, unless that's blank.
pub fn Splitter.finish(take self) -> Entry? {
  if @pending.text.trim().is_empty() { none } else { @pending }
}
