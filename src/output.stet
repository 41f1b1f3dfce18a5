// Joins lines into a file's bytes, and says what a reader of those bytes would see.

// The lines of a file. The last is empty if the file ends in LF.
pub spec fn lines_in(text: [u8]) -> [[u8]] { text.parts('\n') }

// Ends each line with LF.
pub fn joined(lines: [List<u8>]) -> List<u8> {
  claim result == ended(lines)

  var text = List<u8>()
  for line in lines { add_line(edit text, line) }

  text
}

pub spec fn ended(lines: [[u8]]) -> [u8] {
  last = lines.last() else return []
  ended(lines[..lines.size - 1]) + last + ['\n']
}

pub fn add_line(edit text: List<u8>, line: [u8]) {
  text.extend(line)
  text.push('\n')
}

// Lines that hold no LF read back as they were, whatever follows them.
pub proof fn reads_back(lines: [[u8]], rest: [u8]) {
  require every line in lines { not line.has('\n') }

  claim lines_in(ended(lines) + rest) == lines + lines_in(rest)

  if lines.last() is some(last) { reads_back(lines[..lines.size - 1], last + ['\n'] + rest) }
}

pub proof fn first_line_starts(text: [u8]) {
  require text.size > 0 and text[0] != '\n'

  claim lines_in(text).size > 0 and lines_in(text)[0].size > 0 and lines_in(text)[0][0] == text[0]
}
