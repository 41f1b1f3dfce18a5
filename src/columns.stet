// The fixed-width columns that a molfile's lines are made of.

// What fits in three columns, which is the format's limit on atoms and on bonds.
pub const max_count = 999

pub type Narrow = Int where -99 <= it <= max_count

// Returns the given columns, counted from 0. Writers often leave off the end of a line, so the
// result may be short or empty.
pub fn text(line: [u8], start: Size, width: Size) -> [u8] { rest(line, start).first_items(width) }

// Returns what the line has from column `start` on.
pub fn rest(line: [u8], start: Size) -> [u8] { line[min(start, line.size)..] }

// Returns none if the columns are blank, or aren't a number.
pub fn number(line: [u8], start: Size, width: Size = 3) -> Int? {
  claim every value: Narrow {
    if width == 3 and shows(line, start, value) { result == value }
  }

  text(line, start, width).trim().to_int()
}

// The format says that blank columns mean 0.
pub fn number_or_zero(line: [u8], start: Size, width: Size = 3) -> Int? {
  claim every value: Narrow {
    if width == 3 and shows(line, start, value) { result == value }
  }

  if text(line, start, width).trim().is_empty() { 0 } else { number(line, start, width) }
}

// Whether the three columns from `start` are spaces, any minus sign, and the digits of `value`.
pub spec fn shows(line: [u8], start: Int, value: Int) -> Bool {
  if not 0 <= start <= line.size - 3 { return false }
  (hundreds, tens, ones) = (line[start], line[start + 1], line[start + 2])
  if value < 0 {
    return ones is '0'..='9'
      and ((hundreds == ' ' and tens == '-' and worth(ones) == -value)
        or (hundreds == '-' and tens is '0'..='9' and 10 * worth(tens) + worth(ones) == -value))
  }

  ones is '0'..='9'
    and (tens is '0'..='9' or (tens == ' ' and hundreds == ' '))
    and hundreds is '0'..='9' | ' '
    and 100 * worth(hundreds) + 10 * worth(tens) + worth(ones) == value
}

spec fn worth(column: u8) -> Int {
  if column == ' ' { 0 } else { column - '0' }
}

// Returns the number, aligned to the right of three columns.
pub fn three(value: Narrow) -> [u8; 3] {
  claim shows(result, 0, value)

  size = value.abs()
  sign: u8 = if value < 0 { '-' } else { ' ' }
  if size < 10 { return [' ', sign, digit(size)] }
  if size < 100 { return [sign, digit(size / 10), digit(size % 10)] }
  [digit(size / 100), digit(size / 10 % 10), digit(size % 10)]
}

fn digit(value: Int) -> u8 { u8(value) + '0' }

test "every number that fits is aligned to the right, and reads back" {
  for value in -99..=999 {
    expect three(value)[..] == "{value}".pad_start(3).bytes
    expect number(three(value), 0) == value
  }
}

test "numbers may touch, and a line may end early" {
  expect number("101102", 0) == 101 and number("101102", 3) == 102
  expect number("  1", 3) is none and number_or_zero("  1", 3) == 0
  expect number_or_zero("1 2", 0) is none
}
