// Reads rows of cells from text, which has a line for each row and a character for each cell.

part proofs/drawing

import u128 { U128 }
import ./cells { is_set }

// Each case has the row, and then any column. They count from 0, as offsets do.
pub type DrawingError = too_wide(Int) | unknown_symbol(Int, Int)

pub DrawingError is Shown {
  fn text(self) -> Text {
    match self {
      :too_wide(row) => "row {row} has more than {cells.row_width} cells"
      :unknown_symbol(row, column) => "row {row} has an unknown symbol in column {column}"
    }
  }
}

// Whether every line fits in a row, and has only the allowed symbols.
pub spec fn is_valid(text: Str, allowed: Str) -> Bool {
  every line in text.lines() { is_valid_line(line, allowed) }
}

spec fn is_valid_line(line: Str, allowed: Str) -> Bool {
  line.size <= cells.row_width and every symbol in line.bytes { allowed.bytes.has(symbol) }
}

// Whether an error names a fault that the drawing has, in the first line that has any.
pub spec fn is_fault(text: Str, allowed: Str, error: DrawingError) -> Bool {
  lines = text.lines()
  match error {
    :too_wide(row) => is_valid_above(lines, allowed, row) and lines[row].size > cells.row_width
    :unknown_symbol(row, column) => is_valid_above(lines, allowed, row)
      and 0 <= column < lines[row].size
      and not allowed.bytes.has(lines[row][column])
  }
}

spec fn is_valid_above(lines: [Str], allowed: Str, row: Int) -> Bool {
  0 <= row < lines.size and every above in 0..row { is_valid_line(lines[above], allowed) }
}

// Whether there's a row for each line, whose cells are set just where the line has this symbol.
pub spec fn shows(text: Str, symbol: u8, rows: [U128]) -> Bool {
  rows.size == text.lines().size and every row, line in text.lines() {
    every column in 0..cells.row_width {
      is_set(rows[row], column) == (column < line.size and line[column] == symbol)
    }
  }
}

// Fails unless every row fits, and has only the allowed symbols.
pub fn check(text: Str, allowed: Str) fails DrawingError {
  claim succeeds == is_valid(text, allowed)
  claim if fails error { is_fault(text, allowed, error) }

  for row, line in text.lines() {
    if line.bytes.find_where(symbol => not allowed.bytes.has(symbol)) is some(column) {
      fail :unknown_symbol(row, column)
    }

    if line.size > cells.row_width { fail :too_wide(row) }
  }
}

// Returns a row for each line, with the cells set that show this symbol.
pub fn rows_with(text: Str, symbol: u8) -> List<U128> {
  claim shows(text, symbol, result)

  text.lines().map(line => cells.row_where(column => line.get(column) == symbol))
}
