// Reads rows of cells from text, which has a line for each row and a character for each cell.

import u128 { U128 }
import ./cells

// Each case has the row, and then any column. They count from 0, as offsets do.
pub type DrawingError = too_wide(Int) | unknown_symbol(Int, Int)

pub DrawingError is Shown {
  fn text(self) -> Text {
    match self {
      :too_wide(row) => "row {row} has more than {cells.row_width} cells"
      :unknown_symbol(row, column) => "row {row} has an unknown symbol in column {column}"
    }
  }
}

// Fails unless every row fits, and has only the allowed symbols.
pub fn check(text: Str, allowed: Str) fails DrawingError {
  for row, line in text.lines() {
    if line.bytes.find_where(symbol => not allowed.bytes.has(symbol)) is some(column) {
      fail :unknown_symbol(row, column)
    }

    if line.size > cells.row_width { fail :too_wide(row) }
  }
}

// Returns a row for each line, with the cells set that show this symbol.
pub fn rows_with(text: Str, symbol: u8) -> List<U128> {
  text.lines().map(line => cells.row_where(column => line.get(column) == symbol))
}
