// Why a row is blank just when its line doesn't have the symbol.

part of drawing

pub proof fn blank_rows_show_nothing(text: Str, symbol: u8, rows: [U128]) {
  require shows(text, symbol, rows), every line in text.lines() { line.size <= cells.row_width }
  claim every row, line in text.lines() { (rows[row] != u128.zero) == line.has(symbol) }

  prove every row in rows { row == u128.zero or is_set(row, cells.first(row)) }
}
