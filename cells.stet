// A row of 128 cells, held in a U128. Bit x is the cell in column x.

import masks
import u128 { U128 }

pub const row_width = 128

pub type Column = Int where 0 <= it < row_width

// Whether a row's cell is set, for any column at all. Those outside the row never are.
pub spec fn is_set(row: U128, column: Int) -> Bool {
  has_bit(row.low, column) or has_bit(row.high, column - 64)
}

// Builds a row by asking about each of its columns.
pub inline fn row_where(test: fn(Column) -> Bool) -> U128 {
  U128 { low: masks.bitmask_x64(k => test(k)), high: masks.bitmask_x64(k => test(k + 64)) }
}
