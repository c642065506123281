// A row of 128 cells, held in a U128. Bit x is the cell in column x.

part proofs/cells

import masks
import u128 { U128 }

pub const row_width = 128

// A frame or a cup is a list, so it can't have more rows than this. Sums of a few row numbers are
// then far from overflowing.
pub const most_rows: Int = Size.largest()

pub type Column = Int where 0 <= it < row_width

// A number of cells side by side, which fit in a row.
pub type Span = Int where 1 <= it <= row_width

// Whether a row's cell is set, for any column at all. Those outside the row never are.
pub spec fn is_set(row: U128, column: Int) -> Bool {
  has_bit(row.low, column) or has_bit(row.high, column - 64)
}

// Whether the cell in column x of row y is set. Those outside the rows never are.
pub spec fn is_set_at(rows: [U128], x: Int, y: Int) -> Bool {
  0 <= x < row_width and 0 <= y < rows.size and is_set(rows[y], x)
}

pub inline fn has(row: U128, column: Column) -> Bool {
  claim result == is_set(row, column)

  row.shr(column).low & 1 == 1
}

pub inline fn with_cell(row: U128, column: Column) -> U128 {
  claim every other in 0..row_width {
    is_set(result, other) == (other == column or is_set(row, other))
  }

  row.bit_or(U128 { low: 1 }.shl(column))
}

// Builds a row by asking about each of its columns.
pub inline fn row_where(test: fn(Column) -> Bool) -> U128 {
  claim every column in 0..row_width { is_set(result, column) == test(column) }

  U128 { low: masks.bitmask_x64(k => test(k)), high: masks.bitmask_x64(k => test(k + 64)) }
}

// Returns the row that's `down` rows below row y. One that's outside the frame has no cells set.
pub inline fn row_at(frame: [U128], y: Int, down: Size = 0) -> U128 {
  // This compares before it adds, because y may be any Int.
  if -down <= y < frame.size - down { frame[y + down] } else { u128.zero }
}

// Returns the 128 cells that start at column `x`, which may be outside the row. Nothing wraps.
pub inline fn window(row: U128, x: Int) -> U128 {
  claim every column in 0..row_width { is_set(result, column) == is_set(row, x + column) }

  if x >= 0 { row.shr(x) } else if x > -row_width { row.shl(-x) } else { u128.zero }
}

// Returns the cells that are set in both rows.
pub inline fn both(a: U128, b: U128) -> U128 {
  claim every column in 0..row_width {
    is_set(result, column) == (is_set(a, column) and is_set(b, column))
  }

  a.bit_and(b)
}

// Returns the cells that are set in `row` and not in `other`.
pub inline fn without(row: U128, other: U128) -> U128 {
  claim every column in 0..row_width {
    is_set(result, column) == (is_set(row, column) and not is_set(other, column))
  }

  row.bit_and(other.bit_not())
}

// The cells of a row that are set, along with those to their left and right.
inline fn between_neighbors(row: U128) -> U128 {
  claim every column in 0..row_width {
    is_set(result, column)
      == (is_set(row, column - 1) and is_set(row, column) and is_set(row, column + 1))
  }

  both(row, both(window(row, -1), window(row, 1)))
}

// Whether a cell is set, and so are those to its left and right.
pub spec fn has_three(rows: [U128], x: Int, y: Int) -> Bool {
  is_set_at(rows, x - 1, y) and is_set_at(rows, x, y) and is_set_at(rows, x + 1, y)
}

pub spec fn is_peeled(outer: [U128], inner: [U128]) -> Bool {
  inner.size == outer.size and every y in 0..outer.size, x in 0..row_width {
    is_set(inner[y], x)
      == (has_three(outer, x, y - 1) and has_three(outer, x, y) and has_three(outer, x, y + 1))
  }
}

// Returns the cells that are set, and whose eight neighbors are too.
pub fn peeled(rows: [U128]) -> List<U128> {
  claim is_peeled(rows, result)

  List.filled_by(rows.size, y => {
    (above, below) = (row_at(rows, y - 1), row_at(rows, y + 1))
    between_neighbors(both(rows[y], both(above, below)))
  })
}

// Whether every cell of `part` is set in `row`.
pub inline fn has_all(row: U128, part: U128) -> Bool {
  claim result == every column in 0..row_width {
    if is_set(part, column) { is_set(row, column) }
  }

  row.bit_and(part) == part
}

// Returns the column of the leftmost cell that's set, or the row's width if none is.
pub inline fn first(row: U128) -> Int {
  claim 0 <= result <= row_width and (result == row_width) == (row == u128.zero)
  claim result == row_width or is_set(row, result)
  claim every column in 0..result { not is_set(row, column) }

  row.trailing_zeros()
}

// Returns the first column from `start` on whose cell is set, or the row's width if there's none.
pub inline fn next(row: U128, start: Int) -> Int {
  require 0 <= start <= row_width
  claim start <= result <= row_width
  claim result == row_width or is_set(row, result)
  claim every column in start..result { not is_set(row, column) }

  min(start + first(window(row, start)), row_width)
}

// Returns a row without the leftmost cell that's set.
pub inline fn without_first(row: U128) -> U128 {
  claim every column in 0..row_width {
    is_set(result, column) == (is_set(row, column) and column != first(row))
  }

  if row.low != 0 {
    U128 { low: masks.clear_first_set_bit(row.low), high: row.high }
  } else {
    U128 { low: 0, high: masks.clear_first_set_bit(row.high) }
  }
}

pub spec fn is_stretch(row: U128, start: Int, length: Int) -> Bool {
  every column in start..start + length { is_set(row, column) }
}

// Returns how many cells in a row are set, from `start` up to the first that isn't.
pub inline fn stretch_length(row: U128, start: Column) -> Int {
  claim 0 <= result <= row_width - start
  claim is_stretch(row, start, result) and not is_set(row, start + result)

  next(without(u128.max_value, row), start) - start
}

// The same, from `end` back to the left.
pub inline fn stretch_length_back(row: U128, end: Column) -> Int {
  claim 0 <= result <= end + 1
  claim is_stretch(row, end + 1 - result, result) and not is_set(row, end - result)

  shifted = window(row, end + 1 - row_width)
  length = count_at_end(shifted)
  prove length == 0 or is_set(shifted, row_width - length)
  length
}

// Returns how many cells are set at a row's right end, up to the last that isn't.
inline fn count_at_end(row: U128) -> Int {
  claim 0 <= result <= row_width
  claim every column in row_width - result..row_width { is_set(row, column) }
  claim not is_set(row, row_width - 1 - result)

  row.bit_not().leading_zeros()
}

// Counts the cells that are set.
pub inline fn count(row: U128) -> Int {
  claim result == range_list(0, row_width).count(column => is_set(row, column))

  proof counts_low_bits(row.low, 64)
  proof counts_low_bits(row.high, 64)
  proof count_splits(row, 64)
  row.count_ones()
}
