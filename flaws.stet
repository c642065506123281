// Counts flaws, which are the cells under a mask that aren't flat. They're rare where a rim seals,
// so taking them from the best score is quicker than counting the flat cells.

import u128 { U128 }
import ./cells { Column, is_set, row_width }
import ./cups { cell_count }
import ./plain
import ./rules { flat_count_in_row, is_flat }
import ./runs { flat_offsets, run_across }

// For each of the sealed offsets, counts the flaws under the mask.
pub fn count_flaws(
  frame: [U128],
  mask: [U128],
  sealed: U128,
  anchor: Column,
  y: Int,
) -> [Int; row_width] {
  claim every place in 0..row_width { 0 <= result[place] <= row_width * mask.size }
  claim every place in 0..row_width {
    if is_set(sealed, place) {
      result[place] == flaws_above(frame, mask, mask.size, place - anchor, y)
    }
  }

  var flaws = [0; row_width]
  for row, mask_row in mask {
    invariant every place in 0..row_width { 0 <= flaws[place] <= row_width * row }
    invariant every place in 0..row_width {
      if is_set(sealed, place) {
        flaws[place] == flaws_above(frame, mask, row, place - anchor, y)
      }
    }

    var doubtful = cells.without(sealed, flawless_offsets(frame, mask_row, row, anchor, y))
    while doubtful != u128.zero {
      invariant every p in 0..row_width {
        0 <= flaws[p] <= row_width * if is_set(doubtful, p) { row } else { row + 1 }
      }

      invariant every p in 0..row_width {
        if is_set(sealed, p) {
          flaws[p] == flaws_above(
            frame,
            mask,
            if is_set(doubtful, p) { row } else { row + 1 },
            p - anchor,
            y,
          )
        }
      }

      decreases doubtful.value()

      place = cells.first(doubtful)
      flaws[place] += flaws_at(frame, mask_row, row, place - anchor, y)
      doubtful = cells.without_first(doubtful)
    }
  }

  flaws
}

// Returns offsets at which one row of a mask has no flaw, and so needn't be counted. That's nearly
// all of those that seal. It may miss some if the row has a gap, which only costs a count.
inline fn flawless_offsets(
  frame: [U128],
  mask_row: U128,
  row: Size,
  anchor: Column,
  y: Int,
) -> U128 {
  claim every place in 0..row_width {
    if is_set(result, place) { flaws_in_row(frame, mask_row, place - anchor, y + row) == 0 }
  }

  if mask_row == u128.zero { return u128.max_value }
  flat_offsets(frame, run_across(mask_row, row), anchor, y)
}

inline fn flaws_at(frame: [U128], mask_row: U128, row: Size, x: Int, y: Int) -> Int {
  claim result == flaws_in_row(frame, mask_row, x, y + row)
  claim 0 <= result <= row_width

  flaws = cells.without(mask_row, plain.cells_under(frame, row, x, y))
  proof count_same(
    range_list(0, row_width),
    column => is_set(flaws, column),
    column => is_set(mask_row, column) and not is_flat(frame, x + column, y + row),
  )
  cells.count(flaws)
}

pub spec fn flaws_in_row(frame: [U128], mask_row: U128, x: Int, y: Int) -> Int {
  range_list(0, row_width)
    .count(column => is_set(mask_row, column) and not is_flat(frame, x + column, y))
}

// The flaws under a mask's first `rows` rows.
pub spec fn flaws_above(frame: [U128], mask: [U128], rows: Int, x: Int, y: Int) -> Int {
  if not (0 < rows <= mask.size) { return 0 }
  flaws_above(frame, mask, rows - 1, x, y) + flaws_in_row(frame, mask[rows - 1], x, y + rows - 1)
}

pub proof fn cells_are_flat_or_flawed(frame: [U128], mask: [U128], rows: Int, x: Int, y: Int) {
  require 0 <= rows <= mask.size
  claim cell_count(mask, rows)
    == flaws_above(frame, mask, rows, x, y)
      + range_list(0, rows).sum(row => flat_count_in_row(frame, mask[row], x, y + row))

  if rows > 0 {
    cells_are_flat_or_flawed(frame, mask, rows - 1, x, y)
    row_is_flat_or_flawed(frame, mask[rows - 1], x, y + rows - 1)
  }
}

proof fn row_is_flat_or_flawed(frame: [U128], mask_row: U128, x: Int, y: Int) {
  claim cells.count(mask_row)
    == flaws_in_row(frame, mask_row, x, y) + flat_count_in_row(frame, mask_row, x, y)
}
