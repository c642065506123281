// Tests and scores one offset at a time.

import u128 { U128 }
import ./cells { is_set, row_width }
import ./cups { Cup }
import ./rules { flat_count, flat_count_in_row, is_flat, lies_flat }

pub fn seal_holds(frame: [U128], cup: Cup, x: Int, y: Int) -> Bool {
  claim result == lies_flat(frame, cup.rim, x, y)

  for row, rim in cup.rim {
    if not cells.has_all(cells_under(frame, row, x, y), rim) { return false }
  }

  true
}

// Counts the flat cells under the cup's mask, whether or not a seal holds there.
pub fn score(frame: [U128], cup: Cup, x: Int, y: Int) -> Int {
  claim result == flat_count(frame, cup.mask, x, y)

  var total = 0
  for row, mask in cup.mask {
    invariant total
      == range_list(0, row).sum(done => flat_count_in_row(frame, cup.mask[done], x, y + done))

    total += score_row(frame, mask, row, x, y)
  }

  total
}

inline fn score_row(frame: [U128], mask: U128, row: Size, x: Int, y: Int) -> Int {
  claim result == flat_count_in_row(frame, mask, x, y + row)

  flat = cells.both(cells_under(frame, row, x, y), mask)
  proof count_same(
    range_list(0, row_width),
    column => is_set(flat, column),
    column => is_set(mask, column) and is_flat(frame, x + column, y + row),
  )
  cells.count(flat)
}

// Returns the frame's cells that are under one row of a cup at (x, y), in the cup's own columns.
inline fn cells_under(frame: [U128], row: Size, x: Int, y: Int) -> U128 {
  claim every column in 0..row_width {
    is_set(result, column) == is_flat(frame, x + column, y + row)
  }

  // This compares before it adds, because y may be any Int.
  if -row <= y < frame.size - row { cells.window(frame[y + row], x) } else { u128.zero }
}
