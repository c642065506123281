// Counts flaws, which are the cells inside a rim that aren't flat. They're rare where a rim seals,
// so taking them from the best score is quicker than counting the flat cells.

import masks
import u128 { U128 }
import ./cells { Column, row_width }
import ./halves { Halves }
import ./patches { Patch, first_run }

// The number of rows that are counted together. Up to this many are read past a cup's last one.
pub const rows_at_once = 16

// The cells inside a cup's rim. It's wide if any are in the high half of a row.
//
// It's enclosed if each run of the mask begins and ends with rim. Then neighboring seals in a row
// have the same flaws, since each cell that's under only one of their masks is under a rim.
pub type Inside { rows: Halves, anchor: Column, is_wide: Bool, is_enclosed: Bool }

pub fn Inside.new(inside: [U128], mask: [U128], anchor: Column) -> Inside {
  require inside.size == mask.size

  var is_wide = false, is_enclosed = true
  for row, mask_row in mask {
    is_wide |= inside[row].high != 0
    is_enclosed &= cells.has_all(cells.both(mask_row.shl(1), mask_row.shr(1)), inside[row])
  }

  rows = Halves.of(inside, 0, inside.size.round_up(rows_at_once))
  Inside { rows, anchor, is_wide, is_enclosed }
}

// Counts the flaws of a patch's seals, and adds a patch for each count.
pub inline fn Inside.split_by_flaws(self, patch: Patch, band: Halves, edit parts: List<Patch>) {
  (top, left) = (Int(patch.start) / row_width, Int(patch.start) % row_width - @anchor)
  var rest = patch.places
  while rest != 0 {
    decreases rest

    x = left + masks.first_set_bit(rest)
    var flaws = count_flaws(band, @rows.low, x, top)
    if @is_wide { flaws += count_flaws(band, @rows.high, x + 64, top) }
    after = if @is_enclosed { first_run(rest).1 } else { masks.clear_first_set_bit(rest) }
    parts.push(Patch { ..patch, places: rest ^ after, flaws })
    rest = after
  }
}

// Counts the flaws under a shape that's 64 cells wide, at column x of the band's row `top`.
inline fn count_flaws(band: Halves, shape: [u64], x: Int, top: Size) -> Int {
  if top > band.low.size - shape.size { panic("a band has every row that's under the cup") }

  // Rotating the row takes no branch on x. The cells that wrapped around are then left out.
  (low, high) = (band.low[top..top + shape.size], band.high[top..top + shape.size])
  (left, right) = if x & 64 == 0 { (low, high) } else { (high, low) }
  shift = x & 63
  in_frame = cells.window(u128.max_value, x).low

  var total = 0
  for at in 0..=shape.size - rows_at_once by rows_at_once {
    var flaws = [u64(0); rows_at_once], count = 0
    for k in 0..rows_at_once {
      rotated = (left[at + k] >> shift) | (right[at + k] <<% 1 <<% (63 - shift))
      flaws[k] = shape[at + k] & ~(rotated & in_frame)
    }

    for k in 0..rows_at_once { count += flaws[k].count_ones() }
    total += count
  }

  total
}
