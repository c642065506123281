// Counts flaws, which are the cells inside a rim that aren't flat. They're rare where a rim seals,
// so taking them from the best score is quicker than counting the flat cells.

import masks
import u128 { U128 }
import ./cells { Column, row_width }
import ./halves { Halves }
import ./patches { Patch, first_run }

// The number of rows that are counted together. Up to this many are read past a cup's last one.
pub const rows_at_once = 16

// Up to this many runs in half a row, it's quicker to give each its own patch.
const few_runs = 4

// The cells inside a cup's rim. It's wide if any are in the high half of a row.
//
// It's enclosed if each run of the mask begins and ends with rim. Then neighboring seals in a row
// have the same flaws, since each cell that's under only one of their masks is under a rim.
pub type Inside { rows: Halves, anchor: Column, is_wide: Bool, is_enclosed: Bool }

pub fn Inside.new(inside: [U128], mask: [U128], anchor: Column) -> Inside {
  require inside.size == mask.size

  var is_wide = false, is_enclosed = true
  for row, mask_row in mask {
    is_wide |= inside[row].high != 0
    is_enclosed &= cells.has_all(cells.both(mask_row.shl(1), mask_row.shr(1)), inside[row])
  }

  // The rows of a very short cup are quicker to count one at a time, so they aren't padded.
  height = if inside.size <= 4 { inside.size } else { inside.size.round_up(rows_at_once) }
  rows = Halves.of(inside, 0, height)
  Inside { rows, anchor, is_wide, is_enclosed }
}

// Counts the flaws of a patch's seals, and adds them to `parts` in patches that have one count
// each.
pub inline fn Inside.split_by_flaws(self, patch: Patch, band: Halves, edit parts: List<Patch>) {
  firsts = if @is_enclosed { patch.places & ~(patch.places <<% 1) } else { patch.places }
  if firsts.count_ones() > few_runs {
    @split_and_merge(patch, band, edit parts)
  } else {
    @count_each(patch, band, (places, flaws) => parts.push(Patch { ..patch, places, flaws }))
  }
}

// A patch for each of many short runs would take more memory than their grasps do, so this gathers
// those that have the same count.
simd fn Inside.split_and_merge(self, patch: Patch, band: Halves, edit parts: List<Patch>) {
  var places_with = [u64(0); 64], counts: u64 = 0
  @count_each(patch, band, (places, flaws) => {
    if flaws < 64 {
      places_with[flaws] |= places
      counts |= u64(1) << flaws
    } else {
      parts.push(Patch { ..patch, places, flaws })
    }
  })

  while counts != 0 {
    decreases counts

    flaws = masks.first_set_bit(counts)
    parts.push(Patch { ..patch, places: places_with[flaws], flaws })
    counts = masks.clear_first_set_bit(counts)
  }
}

// Visits a patch's places from left to right with their flaws, in whole runs where those are alike.
inline fn Inside.count_each(self, patch: Patch, band: Halves, visit: fn(u64, Size)) {
  (top, left) = (Int(patch.start) / row_width, Int(patch.start) % row_width - @anchor)
  var rest = patch.places
  while rest != 0 {
    decreases rest

    x = left + masks.first_set_bit(rest)
    var flaws = count_flaws(band, @rows.low, x, top)
    if @is_wide { flaws += count_flaws(band, @rows.high, x + 64, top) }
    after = if @is_enclosed { first_run(rest).1 } else { masks.clear_first_set_bit(rest) }
    visit(rest ^ after, flaws)
    rest = after
  }
}

// Counts the flaws under a shape that's 64 cells wide, at column x of the band's row `top`.
inline fn count_flaws(band: Halves, shape: [u64], x: Int, top: Size) -> Int {
  if top > band.low.size - shape.size { panic("a band has every row that's under the cup") }

  // Rotating the row takes no branch on x. The cells that wrapped around then count as not flat.
  (low, high) = (band.low[top..top + shape.size], band.high[top..top + shape.size])
  (left, right) = if x & 64 == 0 { (low, high) } else { (high, low) }
  shift = x & 63
  in_frame = cells.window(u128.max_value, x).low

  var total = 0
  if shape.size < rows_at_once {
    for row, shape_row in shape {
      total += (shape_row & ~(funnel(left[row], right[row], shift) & in_frame)).count_ones()
    }

    return total
  }

  for at in 0..=shape.size - rows_at_once by rows_at_once {
    var flaws = [u64(0); rows_at_once], count = 0
    for k in 0..rows_at_once {
      flaws[k] = shape[at + k] & ~(funnel(left[at + k], right[at + k], shift) & in_frame)
    }

    for k in 0..rows_at_once { count += flaws[k].count_ones() }
    total += count
  }

  total
}

// Returns the 64 cells that start `shift` cells into `left`, and go on into `right`.
inline fn funnel(left: u64, right: u64, shift: masks.Lane64) -> u64 {
  (left >> shift) | (right <<% 1 <<% (63 - shift))
}
