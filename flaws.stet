// Counts flaws, which are the cells inside a rim that aren't flat. They're rare where a rim seals,
// so taking them from the best score is quicker than counting the flat cells.

part proofs/flaws

import masks
import u128 { U128 }
import ./cells { Column, is_set, row_width }
import ./cups { Cup, cell_count }
import ./halves { Halves }
import ./patches { Patch, first_run }
import ./rules { flat_count, flat_count_in_row, is_flat, lies_flat, row_or_blank }

// The number of rows that are counted together. Up to this many are read past a cup's last one.
pub const rows_at_once = 16

// Up to this many runs in half a row, it's quicker to give each its own patch.
const few_runs = 4

// The cells inside a cup's rim. It's wide if any are in the high half of a row.
//
// It's enclosed if each run of the mask begins and ends with rim. Then neighboring seals in a row
// have the same flaws, since each cell that's under only one of their masks is under a rim.
pub type Inside {
  rows: Halves,
  pub readonly anchor: Column,
  is_wide: Bool,
  is_enclosed: Bool,
  pub readonly cup: ProofOnly<Cup>,
}
  claim is_inside_of(@rows.source, @cup) and @rows.top == 0
  claim @cup.rim.size <= @rows.low.size < @cup.rim.size + rows_at_once
  claim @rows.low.size < rows_at_once or @rows.low.size % rows_at_once == 0
  claim @is_wide or every row in @rows.source { row.high == 0 }
  claim if @is_enclosed {
    every row in 0..@cup.rim.size { encloses(@cup.mask[row], @rows.source[row]) }
  }

// Whether the rows have the cells of a cup's mask that aren't rim.
pub spec fn is_inside_of(rows: [U128], cup: Cup) -> Bool {
  rows.size == cup.rim.size
    and every row in 0..rows.size { rows[row] == cells.without(cup.mask[row], cup.rim[row]) }
}

pub fn Inside.new(inside: [U128], cup: Cup, anchor: Column) -> Inside {
  require inside.size == cup.mask.size
  proved require is_inside_of(inside, cup)
  claim result.cup == cup and result.anchor == anchor

  var is_wide = false, is_enclosed = true
  for row, mask_row in cup.mask {
    invariant is_wide or every done in 0..row { inside[done].high == 0 }
    invariant if is_enclosed {
      every done in 0..row { encloses(cup.mask[done], inside[done]) }
    }

    is_wide |= inside[row].high != 0
    is_enclosed &= cells.has_all(cells.both(mask_row.shl(1), mask_row.shr(1)), inside[row])
  }

  // The rows of a very short cup are quicker to count one at a time, so they aren't padded.
  height = if inside.size <= 4 { inside.size } else { inside.size.round_up(rows_at_once) }
  rows = Halves.of(inside, 0, height)
  Inside { rows, anchor, is_wide, is_enclosed, cup: proof_only(cup) }
}

// Counts the flaws of a patch's seals, and adds them to `parts` in patches that have one count
// each.
pub inline fn Inside.split_by_flaws(self, patch: Patch, band: Halves, edit parts: List<Patch>) {
  firsts = if @is_enclosed { patch.places & ~(patch.places <<% 1) } else { patch.places }
  if firsts.count_ones() > few_runs {
    @split_and_merge(patch, band, edit parts)
  } else {
    @count_each(patch, band, (places, flaws) => parts.push(Patch { ..patch, places, flaws }))
  }
}

// A patch for each of many short runs would take more memory than their grasps do, so this gathers
// those that have the same count.
simd fn Inside.split_and_merge(self, patch: Patch, band: Halves, edit parts: List<Patch>) {
  var places_with = [u64(0); 64], counts: u64 = 0
  @count_each(patch, band, (places, flaws) => {
    if flaws < 64 {
      places_with[flaws] |= places
      counts |= u64(1) << flaws
    } else {
      parts.push(Patch { ..patch, places, flaws })
    }
  })

  while counts != 0 {
    decreases counts

    flaws = masks.first_set_bit(counts)
    parts.push(Patch { ..patch, places: places_with[flaws], flaws })
    counts = masks.clear_first_set_bit(counts)
  }
}

// Visits a patch's places from left to right with their flaws, in whole runs where those are alike.
inline fn Inside.count_each(self, patch: Patch, band: Halves, visit: fn(u64, Size)) {
  (top, left) = (Int(patch.start) / row_width, Int(patch.start) % row_width - @anchor)
  var rest = patch.places
  while rest != 0 {
    decreases rest

    flaws = @flaws_at(band, left + masks.first_set_bit(rest), top)
    after = if @is_enclosed { first_run(rest).1 } else { masks.clear_first_set_bit(rest) }
    visit(rest ^ after, flaws)
    rest = after
  }
}

// Counts the flaws at column x of the band's row `top`.
inline fn Inside.flaws_at(self, band: Halves, x: Int, top: Size) -> Size {
  require -row_width < x < row_width
  claim result == flaw_count(band.source, @rows.source, x, band.top + top)

  var flaws = count_flaws(band, @rows.low, x, top)
  if @is_wide { flaws += count_flaws(band, @rows.high, x + 64, top) }
  proof halves_add_up(band.source, @rows, x, band.top + top, @rows.low.size)
  proof if not @is_wide {
    blank_words_have_no_flaws(band.source, @rows.high, x + 64, band.top + top, @rows.low.size)
  }

  flaws
}

// Counts the flaws under a shape that's 64 cells wide, at column x of the band's row `top`.
inline fn count_flaws(band: Halves, shape: [u64], x: Int, top: Size) -> Int {
  spec y = band.top + top

  proved require shape.size < rows_at_once or shape.size % rows_at_once == 0
  claim result == flaws_in_words(band.source, shape, x, y, shape.size)

  if top > band.low.size - shape.size { panic("a band has every row that's under the cup") }

  // Rotating the row takes no branch on x. The cells that wrapped around then count as not flat.
  (low, high) = (band.low[top..top + shape.size], band.high[top..top + shape.size])
  (left, right) = if x & 64 == 0 { (low, high) } else { (high, low) }
  shift = x & 63
  in_frame = cells.window(u128.max_value, x).low
  prove every row in 0..shape.size {
    (shape[row] & ~(funnel(left[row], right[row], shift) & in_frame)).count_ones()
      == flaws_in_word(band.source, shape[row], x, y + row)
  } by {
    rotating_finds_the_window(row_or_blank(band.source, y + row), x)
  }

  var total = 0
  if shape.size < rows_at_once {
    for row, shape_row in shape {
      invariant total == flaws_in_words(band.source, shape, x, y, row)

      total += (shape_row & ~(funnel(left[row], right[row], shift) & in_frame)).count_ones()
    }

    return total
  }

  for at in 0..=shape.size - rows_at_once by rows_at_once {
    invariant total == flaws_in_words(band.source, shape, x, y, at)

    var flaws = [u64(0); rows_at_once], count = 0
    for k in 0..rows_at_once {
      flaws[k] = shape[at + k] & ~(funnel(left[at + k], right[at + k], shift) & in_frame)
    }

    for k in 0..rows_at_once {
      invariant total + count == flaws_in_words(band.source, shape, x, y, at + k)

      count += flaws[k].count_ones()
    }

    total += count
    prove at % rows_at_once == 0
    prove if at + rows_at_once > shape.size - rows_at_once { at + rows_at_once == shape.size }
    prove total == flaws_in_words(band.source, shape, x, y, at + rows_at_once)
    prove if at + rows_at_once > shape.size - rows_at_once {
      total == flaws_in_words(band.source, shape, x, y, shape.size)
    }
  }

  total
}

// Returns the 64 cells that start `shift` cells into `left`, and go on into `right`.
inline fn funnel(left: u64, right: u64, shift: masks.Lane64) -> u64 {
  (left >> shift) | (right <<% 1 <<% (63 - shift))
}
