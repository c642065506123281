// Counts flaws, which are the cells inside a rim that aren't flat. They're rare where a rim seals,
// so taking them from the best score is quicker than counting the flat cells.

import masks
import u128 { U128 }
import ./cells { Column, row_width }
import ./halves { Halves }
import ./patches { Patch, first_run }

// The cells inside a cup's rim.
//
// It's enclosed if each run of the mask begins and ends with rim. Then neighboring seals in a row
// have the same flaws, since each cell that's under only one of their masks is under a rim.
pub type Inside { rows: Halves, anchor: Column, is_enclosed: Bool }

pub fn Inside.new(inside: [U128], mask: [U128], anchor: Column) -> Inside {
  var is_enclosed = true
  for row, mask_row in mask {
    is_enclosed &= cells.has_all(cells.both(mask_row.shl(1), mask_row.shr(1)), inside[row])
  }

  Inside { rows: Halves.of(inside, 0, inside.size.round_up(8)), anchor, is_enclosed }
}

// Splits a patch of seals by their flaws, and takes those from its score.
pub inline fn Inside.score(self, patch: Patch, band: Halves, edit scored: List<Patch>) {
  (row, left) = (Int(patch.start) / row_width, Int(patch.start) % row_width - @anchor)
  var rest = patch.places
  while rest != 0 {
    x = left + masks.first_set_bit(rest)
    after = if @is_enclosed { first_run(rest).1 } else { masks.clear_first_set_bit(rest) }
    flaws =
      flaws_under_half(band, @rows.low, x, row) + flaws_under_half(band, @rows.high, x + 64, row)
    scored.push(Patch { ..patch, places: rest ^ after, score: patch.score - flaws })
    rest = after
  }
}

inline fn flaws_under_half(band: Halves, half: [u64], x: Int, top: Size) -> Int {
  if top > band.low.size - half.size { panic("a band has every row that's under the cup") }
  (low, high) = (band.low[top..top + half.size], band.high[top..top + half.size])
  var flaws = 0
  if 0 <= x < 64 {
    for i, cells in half {
      flaws += (cells & ~((low[i] >> x) | (high[i] <<% 1 <<% (63 - x)))).count_ones()
    }
  } else if 64 <= x < 128 {
    for i, cells in half { flaws += (cells & ~(high[i] >> (x - 64))).count_ones() }
  } else if -64 < x < 0 {
    for i, cells in half { flaws += (cells & ~(low[i] <<% -x)).count_ones() }
  } else {
    for cells in half { flaws += cells.count_ones() }
  }

  flaws
}
