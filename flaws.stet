// Counts flaws, which are the cells inside a rim that aren't flat. They're rare where a rim seals,
// so taking them from the best score is quicker than counting the flat cells.

import ./halves { Halves }

// Counts the flaws under the inside of a cup, whose top left corner is at column x of the band's
// row `top`.
pub inline fn count_flaws(band: Halves, inside: Halves, x: Int, top: Size) -> Int {
  flaws_under_half(band, inside.low, x, top) + flaws_under_half(band, inside.high, x + 64, top)
}

inline fn flaws_under_half(band: Halves, half: [u64], x: Int, top: Size) -> Int {
  if top > band.low.size - half.size { panic("a band has every row that's under the cup") }
  (low, high) = (band.low[top..top + half.size], band.high[top..top + half.size])
  var flaws = 0
  if 0 <= x < 64 {
    for i, cells in half {
      flaws += (cells & ~((low[i] >> x) | (high[i] <<% 1 <<% (63 - x)))).count_ones()
    }
  } else if 64 <= x < 128 {
    for i, cells in half { flaws += (cells & ~(high[i] >> (x - 64))).count_ones() }
  } else if -64 < x < 0 {
    for i, cells in half { flaws += (cells & ~(low[i] <<% -x)).count_ones() }
  } else {
    for cells in half { flaws += cells.count_ones() }
  }

  flaws
}
