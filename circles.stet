// Which cells of a square are in the circle that fills it.

part proofs/circles

import u128 { U128 }
import ./cells { Span, is_set }

// Whether a cell's center is at least `depth` inside the circle that fills a square. No cell is,
// once the depth reaches the middle.
pub spec fn is_in_circle(side: Int, depth: Int, column: Int, row: Int) -> Bool {
  opaque

  2 * depth < side
    and square(2 * column + 1 - side) + square(2 * row + 1 - side) <= square(side - 2 * depth)
}

pub spec fn square(n: Int) -> Int { n * n }

// The cells of a square whose centers are at least `depth` inside the circle that fills it.
pub fn disc(side: Span, depth: Size) -> List<U128> {
  require depth <= cells.row_width
  claim result.size == side
  claim every row in 0..side {
    every column in 0..cells.row_width {
      is_set(result[row], column) == is_in_circle(side, depth, column, row)
    }
  }

  // Lengths are in half cells, so that every center is a whole number from the middle.
  radius = side - 2 * depth
  List.filled_by(side, row => cells.row_where(column => {
    (across, down) = (2 * column + 1 - side, 2 * row + 1 - side)
    radius > 0 and across * across + down * down <= radius * radius
  }))
}
