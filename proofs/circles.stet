// What making a round cup needs to know about its circle.

part of circles

pub proof fn circle_fits_its_square(side: Span) {
  claim every row: Int, column: Int {
    if is_in_circle(side, 0, column, row) { 0 <= row < side and 0 <= column < side }
  }
}

// This is why a round cup always has a rim.
pub proof fn top_is_rim(side: Span, depth: Span) {
  claim is_in_circle(side, 0, side / 2, 0) and not is_in_circle(side, depth, side / 2, 0)
}
