// Why a cell that's deep enough in a circle has the circle all around it.

part of proved

proof fn neighbors_are_in_the_circle(side: Span, depth: Span, column: Int, row: Int) {
  claim if is_in_circle(side, depth, column, row) {
    0 < row < side - 1
      and 0 < column < side - 1
      and is_in_circle(side, 0, column, row - 1)
      and is_in_circle(side, 0, column, row + 1)
      and is_in_circle(side, 0, column - 1, row)
      and is_in_circle(side, 0, column + 1, row)
  }
}

proof fn corners_are_in_the_circle(side: Span, depth: Span, column: Int, row: Int) {
  claim if depth >= 2 and is_in_circle(side, depth, column, row) {
    is_in_circle(side, 0, column - 1, row - 1)
      and is_in_circle(side, 0, column + 1, row - 1)
      and is_in_circle(side, 0, column - 1, row + 1)
      and is_in_circle(side, 0, column + 1, row + 1)
  }
}
