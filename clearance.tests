test "a rectangle's cells are measured from its nearest sides" {
  (left, width) = each((0, 128), (0, 127), (1, 127), (60, 9), (127, 1))
  (top, height) = each((0, 1), (2, 6), (0, 131))
  rows = List.filled_by(top + height, y => {
    cells.row_where(x => y >= top and left <= x < left + width)
  })

  clearance = Clearance.of(rows)
  for y in 0..height {
    for x in 0..width {
      (across, down) = (min(x, width - 1 - x), min(y, height - 1 - y))
      expect clearance.steps(left + x, top + y, :all_directions) == min(across, down)
      expect clearance.steps(left + x, top + y, :left_and_right) == across
      expect clearance.steps(left + x, top + y, :up_and_down) == down
    }
  }
}

test "a hole limits the margin on every side, and the play only in its own row and column" {
  hole = each(20, 63, 64)
  clearance = Clearance.of(List.filled_by(41, y => cells.row_where(x => (x, y) != (hole, 20))))
  for y in 15..=25 {
    for x in hole - 5..=hole + 5 {
      if (x, y) == (hole, 20) { continue }
      gap = max((x - hole).abs(), (y - 20).abs()) - 1
      expect clearance.steps(x, y, :all_directions) == gap
      expect clearance.steps(x, y, :left_and_right) == if y == 20 { gap } else { min(x, 127 - x) }
      expect clearance.steps(x, y, :up_and_down) == if x == hole { gap } else { min(y, 40 - y) }
    }
  }
}
