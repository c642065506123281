// Why a cell's clearance on the map is how far the cup can slide.

part of seal_map

// The cup can slide just where the map's cells are set.
proof fn slides_on_the_map(map: SealMap, column: Column, row: Size, way: Way, steps: Int) {
  spec rows = map.clearance.rows
  spec x = map.left + column
  spec y = map.top + row

  // This keeps every offset within an Int, which is as far as `has_the_seals` goes.
  require 0 <= steps <= most_rows

  claim can_slide(map.frame, map.cup, x, y, way, steps)
    == is_set_within(rows, column, row, way, steps)
}

proof fn clearance_is_the_most(map: SealMap, column: Column, row: Size, way: Way, steps: Int) {
  spec x = map.left + column
  spec y = map.top + row

  require steps <= most_rows

  claim if is_set_at(map.clearance.rows, column, row)
      and is_clearance(map.clearance.rows, column, row, way, steps) {
    steps == most_steps(map.frame, map.cup, x, y, way)
  } by {
    slides_on_the_map(map, column, row, way, steps)
    pick_rules.is_the_most(map.frame, map.cup, x, y, way, steps)
    pick_rules.is_the_most(map.frame, map.cup, x, y, way, steps + 1)
  }
}
