// Compares the package with a model that is written from SPEC.md's words, on grids of Bools.
import sim
import suction { Cup, Grasp }
import u128 { U128 }

type Grid = List<List<Bool>>

fn is_on(grid: Grid, x: Int, y: Int) -> Bool {
  0 <= y < grid.size and 0 <= x < grid[y].size and grid[y][x]
}

// Each cell is its column, its row, and whether it's on the rim.
fn model_score(frame: Grid, cells: [(Int, Int, Bool)], x: Int, y: Int) -> Int? {
  var score = 0
  for (column, row, is_rim) in cells {
    if is_on(frame, x + column, y + row) { score += 1 } else if is_rim { return none }
  }

  score
}

fn model_scan(frame: Grid, rim: Grid, inside: Grid) -> List<Grasp> {
  var cells = List<(Int, Int, Bool)>(), grasps = List<Grasp>()
  for row in 0..rim.size {
    for column in 0..128 {
      if rim[row][column] or inside[row][column] { cells.push((column, row, rim[row][column])) }
    }
  }

  for x in -130..130 {
    for y in -rim.size - 1..frame.size + 2 {
      if model_score(frame, cells, x, y) is some(score) { grasps.push(Grasp { x, y, score }) }
    }
  }

  grasps.sorted_by(grasp => (-grasp.score, grasp.y, grasp.x))
}

fn rows_of(grid: Grid) -> List<U128> { grid.map(row => suction.row_where(column => row[column])) }

// Paints a stretch of a row. Random bits would almost never seal, or make a long stretch of rim.
fn paint(edit grid: Grid, start: Int, length: Int, value: Bool) {
  edit row = grid[Sim.below(grid.size)]
  for column in start..min(start + length, 128) { row[column] = value }
}

fn any_frame() -> Grid {
  var frame = List.filled(1 + Sim.below(7), List.filled(128, true))
  for _ in 0..Sim.below(16) { paint(edit frame, Sim.below(128), 1 + Sim.below(3), false) }
  if Sim.below(4) == 0 { paint(edit frame, Sim.below(128), Sim.below(129), false) }
  frame
}

fn any_shape(height: Int, left: Int, width: Int) -> Grid {
  var shape = List.filled(height, List.filled(128, false))
  for _ in 0..1 + Sim.below(5) {
    paint(edit shape, left + Sim.below(width), 1 + Sim.below(width), true)
  }

  shape
}

test "a scan gives the model's offsets, scores and order" (height: u8, width: u8) {
  span = 1 + Int(width) % 128
  left = Sim.below(129 - span)
  rim = any_shape(1 + Int(height) % 4, left, span)
  inside = any_shape(rim.size, left, span)
  frame = any_frame()
  cup = Cup.new(rows_of(rim), rows_of(inside))
  expect suction.scan(rows_of(frame), cup) == model_scan(frame, rim, inside)
}

test "a straight rim of any length stops at a broken cell, on either side of the row's middle" {
  (length, broken) = (each(1..=128), each(63, 64))
  frame = [List.filled_by(128, column => column != broken)]
  rim = [List.filled_by(128, column => column < length)]
  expect suction.scan(rows_of(frame), Cup.new(rows_of(rim), rows_of(rim)))
    == model_scan(frame, rim, rim)
}
