// Why a stencil keeps just the places where its shape lies flat. `stencil_of` is proved in terms of
// the cells that its steps test, and `keep_flat` in terms of the places that they keep.
// `passes_where_flat` joins the two.

part of stencil

spec fn is_orderly(steps: [Step], shape: [U128]) -> Bool {
  (steps.size == 0 or steps[0] is :start(_)) and stays_above(steps, shape.size)
}

// The turn on which `stencil_of` takes a row. It's negative for one that's outside the shape.
spec fn turn_of(shape: [U128], row: Int) -> Int { min(2 * row, 2 * (shape.size - row) - 1) }

// Whether a stretch is `length` cells of each row whose turn is in `first..end`.
spec fn has_stretch(steps: [Step], shape: [U128], first: Int, end: Int, length: Int) -> Bool {
  every cell: Cell {
    is_in_stretch(steps, cell.right, cell.down)
      == (0 <= cell.right < length and first <= turn_of(shape, cell.down) < end)
  }
}

spec fn tests_the_same(a: [Step], b: [Step]) -> Bool {
  every cell: Cell {
    is_tested(a, cell.right, cell.down) == is_tested(b, cell.right, cell.down)
  }
}

// This is why `keep_flat` can stop once no place is left.
proof fn later_steps_only_remove(steps: [Step], done: Int, frame: [U128]) {
  require 0 <= done <= steps.size
  claim every cell: Cell {
    if passes(steps, frame, cell.right, cell.down) {
      passes(steps[..done], frame, cell.right, cell.down)
    }
  }
}

proof fn stretches_are_flat(steps: [Step], frame: [U128], place: Int, y: Int, cell: Cell) {
  require begins_stretch(steps, frame, place, y), is_in_stretch(steps, cell.right, cell.down)
  claim is_flat(frame, place + cell.right, y + cell.down)

  before = steps[..steps.size - 1]
  if steps.last() is some(:lengthen(more)) and is_in_stretch(before, cell.right - more, cell.down) {
    stretches_are_flat(before, frame, place + more, y, Cell { ..cell, right: cell.right - more })
  } else if steps.last() is not some(:start(_)) and is_in_stretch(before, cell.right, cell.down) {
    stretches_are_flat(before, frame, place, y, cell)
  }
}

proof fn tested_cells_are_flat(steps: [Step], frame: [U128], place: Int, y: Int, cell: Cell) {
  require passes(steps, frame, place, y), is_tested(steps, cell.right, cell.down)
  claim is_flat(frame, place + cell.right, y + cell.down)

  before = steps[..steps.size - 1]
  if is_tested(before, cell.right, cell.down) {
    tested_cells_are_flat(before, frame, place, y, cell)
  } else if steps.last() is some(:keep(distance)) {
    stretches_are_flat(before, frame, place + distance, y, Cell {
      ..cell,
      right: cell.right - distance,
    })
  }
}

// Where no stretch begins, this is a cell of it that isn't flat.
spec fn gap_in_stretch(steps: [Step], frame: [U128], place: Int, y: Int) -> Cell {
  claim if steps.first() is some(:start(_)) and not begins_stretch(steps, frame, place, y) {
    is_in_stretch(steps, result.right, result.down)
      and not is_flat(frame, place + result.right, y + result.down)
  }

  last = steps.last() else return Cell { right: 0, down: 0 }
  before = steps[..steps.size - 1]
  match last {
    :start(row) => Cell { right: 0, down: row }
    :join(row) if not is_flat(frame, place, y + row) => Cell { right: 0, down: row }
    :lengthen(more) if begins_stretch(before, frame, place, y) => {
      gap = gap_in_stretch(before, frame, place + more, y)
      Cell { ..gap, right: gap.right + more }
    }
    else => gap_in_stretch(before, frame, place, y)
  }
}

// Where a place isn't kept, this is a tested cell that isn't flat.
spec fn gap_in_tests(steps: [Step], frame: [U128], place: Int, y: Int) -> Cell {
  claim if steps.first() is some(:start(_)) and not passes(steps, frame, place, y) {
    is_tested(steps, result.right, result.down)
      and not is_flat(frame, place + result.right, y + result.down)
  }

  last = steps.last() else return Cell { right: 0, down: 0 }
  before = steps[..steps.size - 1]
  if last is :keep(distance) and passes(before, frame, place, y) {
    gap = gap_in_stretch(before, frame, place + distance, y)
    return Cell { ..gap, right: gap.right + distance }
  }

  gap_in_tests(before, frame, place, y)
}

pub proof fn passes_where_flat(
  steps: [Step],
  shape: [U128],
  anchor: Int,
  frame: [U128],
  place: Int,
  y: Int,
) {
  require is_stencil_of(steps, shape, anchor)
  claim passes(steps, frame, place, y) == lies_flat(frame, shape, place - anchor, y)

  if passes(steps, frame, place, y) {
    prove every row in 0..shape.size, column in 0..row_width {
      if is_set(shape[row], column) { is_flat(frame, place - anchor + column, y + row) }
    } by {
      cell = Cell { right: column - anchor, down: row }
      stencil_tests(steps, shape, anchor, cell)
      tested_cells_are_flat(steps, frame, place, y, cell)
    }
  } else {
    stencil_tests(steps, shape, anchor, gap_in_tests(steps, frame, place, y))
  }
}

proof fn stencil_tests(steps: [Step], shape: [U128], anchor: Int, cell: Cell) {
  require is_stencil_of(steps, shape, anchor)
  claim is_tested(steps, cell.right, cell.down)
    == is_set(row_or_blank(shape, cell.down), anchor + cell.right)
}
