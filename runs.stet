// Breaks a shape into runs of cells, so that it can be tried at all of a row's offsets at once.

import u128 { U128 }
import ./cells { Column, Span, is_set, row_width }
import ./rules { is_flat, lies_flat }

// Some cells of a shape that are side by side in one of its rows.
pub data Run { row: Size, column: Column, length: Span }

pub spec fn Run.has(self, row: Int, column: Int) -> Bool {
  row == @row and @column <= column < @column + @length
}

pub spec fn Run.lies_flat(self, frame: [U128], x: Int, y: Int) -> Bool {
  every column in @column..@column + @length { is_flat(frame, x + column, y + @row) }
}

spec fn are_within(runs: [Run], shape: [U128]) -> Bool {
  every run in runs {
    run.row < shape.size and cells.is_stretch(shape[run.row], run.column, run.length)
  }
}

// Whether the runs have every cell of the shape that comes before this row and column.
spec fn cover_up_to(runs: [Run], shape: [U128], end_row: Int, end_column: Int) -> Bool {
  every row in 0..shape.size {
    every column in 0..row_width {
      if is_set(shape[row], column) and (row < end_row or row == end_row and column < end_column) {
        any run in runs { run.has(row, column) }
      }
    }
  }
}

// Whether the runs have all of the shape's cells, and no others.
pub spec fn make_up(runs: [Run], shape: [U128]) -> Bool {
  are_within(runs, shape) and cover_up_to(runs, shape, shape.size, 0)
}

pub fn runs_of(shape: [U128]) -> List<Run> {
  claim make_up(result, shape)

  var runs = List<Run>()
  for row, shape_row in shape {
    invariant are_within(runs, shape) and cover_up_to(runs, shape, row, 0)

    var column = cells.first(shape_row)
    while column < row_width {
      invariant are_within(runs, shape) and cover_up_to(runs, shape, row, column)
      decreases row_width - column

      length = cells.stretch_length(shape_row, column)
      runs.push(Run { row, column, length })
      column = cells.next(shape_row, column + length)
    }
  }

  runs
}

// Returns the shortest run that has all the cells of a shape's row, and any gaps between them.
pub inline fn run_across(shape_row: U128, row: Size) -> Run {
  require shape_row != u128.zero
  claim result.row == row
  claim every column in 0..row_width {
    if is_set(shape_row, column) { result.has(row, column) }
  }

  column = cells.first(shape_row)
  Run { row, column, length: cells.end(shape_row) - column }
}

// Returns the offsets in row y at which a run lies flat. Cell p stands for the offset p - anchor,
// which puts the shape's column `anchor` on the frame's column p.
pub inline fn flat_offsets(frame: [U128], run: Run, anchor: Column, y: Int) -> U128 {
  claim every place in 0..row_width {
    is_set(result, place) == run.lies_flat(frame, place - anchor, y)
  }

  starts = cells.stretch_starts(cells.row_at(frame, y, run.row), run.length)
  cells.window(starts, run.column - anchor)
}

pub proof fn shape_lies_flat_with_its_runs(
  frame: [U128],
  shape: [U128],
  runs: [Run],
  x: Int,
  y: Int,
) {
  require make_up(runs, shape)
  claim lies_flat(frame, shape, x, y) == every run in runs { run.lies_flat(frame, x, y) }
}
