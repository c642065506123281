// Breaks a shape into runs of cells, so that it can be tried at all of a row's offsets at once.

import u128 { U128 }
import ./cells { Column, Span, row_width }

// Some cells of a shape that are side by side in one of its rows.
pub data Run { row: Size, column: Column, length: Span }

pub fn runs_of(shape: [U128]) -> List<Run> {
  var runs = List<Run>()
  for row, shape_row in shape {
    var column = cells.first(shape_row)
    while column < row_width {
      length = cells.first(cells.window(shape_row, column).bit_not())
      runs.push(Run { row, column, length })
      column += length
      column += cells.first(cells.window(shape_row, column))
    }
  }

  runs
}

// Returns the shortest run that has all the cells of a shape's row, and any gaps between them.
pub inline fn run_across(shape_row: U128, row: Size) -> Run {
  require shape_row != u128.zero

  column = cells.first(shape_row)
  Run { row, column, length: shape_row.bit_width() - column }
}

// Returns the offsets in row y at which a run lies flat. Cell p stands for the offset p - anchor,
// which puts the shape's column `anchor` on the frame's column p.
pub inline fn flat_offsets(frame: [U128], run: Run, anchor: Column, y: Int) -> U128 {
  starts = cells.stretch_starts(cells.row_at(frame, y, run.row), run.length)
  cells.window(starts, run.column - anchor)
}
