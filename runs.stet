// Breaks a shape into runs of cells, so that it can be tried at all of a row's offsets at once.

import u128 { U128 }
import ./cells { Column, Span, row_width }

// Some cells of a shape that are side by side in one of its rows.
pub data Run { row: Size, column: Column, length: Span }

pub fn runs_of(shape: [U128]) -> List<Run> {
  var runs = List<Run>()
  for row, shape_row in shape {
    var column = cells.first(shape_row)
    while column < row_width {
      length = cells.first(cells.window(shape_row, column).bit_not())
      runs.push(Run { row, column, length })
      column += length
      column += cells.first(cells.window(shape_row, column))
    }
  }

  runs
}

// Returns those of the candidates at which all the runs lie flat. Cell p of each stands for the
// offset (p - anchor, y), which puts the shape's column `anchor` on the frame's column p.
pub fn keep_flat(candidates: U128, frame: [U128], runs: [Run], anchor: Column, y: Int) -> U128 {
  var left = candidates
  for run in runs {
    if left == u128.zero { break }
    starts = cells.stretch_starts(cells.row_at(frame, y, run.row), run.length)
    left = cells.both(left, cells.window(starts, run.column - anchor))
  }

  left
}
