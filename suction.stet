// Finds where a suction cup would seal on a frame of flatness bits, and ranks those grasp points.
//
// A frame is a list of rows from top to bottom. A row is a U128 whose bit x is set if the cell in
// column x is flat and unbroken, so its lowest bit is its leftmost cell.

pub module

must only panic explicitly

import u128 { U128 }
import ./cells
import ./cups
import ./drawing

pub type Span = cups.Span

pub const row_width = cells.row_width

pub type Column = cells.Column
pub type Cup = cups.Cup
pub type CupError = cups.CupError
pub type DrawingError = drawing.DrawingError

// Builds one row of a frame by asking whether each of its cells is flat.
pub fn row_where(is_flat: fn(Column) -> Bool) -> U128 { cells.row_where(is_flat) }

// Reads a frame from a drawing with a line for each row, in which '#' is a flat cell and '.' is
// any other. The cells past the end of a line aren't flat.
pub fn parse_frame(text: Str) -> List<U128> fails DrawingError {
  drawing.check(text, allowed: "#.")
  drawing.rows_with(text, '#')
}
