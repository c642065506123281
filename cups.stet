// The shape of a suction cup.

import u128 { U128 }
import ./cells { Span, is_set }
import ./circles { disc, is_in_circle }
import ./drawing { DrawingError }

// A cup's rows are laid out as a frame's are. Its mask is the rim, which has to be flat for a seal
// to hold, together with the cells inside the rim, which only add to the score.
pub type Cup { pub readonly rim: List<U128>, pub readonly mask: List<U128> }
  where rim.size == mask.size
  claim any row in @rim { row != u128.zero }
  claim every row in 0..@rim.size {
    every column in 0..cells.row_width {
      if is_set(@rim[row], column) { is_set(@mask[row], column) }
    }
  }

pub type CupError = no_rim | heights_differ

pub CupError is Shown {
  fn text(self) -> Text {
    match self {
      :no_rim => "the cup has no rim cells"
      :heights_differ => "the cup's rim and its inside have different numbers of rows"
    }
  }
}

// Makes a cup from its rim and the cells inside it. A cell that's in both is part of the rim.
// The rim is kept as it's given. Where its cells only touch at a corner, a diagonal crack can pass
// between them unnoticed.
pub fn Cup.new(rim: [U128], inside: [U128]) -> Cup fails CupError {
  claim fails == (rim.size != inside.size or every row in rim { row == u128.zero })
  claim (fails :heights_differ) == (rim.size != inside.size)
  claim if succeeds {
    result.rim == rim
      and every row in 0..rim.size { result.mask[row] == rim[row].bit_or(inside[row]) }
  }

  claim never panics

  if rim.size != inside.size { fail :heights_differ }

  // A cup with no rim would seal everywhere, even in the air beside the frame.
  if rim.all(row => row == u128.zero) { fail :no_rim }
  Cup { rim, mask: List.filled_by(rim.size, row => rim[row].bit_or(inside[row])) }
}

// Reads a cup from a drawing, in which '#' is the rim, 'o' is inside it and '.' is neither. As
// with `Cup.new`, any gap in the rim is kept.
pub fn Cup.parse(text: Str) -> Cup fails DrawingError | CupError {
  spec lines = text.lines()

  claim succeeds == (drawing.is_valid(text, "#o.") and any line in lines { line.has('#') })
  claim if succeeds { drawing.shows(text, '#', result.rim) }
  claim if succeeds {
    every row, line in lines {
      every column in 0..cells.row_width {
        is_set(result.mask[row], column)
          == (column < line.size and (line[column] == '#' or line[column] == 'o'))
      }
    }
  }

  claim if fails DrawingError(error) { drawing.is_fault(text, "#o.", error) }
  claim if fails CupError(error) { error == :no_rim and drawing.is_valid(text, "#o.") }
  claim never panics

  drawing.check(text, allowed: "#o.")
  rim = drawing.rows_with(text, '#')
  proof drawing.blank_rows_show_nothing(text, '#', rim)
  Cup.new(rim, drawing.rows_with(text, 'o'))
}

// Makes a round cup. If the rim is wide enough to reach the middle, the cup is all rim. A cell that
// touches the outside is always rim, even if only by a corner, so no diagonal crack can get in.
pub fn Cup.round(diameter: Span, rim_width: Span) -> Cup {
  claim result.rim.size == diameter
  claim every row in 0..diameter {
    every column in 0..cells.row_width {
      is_set(result.mask[row], column) == is_in_circle(diameter, 0, column, row)
        and is_set(result.rim[row], column)
          == (is_in_circle(diameter, 0, column, row)
            and not is_inside_rim(diameter, rim_width, column, row))
    }
  }

  claim never panics

  whole = disc(diameter, depth: 0)
  inside = inside_of(whole, diameter, rim_width)
  rim = List.filled_by(diameter, row => cells.without(whole[row], inside[row]))
  proof circles.top_is_rim(diameter, rim_width)
  Cup.new(rim, inside) catch _ { never }
}

// Whether a cell of a round cup is far enough from the edge, and has the cup all around it.
pub spec fn is_inside_rim(diameter: Int, rim_width: Int, column: Int, row: Int) -> Bool {
  is_in_circle(diameter, rim_width, column, row)
    and has_three_across(diameter, column, row - 1)
    and has_three_across(diameter, column, row)
    and has_three_across(diameter, column, row + 1)
}

// Whether a round cup has a cell, and those to its left and right.
pub spec fn has_three_across(diameter: Int, column: Int, row: Int) -> Bool {
  is_in_circle(diameter, 0, column - 1, row)
    and is_in_circle(diameter, 0, column, row)
    and is_in_circle(diameter, 0, column + 1, row)
}

// The cells that are inside the rim, of a round cup whose cells are `whole`.
fn inside_of(whole: [U128], diameter: Span, rim_width: Span) -> List<U128> {
  proved require whole.size == diameter
  proved require every row in 0..diameter {
    every column in 0..cells.row_width {
      is_set(whole[row], column) == is_in_circle(diameter, 0, column, row)
    }
  }

  claim result.size == diameter
  claim every row in 0..diameter {
    every column in 0..cells.row_width {
      is_set(result[row], column) == is_inside_rim(diameter, rim_width, column, row)
    }
  }

  middle = disc(diameter, depth: rim_width)
  var inside = cells.peeled(whole)
  proof circles.circle_fits_its_square(diameter)
  for row in 0..diameter { inside[row] = cells.both(inside[row], middle[row]) }
  inside
}

// The score of a point where every cell under the mask is flat.
pub fn Cup.best_score(self) -> Int {
  claim result == cell_count(@mask, @mask.size)
  claim never panics

  var total = 0
  for mask_row in @mask { total += cells.count(mask_row) }

  total
}

// The number of cells in the first rows of a shape.
pub spec fn cell_count(shape: [U128], rows: Int) -> Int {
  range_list(0, min(rows, shape.size)).sum(row => cells.count(shape[row]))
}
