// Tries a shape at every offset in a block of rows at once, with a vector lane for each row.
//
// A row's offsets are held as cells. Cell p, which is called a place, stands for the offset that
// puts the shape's column `anchor` on the frame's column p.

part proofs/stencil

import u128 { U128 }
import ./cells { Column, is_set, row_width }
import ./halves { Halves }
import ./rules { is_flat, lies_flat, row_or_blank }

pub const block_height = 32

// A set of places, in each of a block's rows.
pub data Block { low: [u64; block_height], high: [u64; block_height] }

pub spec fn Block.has(self, place: Int, row: Int) -> Bool {
  0 <= row < block_height and is_set(U128 { low: @low[row], high: @high[row] }, place)
}

pub inline fn Block.full() -> Block {
  claim every row in 0..block_height, place in 0..row_width { result.has(place, row) }

  Block { low: [u64.max_value(); block_height], high: [u64.max_value(); block_height] }
}

pub inline fn Block.is_empty(self) -> Bool {
  claim result == every row in 0..block_height, place in 0..row_width { not @has(place, row) }

  var any_row: u64 = 0
  for k in 0..block_height { any_row |= @low[k] | @high[k] }
  any_row == 0
}

pub inline fn Block.remove(edit self, other: Block) {
  claim every row in 0..block_height, place in 0..row_width {
    @has(place, row) == ((old self).has(place, row) and not other.has(place, row))
  }

  for k in 0..block_height { @low[k] &= ~other.low[k] }
  for k in 0..block_height { @high[k] &= ~other.high[k] }
}

type Growth = Int where 0 < it < 64
type Distance = Int where -row_width < it < row_width

// A stencil is a list of steps, which work on the cells that begin a flat stretch.
// - `start` takes the cells under one of the shape's rows, which are stretches of one cell.
// - `join` keeps those that are also flat under another row, which has the same pattern.
// - `lengthen` keeps those whose stretch goes on for this many more cells.
// - `keep` keeps the places that have a stretch this far to their right.
pub type Step = start(Size) | join(Size) | lengthen(Growth) | keep(Distance)

// A cell's position, counted from a place and from the row that the shape's top is on.
pub spec data Cell { right: Int, down: Int }

// Whether a cell is one of those that make up a stretch, after these steps.
pub spec fn is_in_stretch(steps: [Step], right: Int, down: Int) -> Bool {
  last = steps.last() else return false
  before = steps[..steps.size - 1]
  match last {
    :start(row) => right == 0 and down == row
    :join(row) => right == 0 and down == row or is_in_stretch(before, right, down)
    :lengthen(more) =>
      is_in_stretch(before, right, down) or is_in_stretch(before, right - more, down)
    :keep(_) => is_in_stretch(before, right, down)
  }
}

// Whether these steps only keep a place if this cell is flat.
pub spec fn is_tested(steps: [Step], right: Int, down: Int) -> Bool {
  last = steps.last() else return false
  before = steps[..steps.size - 1]
  is_tested(before, right, down)
    or last is :keep(distance) and is_in_stretch(before, right - distance, down)
}

// Whether the steps test all of a shape's cells, and no others.
pub spec fn is_stencil_of(steps: [Step], shape: [U128], anchor: Int) -> Bool {
  opaque

  (steps.size == 0 or steps[0] is :start(_)) and every cell: Cell {
    is_tested(steps, cell.right, cell.down)
      == is_set(row_or_blank(shape, cell.down), anchor + cell.right)
  }
}

// Whether the steps only read rows above this one.
pub spec fn stays_above(steps: [Step], end: Int) -> Bool {
  every step in steps {
    if step is :start(row) | :join(row) { row < end }
  }
}

// Takes a shape's rows from its top and its bottom in turn. A cup is usually symmetric, so that
// brings equal rows together, and they share their steps. Its longest runs then come first too,
// which rule out the most places.
pub fn stencil_of(shape: [U128], anchor: Column) -> List<Step> {
  claim is_stencil_of(result, shape, anchor) and stays_above(result, shape.size)

  var steps = List<Step>(), first = 0
  steps.reserve(4 * min(shape.size, row_width))  // Four steps to a row is only a guess.
  for turn in 0..shape.size {
    invariant 0 <= first <= turn and (first == turn or turn < shape.size)
    invariant is_orderly(steps, shape)
    invariant every row in 0..shape.size {
      if first <= turn_of(shape, row) <= turn { shape[row] == shape[row_in_turn(shape, first)] }
    }

    // The steps so far test the rows whose turns came before `first`.
    invariant every cell: Cell {
      is_tested(steps, cell.right, cell.down)
        == (is_set(row_or_blank(shape, cell.down), anchor + cell.right)
          and turn_of(shape, cell.down) < first)
    }

    pattern = shape[row_in_turn(shape, turn)]
    if turn + 1 < shape.size and shape[row_in_turn(shape, turn + 1)] == pattern { continue }

    // `known` is the length of the stretches. It can't shrink, so a shorter run starts again.
    var known = row_width + 1, column = cells.first(pattern)
    while column < row_width {
      invariant known > row_width
        or steps.size > 0 and has_stretch(steps, shape, first, turn + 1, known)
      invariant column == row_width or is_set(pattern, column)
      invariant every cell: Cell {
        is_tested(steps, cell.right, cell.down)
          == (is_set(row_or_blank(shape, cell.down), anchor + cell.right)
            and (turn_of(shape, cell.down) < first
              or turn_of(shape, cell.down) <= turn and anchor + cell.right < column))
      }

      decreases row_width - column

      spec before = steps
      length = cells.stretch_length(pattern, column)
      if length < known {
        steps.push(:start(row_in_turn(shape, first)))
        for other in first + 1..turn + 1 {
          invariant has_stretch(steps, shape, first, other, 1) and tests_the_same(steps, before)

          steps.push(:join(row_in_turn(shape, other)))
        }

        known = 1
      }

      // Two stretches that touch or overlap make a longer one.
      while known < length {
        invariant known <= length and steps.size > 0 and is_orderly(steps, shape)
        invariant has_stretch(steps, shape, first, turn + 1, known)
          and tests_the_same(steps, before)

        more = min(min(known, length - known), 63)
        steps.push(:lengthen(more))
        known += more
      }

      steps.push(:keep(column - anchor))
      column = cells.next(pattern, column + length)
    }

    first = turn + 1
  }

  steps
}

inline fn row_in_turn(shape: [U128], turn: Size) -> Size {
  if turn % 2 == 0 { turn / 2 } else { shape.size - 1 - turn / 2 }
}

// Whether, after these steps, a flat stretch begins at this place when the shape's top is on row y.
pub spec fn begins_stretch(steps: [Step], frame: [U128], place: Int, y: Int) -> Bool {
  claim if result { 0 <= place < row_width }

  last = steps.last() else return 0 <= place < row_width
  before = steps[..steps.size - 1]
  match last {
    :start(row) => is_flat(frame, place, y + row)
    :join(row) => begins_stretch(before, frame, place, y) and is_flat(frame, place, y + row)
    :lengthen(more) =>
      begins_stretch(before, frame, place, y) and begins_stretch(before, frame, place + more, y)
    :keep(_) => begins_stretch(before, frame, place, y)
  }
}

// Whether the steps keep this place.
pub spec fn passes(steps: [Step], frame: [U128], place: Int, y: Int) -> Bool {
  last = steps.last() else return true
  before = steps[..steps.size - 1]
  passes(before, frame, place, y)
    and if last is :keep(distance) { begins_stretch(before, frame, place + distance, y) }
}

// Keeps the places where the stencil's shape lies flat. In the block's first row, the top of the
// shape is on row `top` of the band.
pub inline fn Block.keep_flat(edit self, stencil: [Step], band: Halves, top: Size) {
  spec frame = band.source
  spec top_y = band.top + top

  proved require stays_above(stencil, band.low.size - block_height - top)
  claim every row in 0..block_height, place in 0..row_width {
    @has(place, row) == ((old self).has(place, row) and passes(stencil, frame, place, top_y + row))
  }

  var starts = Block.full()
  for i, step in stencil {
    invariant every row in 0..block_height, place in 0..row_width {
      starts.has(place, row) == begins_stretch(stencil[..i], frame, place, top_y + row)
    }

    // The places that are left are those that pass the steps so far.
    invariant every row in 0..block_height, place in 0..row_width {
      @has(place, row)
        == ((old self).has(place, row) and passes(stencil[..i], frame, place, top_y + row))
    }

    match step {
      :start(row) => {
        proof later_steps_only_remove(stencil, i, frame)
        if @is_empty() { return }
        starts = Block.full()
        starts.keep_rows(band, top + row)
      }
      :join(row) => starts.keep_rows(band, top + row)
      :lengthen(more) => starts.lengthen(more)
      :keep(distance) => @keep_shifted(starts, distance)
    }
  }
}

inline fn Block.keep_rows(edit self, band: Halves, top: Int) {
  require 0 <= top <= band.low.size - block_height
  claim every row in 0..block_height, place in 0..row_width {
    @has(place, row)
      == ((old self).has(place, row) and is_flat(band.source, place, band.top + top + row))
  }

  (low, high) = (band.low[top..top + block_height], band.high[top..top + block_height])
  for k in 0..block_height { @low[k] &= low[k] }
  for k in 0..block_height { @high[k] &= high[k] }
}

inline fn Block.lengthen(edit self, more: Growth) {
  claim every row in 0..block_height, place in 0..row_width {
    @has(place, row) == ((old self).has(place, row) and (old self).has(place + more, row))
  }

  for k in 0..block_height { @low[k] &= (@low[k] >> more) | (@high[k] <<% (64 - more)) }
  for k in 0..block_height { @high[k] &= @high[k] >> more }
}

// Keeps each cell if `other` has the one that's `distance` to its right. Nothing wraps.
inline fn Block.keep_shifted(edit self, other: Block, distance: Distance) {
  claim every row in 0..block_height, place in 0..row_width {
    @has(place, row) == ((old self).has(place, row) and other.has(place + distance, row))
  }

  Block { low, high } = other
  if 0 <= distance < 64 {
    for k in 0..block_height {
      @low[k] &= (low[k] >> distance) | (high[k] <<% 1 <<% (63 - distance))
    }

    for k in 0..block_height { @high[k] &= high[k] >> distance }
  } else if distance >= 64 {
    for k in 0..block_height { @low[k] &= high[k] >> (distance - 64) }
    for k in 0..block_height { @high[k] = 0 }
  } else if distance > -64 {
    for k in 0..block_height { @low[k] &= low[k] <<% -distance }
    for k in 0..block_height {
      @high[k] &= (high[k] <<% -distance) | (low[k] >> (64 + distance))
    }
  } else {
    for k in 0..block_height { @low[k] = 0 }
    for k in 0..block_height { @high[k] &= low[k] <<% (-distance - 64) }
  }
}
