// Measures how far each cell that's set, in some rows, is from those that aren't.

part proofs/clearance

import u128 { U128 }
import ./cells { Column, has_three, is_peeled, is_set, is_set_at, row_width }
import ./pick_rules { columns_in, rows_in }
import ./picks { Way }

// A number for each cell of some rows.
type Counts = List<[Size; row_width]>

// `below` has its rows from the bottom up.
pub type Clearance {
  pub readonly rows: List<U128>,
  margins: List<[u8; row_width]>,
  above: Counts,
  below: Counts,
} where margins.size == rows.size and above.size == rows.size and below.size == rows.size
  claim has_margins(@rows, @margins, row_width)
  claim has_counts(@rows, @above, @rows.size) and has_counts(@rows.reversed(), @below, @rows.size)

// Whether every cell is set that's up to `steps` from column x of row y.
pub spec fn is_set_within(rows: [U128], x: Int, y: Int, way: Way, steps: Int) -> Bool {
  opaque

  every near_y in y - rows_in(way, steps)..=y + rows_in(way, steps) {
    every near_x in x - columns_in(way, steps)..=x + columns_in(way, steps) {
      is_set_at(rows, near_x, near_y)
    }
  }
}

pub spec fn is_clearance(rows: [U128], x: Int, y: Int, way: Way, steps: Int) -> Bool {
  steps >= 0
    and is_set_within(rows, x, y, way, steps)
    and not is_set_within(rows, x, y, way, steps + 1)
}

// Whether the margins that are below `end` have been found.
spec fn has_margins(rows: [U128], margins: [[u8; row_width]], end: Int) -> Bool {
  margins.size == rows.size and every y in 0..rows.size, x in 0..row_width {
    if is_set(rows[y], x) and not is_set_within(rows, x, y, :all_directions, end) {
      is_clearance(rows, x, y, :all_directions, margins[y][x])
    }
  }
}

// Whether just this many cells are set straight above column x of row y.
spec fn is_count(rows: [U128], x: Int, y: Int, count: Int) -> Bool {
  0 <= count <= y
    and (every above in y - count..y { is_set_at(rows, x, above) })
    and not is_set_at(rows, x, y - count - 1)
}

// Whether the rows above `end` have been counted.
spec fn has_counts(rows: [U128], counts: [[Size; row_width]], end: Int) -> Bool {
  every y in 0..min(end, counts.size), x in 0..row_width { is_count(rows, x, y, counts[y][x]) }
}

pub fn Clearance.of(rows: [U128]) -> Clearance {
  claim result.rows == rows

  Clearance {
    rows,
    margins: margins_of(rows),
    above: count_above(rows),
    below: count_above(rows.reversed()),
  }
}

// The most steps that can be taken from a cell that's set, without meeting one that isn't.
pub inline fn Clearance.steps(self, x: Column, y: Size, way: Way) -> Int {
  require y < @rows.size
  claim if is_set(@rows[y], x) { is_clearance(@rows, x, y, way, result) }

  match way {
    :all_directions => @margins[y][x]
    :left_and_right => steps_across(@rows, x, y)
    :up_and_down => {
      (above, below) = (@above[y][x], @below[@rows.size - 1 - y][x])
      proof the_nearer_end_counts(@rows, x, y, above, below)
      min(above, below)
    }
  }
}

inline fn steps_across(rows: [U128], x: Column, y: Size) -> Int {
  require y < rows.size
  claim if is_set(rows[y], x) { is_clearance(rows, x, y, :left_and_right, result) }

  (left, right) = (cells.stretch_length_back(rows[y], x), cells.stretch_length(rows[y], x))
  min(left, right) - 1
}

// Peels off the cells at the edge, a layer at a time. A cell's margin is the number of its layer.
fn margins_of(rows: [U128]) -> List<[u8; row_width]> {
  claim result.size == rows.size and has_margins(rows, result, row_width)

  var margins = List.filled(rows.size, [u8(0); row_width]), core = copy rows
  for margin in 0..row_width {
    // The core's cells have at least this margin, and the others have been given theirs.
    invariant is_core(rows, core, margin) and has_margins(rows, margins, margin)

    if core.all(row => row == u128.zero) { break }

    inner = cells.peeled(core)
    proof peeling_takes_a_step(rows, core, inner, margin)
    mark(edit margins, core, inner, u8(margin))
    core = inner
  }

  margins
}

// Whether the layer's cells have been given their margin, in the rows above `end`.
spec fn is_marked(
  before: [[u8; row_width]],
  after: [[u8; row_width]],
  outer: [U128],
  inner: [U128],
  margin: Int,
  end: Int,
) -> Bool {
  after.size == before.size and every y in 0..after.size, x in 0..row_width {
    after[y][x]
      == if y < end and is_set_at(outer, x, y) and not is_set_at(inner, x, y) {
        margin
      } else {
        Int(before[y][x])
      }
  }
}

// Gives a margin to the cells that are in `outer` and not in `inner`.
fn mark(edit margins: List<[u8; row_width]>, outer: [U128], inner: [U128], margin: u8) {
  require outer.size == margins.size, inner.size == margins.size
  claim margins.size == old margins.size
  claim is_marked(old margins, margins, outer, inner, margin, margins.size)

  for y in 0..margins.size {
    mark_row(edit margins[y], cells.without(outer[y], inner[y]), margin)
  }
}

inline fn mark_row(edit margins: [u8; row_width], layer: U128, margin: u8) {
  claim every x in 0..row_width {
    margins[x] == if is_set(layer, x) { margin } else { (old margins)[x] }
  }

  var rest = layer
  while rest != u128.zero {
    invariant every x in 0..row_width {
      (is_set(layer, x) or not is_set(rest, x))
        and margins[x]
          == if is_set(layer, x) and not is_set(rest, x) { margin } else { (old margins)[x] }
    }

    decreases row_width - cells.first(rest)

    margins[cells.first(rest)] = margin
    rest = cells.without_first(rest)
  }
}

// Counts the cells that are set straight above each cell, up to the first that isn't.
fn count_above(rows: [U128]) -> Counts {
  claim result.size == rows.size and has_counts(rows, result, rows.size)

  var counts: Counts = List.filled(rows.size, [0; row_width])
  for y in 1..rows.size {
    invariant has_counts(rows, counts, y)
    invariant every later in y..rows.size, x in 0..row_width { counts[later][x] == 0 }

    spec before = counts
    var rest = rows[y - 1]
    while rest != u128.zero {
      invariant every other in 0..rows.size { other == y or counts[other] == before[other] }
      invariant every x in 0..row_width {
        (is_set(rows[y - 1], x) or not is_set(rest, x))
          and counts[y][x]
            == if is_set(rows[y - 1], x) and not is_set(rest, x) { before[y - 1][x] + 1 } else { 0 }
      }

      decreases row_width - cells.first(rest)

      x = cells.first(rest)
      counts[y][x] = counts[y - 1][x] + 1
      rest = cells.without_first(rest)
    }
  }

  counts
}
