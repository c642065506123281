// Measures how far each cell that's set, in some rows, is from those that aren't.

import u128 { U128 }
import ./cells { Column, row_width }

// A number for each cell of some rows. It only means something where the cell is set.
type Counts = List<[Size; row_width]>

// `below` has its rows from the bottom up.
pub type Clearance {
  pub readonly rows: List<U128>,
  margins: List<[u8; row_width]>,
  above: Counts,
  below: Counts,
} where margins.size == rows.size and above.size == rows.size and below.size == rows.size

pub fn Clearance.of(rows: [U128]) -> Clearance {
  Clearance {
    rows,
    margins: margins_of(rows),
    above: count_above(rows),
    below: count_above(rows.reversed()),
  }
}

// The most steps that can be taken from a cell in all directions, on cells that are set.
pub inline fn Clearance.margin(self, x: Column, y: Size) -> Int {
  require y < @rows.size

  @margins[y][x]
}

// The most that can be taken both left and right, plus the most both up and down.
pub inline fn Clearance.play(self, x: Column, y: Size) -> Int {
  require y < @rows.size

  across = min(cells.stretch_length_back(@rows[y], x), cells.stretch_length(@rows[y], x)) - 1
  across + min(@above[y][x], @below[@rows.size - 1 - y][x])
}

// Peels off the cells at the edge, a layer at a time. A cell's margin is the number of its layer.
fn margins_of(rows: [U128]) -> List<[u8; row_width]> {
  claim result.size == rows.size

  var margins = List.filled(rows.size, [u8(0); row_width]), left = copy rows
  for margin in 0..row_width / 2 {
    if left.all(row => row == u128.zero) { break }
    inner = peeled(left)
    for y in 0..rows.size {
      mark(edit margins[y], cells.without(left[y], inner[y]), u8(margin))
    }

    left = inner
  }

  margins
}

// The cells that are set, and whose eight neighbors are too.
fn peeled(rows: [U128]) -> List<U128> {
  claim result.size == rows.size

  List.filled_by(rows.size, y => {
    (above, below) = (cells.row_at(rows, y - 1, 0), cells.row_at(rows, y, 1))
    cells.between_neighbors(cells.both(rows[y], cells.both(above, below)))
  })
}

inline fn mark(edit margins: [u8; row_width], layer: U128, margin: u8) {
  var rest = layer
  while rest != u128.zero {
    margins[cells.first(rest)] = margin
    rest = cells.without_first(rest)
  }
}

// Counts the cells that are set straight above each cell, up to the first that isn't.
fn count_above(rows: [U128]) -> Counts {
  claim result.size == rows.size

  var counts: Counts = List.filled(rows.size, [0; row_width])
  for y in 1..rows.size {
    var rest = rows[y - 1]
    while rest != u128.zero {
      x = cells.first(rest)
      counts[y][x] = counts[y - 1][x] + 1
      rest = cells.without_first(rest)
    }
  }

  counts
}
