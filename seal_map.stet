// Lays a scan's seals out as a frame's cells are, so that their neighbors are easy to find.

import u128 { U128 }
import ./cells { Column, row_width }
import ./clearance { Clearance }
import ./cups { Cup }
import ./picks { Candidate }
import ./ranking { Grasp }

// Each seal has the frame's cell that's under the cup's first rim cell, which is always inside the
// frame. So the cell in column 0 of row 0 stands for the offset (`left`, `top`).
pub type SealMap {
  pub readonly left: Int,
  pub readonly top: Int,
  pub readonly clearance: Clearance,
  scores: List<[Int; row_width]>,
} where scores.size == clearance.rows.size

pub fn SealMap.new(frame: [U128], cup: Cup, seals: [Grasp]) -> SealMap {
  rim_row = cup.rim.find_where(row => row != u128.zero) else never
  (left, top) = (-cells.first(cup.rim[rim_row]), -rim_row)

  var rows = List.filled(frame.size, u128.zero), scores = List.filled(frame.size, [0; row_width])
  for seal in seals {
    (column, row) = (seal.x - left, seal.y - top)
    rows[row] = cells.with_cell(rows[row], column)
    scores[row][column] = seal.score
  }

  SealMap { left, top, clearance: Clearance.of(rows), scores }
}

// The best of some seals in one row, of those whose margin is at least the tolerance.
pub fn SealMap.best_of(self, seals: U128, row: Size, tolerance: Int) -> Candidate? {
  require row < @scores.size

  var best: Candidate? = none, rest = seals
  while rest != u128.zero {
    seal = @candidate(cells.first(rest), row)
    rest = cells.without_first(rest)
    if seal.margin < tolerance or best is some(leader) and goes_first(leader, seal) { continue }
    best = seal
  }

  best
}

inline fn SealMap.candidate(self, column: Column, row: Size) -> Candidate {
  require row < @scores.size

  Candidate {
    x: @left + column,
    y: @top + row,
    score: @scores[row][column],
    margin: @clearance.steps(column, row, :all_directions),
    play: @clearance.steps(column, row, :left_and_right)
      + @clearance.steps(column, row, :up_and_down),
  }
}

pub inline fn goes_first(a: Candidate, b: Candidate) -> Bool {
  (a.score, a.margin, a.play, b.y, b.x) > (b.score, b.margin, b.play, a.y, a.x)
}
