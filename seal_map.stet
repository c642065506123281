// Lays a scan's seals out as a frame's cells are, so that their neighbors are easy to find.

part proofs/seal_map

import u128 { U128 }
import ./cells { Column, is_set, is_set_at, most_rows, row_width }
import ./clearance { Clearance, is_clearance, is_set_within }
import ./cups { Cup }
import ./pick_rules { can_slide, columns_in, is_measured, margin_at, most_steps, precedes, rows_in }
import ./picks { Candidate, Way }
import ./ranking { Grasp }
import ./rules { all_seal, flat_count, has_every_seal, is_flat, lies_flat }

// Each seal has the frame's cell that's under the cup's first rim cell, which is always inside the
// frame. So the cell in column 0 of row 0 stands for the offset (`left`, `top`).
pub type SealMap {
  pub readonly left: Int,
  pub readonly top: Int,
  pub readonly clearance: Clearance,
  scores: List<[Int; row_width]>,
  pub readonly frame: ProofOnly<List<U128>>,
  pub readonly cup: ProofOnly<Cup>,
} where scores.size == clearance.rows.size and -row_width <= left <= 0 and -most_rows <= top <= 0
  claim has_the_seals(@clearance.rows, @left, @top, @frame, @cup)
  claim has_their_scores(@clearance.rows, @scores, @left, @top, @frame, @cup)

// Whether a cell is set for each seal, and for no other offset.
spec fn has_the_seals(rows: [U128], left: Int, top: Int, frame: [U128], cup: Cup) -> Bool {
  every x: Int, y: Int {
    lies_flat(frame, cup.rim, x, y) == is_set_at(rows, x - left, y - top)
  }
}

// Whether each cell that's set is a seal, and has its score.
spec fn has_their_scores(
  rows: [U128],
  scores: [[Int; row_width]],
  left: Int,
  top: Int,
  frame: [U128],
  cup: Cup,
) -> Bool {
  scores.size == rows.size and every row in 0..rows.size, column in 0..row_width {
    if is_set(rows[row], column) {
      lies_flat(frame, cup.rim, left + column, top + row)
        and scores[row][column] == flat_count(frame, cup.mask, left + column, top + row)
    }
  }
}

pub fn SealMap.new(frame: [U128], cup: Cup, seals: [Grasp]) -> SealMap {
  proved require all_seal(frame, cup, seals) and has_every_seal(frame, cup, seals)
  claim result.frame == frame and result.cup == cup and result.clearance.rows.size == frame.size

  rim_row = cup.rim.find_where(row => row != u128.zero) else never
  (left, top) = (-cells.first(cup.rim[rim_row]), -rim_row)
  prove every seal in seals { is_flat(frame, seal.x - left, seal.y - top) }

  var rows = List.filled(frame.size, u128.zero), scores = List.filled(frame.size, [0; row_width])
  for at, seal in seals {
    invariant has_their_scores(rows, scores, left, top, frame, cup)
    invariant every done in 0..at { is_set_at(rows, seals[done].x - left, seals[done].y - top) }

    (column, row) = (seal.x - left, seal.y - top)
    rows[row] = cells.with_cell(rows[row], column)
    scores[row][column] = seal.score
  }

  SealMap {
    left,
    top,
    clearance: Clearance.of(rows),
    scores,
    frame: proof_only(frame),
    cup: proof_only(cup),
  }
}

// The best seal among some cells of one row, of those whose margin is at least the tolerance.
pub fn SealMap.best_of(self, among: U128, row: Size, tolerance: Int) -> Candidate? {
  require row < @clearance.rows.size
  claim @is_best(result, among, row, tolerance, row_width)

  seals = cells.both(among, @clearance.rows[row])
  var best: Candidate? = none, rest = seals
  while rest != u128.zero {
    invariant every column in 0..row_width {
      is_set(rest, column) == (is_set(seals, column) and column >= cells.first(rest))
    }

    invariant @is_best(best, among, row, tolerance, cells.first(rest))
    decreases row_width - cells.first(rest)

    seal = @candidate(cells.first(rest), row)
    rest = cells.without_first(rest)
    if seal.margin < tolerance or best is some(leader) and goes_first(leader, seal) { continue }
    best = seal
  }

  best
}

// Whether `best` is such a seal, and none to the left of column `end` comes before it.
pub spec fn SealMap.is_best(
  self,
  best: Candidate?,
  among: U128,
  row: Int,
  tolerance: Int,
  end: Int,
) -> Bool {
  y = @top + row
  if best is some(seal) {
    if not is_measured(@frame, @cup, seal) or seal.margin < tolerance { return false }
    if seal.y != y or not is_set(among, seal.x - @left) { return false }
  }

  every x in @left..@left + end {
    if is_set(among, x - @left)
        and lies_flat(@frame, @cup.rim, x, y)
        and margin_at(@frame, @cup, x, y) >= tolerance {
      best is some(seal) and not precedes(@frame, @cup, x, y, seal.x, y)
    }
  }
}

inline fn SealMap.candidate(self, column: Column, row: Size) -> Candidate {
  require row < @scores.size
  claim result.x == @left + column and result.y == @top + row
  claim if is_set(@clearance.rows[row], column) { is_measured(@frame, @cup, result) }

  Candidate {
    x: @left + column,
    y: @top + row,
    score: @scores[row][column],
    margin: @steps(column, row, :all_directions),
    play: @steps(column, row, :left_and_right) + @steps(column, row, :up_and_down),
  }
}

inline fn SealMap.steps(self, column: Column, row: Size, way: Way) -> Int {
  require row < @scores.size
  claim if is_set(@clearance.rows[row], column) {
    result == most_steps(@frame, @cup, @left + column, @top + row, way)
  }

  steps = @clearance.steps(column, row, way)
  proof clearance_is_the_most(self, column, row, way, steps)
  steps
}

pub inline fn goes_first(a: Candidate, b: Candidate) -> Bool {
  (a.score, a.margin, a.play, b.y, b.x) > (b.score, b.margin, b.play, a.y, a.x)
}
