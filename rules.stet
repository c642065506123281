// What it means to seal and to score, stated one cell at a time. Only claims use these.

part proofs/rules

import u128 { U128 }
import ./cells { is_set, row_width }
import ./cups { Cup }
import ./ranking { Grasp, is_earlier, is_ranked }

// Nothing outside the frame is flat.
pub spec fn is_flat(frame: [U128], x: Int, y: Int) -> Bool { cells.is_set_at(frame, x, y) }

pub spec fn row_or_blank(rows: [U128], y: Int) -> U128 {
  if 0 <= y < rows.size { rows[y] } else { u128.zero }
}

// Whether every cell of a shape is on a flat cell, when its top left corner is at (x, y).
pub spec fn lies_flat(frame: [U128], shape: [U128], x: Int, y: Int) -> Bool {
  every row in 0..shape.size {
    every column in 0..row_width {
      if is_set(shape[row], column) { is_flat(frame, x + column, y + row) }
    }
  }
}

// How many cells of a shape are on flat cells, when its top left corner is at (x, y).
pub spec fn flat_count(frame: [U128], shape: [U128], x: Int, y: Int) -> Int {
  range_list(0, shape.size).sum(row => flat_count_in_row(frame, shape[row], x, y + row))
}

pub spec fn flat_count_in_row(frame: [U128], shape_row: U128, x: Int, y: Int) -> Int {
  range_list(0, row_width)
    .count(column => { is_set(shape_row, column) and is_flat(frame, x + column, y) })
}

// Whether a seal holds at each of the grasps, and each has the right score.
pub spec fn all_seal(frame: [U128], cup: Cup, grasps: [Grasp]) -> Bool {
  every grasp in grasps {
    lies_flat(frame, cup.rim, grasp.x, grasp.y)
      and grasp.score == flat_count(frame, cup.mask, grasp.x, grasp.y)
  }
}

// Whether the grasps include every offset where a seal holds, however far out it is.
pub spec fn has_every_seal(frame: [U128], cup: Cup, grasps: [Grasp]) -> Bool {
  every x: Int, y: Int {
    if lies_flat(frame, cup.rim, x, y) { has_offset(grasps, x, y) }
  }
}

pub spec fn has_offset(grasps: [Grasp], x: Int, y: Int) -> Bool {
  any grasp in grasps { grasp.x == x and grasp.y == y }
}
