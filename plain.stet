// Tests and scores one offset at a time.

part proofs/plain

import u128 { U128 }
import ./cells { is_set, row_width }
import ./cups { Cup }
import ./ranking { Grasp, is_in_reading_order, is_ranked }
import ./rules {
  all_seal, flat_count, has_every_seal, has_offset, flat_count_in_row, is_flat, lies_flat,
}

// Returns every point where a seal holds, ranked. The fast scan has to give the same answer.
pub fn scan(frame: [U128], cup: Cup) -> List<Grasp> {
  claim all_seal(frame, cup, result)
  claim has_every_seal(frame, cup, result)
  claim is_ranked(result)

  var grasps = find_seals(frame, cup)
  spec found = grasps
  ranking.rank(edit grasps)

  // Ranking only reorders the grasps, so what's claimed of those that were found still holds.
  proof rules.order_is_irrelevant(frame, cup, found, grasps)
  grasps
}

// Tries every offset at which the cup's rows overlap the frame, in reading order.
pub fn find_seals(frame: [U128], cup: Cup) -> List<Grasp> {
  claim all_seal(frame, cup, result)
  claim has_every_seal(frame, cup, result)
  claim is_in_reading_order(result)

  proof seals_overlap_the_frame(frame, cup)
  var found = List<Grasp>()
  for y in 1 - cup.rim.size..frame.size {
    for x in 1 - row_width..row_width {
      invariant all_seal(frame, cup, found) and is_in_reading_order(found)
      invariant every grasp in found { grasp.y < y or grasp.y == y and grasp.x < x }
      invariant every seal_x: Int, seal_y: Int {
        if (seal_y < y or seal_y == y and seal_x < x)
            and lies_flat(frame, cup.rim, seal_x, seal_y) {
          has_offset(found, seal_x, seal_y)
        }
      }

      if seal_holds(frame, cup, x, y) { found.push(Grasp { x, y, score: score(frame, cup, x, y) }) }
    }
  }

  found
}

pub fn seal_holds(frame: [U128], cup: Cup, x: Int, y: Int) -> Bool {
  claim result == lies_flat(frame, cup.rim, x, y)

  for row, rim in cup.rim {
    if not cells.has_all(cells_under(frame, row, x, y), rim) { return false }
  }

  true
}

// Counts the flat cells under the cup's mask, whether or not a seal holds there.
pub fn score(frame: [U128], cup: Cup, x: Int, y: Int) -> Int {
  claim result == flat_count(frame, cup.mask, x, y)

  var total = 0
  for row, mask in cup.mask {
    invariant total
      == range_list(0, row).sum(done => flat_count_in_row(frame, cup.mask[done], x, y + done))

    total += score_row(frame, mask, row, x, y)
  }

  total
}

inline fn score_row(frame: [U128], mask: U128, row: Size, x: Int, y: Int) -> Int {
  claim result == flat_count_in_row(frame, mask, x, y + row)

  flat = cells.both(cells_under(frame, row, x, y), mask)
  proof count_same(
    range_list(0, row_width),
    column => is_set(flat, column),
    column => is_set(mask, column) and is_flat(frame, x + column, y + row),
  )
  cells.count(flat)
}

// Returns the frame's cells that are under one row of a cup at (x, y), in the cup's own columns.
pub inline fn cells_under(frame: [U128], row: Size, x: Int, y: Int) -> U128 {
  claim every column in 0..row_width {
    is_set(result, column) == is_flat(frame, x + column, y + row)
  }

  cells.window(cells.row_at(frame, y, row), x)
}
