// What must never happen to a planner, claimed of the package's public functions. This file has no
// "pub module" line, so the package's users can't import it.

part proofs/proved

import u128 { U128 }
import ./cells { is_set, row_width }
import ./circles { is_in_circle }
import ./pick_rules { Request, can_slide, distance, precedes }
import ./picks { Settings }
import ./rules { flat_count, flat_count_in_row, is_flat, lies_flat }
import ./suction { Column, Cup, Grasp, Pick, Point, Span, choose_picks, scan, score_at, seal_holds }

// `row_where` puts each answer in its own column's bit. The table stands for any caller's function.
pub fn no_cell_is_misplaced(answers: [Bool; row_width]) -> U128 {
  claim every column in 0..128 { (result.shr(column).low & 1 == 1) == answers[column] }
  claim never panics

  suction.row_where(column => answers[column])
}

// Air can't get into a round cup: each cell inside it has the cup at every side and every corner.
pub proof fn a_round_rim_has_no_gap(diameter: Span, rim_width: Span, row: Size, column: Column) {
  spec cup = Cup.round(diameter, rim_width)

  require row < diameter

  claim if is_set(cup.mask[row], column) and not is_set(cup.rim[row], column) {
    0 < row < diameter - 1 and every near_row in row - 1..=row + 1 {
      is_set(cup.mask[near_row], column - 1)
        and is_set(cup.mask[near_row], column)
        and is_set(cup.mask[near_row], column + 1)
    }
  }

  neighbors_are_in_the_circle(diameter, rim_width, column, row)
}

// A rim that's at least two cells wide has no corners to fill, so it's no thicker than was asked.
pub proof fn a_wide_rim_is_just_a_ring(diameter: Span, rim_width: Span, row: Size, column: Column) {
  spec cup = Cup.round(diameter, rim_width)

  require row < diameter, rim_width >= 2

  claim is_set(cup.rim[row], column)
    == (is_set(cup.mask[row], column) and not is_in_circle(diameter, rim_width, column, row))

  neighbors_are_in_the_circle(diameter, rim_width, column, row)
  corners_are_in_the_circle(diameter, rim_width, column, row)
}

// The arm is never sent where a rim cell is over an edge, or on a cell whose bit is clear.
pub proof fn no_grasp_leaks(frame: [U128], cup: Cup, row: Size, column: Size) {
  require row < cup.rim.size, column < 128, cup.rim[row].shr(column).low & 1 == 1
  claim every grasp in scan(frame, cup) {
    0 <= grasp.x + column < 128
      and 0 <= grasp.y + row < frame.size
      and frame[grasp.y + row].shr(grasp.x + column).low & 1 == 1
  }

  // This ties the bit to the rules' terms.
  prove is_set(cup.rim[row], column)
}

// Nor is it sent where a crack runs in under a round cup. If two cells that aren't flat touch, by a
// side or by a corner, the cup is never over just one of them.
pub proof fn no_crack_runs_under_a_round_cup(
  frame: [U128],
  diameter: Span,
  rim_width: Span,
  grasp: Grasp,
  row: Size,
  column: Column,
  across: Int,
  down: Int,
) {
  spec cup = Cup.round(diameter, rim_width)
  spec x = grasp.x + column
  spec y = grasp.y + row

  require row < diameter, -1 <= across <= 1, -1 <= down <= 1
  require not is_flat(frame, x, y), not is_flat(frame, x + across, y + down)

  claim if scan(frame, cup).has(grasp) and is_set(cup.mask[row], column) {
    0 <= row + down < diameter and is_set(cup.mask[row + down], column + across)
  }

  a_round_rim_has_no_gap(diameter, rim_width, row, column)
}

pub proof fn no_point_is_offered_twice(frame: [U128], cup: Cup) {
  spec grasps = scan(frame, cup)

  claim every j in 0..grasps.size {
    every i in 0..j { grasps[i].x != grasps[j].x or grasps[i].y != grasps[j].y }
  }
}

// The scan offers just the points that score_at accepts, with the same scores. So what's claimed of
// score_at below holds for the scan's scores too.
pub proof fn the_scan_agrees_with_score_at(frame: [U128], cup: Cup, grasp: Grasp) {
  claim scan(frame, cup).has(grasp) == (score_at(frame, cup, grasp.x, grasp.y) == grasp.score)
}

// If a seal holds anywhere, the scan's first point scores at least as much.
pub proof fn the_first_point_is_the_best(frame: [U128], cup: Cup, x: Int, y: Int) {
  claim if score_at(frame, cup, x, y) is some(score) {
    scan(frame, cup).size > 0 and scan(frame, cup)[0].score >= score
  }
}

// Two points seal and score alike if the cells under the mask are alike, whatever else is in their
// frames and wherever they are.
pub proof fn only_cells_under_the_mask_matter(
  cup: Cup,
  a: [U128],
  a_x: Int,
  a_y: Int,
  b: [U128],
  b_x: Int,
  b_y: Int,
) {
  require every row in 0..cup.mask.size {
    every column in 0..row_width {
      if is_set(cup.mask[row], column) {
        is_flat(a, a_x + column, a_y + row) == is_flat(b, b_x + column, b_y + row)
      }
    }
  }

  claim score_at(a, cup, a_x, a_y) == score_at(b, cup, b_x, b_y)

  prove every row in 0..cup.mask.size {
    flat_count_in_row(a, cup.mask[row], a_x, a_y + row)
      == flat_count_in_row(b, cup.mask[row], b_x, b_y + row)
  }
}

// An arm that lands some cells off a pick, within the tolerance in each direction, gets a seal.
pub proof fn a_near_miss_still_seals(
  frame: [U128],
  cup: Cup,
  count: Int,
  tolerance: Int,
  spacing: Int,
  failed: [Point],
  target: Point?,
  x: Int,
  y: Int,
) {
  claim if choose_picks(frame, cup, count, tolerance, spacing, failed, target) returns picks {
    every pick in picks {
      if -tolerance <= x - pick.x <= tolerance and -tolerance <= y - pick.y <= tolerance {
        seal_holds(frame, cup, x, y)
      }
    }
  }
}

spec fn is_near(pick: Pick, x: Int, y: Int, spacing: Int) -> Bool {
  -spacing < pick.x - x < spacing and -spacing < pick.y - y < spacing
}

// The arm is never sent back to near where it failed, or to near another pick.
pub proof fn no_place_is_tried_twice(
  frame: [U128],
  cup: Cup,
  count: Int,
  tolerance: Int,
  spacing: Int,
  failed: [Point],
  target: Point?,
) {
  claim if choose_picks(frame, cup, count, tolerance, spacing, failed, target) returns picks {
    every i, pick in picks {
      (every spot in failed { not is_near(pick, spot.x, spot.y, spacing) })
        and every j, other in picks { i == j or not is_near(pick, other.x, other.y, spacing) }
    }
  }
}

// Each pick is one of the scan's points, and its margin promises no more and no less than is so.
pub proof fn a_pick_tells_the_truth(
  frame: [U128],
  cup: Cup,
  count: Int,
  tolerance: Int,
  spacing: Int,
  failed: [Point],
  target: Point?,
  pick: Pick,
  error: Int,
) {
  require error >= 0
  claim if choose_picks(frame, cup, count, tolerance, spacing, failed, target) returns picks
      and picks.has(pick) {
    scan(frame, cup).has(Grasp { x: pick.x, y: pick.y, score: pick.score })
      and (error <= pick.margin) == can_slide(frame, cup, pick.x, pick.y, :all_directions, error)
  }

  if lies_flat(frame, cup.rim, pick.x, pick.y) {
    pick_rules.is_the_most(frame, cup, pick.x, pick.y, :all_directions, error)
  }
}

// With no target, nothing goes ahead of the order: no offset that's still open precedes a pick.
pub proof fn the_order_decides_without_a_target(
  frame: [U128],
  cup: Cup,
  count: Int,
  tolerance: Int,
  spacing: Int,
  failed: [Point],
  x: Int,
  y: Int,
) {
  spec request = Request {
    frame,
    cup,
    settings: Settings { count, tolerance, spacing },
    failed,
    target: none,
  }

  spec usual = choose_picks(frame, cup, count, tolerance, spacing, failed)

  require count >= 0, tolerance >= 0, spacing >= 1

  claim every i, pick in usual {
    if request.is_open(x, y, usual[..i]) { not precedes(frame, cup, x, y, pick.x, pick.y) }
  }
}

// A target never costs the planner its first pick, or any of that pick's score.
pub proof fn a_target_costs_no_score(
  frame: [U128],
  cup: Cup,
  count: Int,
  tolerance: Int,
  spacing: Int,
  failed: [Point],
  target: Point,
) {
  spec usual = choose_picks(frame, cup, count, tolerance, spacing, failed)
  spec aimed = choose_picks(frame, cup, count, tolerance, spacing, failed, target)

  require count >= 0, tolerance >= 0, spacing >= 1

  claim if usual.is_empty() {
    aimed.is_empty()
  } else {
    aimed.size > 0 and aimed[0].score == usual[0].score
  }

  request = Request { frame, cup, settings: Settings { count, tolerance, spacing }, failed, target }
  pick_rules.what_a_target_changes(request, aimed, usual)
}

// The arm never swerves for nothing. It stays on a target that's safe, unless one of the picks that
// it would get without it scores higher. Any other target changes nothing.
pub proof fn the_arm_only_swerves_for_a_reason(
  frame: [U128],
  cup: Cup,
  count: Int,
  tolerance: Int,
  spacing: Int,
  failed: [Point],
  target: Point,
) {
  spec usual = choose_picks(frame, cup, count, tolerance, spacing, failed)
  spec aimed = choose_picks(frame, cup, count, tolerance, spacing, failed, target)
  spec score = flat_count(frame, cup.mask, target.x, target.y)
  spec is_safe = can_slide(frame, cup, target.x, target.y, :all_directions, tolerance)
    and every spot in failed { distance(target.x, target.y, spot.x, spot.y) >= spacing }

  require count >= 0, tolerance >= 0, spacing >= 1

  claim if count > 0 and is_safe and every pick in usual { pick.score <= score } {
    aimed.size > 0 and aimed[0].x == target.x and aimed[0].y == target.y
  } else {
    aimed == usual
  }

  request = Request { frame, cup, settings: Settings { count, tolerance, spacing }, failed, target }
  if lies_flat(frame, cup.rim, target.x, target.y) {
    pick_rules.is_the_most(frame, cup, target.x, target.y, :all_directions, tolerance)
  }

  // This ties the planner's idea of safe to the rules' terms.
  prove is_safe == request.is_open(target.x, target.y, [])
  pick_rules.what_a_target_changes(request, aimed, usual)
}
