// What a scan is timed and checked against: testing one offset at a time, and skipping none.

import suction { Cup, Grasp, row_width }
import u128 { U128 }

// The cup needs rim in its first row and column, so that it only seals at offsets in the frame.
pub fn one_at_a_time(frame: [U128], cup: Cup) -> List<Grasp> {
  one_at_a_time_from(frame, cup, first_x: 0, first_y: 0)
}

// Any other cup can also seal at offsets that are above the frame, or to its left.
pub inline fn one_at_a_time_from(
  frame: [U128],
  cup: Cup,
  first_x: Int,
  first_y: Int,
) -> List<Grasp> {
  var grasps = List<Grasp>()
  for y in first_y..frame.size {
    for x in first_x..row_width {
      if suction.score_at(frame, cup, x, y) is some(score) { grasps.push(Grasp { x, y, score }) }
    }
  }

  grasps.sort_by_int(grasp => -grasp.score)
  grasps
}
