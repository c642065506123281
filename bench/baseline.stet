// What a scan is timed against: testing one offset at a time, and skipping none.

import suction { Cup, Grasp, row_width }
import u128 { U128 }

// The cup needs rim in its first row and column, so that it only seals at offsets in the frame.
pub fn one_at_a_time(frame: [U128], cup: Cup) -> List<Grasp> {
  var grasps = List<Grasp>()
  for y in 0..frame.size {
    for x in 0..row_width {
      if suction.score_at(frame, cup, x, y) is some(score) { grasps.push(Grasp { x, y, score }) }
    }
  }

  grasps.sort_by_int(grasp => -grasp.score)
  grasps
}
