// Scans a frame that's far taller than any camera's, and checks all of its two million grasps.

import suction { Cup, Grasp }
import u128

const height = 20_000

fn main() -> u8 {
  cup = Cup.round(diameter: 24, rim_width: 2)
  grasps = suction.scan(List.filled(height, u128.max_value), cup)

  // The frame is flat all over, so the cup seals wherever it fits, and every point ties.
  across = 128 - 24 + 1
  score = cup.best_score()
  expected =
    List.filled_by(across * (height - 24 + 1), i => Grasp { x: i % across, y: i / across, score })
  if grasps == expected { return 0 }
  Log.line("the scan's {grasps.size} grasps differ from the {expected.size} that were expected")
  1
}
