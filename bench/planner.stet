// A planner's load: scans a stream of frames with three cups, and reads all of the ranked grasps.
// It prints a digest of them, so two builds can be compared. Its argument is the number of frames.

import suction
import ./scenes

fn main() {
  frame_count = Env.args().first()?.to_int() else 20_000
  frames = scenes.stream(500)
  cups = scenes.cups()

  // The digest adds up the running sums, so it depends on the grasps' order.
  var grasp_count = 0, sum = 0, digest = 0
  start = Clock.monotonic()
  for i in 0..frame_count {
    for cup in cups {
      grasps = suction.scan(frames[i % frames.size], cup)
      grasp_count += grasps.size
      for grasp in grasps {
        sum +%= grasp.x +% 128 *% grasp.y +% grasp.score
        digest +%= sum
      }
    }
  }

  Log.line("{frame_count} frames took {Clock.monotonic() - start}")
  Console.print("{grasp_count} grasps, with the digest {digest}")
}
