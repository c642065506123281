// Fails if the scan stops skipping. No claim or other test would notice, since its answers would
// still be right. It's timed on a planner's load.

import suction { Cup, Grasp }
import u128 { U128 }
import extra/timing
import ../bench/baseline { one_at_a_time }
import ../bench/scenes
import ../bench/speedup

// The scan is about 20 times as fast in the development build that a script gets, and more when
// it's optimized. If it didn't skip, it would be no faster at all.
const least_speedup = 3.0

fn main() -> u8 {
  // Ten frames have each kind of scene. One call scans them all, so each round does the same work.
  load = timing.inputs([scenes.stream(10)])
  cups = scenes.cups()
  speedup.check(
    least_speedup,
    fast: (edit bench) => {
      bench.time("the scan", load, frames => count_grasps(frames, cups, suction.scan))
    },
    baseline: (edit bench) => {
      bench.time("one at a time", load, frames => count_grasps(frames, cups, one_at_a_time))
    },
  )
}

fn count_grasps(frames: [List<U128>], cups: [Cup], scan: fn([U128], Cup) -> List<Grasp>) -> Int {
  frames.sum(frame => cups.sum(cup => scan(frame, cup).size))
}
