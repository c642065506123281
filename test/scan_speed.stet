// Fails if the scan stops skipping. No claim or other test would notice, since its answers would
// still be right. It's timed beside testing one offset at a time, on a planner's load, so the
// machine's own speed doesn't matter.

import suction { Cup, Grasp }
import u128 { U128 }
import extra/timing
import /bench/baseline
import /bench/scenes

// The scan is about 20 times as fast in the development build that a script gets, and more when
// it's optimized. If it didn't skip, it would be no faster at all.
const least_speedup = 3.0

fn main() -> u8 {
  // Ten frames have each kind of scene. One call scans them all, so each round does the same work.
  load = timing.inputs([scenes.stream(10)])
  cups = scenes.cups()
  report = timing.run(timing.Options { rounds: 30 }, (edit bench) => {
    bench.time("scan", load, frames => count_grasps(frames, cups, suction.scan))
    bench.time("one at a time", load, frames => count_grasps(frames, cups, baseline.one_at_a_time))
  })

  // The two take turns, and a busy machine only adds time, so their best rounds are compared.
  [scan, one_at_a_time] = report.cases else panic("two cases were timed")
  speedup = one_at_a_time.best() / scan.best()
  Log.line("the scan is {speedup.to_fixed(1)} times as fast as testing one offset at a time")
  if speedup >= least_speedup { return 0 }
  Log.line("it should be at least {least_speedup} times as fast")
  1
}

fn count_grasps(frames: [List<U128>], cups: [Cup], scan: fn([U128], Cup) -> List<Grasp>) -> Int {
  frames.sum(frame => cups.sum(cup => scan(frame, cup).size))
}
