// Fails if a few picks stop being quick, with a target or without, which no claim would notice.
// They're timed beside testing one offset at a time, so the machine's own speed doesn't matter.

import suction { Cup, Point }
import u128
import extra/timing
import /bench/baseline

// Five picks are about three times as fast in the development build that a script gets, and twice
// when it's optimized. Testing the offsets around each seal would be thousands of times slower.
const least_speedup = 1.0

fn main() -> u8 {
  flat = timing.inputs([List.filled(480, u128.max_value)])
  cup = Cup.round(diameter: 16, rim_width: 2)
  target = Point { x: 30, y: 100 }
  report = timing.run(timing.Options { rounds: 30 }, (edit bench) => {
    bench.time("picks", flat, frame => suction.choose_picks(frame, cup, 5, 2, 16).size)
    bench.time("aimed", flat, frame => suction.choose_picks(frame, cup, 5, 2, 16, [], target).size)
    bench.time("one at a time", flat, frame => baseline.one_at_a_time(frame, cup).size)
  })

  // They take turns, and a busy machine only adds time, so their best rounds are compared.
  [picks, aimed, one_at_a_time] = report.cases else panic("three cases were timed")
  speedup = one_at_a_time.best() / max(picks.best(), aimed.best())
  Log.line("five picks are {speedup.to_fixed(1)} times as fast as testing one offset at a time")
  if speedup >= least_speedup { return 0 }
  Log.line("they should be at least {least_speedup} times as fast")
  1
}
