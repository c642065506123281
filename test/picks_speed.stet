// Fails if a few picks stop being quick, with a target or without, which no claim would notice.

import suction { Cup, Point, choose_picks }
import u128
import extra/timing
import ../bench/baseline { one_at_a_time }
import ../bench/speedup

// Five picks are about three times as fast in the development build that a script gets, and twice
// when it's optimized. Testing the offsets around each seal would be thousands of times slower.
const least_speedup = 1.0

fn main() -> u8 {
  flat = timing.inputs([List.filled(480, u128.max_value)])
  cup = Cup.round(diameter: 16, rim_width: 2)
  target = Point { x: 30, y: 100 }
  speedup.check(
    least_speedup,
    fast: (edit bench) => {
      bench.time("five picks", flat, frame => choose_picks(frame, cup, 5, 2, 16).size)
      bench.time("a target", flat, frame => choose_picks(frame, cup, 5, 2, 16, [], target).size)
    },
    baseline: (edit bench) => {
      bench.time("one at a time", flat, frame => one_at_a_time(frame, cup).size)
    },
  )
}
