// Times `choose_picks`, on a wholly flat frame of 480 rows and on a planner's frames.

import random
import suction { Cup, Point, choose_picks }
import u128
import extra/timing
import ./scenes

fn main() {
  var rng = random.new(1)
  (cup, dot) = (Cup.round(16, 2), Cup.parse("#"))
  flat = timing.inputs([List.filled(480, u128.max_value)])
  speckled = timing.inputs([scenes.speckled(edit rng, 480, broken_one_in: 300)])
  stream = timing.inputs(scenes.stream(50))
  failed = List.filled_by(1000, _ => Point { x: rng.below(128), y: rng.below(480) })
  (kept, leaky) = (Point { x: 30, y: 100 }, Point { x: -1, y: 100 })

  report = timing.run((edit bench) => {
    bench.time("flat", flat, frame => choose_picks(frame, cup, 5, 2, 16))
    bench.time("flat, a target", flat, frame => choose_picks(frame, cup, 5, 2, 16, [], kept))
    bench.time("flat, one that leaks", flat, frame => choose_picks(frame, cup, 5, 2, 16, [], leaky))
    bench.time("flat, a one-cell cup", flat, frame => choose_picks(frame, dot, 5, 0, 16))
    bench.time("flat, far apart", flat, frame => choose_picks(frame, cup, 5, 0, 100))
    bench.time("flat, 1,000 failures", flat, frame => choose_picks(frame, cup, 5, 2, 4, failed))
    bench.time("flat, every pick", flat, frame => choose_picks(frame, cup, Int.max_value(), 0, 1))
    bench.time("speckled", speckled, frame => choose_picks(frame, cup, 5, 2, 16))
    bench.time("a planner's frames", stream, frame => choose_picks(frame, cup, 5, 2, 16))
  })

  Console.print(report.comparison_text("flat"))
}
