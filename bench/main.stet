// Times a scan beside testing each offset in turn, and fails if their answers ever differ.

import random
import suction { Cup }
import u128 { U128 }
import extra/timing
import ./baseline { one_at_a_time }
import ./scenes

const frame_height = 128

fn main() {
  cup = Cup.round(24, 2)
  compare("parcels", cup, parcels)
  compare("clutter", cup, (edit rng) => speckled(edit rng, broken_one_in: 4))
  compare("a speckled wall", cup, (edit rng) => speckled(edit rng, broken_one_in: 300))
  compare("a flat wall", cup, (edit _) => List.filled(frame_height, u128.max_value))

  // The rest are unlike a planner's usual load.
  compare("a tiny frame", Cup.parse(".#.\n#o#\n.#."), (edit _) => [U128 { low: 0xff }; 4].list())
  compare("a wide cup", Cup.round(100, 1), (edit rng) => speckled(edit rng, broken_one_in: 300))
  open_cup = Cup.parse("#ooooooo\n" + "oo.oo.oo\n".repeat(7))
  compare("an open rim", open_cup, (edit rng) => speckled(edit rng, broken_one_in: 4))
  compare("a checkerboard", Cup.parse("#"), (edit _) => List.filled_by(frame_height, checkered))
  compare(
    "a flaw at each seal",
    Cup.parse("#o"),
    (edit _) => List.filled_by(frame_height, checkered),
  )
}

fn compare(scene: Str, cup: Cup, make_frame: fn(edit random.Rng) -> List<U128>) {
  var rng = random.new(1)
  frames = List.filled_by(16, _ => make_frame(edit rng))
  if frames.any(frame => suction.scan(frame, cup) != one_at_a_time(frame, cup)) {
    panic("the scan differs on {scene}")
  }

  inputs = timing.inputs(frames)
  report = timing.run((edit bench) => {
    bench.time("one at a time", inputs, frame => one_at_a_time(frame, cup))
    bench.time("scan", inputs, frame => suction.scan(frame, cup))
  })

  grasps = frames.sum(frame => suction.scan(frame, cup).size) / frames.size
  Console.print("{scene}, with {grasps} grasps in a frame")
  Console.print(report.comparison_text("one at a time"))
}

// Three flat boxes, with the odd broken cell.
fn parcels(edit rng: random.Rng) -> List<U128> {
  var frame = List.filled(frame_height, u128.zero)
  for _ in 0..3 {
    (left, width, top) = (rng.below(80), 25 + rng.below(24), rng.below(80))
    box = suction.row_where(column => left <= column < left + width)
    for y in top..top + 25 + rng.below(24) { frame[y] = frame[y].bit_or(box) }
  }

  for y, intact in speckled(edit rng, broken_one_in: 2000) { frame[y] = frame[y].bit_and(intact) }
  frame
}

fn speckled(edit rng: random.Rng, broken_one_in: Int) -> List<U128> {
  scenes.speckled(edit rng, frame_height, broken_one_in)
}

fn checkered(y: Int) -> U128 { suction.row_where(x => x % 2 == y % 2) }
