// Compares the scan with score_at on cups that a planner's load never has: wide, short, ragged and
// open ones. vector_code.sh also runs this without AVX-512.

import random { Rng }
import suction { Cup, row_width }
import u128 { U128 }
import ../bench/baseline
import ../bench/scenes

fn main() -> u8 {
  var rng = random.new(1), with_grasps = 0
  for trial in 0..1000 {
    cup = any_cup(edit rng)
    height = cup.rim.size + one_of(edit rng, [0, 30, 31, 32, 100, 511, 512])
    broken_one_in = one_of(edit rng, [2, 30, 300, 30_000])
    frame = scenes.speckled(edit rng, height, broken_one_in)
    grasps = suction.scan(frame, cup)
    if grasps != baseline.one_at_a_time_from(frame, cup, -row_width, -cup.rim.size) {
      Log.line("the scan differs from score_at in trial {trial}")
      return 1
    }

    if not grasps.is_empty() { with_grasps += 1 }
  }

  if with_grasps >= 500 { return 0 }
  Log.line("only {with_grasps} trials had any grasps to compare")
  1
}

// The heights are on both sides of those at which flaws are counted in another way.
fn any_cup(edit rng: Rng) -> Cup {
  if rng.below(4) == 0 { return Cup.round(1 + rng.below(row_width), 1 + rng.below(3)) }
  height = one_of(edit rng, [1, 4, 5, 16, 17, 40])
  var rim = List.filled(height, u128.zero)
  for _ in 0..1 + rng.below(4) {
    edit row = rim[rng.below(height)]
    row = row.bit_or(any_run(edit rng))
  }

  Cup.new(rim, List.filled_by(height, _ => any_run(edit rng)))
}

fn any_run(edit rng: Rng) -> U128 {
  length = 1 + rng.below(one_of(edit rng, [1, 8, row_width]))
  scenes.stretch(rng.below(row_width), length)
}

fn one_of(edit rng: Rng, choices: [Int]) -> Int { choices[rng.below(choices.size)] }
