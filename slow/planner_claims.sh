#!/bin/sh
# Releases a planner that makes claims of its own about each of the package's calls: what it
# returns, that it never panics and that it ends.
#
# Its release proves again whichever of the package's claims it relies on, and may assume less than
# this project's own proofs do. So a claim that's proved here could still be no use to a user.
set -eu

package=$PWD
scratch=$(mktemp -d)
trap 'rm -rf "$scratch"' EXIT

stet new "$scratch/planner" tool empty
cd "$scratch/planner"
stet add "$package" robot/suction
cat > src/main.stet <<'END'
import u128 { U128 }
import robot/suction { Cup, Grasp, Pick, Point, Span, score_at, seal_holds }

fn best_grasp(frame: [U128], cup: Cup) -> Grasp? {
  claim if result is some(best) { score_at(frame, cup, best.x, best.y) == best.score }
  claim every x: i32, y: i32 {
    if score_at(frame, cup, x, y) is some(score) { result is some(best) and best.score >= score }
  }

  claim never panics
  claim terminates

  suction.scan(frame, cup).first()
}

// The numbers come from the planner's settings, so they may be anything.
fn next_pick(
  frame: [U128],
  cup: Cup,
  tolerance: Int,
  spacing: Int,
  failed: [Point],
  target: Point? = none,
) -> Pick? {
  claim if tolerance < 0 or spacing < 1 { result is none }
  claim every x: i32, y: i32 {
    if result is some(pick)
        and -tolerance <= x - pick.x <= tolerance
        and -tolerance <= y - pick.y <= tolerance {
      seal_holds(frame, cup, x, y)
    }
  }

  claim every spot in failed {
    if result is some(pick) { pick.x != spot.x or pick.y != spot.y }
  }

  claim never panics
  claim terminates

  picks = suction.choose_picks(frame, cup, 1, tolerance, spacing, failed, target) catch _ {
    return none
  }

  picks.first()
}

fn is_flawless(frame: [U128], cup: Cup, x: Int, y: Int) -> Bool {
  claim result == (score_at(frame, cup, x, y) == cup.best_score())
  claim never panics
  claim terminates

  seal_holds(frame, cup, x, y) and score_at(frame, cup, x, y) == cup.best_score()
}

fn near_cells(depths: [u16; 128]) -> U128 {
  claim every column in 0..128 { (result.shr(column).low & 1 == 1) == (depths[column] < 900) }
  claim never panics
  claim terminates

  suction.row_where(column => depths[column] < 900)
}

fn drawn_frame(text: Str) -> List<U128> {
  claim if succeeds { result.size == text.lines().size }
  claim never panics
  claim terminates

  suction.parse_frame(text)
}

fn drawn_cup(text: Str) -> Cup {
  claim if succeeds { result.mask.size == text.lines().size }
  claim never panics
  claim terminates

  Cup.parse(text)
}

fn round_cup(diameter: Span) -> Cup {
  claim result.mask.size == diameter
  claim never panics
  claim terminates

  Cup.round(diameter, rim_width: 2)
}

fn solid_cup(rows: [U128]) -> Cup {
  claim if succeeds { result.rim == rows }
  claim never panics
  claim terminates

  Cup.new(rows, rows)
}

fn main() -> u8 {
  frame = drawn_frame("###\n###") + [near_cells([0; 128])]
  for cup in [drawn_cup("#o#"), round_cup(3), solid_cup(frame)] {
    best = best_grasp(frame, cup) else return 1
    if not is_flawless(frame, cup, best.x, best.y) { return 1 }
    if next_pick(frame, cup, tolerance: 0, spacing: 1, failed: []) is none { return 1 }
    if next_pick(frame, cup, tolerance: 0, spacing: 0, failed: []) is not none { return 1 }

    kept = next_pick(frame, cup, 0, 1, [], target: Point { x: best.x, y: best.y }) else return 1
    if kept.x != best.x or kept.y != best.y { return 1 }
  }

  0
}
END

# A user has none of this machine's cached proofs, which can hide a failure.
stet release --no-tests --fresh
out/main
