// Chooses picks by testing one offset at a time. The fast version has to give the same answer.

import u128 { U128 }
import ./cells { row_width }
import ./cups { Cup }
import ./picks { Candidate, Pick, Point, Settings, Way }
import ./pick_rules { Request, can_slide, distance, is_measured, margin_at, most_steps, precedes }
import ./plain
import ./rules { lies_flat }

pub fn choose(
  frame: [U128],
  cup: Cup,
  settings: Settings,
  failed: [Point],
  target: Point?,
) -> List<Pick> {
  spec request = Request { frame, cup, settings, failed, target }

  claim request.is_answered_by(result)

  candidates = ordered_candidates(frame, cup, settings.tolerance)
  aimed = kept_target(target, candidates, failed, settings.spacing)
  prove (aimed is not none) == request.keeps_target()

  var kept = List<Pick>()
  if settings.count > 0 and aimed is some(seal) {
    prove request.is_next(seal.pick(), kept)
    kept.push(seal.pick())
  }

  for at, seal in candidates {
    // The picks so far are right, and no seal that's been passed can be picked later.
    invariant request.begins_with(kept) and kept.size <= settings.count
    invariant if kept.is_empty() and settings.count > 0 { not request.keeps_target() }
    invariant every done in 0..at {
      not request.is_clear(candidates[done].x, candidates[done].y, kept)
    }

    if kept.size == settings.count { break }
    if is_far(seal, failed, settings.spacing)
        and kept.all(pick => distance_to(seal, pick.x, pick.y) >= settings.spacing) {
      prove request.is_next(seal.pick(), kept)
      kept.push(seal.pick())
    }
  }

  kept
}

// The candidate at the target, if it's far from the failed spots and none that is scores higher.
fn kept_target(
  target: Point?,
  candidates: [Candidate],
  failed: [Point],
  spacing: Int,
) -> Candidate? {
  spot = try target
  seal = try candidates.first_where(found => found.x == spot.x and found.y == spot.y)
  is_beaten = candidates.any(other => other.score > seal.score and is_far(other, failed, spacing))
  if is_far(seal, failed, spacing) and not is_beaten { seal } else { none }
}

// The seals whose margin is at least the tolerance, best first.
fn ordered_candidates(frame: [U128], cup: Cup, tolerance: Int) -> List<Candidate> {
  claim every seal in result { is_measured(frame, cup, seal) and seal.margin >= tolerance }
  claim every x: Int, y: Int {
    if lies_flat(frame, cup.rim, x, y) and margin_at(frame, cup, x, y) >= tolerance {
      any seal in result { seal.x == x and seal.y == y }
    }
  }

  claim every j in 0..result.size {
    every i in 0..j {
      not precedes(frame, cup, result[j].x, result[j].y, result[i].x, result[i].y)
    }
  }

  seals = plain.find_seals(frame, cup)
  var candidates = List<Candidate>()
  for at, seal in seals {
    invariant every done in 0..at {
      if margin_at(frame, cup, seals[done].x, seals[done].y) >= tolerance {
        any found in candidates { found.x == seals[done].x and found.y == seals[done].y }
      }
    }

    (x, y) = (seal.x, seal.y)
    margin = slide(frame, cup, x, y, :all_directions)
    play = slide(frame, cup, x, y, :left_and_right) + slide(frame, cup, x, y, :up_and_down)
    if margin >= tolerance {
      candidates.push(Candidate { x, y, score: seal.score, margin, play })
    }
  }

  candidates.sort_with(goes_first)
  candidates
}

fn goes_first(a: Candidate, b: Candidate) -> Bool {
  if a.score != b.score { return a.score > b.score }
  if a.margin != b.margin { return a.margin > b.margin }
  if a.play != b.play { return a.play > b.play }
  if a.y != b.y { a.y < b.y } else { a.x < b.x }
}

fn is_far(seal: Candidate, failed: [Point], spacing: Int) -> Bool {
  failed.all(spot => distance_to(seal, spot.x, spot.y) >= spacing)
}

fn distance_to(seal: Candidate, x: Int, y: Int) -> i128 {
  claim result == distance(seal.x, seal.y, x, y)

  (across, down) = (i128(seal.x) - x, i128(seal.y) - y)
  max(max(across, -across), max(down, -down))
}

// The most cells that the cup can slide from a seal, and still seal at every step.
fn slide(frame: [U128], cup: Cup, x: Int, y: Int, way: Way) -> Int {
  proved require lies_flat(frame, cup.rim, x, y)
  claim result == most_steps(frame, cup, x, y, way) and 0 <= result < row_width + frame.size

  var steps = 0
  loop {
    invariant steps >= 0 and can_slide(frame, cup, x, y, way, steps)
    decreases row_width + frame.size - steps

    proof pick_rules.slides_end(frame, cup, x, y, way, steps)
    proof pick_rules.is_the_most(frame, cup, x, y, way, steps)
    proof pick_rules.is_the_most(frame, cup, x, y, way, steps + 1)
    if not seals_within(frame, cup, x, y, way, steps + 1) { return steps }
    steps += 1
  }
}

fn seals_within(frame: [U128], cup: Cup, x: Int, y: Int, way: Way, steps: Int) -> Bool {
  require -row_width < x < row_width, -cup.rim.size < y < frame.size
  require 0 <= steps <= row_width + frame.size
  claim result == can_slide(frame, cup, x, y, way, steps)

  across = if way == :up_and_down { 0 } else { steps }
  down = if way == :left_and_right { 0 } else { steps }
  for near_y in y - down..y + down + 1 {
    invariant every done_y in y - down..near_y, done_x in x - across..=x + across {
      lies_flat(frame, cup.rim, done_x, done_y)
    }

    for near_x in x - across..x + across + 1 {
      invariant every done_x in x - across..near_x { lies_flat(frame, cup.rim, done_x, near_y) }

      if not plain.seal_holds(frame, cup, near_x, near_y) { return false }
    }
  }

  true
}
