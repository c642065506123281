// Chooses picks by testing one offset at a time. The fast version has to give the same answer.

import u128 { U128 }
import ./cups { Cup }
import ./picks { Candidate, Pick, Point, Settings, Way }
import ./plain

pub fn choose(frame: [U128], cup: Cup, settings: Settings, failed: [Point]) -> List<Pick> {
  var candidates = find_candidates(frame, cup, settings.tolerance)
  candidates.sort_with(goes_first)

  var kept = List<Pick>()
  for seal in candidates {
    if kept.size == settings.count { break }
    if failed.all(spot => distance_to(seal, spot.x, spot.y) >= settings.spacing)
        and kept.all(pick => distance_to(seal, pick.x, pick.y) >= settings.spacing) {
      kept.push(seal.pick())
    }
  }

  kept
}

// The seals whose margin is at least the tolerance.
fn find_candidates(frame: [U128], cup: Cup, tolerance: Int) -> List<Candidate> {
  var candidates = List<Candidate>()
  for seal in plain.find_seals(frame, cup) {
    (x, y) = (seal.x, seal.y)
    margin = slide(frame, cup, x, y, :all_directions)
    play = slide(frame, cup, x, y, :left_and_right) + slide(frame, cup, x, y, :up_and_down)
    if margin >= tolerance {
      candidates.push(Candidate { x, y, score: seal.score, margin, play })
    }
  }

  candidates
}

fn goes_first(a: Candidate, b: Candidate) -> Bool {
  if a.score != b.score { return a.score > b.score }
  if a.margin != b.margin { return a.margin > b.margin }
  if a.play != b.play { return a.play > b.play }
  if a.y != b.y { a.y < b.y } else { a.x < b.x }
}

fn distance_to(seal: Candidate, x: Int, y: Int) -> i128 {
  (across, down) = (i128(seal.x) - x, i128(seal.y) - y)
  max(max(across, -across), max(down, -down))
}

// The most cells that the cup can slide from a seal, and still seal at every step.
fn slide(frame: [U128], cup: Cup, x: Int, y: Int, way: Way) -> Int {
  var steps = 0
  while seals_within(frame, cup, x, y, way, steps + 1) { steps += 1 }
  steps
}

fn seals_within(frame: [U128], cup: Cup, x: Int, y: Int, way: Way, steps: Int) -> Bool {
  across = if way == :up_and_down { 0 } else { steps }
  down = if way == :left_and_right { 0 } else { steps }
  for near_y in y - down..y + down + 1 {
    for near_x in x - across..x + across + 1 {
      if not plain.seal_holds(frame, cup, near_x, near_y) { return false }
    }
  }

  true
}
