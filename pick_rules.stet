// What margin and play mean, and which picks are the right ones. Only claims use these.

part proofs/pick_rules

import u128 { U128 }
import ./cells { is_set, row_width }
import ./cups { Cup }
import ./picks { Candidate, Pick, Point, Settings, Way }
import ./rules { flat_count, lies_flat }

pub spec fn distance(a_x: Int, a_y: Int, b_x: Int, b_y: Int) -> Int {
  max(max(a_x - b_x, b_x - a_x), max(a_y - b_y, b_y - a_y))
}

// How many columns and rows some steps cover, to each side.
pub spec fn columns_in(way: Way, steps: Int) -> Int {
  if way == :up_and_down { 0 } else { steps }
}

pub spec fn rows_in(way: Way, steps: Int) -> Int {
  if way == :left_and_right { 0 } else { steps }
}

// Whether a seal holds at every offset that's up to `steps` from (x, y).
pub spec fn can_slide(frame: [U128], cup: Cup, x: Int, y: Int, way: Way, steps: Int) -> Bool {
  opaque

  every near_y in y - rows_in(way, steps)..=y + rows_in(way, steps) {
    every near_x in x - columns_in(way, steps)..=x + columns_in(way, steps) {
      lies_flat(frame, cup.rim, near_x, near_y)
    }
  }
}

// The most steps that the cup can slide from a seal. It always leaves the frame before the limit.
pub spec fn most_steps(frame: [U128], cup: Cup, x: Int, y: Int, way: Way) -> Int {
  opaque

  limit = row_width + frame.size
  range_list(0, limit).find_where(steps => not can_slide(frame, cup, x, y, way, steps + 1))
    else limit
}

pub spec fn margin_at(frame: [U128], cup: Cup, x: Int, y: Int) -> Int {
  most_steps(frame, cup, x, y, :all_directions)
}

pub spec fn play_at(frame: [U128], cup: Cup, x: Int, y: Int) -> Int {
  most_steps(frame, cup, x, y, :left_and_right) + most_steps(frame, cup, x, y, :up_and_down)
}

// Whether a candidate is a seal, and has the right score, margin and play.
pub spec fn is_measured(frame: [U128], cup: Cup, seal: Candidate) -> Bool {
  lies_flat(frame, cup.rim, seal.x, seal.y)
    and seal.score == flat_count(frame, cup.mask, seal.x, seal.y)
    and seal.margin == margin_at(frame, cup, seal.x, seal.y)
    and seal.play == play_at(frame, cup, seal.x, seal.y)
}

// Whether one seal comes before another: by score, margin and play, and then in reading order.
pub spec fn precedes(frame: [U128], cup: Cup, a_x: Int, a_y: Int, b_x: Int, b_y: Int) -> Bool {
  score = flat_count(frame, cup.mask, a_x, a_y) - flat_count(frame, cup.mask, b_x, b_y)
  margin = margin_at(frame, cup, a_x, a_y) - margin_at(frame, cup, b_x, b_y)
  play = play_at(frame, cup, a_x, a_y) - play_at(frame, cup, b_x, b_y)
  if score != 0 { return score > 0 }
  if margin != 0 { return margin > 0 }
  if play != 0 { return play > 0 }
  a_y < b_y or a_y == b_y and a_x < b_x
}

pub spec data Request {
  frame: List<U128>,
  cup: Cup,
  settings: Settings,
  failed: List<Point>,
  target: Point?,
}

// Whether an offset is at least the spacing from every failed spot, and from each of some picks.
pub spec fn Request.is_clear(self, x: Int, y: Int, kept: [Pick]) -> Bool {
  (every spot in @failed { distance(x, y, spot.x, spot.y) >= @settings.spacing })
    and every pick in kept { distance(x, y, pick.x, pick.y) >= @settings.spacing }
}

// Whether an offset could still be picked, once some picks have been kept.
pub spec fn Request.is_open(self, x: Int, y: Int, kept: [Pick]) -> Bool {
  lies_flat(@frame, @cup.rim, x, y)
    and margin_at(@frame, @cup, x, y) >= @settings.tolerance
    and @is_clear(x, y, kept)
}

// Whether the target has to be the first pick: it's open, and no open offset scores higher.
pub spec fn Request.keeps_target(self) -> Bool {
  opaque

  @target is some(spot) and @is_open(spot.x, spot.y, []) and every x: Int, y: Int {
    if @is_open(x, y, []) {
      flat_count(@frame, @cup.mask, x, y) <= flat_count(@frame, @cup.mask, spot.x, spot.y)
    }
  }
}

// Whether a pick is the first in order of the offsets that are open, with its score and margin. A
// target that's kept goes ahead of that order.
pub spec fn Request.is_next(self, pick: Pick, kept: [Pick]) -> Bool {
  opaque

  @is_open(pick.x, pick.y, kept)
    and pick.score == flat_count(@frame, @cup.mask, pick.x, pick.y)
    and pick.margin == margin_at(@frame, @cup, pick.x, pick.y)
    and if kept.is_empty() and @keeps_target() {
      @target == Point { x: pick.x, y: pick.y }
    } else {
      every x: Int, y: Int {
        if @is_open(x, y, kept) { not precedes(@frame, @cup, x, y, pick.x, pick.y) }
      }
    }
}

pub spec fn Request.begins_with(self, kept: [Pick]) -> Bool {
  opaque

  every i in 0..kept.size { @is_next(kept[i], kept[..i]) }
}

// The list only stops short of the count if no offset is left open.
pub spec fn Request.is_answered_by(self, kept: [Pick]) -> Bool {
  @begins_with(kept)
    and kept.size <= @settings.count
    and (kept.size == @settings.count or every x: Int, y: Int { not @is_open(x, y, kept) })
}

// Whether the cup seals wherever the arm lands, within the tolerance of a pick.
pub spec fn forgives(frame: [U128], cup: Cup, pick: Pick, tolerance: Int) -> Bool {
  every x: Int, y: Int {
    if distance(x, y, pick.x, pick.y) <= tolerance { lies_flat(frame, cup.rim, x, y) }
  }
}

// Whether no pick is closer than the spacing to another, or to a failed spot.
pub spec fn are_apart(kept: [Pick], failed: [Point], spacing: Int) -> Bool {
  every j, pick in kept {
    (every i in 0..j { distance(pick.x, pick.y, kept[i].x, kept[i].y) >= spacing })
      and every spot in failed { distance(pick.x, pick.y, spot.x, spot.y) >= spacing }
  }
}
