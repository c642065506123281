// Finds where a suction cup would seal on a frame of flatness bits, and ranks those grasp points.
//
// A frame is a list of rows from top to bottom. A row is a U128 whose bit x is set if the cell in
// column x is flat and unbroken, so its lowest bit is its leftmost cell.

pub module

must only panic explicitly

import u128 { U128 }
import ./cells { is_set }
import ./cups
import ./drawing
import ./fast
import ./fast_picks
import ./pick_rules { Request, are_apart, forgives }
import ./picks { Settings }
import ./plain
import ./plain_picks
import ./ranking { is_ranked }
import ./rules { all_seal, flat_count, has_every_seal, lies_flat }

pub type Span = cells.Span

pub const row_width = cells.row_width

pub type Column = cells.Column
pub type Cup = cups.Cup
pub type CupError = cups.CupError
pub type DrawingError = drawing.DrawingError
pub type Grasp = ranking.Grasp
pub type Pick = picks.Pick
pub type PickError = picks.PickError
pub type Point = picks.Point

// Builds one row of a frame by asking whether each of its cells is flat.
pub fn row_where(is_flat: fn(Column) -> Bool) -> U128 {
  claim every column in 0..row_width { is_set(result, column) == is_flat(column) }

  cells.row_where(is_flat)
}

// Reads a frame from a drawing with a line for each row, in which '#' is a flat cell and '.' is
// any other. The cells past the end of a line aren't flat.
pub fn parse_frame(text: Str) -> List<U128> fails DrawingError {
  claim succeeds == drawing.is_valid(text, "#.")
  claim if succeeds { drawing.shows(text, '#', result) }
  claim if fails error { drawing.is_fault(text, "#.", error) }
  claim never panics

  drawing.check(text, allowed: "#.")
  drawing.rows_with(text, '#')
}

// Whether a seal would hold with the top left corner of the cup's rows at column x of row y.
pub fn seal_holds(frame: [U128], cup: Cup, x: Int, y: Int) -> Bool {
  claim result == lies_flat(frame, cup.rim, x, y)
  claim never panics

  plain.seal_holds(frame, cup, x, y)
}

// Returns the number of flat cells under the cup's mask there, or none if a seal wouldn't hold.
pub fn score_at(frame: [U128], cup: Cup, x: Int, y: Int) -> Int? {
  claim (result is not none) == lies_flat(frame, cup.rim, x, y)
  claim if result is some(score) { score == flat_count(frame, cup.mask, x, y) }
  claim never panics

  if plain.seal_holds(frame, cup, x, y) { plain.score(frame, cup, x, y) } else { none }
}

// Returns every point where a seal holds, best first. Of two with the same score, the upper one
// comes first, and then the one further left.
pub fn scan(frame: [U128], cup: Cup) -> List<Grasp> {
  claim same as plain.scan
  claim all_seal(frame, cup, result)
  claim has_every_seal(frame, cup, result)
  claim is_ranked(result)
  claim never panics
  claim terminates

  fast.scan(frame, cup)
}

// Returns up to `count` seals that still hold if the arm lands `tolerance` cells off. Each is at
// least `spacing` from the others, and from the offsets where a lift with this cup has `failed`.
// The distance between two offsets is the larger of their differences in columns and in rows.
//
// The highest score comes first, then the widest margin, and then the seal that's nearest to the
// middle of its parcel. Any ties are in the scan's order. If too few seals qualify, the list is
// short or empty. It only fails if the count or the tolerance is below 0, or the spacing below 1.
//
// The `target` is the offset that the arm is already heading for. It's the first pick if it still
// qualifies, by the tolerance and the failed spots, and no other pick would score higher. The rest
// then keep their distance from it. Any other target is ignored, however far out it is.
pub fn choose_picks(
  frame: [U128],
  cup: Cup,
  count: Int,
  tolerance: Int,
  spacing: Int,
  failed: [Point] = [],
  target: Point? = none,
) -> List<Pick> fails PickError {
  claim succeeds == (count >= 0 and tolerance >= 0 and spacing >= 1)
  claim (fails :negative_count) == (count < 0)
  claim (fails :negative_tolerance) == (count >= 0 and tolerance < 0)
  claim if succeeds {
    result == plain_picks.choose(frame, cup, Settings { count, tolerance, spacing }, failed, target)
  }

  claim if succeeds {
    Request {
      frame,
      cup,
      settings: Settings { count, tolerance, spacing },
      failed,
      target,
    }.is_answered_by(result)
  }

  claim if succeeds {
    every pick in result { forgives(frame, cup, pick, tolerance) }
  }

  claim if succeeds { are_apart(result, failed, spacing) }
  claim never panics
  claim terminates

  settings = Settings.new(count, tolerance, spacing)
  kept = fast_picks.choose(frame, cup, settings, failed, target)
  proof pick_rules.answers_are_safe(Request { frame, cup, settings, failed, target }, kept)
  kept
}
