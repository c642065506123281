// Picks, which are the few seals that a planner should try, and what it asks for them with.

// A seal that forgives the arm's error: it also holds at every offset within `margin` cells, in any
// direction. Its `x`, `y` and `score` are as in a Grasp.
pub data Pick { x: Int, y: Int, score: Int, margin: Int }

// An offset of the cup, as in a Grasp. It may be any distance outside the frame.
pub data Point { x: Int, y: Int }

pub type PickError = negative_count | negative_tolerance | spacing_below_one

pub PickError is Shown {
  fn text(self) -> Text {
    match self {
      :negative_count => "the count of picks has to be 0 or more"
      :negative_tolerance => "the tolerance has to be 0 or more"
      :spacing_below_one => "the spacing has to be 1 or more"
    }
  }
}

// A planner's numbers, once they're known to be in range.
pub data Settings { count: Int, tolerance: Int, spacing: Int }
  where count >= 0 and tolerance >= 0 and spacing >= 1

pub fn Settings.new(count: Int, tolerance: Int, spacing: Int) -> Settings fails PickError {
  if count < 0 { fail :negative_count }
  if tolerance < 0 { fail :negative_tolerance }
  if spacing < 1 { fail :spacing_below_one }
  Settings { count, tolerance, spacing }
}

// A seal, with all that decides its place in the order.
pub data Candidate { x: Int, y: Int, score: Int, margin: Int, play: Int }

pub fn Candidate.pick(self) -> Pick { Pick { x: @x, y: @y, score: @score, margin: @margin } }

// The ways that a cup can slide from a seal. How far it can go in all directions is its margin, and
// the other two add up to its play.
pub type Way = all_directions | left_and_right | up_and_down
