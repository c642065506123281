// Asks for every pick of a frame that's far taller than any camera's, and checks all two million.
// That would take hours if each pick were compared with the others, or with each failed spot.

import suction { Cup, Pick, Point }
import u128

const height = 20_000

fn main() -> u8 {
  cup = Cup.round(diameter: 24, rim_width: 2)
  (last_x, last_y) = (128 - 24, height - 24)
  failed = List.filled_by(last_y + 1, y => Point { x: y % (last_x + 1), y })
  picks =
    suction.choose_picks(List.filled(height, u128.max_value), cup, Int.max_value(), 0, 1, failed)

  // The frame is flat all over, so only its edges limit a seal's margin and play.
  score = cup.best_score()
  var expected = List<Pick>()
  for y in 0..=last_y {
    for x in 0..=last_x {
      margin = min(to_nearer_end(x, last_x), to_nearer_end(y, last_y))
      if x != failed[y].x { expected.push(Pick { x, y, score, margin }) }
    }
  }

  expected.sort_by_int(pick => -to_nearer_end(pick.x, last_x) - to_nearer_end(pick.y, last_y))
  expected.sort_by_int(pick => -pick.margin)
  if picks == expected { return 0 }
  Log.line("the {picks.size} picks differ from the {expected.size} that were expected")
  1
}

fn to_nearer_end(at: Int, last: Int) -> Int { min(at, last - at) }
