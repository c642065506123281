// Picks a grasp point on a bin that holds a dented carton and a torn one, and draws the cup there.

import suction { Cup, Grasp }

const bin = """
  ................................
  .###########....................
  .###########.....######.######..
  .####..#####.....######.######..
  .#####.#####.....######.######..
  .###########.....######.######..
  .###########.....######.######..
  .###########.....######.######..
  .###########.....######.######..
  .###########.....######.######..
  ................................
  """

fn main() {
  cup = Cup.round(diameter: 7, rim_width: 1)
  frame = suction.parse_frame(bin)
  grasps = suction.scan(frame, cup)
  best = grasps.first() else {
    Console.print("The cup wouldn't seal anywhere.")
    return
  }

  Console.print("The cup seals at {grasps.size} points.")
  for grasp in grasps.first_items(3) {
    Console.print("column {grasp.x}, row {grasp.y}: {grasp.score} of {cup.best_score()}")
  }

  for y, line in bin.lines() { Console.print(with_rim(line, y, cup, best)) }
}

// Draws an O wherever the rim crosses one line of the bin's drawing.
fn with_rim(line: Str, y: Int, cup: Cup, grasp: Grasp) -> Text {
  rim = cup.rim.get(y - grasp.y) else return line
  var drawn = ""
  for x, symbol in line.bytes {
    is_rim = x >= grasp.x and rim.shr(x - grasp.x).low & 1 == 1
    drawn.push_char(if is_rim { 'O' } else { Char(symbol) })
  }

  drawn
}
