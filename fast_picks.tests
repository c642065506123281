// Compares the fast choice of picks with the plain one, on frames that are too large for the model.
import ./plain_picks
import ./bench/scenes

test "a planner's frames, as one lift after another fails" {
  set_time_limit(120s)
  frame = scenes.stream(6)[each(0, 2, 5)][..96]
  cup = each(Cup.round(8, 1), Cup.parse("\n.o#o\n.ooo"))
  settings = each(Settings.new(5, tolerance: 2, spacing: 16), Settings.new(500, 0, spacing: 3))

  var failed = List<Point>()
  for _ in 0..2 {
    kept = choose(frame, cup, settings, failed, target: none)
    expect kept == plain_picks.choose(frame, cup, settings, failed, target: none)
    for pick in kept.first_items(3) { failed.push(Point { x: pick.x, y: pick.y }) }
  }
}
