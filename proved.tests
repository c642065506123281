// Tries what's claimed of grasps and picks on a planner's frames, without the claims' own terms.
import random
import ./bench/scenes

// Whether the cup seals at every offset that's up to two cells from (x, y).
fn is_forgiving(frame: [U128], cup: Cup, x: Int, y: Int) -> Bool {
  for near_y in y - 2..=y + 2 {
    for near_x in x - 2..=x + 2 {
      if not seal_holds(frame, cup, near_x, near_y) { return false }
    }
  }

  true
}

test "no grasp leaks or is offered twice, and no point scores more than the first" {
  set_time_limit(120s)
  frame = scenes.stream(6)[each(0, 2, 5)]
  cup = each(Cup.round(8, 1), Cup.parse("o#o\nooo"))
  grasps = scan(frame, cup)
  for grasp in grasps {
    for row, rim in cup.rim {
      under_rim = rim.shl(max(grasp.x, 0)).shr(max(-grasp.x, 0))
      expect under_rim.count_ones() == rim.count_ones()
      expect (frame.get(grasp.y + row) else u128.zero).bit_and(under_rim) == under_rim
    }
  }

  expect Set.of(grasps.map(grasp => (grasp.x, grasp.y))).size == grasps.size
  for y in 0..frame.size {
    for x in -1..row_width {
      if score_at(frame, cup, x, y) is some(score) { expect grasps[0].score >= score }
    }
  }
}

test "no round cup is offered over a seam that slants either way" {
  (diameter, slope) = (each(1..=128), each(1, -1))
  cup = Cup.round(diameter, rim_width: 1)
  frame =
    List.filled_by(diameter, y => suction.row_where(x => x != 64 + slope * (y - diameter / 2)))

  // The seam runs right across the frame, so a cup that misses any points is lying over it.
  grasps = scan(frame, cup)
  for grasp in grasps { expect grasp.score == cup.best_score() }
  if diameter <= 40 { expect not grasps.is_empty() }
}

test "an arm that's two cells off a pick still seals, and a retry goes somewhere else" {
  set_time_limit(120s)
  frame = scenes.stream(6)[each(0, 1, 5)]
  cup = each(Cup.round(8, 1), Cup.round(16, 2))
  var failed = List<Point>()
  for _ in 0..2 {
    picks = choose_picks(frame, cup, 3, 2, 16, failed)
    expect not picks.is_empty()
    for pick in picks {
      expect is_forgiving(frame, cup, pick.x, pick.y)
      expect failed.all(spot => (spot.x - pick.x).abs() >= 16 or (spot.y - pick.y).abs() >= 16)
      failed.push(Point { x: pick.x, y: pick.y })
    }
  }
}

test "on a still carton, camera noise only moves the arm if its pick is unsafe or is beaten" {
  set_time_limit(120s)
  var rng = random.new(1), target: Point? = none, stays = 0, swerves = 0
  cup = Cup.round(16, 2)
  for _ in 0..30 {
    frame = scenes.carton_with((_, _) => rng.below(1000) == 0)
    usual = choose_picks(frame, cup, 1, 2, 16)[0]
    first = choose_picks(frame, cup, 1, 2, 16, target: target)[0]
    expect first.score == usual.score and is_forgiving(frame, cup, first.x, first.y)
    if target is some(spot) {
      if is_forgiving(frame, cup, spot.x, spot.y)
          and score_at(frame, cup, spot.x, spot.y) == usual.score {
        expect (first.x, first.y) == (spot.x, spot.y)
        stays += 1
      } else {
        expect first == usual
        swerves += 1
      }
    }

    target = Point { x: first.x, y: first.y }
  }

  expect stays > 0 and swerves > 0
}
